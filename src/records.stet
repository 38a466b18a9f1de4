// The rows that the server saves. A form shows the message that follows each `where`.
import json { Json }
import ../share/themes { Theme }

pub type Title = Text
  where not it.is_blank() and it.char_count() <= 80, "Enter a name of up to 80 characters."

pub type Description = Text where it.char_count() <= 400, "Keep this to 400 characters."
pub type Donor = Text where it.char_count() <= 80, "Keep this to 80 characters."
pub type WinLimit = Int where 1 <= it <= 20, "Choose a number from 1 to 20."

// What volunteers choose about a drawing.
pub data Settings {
  name: Title,
  note: Description = "",
  win_limit: WinLimit = 1,
  locks_at: Moment? = none,
}

pub data Drawing { settings: Settings }

// Volunteers write all of a Prize and guests read all of it, so keep anything else out of it.
pub data Prize {
  name: Title,
  description: Description = "",
  donor: Donor = "",
  theme: Theme = :surprise,
}

pub Prize is Json
