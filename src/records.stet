// The rows that the server saves. A form shows the message that follows each `where`.
import json { Json }
import server/store
import ../share/themes { Theme }

pub type Title = Text
  where not it.is_blank() and it.char_count() <= 80, "Enter a name of up to 80 characters."

pub type Description = Text where it.char_count() <= 400, "Keep this to 400 characters."
pub type Donor = Text where it.char_count() <= 80, "Keep this to 80 characters."
pub type WinLimit = Int where 1 <= it <= 20, "Choose a number from 1 to 20."

// What volunteers choose about a drawing.
pub data Settings {
  name: Title,
  note: Description = "",
  win_limit: WinLimit = 1,
  locks_at: Moment? = none,
}

// `last_number` is that of the latest entry to be given out. They start at 1.
pub data Drawing { settings: Settings, last_number: Int = 0 }

// Volunteers write all of a Prize and guests read all of it, so keep anything else out of it.
pub data Prize {
  name: Title,
  description: Description = "",
  donor: Donor = "",
  theme: Theme = :surprise,
}

pub Prize is Json

pub type BatchSize = Int where 1 <= it <= 500, "Give from 1 to 500 entries at a time."

// A run of consecutive entries that a volunteer gave to one guest.
pub data Batch {
  first: Int,
  count: BatchSize,
  guest_id: Text,
  given_by: Text,
  given_at: Moment,
  voided_by: Text? = none,
}

pub spec fn Batch.has(self, number: Int) -> Bool { @first <= number < @first + @count }

pub fn Batch.unvoided(self) -> Int {
  if @voided_by is none { @count } else { 0 }
}

pub fn Batch.numbers(self) -> List<Int> {
  claim every number: Int { result.has(number) == @has(number) }

  List.filled_by(@count, i => @first + i)
}

pub data BatchIndexes { drawing_and_guest: store.Index<(Text, Text)> }

pub BatchIndexes is store.Indexes<(Text, Int), Batch> {
  fn add_keys(edit self, key: (Text, Int), batch: Batch) {
    @drawing_and_guest.add((key.0, batch.guest_id))
  }
}
