// What the server and the page both know about paper slips.
import json { Json }

// What's on a new slip. The server sends it once, and keeps only a hash of the code.
pub data Paper { guest: Text, first: Int, last: Int, code: Text }

pub Paper is Json

pub type Pin = Text where it.size == 4 and it.bytes.all(c => c.is_digit()), "Enter four digits."

// How long a slip stays signed in without a touch, unless it's on its holder's own phone.
pub const idle_limit = 2m
