// A paper slip, which is one guest in one drawing, and its code.
import codec
import sha256
import server/store
import ./state { UserName }

// The most unvoided entries that a slip may have. One batch can then replace them all.
pub const max_entries = 500

// `number` is that of its first entry.
pub data Slip { drawing_id: Text, number: Int, name: UserName, code_hash: Text }

// Names may repeat, so this is what people are shown.
pub fn Slip.label(self) -> Text { "{@name} (slip {@number})" }

pub data SlipIndexes { code_hash: store.Index<Text>, drawing: store.Index<Text> }

pub SlipIndexes is store.Indexes<Text, Slip> {
  fn add_keys(edit self, _id: Text, slip: Slip) {
    @code_hash.add_unique(slip.code_hash)
    @drawing.add(slip.drawing_id)
  }
}

// This leaves out 0, O and Q; 1, I and L; 2 and Z; 5 and S; 8 and B; U and V; and G, which is
// like 6.
const alphabet = "34679ACDEFHJKMNPRTWXY"
const code_size = 10

pub fn new_code() -> Text {
  var code = ""
  for _ in 0..code_size { code.push(alphabet[Random.below(alphabet.size)]) }
  code
}

// Only a code's letters and digits count, and not their case.
fn tidied(code: Str) -> List<u8> {
  code.bytes.upper_ascii().filter(c => c is 'A'..='Z' | '0'..='9')
}

pub fn hash_of(code: Str) -> Text { codec.hex(sha256.sha256(tidied(code))) }
