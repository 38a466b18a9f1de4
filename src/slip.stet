// A paper slip, which is one guest in one drawing, and what it takes to sign in to one.
import codec
import sha256
import server/store
import ./state { UserName }

// The most unvoided entries that a slip may have. One batch can then replace them all.
pub const max_entries = 500

// `number` is that of its first entry.
pub data Slip {
  drawing_id: Text,
  number: Int,
  name: UserName,
  code_hash: Text,
  is_replaced: Bool = false,
}

// Names may repeat, so this is what people are shown.
pub fn Slip.label(self) -> Text { "{@name} (slip {@number})" }

pub data SlipIndexes { code_hash: store.Index<Text>, drawing: store.Index<Text> }

pub SlipIndexes is store.Indexes<Text, Slip> {
  fn add_keys(edit self, _id: Text, slip: Slip) {
    @code_hash.add_unique(slip.code_hash)
    @drawing.add(slip.drawing_id)
  }
}

// This leaves out 0, O and Q; 1, I and L; 2 and Z; 5 and S; 8 and B; U and V; and G, which is
// like 6.
const alphabet = "34679ACDEFHJKMNPRTWXY"
const code_size = 10

pub fn new_code() -> Text {
  var code = ""
  for _ in 0..code_size { code.push(alphabet[Random.below(alphabet.size)]) }
  code
}

// Only a code's letters and digits count, and not their case.
fn tidied(code: Str) -> List<u8> {
  code.bytes.upper_ascii().filter(c => c is 'A'..='Z' | '0'..='9')
}

pub fn hash_of(code: Str) -> Text { codec.hex(sha256.sha256(tidied(code))) }

// This goes by the code, which isn't saved, so the disk alone can't be used to try all 10,000 PINs.
pub fn pin_hash_of(code: Str, pin: Str) -> Text { codec.hex(sha256.hmac_bytes(tidied(code), pin)) }

const max_wrong_pins = 5
const stop_time = 15m

// A slip has one of these once its PIN has been chosen. `wrong_pins` counts those in a row.
pub data Latch { pin_hash: Text, wrong_pins: Int = 0, stopped_until: Moment? = none }

// How much longer sign-ins are stopped for, if they are.
pub fn Latch.wait_left(self, now: Moment) -> Duration? {
  until = try @stopped_until
  if now < until { until - now } else { none }
}

// Returns whether this PIN opens the latch.
pub fn Latch.try_pin(edit self, pin_hash: Str, now: Moment) -> Bool {
  spec is_stopped = old @stopped_until is some(until) and now < until
  claim result == (not is_stopped and pin_hash == old @pin_hash)
  claim @pin_hash == old @pin_hash

  // A stop isn't lengthened or cut short. Otherwise the fifth wrong PIN in a row begins one.
  claim if is_stopped {
    self == old self
  } else if not result and old @wrong_pins >= 4 {
    @stopped_until == now + 15m and @wrong_pins == 0
  } else {
    @stopped_until is none and @wrong_pins == (if result { 0 } else { old @wrong_pins + 1 })
  }

  if @wait_left(now) is not none { return false }
  is_right = pin_hash == @pin_hash
  is_last_try = not is_right and @wrong_pins >= max_wrong_pins - 1
  @wrong_pins = if is_right or is_last_try { 0 } else { @wrong_pins + 1 }
  @stopped_until = if is_last_try { now + stop_time } else { none }
  is_right
}

// One browser's sign-in to a slip, which is what a session is to an account.
pub data Visit { slip_id: Text, is_own_phone: Bool, ends_at: Moment }

pub data VisitIndexes { slip_id: store.Index<Text> }

pub VisitIndexes is store.Indexes<Text, Visit> {
  fn add_keys(edit self, _key: Text, visit: Visit) { @slip_id.add(visit.slip_id) }
}
