// One prize's basket after it has been shuffled.

// A guest's place on a basket's list. `entry` is the first of theirs to come out, and `rank` is
// where they ranked this prize, with 0 for their favorite.
pub data Place { guest_id: Text, entry: Int, rank: Int }

// Why a prize moved on from a guest.
pub type Exit = at_limit | passed(volunteer_id: Text)

pub data Pickup { volunteer_id: Text, at: Moment }

// `line` is fixed by the shuffle. The prize moves down it by adding to `exits`, which has an item
// for each place that it has left behind.
pub data Basket {
  prize_id: Text,
  entry_count: Int,
  line: List<Place>,
  exits: List<Exit> = [],
  pickup: Pickup? = none,
}

// This is none once the list has run out.
pub fn Basket.holder(self) -> read Place? { @line.get(@exits.size) }

pub fn Basket.is_held_by(self, guest_id: Str) -> Bool {
  @holder() is some(place) and place.guest_id == guest_id
}

pub fn Basket.is_waiting(self) -> Bool { @holder() is not none and @pickup is none }

pub fn Basket.is_waiting_for(self, guest_id: Str) -> Bool {
  @is_held_by(guest_id) and @pickup is none
}

// Whether a basket may go from `earlier` to this. Nothing changes once its prize is collected.
// Until then its list stays the same, and its record of exits only grows, up to the list's end.
// Only a prize that has a holder can be collected.
pub fn Basket.follows(self, earlier: Basket) -> Bool {
  if self == earlier { return true }

  // A new field won't compile until it's listed here.
  Basket { prize_id, entry_count, line, exits, pickup } = earlier
  pickup is none
    and @prize_id == prize_id
    and @entry_count == entry_count
    and @line == line
    and @exits.starts_with(exits)
    and @exits.size <= @line.size
    and (@pickup is none or @holder() is not none)
}
