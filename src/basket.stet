// One prize's basket after it has been shuffled.

// A guest's place on a basket's list. `entry` is the first of theirs to come out, and `rank` is
// where they ranked this prize, with 0 for their favorite.
pub data Place { guest_id: Text, entry: Int, rank: Int }

// Why a prize moved on from a guest.
pub type Exit = at_limit | passed(volunteer_id: Text)

// `given_to` is the guest whom an unclaimed prize was given away to. It's none if the prize was
// collected by its holder.
pub data Pickup { volunteer_id: Text, at: Moment, given_to: Text? = none }

// `line` is fixed by the shuffle. The prize moves down it by adding to `exits`, which has an item
// for each place that it has left behind.
pub data Basket {
  prize_id: Text,
  entry_count: Int,
  line: List<Place>,
  exits: List<Exit> = [],
  pickup: Pickup? = none,
}

// The place on the list that has the prize. This is none once the list has run out, even if the
// prize has since been given away.
pub fn Basket.holder(self) -> read Place? { @line.get(@exits.size) }

pub fn Basket.is_held_by(self, guest_id: Str) -> Bool { @holder()?.guest_id == guest_id }

pub fn Basket.was_given_away_to(self, guest_id: Str) -> Bool {
  @holder() is none and @pickup?.given_to == guest_id
}

// The guest who holds the prize or was given it, and whose win limit it counts toward.
pub fn Basket.owner(self) -> Str? {
  if @holder() is some(place) { return place.guest_id }
  try @pickup?.given_to
}

pub fn Basket.is_owned_by(self, guest_id: Str) -> Bool { @owner() == guest_id }

pub fn Basket.is_unclaimed(self) -> Bool { @holder() is none and @pickup is none }

pub fn Basket.is_waiting(self) -> Bool { @holder() is not none and @pickup is none }

pub fn Basket.is_waiting_for(self, guest_id: Str) -> Bool {
  @is_owned_by(guest_id) and @pickup is none
}

// Whether a basket may go from `earlier` to this. Nothing changes once its prize is collected.
// Until then its list stays the same, and its record of exits only grows, up to the list's end.
// Only a prize that has a holder can be handed over, and only one that was unclaimed given away.
pub fn Basket.follows(self, earlier: Basket) -> Bool {
  if self == earlier { return true }

  // A new field won't compile until it's listed here.
  Basket { prize_id, entry_count, line, exits, pickup } = earlier
  pickup is none
    and @prize_id == prize_id
    and @entry_count == entry_count
    and @line == line
    and @exits.starts_with(exits)
    and if @pickup?.given_to is none {
      @exits.size <= @line.size and (@pickup is none or @holder() is not none)
    } else {
      earlier.is_unclaimed() and @exits.size == exits.size
    }
}
