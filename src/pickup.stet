// The pickup desk, where volunteers hand each prize over, pass it to the next alternate, or give it
// away once it's unclaimed.
import calls
import server/backend { Staff, Tx }
import server/private_rows { Private }
import ./access { Powers }
import ./account
import ./basket { Basket, Pickup, Place }
import ./outcome { Outcome }
import ./prizes { Prize }
import ./state { database, State }

pub data Drawn { key entry: Int, name: Text, is_slip: Bool }

// `passed_by` is a volunteer's name, or none if it was the win limit that moved the prize on.
pub data Skipped { guest: Drawn, passed_by: Text? }

// `given_to` is the guest's name, if the prize was given away.
pub data Handover { volunteer: Text, at: Moment, given_to: Text? }

// The last two fields say whether the volunteer who asked may act on the holder.
pub data DeskRow {
  key prize_id: Text,
  prize: Prize,
  entry_count: Int,
  skipped: List<Skipped>,
  holder: Drawn?,
  alternates: List<Drawn>,
  handover: Handover?,
  may_pass: Bool,
  may_hand_over: Bool,
}

// The rest of a list stays private, since it says who wanted the prize.
const alternates_shown = 3

// This is empty until the draw.
export query desk(staff: Staff, db: State, drawing_id: Text) -> List<DeskRow> {
  drawn = access.whole_outcome(db, staff, drawing_id) else return []
  powers = access.powers(db, staff.id, drawing_id)
  drawn.baskets.map(basket => desk_row(db, drawing_id, basket, powers))
}

// All that the desk says about a basket. privacy.stet's proof fails if this leaves out a field.
pub spec fn DeskRow.shows(
  self,
  db: State,
  drawing_id: Str,
  basket: Basket,
  powers: Powers,
) -> Bool {
  Basket { prize_id, entry_count, line, exits, pickup } = basket
  @prize_id == prize_id
    and db.prizes.row((drawing_id, prize_id)) == @prize
    and @entry_count == entry_count
    and @holder == named_at(db, line, exits.size)
    and @handover?.at == pickup?.at
    and @handover?.volunteer == pickup.map(it => account.name_of(db, it.volunteer_id))
    and @handover?.given_to == pickup?.given_to.map(id => account.name_of(db, id))
    and @may_pass == (line.get(exits.size) is some(place) and powers.allows(:pass(place.guest_id)))
    and @may_hand_over
      == (line.get(exits.size) is some(place) and powers.allows(:hand_over(place.guest_id)))
    and @alternates.size <= 3
    and @skipped.size == exits.size
    and (every i in 0..3 { @alternates.get(i) == named_at(db, line, exits.size + 1 + i) })
    and every i, skipped in @skipped {
      skipped.guest == named_at(db, line, i) and match exits[i] {
        :passed(id) => skipped.passed_by == account.name_of(db, id)
        :at_limit => skipped.passed_by is none
      }
    }
}

spec fn named_at(db: State, line: [Place], position: Int) -> Drawn? {
  named(db, try line.get(position))
}

fn desk_row(db: State, drawing_id: Str, basket: Basket, powers: Powers) -> DeskRow {
  claim succeeds == (db.prizes.row((drawing_id, basket.prize_id)) is not none)
  claim if succeeds { result.shows(db, drawing_id, basket, powers) }

  Basket { prize_id, entry_count, line, exits, pickup } = basket
  waiting = line[min(exits.size + 1, line.size)..]
  DeskRow {
    prize_id,
    prize: access.prize(db, drawing_id, prize_id),
    entry_count,
    skipped: List.filled_by(exits.size, i => Skipped {
      guest: named(db, line[i]),
      passed_by: if exits[i] is :passed(id) { account.name_of(db, id) } else { none },
    }),
    holder: basket.holder().map(place => named(db, place)),
    alternates: waiting[..min(alternates_shown, waiting.size)].map(place => named(db, place)),
    handover: pickup.map(it => Handover {
      volunteer: account.name_of(db, it.volunteer_id),
      at: it.at,
      given_to: it.given_to.map(id => account.name_of(db, id)),
    }),
    may_pass: basket.holder() is some(place) and powers.allows(:pass(place.guest_id)),
    may_hand_over: basket.holder() is some(place) and powers.allows(:hand_over(place.guest_id)),
  }
}

fn named(db: State, place: Place) -> Drawn {
  Drawn {
    entry: place.entry,
    name: account.name_of(db, place.guest_id),
    is_slip: db.slips.has(place.guest_id),
  }
}

// The guest that a prize is waiting for, if this is their winning number.
pub spec fn winner(db: State, staff: Staff, drawing_id: Str, prize_id: Str, entry: Int) -> Text? {
  if db.drawings.row(drawing_id) is none { return none }
  drawn = try access.whole_outcome(db, staff, drawing_id)
  basket = try drawn.baskets.first_where(it => it.prize_id == prize_id)
  place = try basket.holder()
  if basket.pickup is none and place.entry == entry { place.guest_id } else { none }
}

export mutation collect(
  staff: Staff,
  edit db: State,
  edit tx: Tx,
  drawing_id: Text,
  prize_id: Text,
  entry: Int,
) {
  claim succeeds
    == (winner(old db, staff, drawing_id, prize_id, entry) is some(guest_id)
      and guest_id != old tx.user_id)

  drawn = outcome_of(db, staff, drawing_id)
  index = waiting_basket(drawn, prize_id, entry)
  holder = drawn.baskets[index].holder() else never
  access.powers(db, tx.user_id, drawing_id).check(:hand_over(holder.guest_id))

  updated = drawn.after_pickup(index, Pickup { volunteer_id: tx.user_id, at: tx.now })
  db.outcomes.put(drawing_id, Private(drawing_id, updated))
}

// A prize that a pass has moved, and the name of whoever holds it now.
pub data Moved { prize: Text, holder: Text? }

// Several prizes can move, since an alternate may give one up to take this one.
export mutation pass(
  staff: Staff,
  edit db: State,
  edit tx: Tx,
  drawing_id: Text,
  prize_id: Text,
  entry: Int,
) -> List<Moved> {
  // A drawn prize can't be removed, but a proof starts from any rows.
  claim if access.whole_outcome(old db, staff, drawing_id) is some(saved)
      and every basket in saved.baskets {
        (old db).prizes.row((drawing_id, basket.prize_id)) is not none
      } {
    succeeds
      == (winner(old db, staff, drawing_id, prize_id, entry) is some(guest_id)
        and (guest_id == old tx.user_id or not (old db).is_playing(drawing_id, old tx.user_id)))
  }

  drawn = outcome_of(db, staff, drawing_id)
  index = waiting_basket(drawn, prize_id, entry)
  holder = drawn.baskets[index].holder() else never
  access.powers(db, tx.user_id, drawing_id).check(:pass(holder.guest_id))

  updated = drawn.after_pass(index, tx.user_id)
  moved = moves_between(db, drawing_id, drawn, updated)
  db.outcomes.put(drawing_id, Private(drawing_id, updated))
  moved
}

fn moves_between(db: State, drawing_id: Str, earlier: Outcome, later: Outcome) -> List<Moved> {
  claim succeeds
    or any basket in later.baskets { db.prizes.row((drawing_id, basket.prize_id)) is none }

  var moved = List<Moved>()
  for i, basket in later.baskets {
    if basket.exits.size == earlier.baskets[i].exits.size { continue }
    moved.push(Moved {
      prize: access.prize(db, drawing_id, basket.prize_id).name,
      holder: basket.holder().map(place => account.name_of(db, place.guest_id)),
    })
  }

  moved
}

// Names may repeat, so a label also has a slip's number or an account's address.
pub data Recipient { key id: Text, label: Text, slip_number: Int? }

// The guests who have an entry that isn't voided, in the order of their numbers.
export query recipients(staff: Staff, drawing_id: Text) -> List<Recipient> {
  (db, accounts) = (database.state(), database.members())
  valid = access.batches(db, staff, drawing_id).filter(batch => batch.voided_by is none)
  Set.of(valid.map(batch => batch.guest_id)).map(id => {
    address = accounts.get(id).map(member => " ({member.name})") else ""
    Recipient {
      id,
      label: "{account.name_of(db, id)}{address}",
      slip_number: db.slips.get(id)?.number,
    }
  })
}

export mutation give_away(
  staff: Staff,
  edit db: State,
  edit tx: Tx,
  drawing_id: Text,
  prize_id: Text,
  guest_id: Text,
) {
  claim succeeds
    == ((old db).drawings.row(drawing_id) is not none
      and access.whole_outcome(old db, staff, drawing_id) is some(saved)
      and saved.baskets.first_where(it => it.prize_id == prize_id) is some(basket)
      and basket.exits.size >= basket.line.size
      and basket.pickup is none
      and not (old db).is_playing(drawing_id, old tx.user_id)
      and (old db).is_playing(drawing_id, guest_id)
      and outcome.wins(saved.baskets, guest_id) < saved.win_limit)

  // That prize is saved as collected, with the guest, the volunteer and the time, and no list,
  // history or other prize changes.
  claim if succeeds {
    access.whole_outcome(old db, staff, drawing_id) is some(earlier)
      and access.whole_outcome(db, staff, drawing_id) is some(later)
      and earlier.baskets.find_where(it => it.prize_id == prize_id) is some(i)
      and later.baskets == earlier.baskets.with_item_at(i, Basket {
        ..earlier.baskets[i],
        pickup: Pickup { volunteer_id: old tx.user_id, at: old tx.now, given_to: guest_id },
      })
  }

  drawn = outcome_of(db, staff, drawing_id)
  index = unclaimed_basket(drawn, prize_id)
  access.powers(db, tx.user_id, drawing_id).check(:give_away)
  if not db.is_playing(drawing_id, guest_id) {
    fail calls.invalid("That guest has no entries in this drawing, or they've all been voided.")
  }

  if outcome.wins(drawn.baskets, guest_id) >= drawn.win_limit {
    fail calls.invalid("That guest already has as many prizes as the win limit allows.")
  }

  updated = drawn.after_give_away(index, guest_id, tx.user_id, tx.now)
  db.outcomes.put(drawing_id, Private(drawing_id, updated))
}

fn unclaimed_basket(drawn: Outcome, prize_id: Str) -> Size {
  index = basket_index(drawn, prize_id)
  if drawn.baskets[index].pickup is not none {
    fail calls.invalid("That prize has gone. It has already been collected.")
  }

  if not drawn.baskets[index].is_unclaimed() {
    fail calls.invalid("That prize is waiting for its winner, so it can't be given away.")
  }

  index
}

fn basket_index(drawn: Outcome, prize_id: Str) -> Size {
  drawn.baskets.find_where(basket => basket.prize_id == prize_id)
    else fail calls.not_found("That prize wasn't in the draw.")
}

fn outcome_of(db: State, staff: Staff, drawing_id: Str) -> Outcome {
  win_limit = access.drawing(db, drawing_id).settings.win_limit
  drawn = access.whole_outcome(db, staff, drawing_id)
    else fail calls.invalid("The winners haven't been drawn yet.")
  if drawn.win_limit != win_limit { panic("the win limit can't change after the draw") }
  drawn
}

// `entry` is the winning number that the volunteer saw. So if two of them pass the same prize at
// once, the second doesn't take it from the alternate.
fn waiting_basket(drawn: Outcome, prize_id: Str, entry: Int) -> Size {
  claim if succeeds {
    result < drawn.baskets.size and drawn.baskets[result].prize_id == prize_id
  }

  claim succeeds
    == (drawn.baskets.first_where(it => it.prize_id == prize_id) is some(found)
      and found.pickup is none
      and found.holder()?.entry == entry)

  index = basket_index(drawn, prize_id)
  if drawn.baskets[index].pickup is not none {
    fail calls.invalid("That prize has already been collected.")
  }

  if drawn.baskets[index].holder()?.entry != entry {
    fail calls.invalid("That prize has moved on from entry #{entry}. Check who holds it now.")
  }

  index
}
