// The pickup desk, where volunteers hand each prize over or pass it to the next alternate. Its
// parts list the prizes, and give away those that are unclaimed.
import calls
import server/backend { Staff, Tx }
import server/private_rows { Private }
import ./access { Powers }
import ./account
import ./basket { Basket, Pickup, Place }
import ./outcome { Outcome }
import ./prizes { Prize }
import ./state { database, State }

part pickup/desk_rows, pickup/giving_away

// The guest that a prize is waiting for, if this is their winning number.
pub spec fn winner(db: State, staff: Staff, drawing_id: Str, prize_id: Str, entry: Int) -> Text? {
  if db.drawings.row(drawing_id) is none { return none }
  drawn = try access.whole_outcome(db, staff, drawing_id)
  basket = try drawn.baskets.first_where(it => it.prize_id == prize_id)
  place = try basket.holder()
  if basket.pickup is none and place.entry == entry { place.guest_id } else { none }
}

export mutation collect(
  staff: Staff,
  edit db: State,
  edit tx: Tx,
  drawing_id: Text,
  prize_id: Text,
  entry: Int,
) {
  claim succeeds
    == (winner(old db, staff, drawing_id, prize_id, entry) is some(guest_id)
      and guest_id != old tx.user_id)

  Waiting { drawn, index, holder_id } = waiting_prize(db, staff, drawing_id, prize_id, entry)
  access.powers(db, tx.user_id, drawing_id).check(:hand_over(holder_id))

  updated = drawn.after_pickup(index, Pickup { volunteer_id: tx.user_id, at: tx.now })
  db.outcomes.put(drawing_id, Private(drawing_id, updated))
}

// A prize that a pass has moved, and the name of whoever holds it now.
pub data Moved { prize: Text, holder: Text? }

// Several prizes can move, since an alternate may give one up to take this one.
export mutation pass(
  staff: Staff,
  edit db: State,
  edit tx: Tx,
  drawing_id: Text,
  prize_id: Text,
  entry: Int,
) -> List<Moved> {
  // A drawn prize can't be removed, but a proof starts from any rows.
  claim if access.whole_outcome(old db, staff, drawing_id) is some(saved)
      and every basket in saved.baskets {
        (old db).prizes.row((drawing_id, basket.prize_id)) is not none
      } {
    succeeds
      == (winner(old db, staff, drawing_id, prize_id, entry) is some(guest_id)
        and (guest_id == old tx.user_id or not (old db).is_playing(drawing_id, old tx.user_id)))
  }

  Waiting { drawn, index, holder_id } = waiting_prize(db, staff, drawing_id, prize_id, entry)
  access.powers(db, tx.user_id, drawing_id).check(:pass(holder_id))

  updated = drawn.after_pass(index, tx.user_id)
  moved = moves_between(db, drawing_id, drawn, updated)
  db.outcomes.put(drawing_id, Private(drawing_id, updated))
  moved
}

fn moves_between(db: State, drawing_id: Str, earlier: Outcome, later: Outcome) -> List<Moved> {
  claim succeeds
    or any basket in later.baskets { db.prizes.row((drawing_id, basket.prize_id)) is none }

  var moved = List<Moved>()
  for i, basket in later.baskets {
    if basket.exits.size == earlier.baskets[i].exits.size { continue }
    moved.push(Moved {
      prize: access.prize(db, drawing_id, basket.prize_id).name,
      holder: basket.holder().map(place => account.name_of(db, place.guest_id)),
    })
  }

  moved
}

fn basket_index(drawn: Outcome, prize_id: Str) -> Size {
  drawn.baskets.find_where(basket => basket.prize_id == prize_id)
    else fail calls.not_found("That prize wasn't in the draw.")
}

fn outcome_of(db: State, staff: Staff, drawing_id: Str) -> Outcome {
  win_limit = access.drawing(db, drawing_id).settings.win_limit
  drawn = access.whole_outcome(db, staff, drawing_id)
    else fail calls.invalid("The winners haven't been drawn yet.")
  if drawn.win_limit != win_limit { panic("the win limit can't change after the draw") }
  drawn
}

// A draw's outcome, the basket in it whose prize is waiting, and the guest that it's waiting for.
data Waiting { drawn: Outcome, index: Size, holder_id: Text }

fn waiting_prize(db: State, staff: Staff, drawing_id: Str, prize_id: Str, entry: Int) -> Waiting {
  drawn = outcome_of(db, staff, drawing_id)
  index = waiting_basket(drawn, prize_id, entry)
  holder_id = copy (drawn.baskets[index].holder() else never).guest_id
  Waiting { drawn, index, holder_id }
}

// `entry` is the winning number that the volunteer saw. So if two of them pass the same prize at
// once, the second doesn't take it from the alternate.
fn waiting_basket(drawn: Outcome, prize_id: Str, entry: Int) -> Size {
  claim if succeeds {
    result < drawn.baskets.size and drawn.baskets[result].prize_id == prize_id
  }

  claim succeeds
    == (drawn.baskets.first_where(it => it.prize_id == prize_id) is some(found)
      and found.pickup is none
      and found.holder()?.entry == entry)

  index = basket_index(drawn, prize_id)
  if drawn.baskets[index].pickup is not none {
    fail calls.invalid("That prize has already been collected.")
  }

  if drawn.baskets[index].holder()?.entry != entry {
    fail calls.invalid("That prize has moved on from entry #{entry}. Check who holds it now.")
  }

  index
}
