// Giving an unclaimed prize away, to a guest whom a volunteer chooses.
part of pickup

// Names may repeat, so a label also has a slip's number or an account's address.
pub data Recipient { key id: Text, label: Text, slip_number: Int? }

// The guests who have an entry that isn't voided, in the order of their numbers.
export query recipients(staff: Staff, drawing_id: Text) -> List<Recipient> {
  (db, accounts) = (database.state(), database.members())
  valid = access.batches(db, staff, drawing_id).filter(batch => batch.voided_by is none)
  Set.of(valid.map(batch => batch.guest_id)).map(id => {
    address = accounts.get(id).map(member => " ({member.name})") else ""
    Recipient {
      id,
      label: "{account.name_of(db, id)}{address}",
      slip_number: db.slips.get(id)?.number,
    }
  })
}

export mutation give_away(
  staff: Staff,
  edit db: State,
  edit tx: Tx,
  drawing_id: Text,
  prize_id: Text,
  guest_id: Text,
) {
  claim succeeds
    == ((old db).drawings.row(drawing_id) is not none
      and access.whole_outcome(old db, staff, drawing_id) is some(saved)
      and saved.baskets.first_where(it => it.prize_id == prize_id) is some(basket)
      and basket.exits.size >= basket.line.size
      and basket.pickup is none
      and not (old db).is_playing(drawing_id, old tx.user_id)
      and (old db).is_playing(drawing_id, guest_id)
      and outcome.wins(saved.baskets, guest_id) < saved.win_limit)

  // That prize is saved as collected, with the guest, the volunteer and the time, and no list,
  // history or other prize changes.
  claim if succeeds {
    access.whole_outcome(old db, staff, drawing_id) is some(earlier)
      and access.whole_outcome(db, staff, drawing_id) is some(later)
      and earlier.baskets.find_where(it => it.prize_id == prize_id) is some(i)
      and later.baskets == earlier.baskets.with_item_at(i, Basket {
        ..earlier.baskets[i],
        pickup: Pickup { volunteer_id: old tx.user_id, at: old tx.now, given_to: guest_id },
      })
  }

  drawn = outcome_of(db, staff, drawing_id)
  index = unclaimed_basket(drawn, prize_id)
  access.powers(db, tx.user_id, drawing_id).check(:give_away)
  if not db.is_playing(drawing_id, guest_id) {
    fail calls.invalid("That guest has no entries in this drawing, or they've all been voided.")
  }

  if outcome.wins(drawn.baskets, guest_id) >= drawn.win_limit {
    fail calls.invalid("That guest already has as many prizes as the win limit allows.")
  }

  updated = drawn.after_give_away(index, guest_id, tx.user_id, tx.now)
  db.outcomes.put(drawing_id, Private(drawing_id, updated))
}

fn unclaimed_basket(drawn: Outcome, prize_id: Str) -> Size {
  index = basket_index(drawn, prize_id)
  if drawn.baskets[index].pickup is not none {
    fail calls.invalid("That prize has gone. It has already been collected.")
  }

  if not drawn.baskets[index].is_unclaimed() {
    fail calls.invalid("That prize is waiting for its winner, so it can't be given away.")
  }

  index
}
