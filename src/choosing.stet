// A guest's own entries: seeing them, moving them and ranking the prizes. No call here names a
// guest, so there's no way to ask for someone else's.
import calls
import server/backend { Tx, User }
import server/private_rows { Private }
import ../share/picks { Picks }
import ./access
import ./state { State }

// `numbers` are the guest's unvoided entries, and `voided` counts their others.
pub data Hand { numbers: List<Int>, picks: Picks, voided: Int }

// The prize whose basket has this entry of the user's. It's none if the entry is unused or voided,
// or if that prize has been removed.
spec fn basket_of(db: State, user: User, drawing_id: Str, number: Int) -> Text? {
  prize_id = try access.own_picks(db, user, drawing_id).placed.get(number)
  if not db.holds(drawing_id, user.id, number) { return none }
  if db.prizes.row((drawing_id, prize_id)) is none { none } else { prize_id }
}

// The user's ranking, without the prizes that have been removed.
spec fn ranking_of(db: State, user: User, drawing_id: Str) -> [Text] {
  saved = access.own_picks(db, user, drawing_id).ranking
  saved.filter(prize_id => db.prizes.row((drawing_id, prize_id)) is not none)
}

// Whether this unvoided entry of the user's was in the basket of a prize that has been removed, and
// hasn't been placed since.
spec fn has_come_back(db: State, user: User, drawing_id: Str, number: Int) -> Bool {
  saved = access.own_picks(db, user, drawing_id)
  db.holds(drawing_id, user.id, number)
    and if saved.placed.get(number) is some(prize_id) {
      db.prizes.row((drawing_id, prize_id)) is none
    } else {
      saved.returned.has(number)
    }
}

export query hand(user: User, db: State, drawing_id: Text) -> Hand {
  claim if succeeds {
    every number: Int {
      result.numbers.has(number) == db.holds(drawing_id, user.id, number)
        and result.picks.placed.get(number) == basket_of(db, user, drawing_id, number)
    }
  }

  claim if succeeds { result.picks.ranking == ranking_of(db, user, drawing_id) }
  claim if succeeds {
    every number: Int {
      result.picks.returned.has(number) == has_come_back(db, user, drawing_id, number)
    }
  }

  numbers = db.numbers_held(drawing_id, user.id)
  given = db.batches_of(drawing_id, user.id).sum(batch => batch.count)
  Hand { voided: given - numbers.size, numbers, picks: current_picks(db, user, drawing_id) }
}

// `from` and `to` are prizes' ids, or none for the unused entries. `from` is where the guest saw
// these entries, so that a screen that's behind can't take them out of some other basket.
export mutation move(
  user: User,
  edit db: State,
  edit tx: Tx,
  drawing_id: Text,
  numbers: List<Int>,
  from: Text?,
  to: Text?,
) {
  claim succeeds
    == ((old db).is_open(drawing_id, old tx.now)
      and not numbers.is_empty()
      and (if to is some(prize_id) { (old db).prizes.row((drawing_id, prize_id)) is not none })
      and every number in numbers {
        (old db).holds(drawing_id, user.id, number)
          and basket_of(old db, user, drawing_id, number) == from
      })

  // These entries move, and the guest's others don't.
  claim if succeeds {
    every number: Int {
      basket_of(db, user, drawing_id, number)
        == (if numbers.has(number) { to } else { basket_of(old db, user, drawing_id, number) })
    }
  }

  // A basket that's entered for the first time is ranked last, and no other rank changes.
  claim if succeeds {
    earlier = ranking_of(old db, user, drawing_id)
    ranking = access.own_picks(db, user, drawing_id).ranking
    if to is some(prize_id) and not earlier.has(prize_id) {
      ranking == earlier + [prize_id]
    } else {
      ranking == earlier
    }
  }

  claim if succeeds { saved_own_picks(old db, db, user, drawing_id) }

  access.check_open(db, drawing_id, tx.now)
  (held, prize_ids) = (db.numbers_held(drawing_id, user.id), db.prize_ids(drawing_id))
  check_move(numbers, to, held, prize_ids)

  var picks = current_picks(db, user, drawing_id)
  if numbers.first_where(number => picks.placed.get(number) != from) is some(moved) {
    fail calls.invalid("Entry #{moved} has moved since you saw it. Please try again.")
  }

  picks.move(numbers, to)
  db.picks.put((drawing_id, user.id), Private(user.id, picks))
}

fn check_move(numbers: [Int], to: Text?, held: [Int], prize_ids: [Text]) {
  claim if succeeds {
    every number in numbers { held.has(number) }
  }

  claim if succeeds and to is some(prize_id) { prize_ids.has(prize_id) }

  if numbers.is_empty() { fail calls.invalid("There are no entries to move.") }
  if numbers.first_where(number => not held.has(number)) is some(other) {
    fail calls.forbidden("Entry #{other} isn't one of yours.")
  }

  if to is some(prize_id) and not prize_ids.has(prize_id) {
    fail calls.not_found("That prize has been removed.")
  }
}

export mutation rank(
  user: User,
  edit db: State,
  edit tx: Tx,
  drawing_id: Text,
  prize_id: Text,
  above: Text?,
) {
  claim every number: Int {
    basket_of(db, user, drawing_id, number) == basket_of(old db, user, drawing_id, number)
  }

  // The prize is saved where the guest put it.
  claim if succeeds {
    ranking = access.own_picks(db, user, drawing_id).ranking
    ranking.find(prize_id) is some(position) and ranking.get(position + 1) == above
  }

  // The other prizes stay in their order.
  claim if succeeds {
    access.own_picks(db, user, drawing_id).ranking.filter(id => id != prize_id)
      == ranking_of(old db, user, drawing_id).filter(id => id != prize_id)
  }

  claim if succeeds { saved_own_picks(old db, db, user, drawing_id) }

  access.check_open(db, drawing_id, tx.now)
  _ = access.prize(db, drawing_id, prize_id)
  var picks = current_picks(db, user, drawing_id)
  check_rank(picks.ranking, prize_id, above)
  picks.rank(prize_id, above)
  db.picks.put((drawing_id, user.id), Private(user.id, picks))
}

fn check_rank(ranking: [Text], prize_id: Text, above: Text?) {
  if not ranking.has(prize_id) {
    fail calls.invalid("Drop an entry in that basket before you rank it.")
  }

  // Otherwise a prize that the guest dragged upward would be ranked last.
  if above is some(other) and (other == prize_id or not ranking.has(other)) {
    fail calls.invalid("Your favorites have changed since you saw them. Please try again.")
  }
}

// Volunteers never edit a guest's picks, so this catches up with what they've voided or removed.
fn current_picks(db: State, user: User, drawing_id: Str) -> Picks {
  claim every number: Int {
    result.placed.get(number) == basket_of(db, user, drawing_id, number)
  }

  claim every number, prize_id in result.placed {
    db.holds(drawing_id, user.id, number) and db.prizes.row((drawing_id, prize_id)) is not none
  }

  claim result.ranking == ranking_of(db, user, drawing_id)

  claim every number: Int {
    result.returned.has(number) == has_come_back(db, user, drawing_id, number)
  }

  var picks = access.own_picks(db, user, drawing_id)
  picks.record_returns_and_prune(db.numbers_held(drawing_id, user.id), db.prize_ids(drawing_id))
  picks
}

// What the proof of `State.rules` has to know about these mutations.
spec fn saved_own_picks(before: State, after: State, user: User, drawing_id: Text) -> Bool {
  after.picks.differs_only_at(before.picks, (drawing_id, user.id))
    and after.picks.row((drawing_id, user.id))?.owner == user.id
    and every number, prize_id in access.own_picks(after, user, drawing_id).placed {
      before.holds(drawing_id, user.id, number)
        and before.prizes.row((drawing_id, prize_id)) is not none
    }
    and every number: Int {
      if before.holds(drawing_id, user.id, number) {
        saved = access.own_picks(after, user, drawing_id)
        saved.returned.has(number)
          == (has_come_back(before, user, drawing_id, number) and not saved.placed.has(number))
      }
    }
}
