// How a guest's picks may change.
import server/private_rows { Private }
import server/saved_state { Tx }
import ../../share/picks { Picks }
import ../state { State }
import ./private_changes { opened }

pub fn enforce(before: State, after: State, edit tx: Tx) {
  kept_own_picks = tx.keeps_rule(
    "a guest changes only their own picks, and only while the baskets are open",
    picks_are_own_and_in_time(before, after, tx.user_id, tx.now),
  )
  proved require kept_own_picks

  kept_own_entries = tx.keeps_rule(
    "a guest places only their own entries, in real baskets",
    picks_place_own_entries(before, after),
  )
  proved require kept_own_entries

  kept_notice = tx.keeps_rule(
    "a guest is told of entries that came back, until they've placed them",
    entries_stay_back_until_placed(before, after),
  )
  proved require kept_notice
}

fn picks_are_own_and_in_time(before: State, after: State, user_id: Str, now: Moment) -> Bool {
  after.picks.all_changes(before.picks, (key, _, is_now) => {
    key.1 == user_id and is_now?.owner == user_id and before.is_open(key.0, now)
  })
}

fn picks_place_own_entries(before: State, after: State) -> Bool {
  after.picks.all_changes(before.picks, (key, _, is_now) => {
    stored = is_now else return true
    places_own_entries(before, key.0, stored.owner, opened(stored))
  })
}

fn places_own_entries(db: State, drawing_id: Str, guest_id: Str, chosen: Picks) -> Bool {
  claim result == every number, prize_id in chosen.placed {
    db.holds(drawing_id, guest_id, number) and db.prizes.row((drawing_id, prize_id)) is not none
  }

  (held, prize_ids) = (db.numbers_held(drawing_id, guest_id), db.prize_ids(drawing_id))
  chosen.placed.all((number, prize_id) => held.has(number) and prize_ids.has(prize_id))
}

// A guest's notice counts the entries that have come back. So all that takes one off it is being
// placed or voided, and nothing that the guest does puts one on it.
fn entries_stay_back_until_placed(before: State, after: State) -> Bool {
  after.picks.all_changes(before.picks, (key, was, is_now) => {
    (earlier, later) = (picks_of(key.1, was), picks_of(key.1, is_now))
    prize_ids = before.prize_ids(key.0)
    before.numbers_held(key.0, key.1).all(number => {
      later.has_come_back(number, prize_ids)
        == (earlier.has_come_back(number, prize_ids) and not later.placed.has(number))
    })
  })
}

fn picks_of(guest_id: Str, row: Private<Picks>?) -> Picks {
  stored = row else return Picks {}
  stored.read(private_rows.read_as(guest_id)) else Picks {}
}
