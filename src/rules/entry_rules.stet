// How entries are numbered, given and voided.
import server/saved_state { Tx }
import ../records { Batch }
import ../state { State }

pub fn enforce(before: State, after: State, edit tx: Tx) {
  kept_numbers = tx.keeps_rule("no number is given out twice", numbers_are_new(before, after))
  proved require kept_numbers

  kept_batches = tx.keeps_rule(
    "entries never change hands, and nobody gives them to themselves",
    entries_stay_with_their_guest(before, after, tx.user_id),
  )
  proved require kept_batches

  kept_givers = tx.keeps_rule(
    "entries are given and voided under the name of the volunteer who did it",
    batches_record_their_volunteer(before, after, tx.user_id),
  )
  proved require kept_givers

  kept_lock = tx.keeps_rule(
    "entries are given only while the baskets are open",
    entries_are_given_in_time(before, after, tx.now),
  )
  proved require kept_lock
}

// A new batch takes exactly the numbers by which its drawing's counter went up, and a counter never
// goes down. A batch is saved under its first number, so one change can't add two alike.
fn numbers_are_new(before: State, after: State) -> Bool {
  counters_rise = after.drawings.all_changes(before.drawings, (_, was, is_now) => {
    (was?.last_number else 0) <= (is_now?.last_number else 0)
  })

  counters_rise and after.batches.all_changes(before.batches, (key, was, is_now) => {
    if was is not none { return true }
    batch = is_now else return true
    batch.first == key.1
      and batch.first - 1 == last_number(before, key.0)
      and batch.first - 1 + batch.count == last_number(after, key.0)
  })
}

fn last_number(db: State, drawing_id: Str) -> Int {
  db.drawings.get(drawing_id)?.last_number else 0
}

// What that rule is for: no two batches share a number, so no entry has two owners. The part about
// the counter is what keeps this true when the next batch is given.
pub spec fn batches_are_apart(db: State) -> Bool {
  every key: (Text, Int) {
    if db.batches.row(key) is some(batch) {
      batch.first + batch.count - 1 <= (db.drawings.row(key.0)?.last_number else 0)
        and every first: Int {
          if first != key.1 and db.batches.row((key.0, first)) is some(other) {
            batch.first + batch.count <= other.first or other.first + other.count <= batch.first
          }
        }
    }
  }
}

pub proof fn batches_start_apart() { claim batches_are_apart(State {}) }

// All that can happen to a batch once it's given is that it's voided.
fn entries_stay_with_their_guest(before: State, after: State, user_id: Str) -> Bool {
  after.batches.all_changes(before.batches, (_, was, is_now) => {
    batch = is_now else return false
    if was is none { batch.guest_id != user_id } else { was == Batch { ..batch, voided_by: none } }
  })
}

fn batches_record_their_volunteer(before: State, after: State, user_id: Str) -> Bool {
  after.batches.all_changes(before.batches, (_, was, is_now) => {
    batch = is_now else return true
    (was is not none or batch.given_by == user_id)
      and (batch.voided_by is none or batch.voided_by == user_id)
  })
}

fn entries_are_given_in_time(before: State, after: State, now: Moment) -> Bool {
  after.batches.all_changes(before.batches, (key, was, _) => {
    was is not none or before.is_open(key.0, now)
  })
}
