// The tests that `State.rules` makes of every change. Each compares the saved data before the
// change with the data after it, and looks only at the rows that differ.
import server/private_rows { Private }
import ../share/paper { idle_limit }
import ../share/picks { Picks }
import ./outcome { Outcome }
import ./records { Batch }
import ./shuffle
import ./slip
import ./state { State }

// A new batch takes exactly the numbers by which its drawing's counter went up, and a counter never
// goes down. A batch is saved under its first number, so one change can't add two alike.
pub fn numbers_are_new(before: State, after: State) -> Bool {
  counters_rise = after.drawings.all_changes(before.drawings, (_, was, is_now) => {
    (was?.last_number else 0) <= (is_now?.last_number else 0)
  })

  counters_rise and after.batches.all_changes(before.batches, (key, was, is_now) => {
    if was is not none { return true }
    batch = is_now else return true
    batch.first == key.1
      and batch.first - 1 == last_number(before, key.0)
      and batch.first - 1 + batch.count == last_number(after, key.0)
  })
}

fn last_number(db: State, drawing_id: Str) -> Int {
  db.drawings.get(drawing_id)?.last_number else 0
}

// What that rule is for: no two batches share a number, so no entry has two owners. The part about
// the counter is what keeps this true when the next batch is given.
pub spec fn batches_are_apart(db: State) -> Bool {
  every key: (Text, Int) {
    if db.batches.row(key) is some(batch) {
      batch.first + batch.count - 1 <= (db.drawings.row(key.0)?.last_number else 0)
        and every first: Int {
          if first != key.1 and db.batches.row((key.0, first)) is some(other) {
            batch.first + batch.count <= other.first or other.first + other.count <= batch.first
          }
        }
    }
  }
}

pub proof fn batches_start_apart() { claim batches_are_apart(State {}) }

// All that can happen to a batch once it's given is that it's voided.
pub fn entries_stay_with_their_guest(before: State, after: State, user_id: Str) -> Bool {
  after.batches.all_changes(before.batches, (_, was, is_now) => {
    batch = is_now else return false
    if was is none { batch.guest_id != user_id } else { was == Batch { ..batch, voided_by: none } }
  })
}

pub fn batches_record_their_volunteer(before: State, after: State, user_id: Str) -> Bool {
  after.batches.all_changes(before.batches, (_, was, is_now) => {
    batch = is_now else return true
    (was is not none or batch.given_by == user_id)
      and (batch.voided_by is none or batch.voided_by == user_id)
  })
}

pub fn entries_are_given_in_time(before: State, after: State, now: Moment) -> Bool {
  after.batches.all_changes(before.batches, (key, was, _) => {
    was is not none or before.is_open(key.0, now)
  })
}

pub fn picks_are_own_and_in_time(before: State, after: State, user_id: Str, now: Moment) -> Bool {
  after.picks.all_changes(before.picks, (key, _, is_now) => {
    key.1 == user_id and is_now?.owner == user_id and before.is_open(key.0, now)
  })
}

pub fn places_own_entries(db: State, drawing_id: Str, guest_id: Str, chosen: Picks) -> Bool {
  claim result == every number, prize_id in chosen.placed {
    db.holds(drawing_id, guest_id, number) and db.prizes.row((drawing_id, prize_id)) is not none
  }

  (held, prize_ids) = (db.numbers_held(drawing_id, guest_id), db.prize_ids(drawing_id))
  chosen.placed.all((number, prize_id) => held.has(number) and prize_ids.has(prize_id))
}

// A guest's notice counts the entries that have come back. So all that takes one off it is being
// placed or voided, and nothing that the guest does puts one on it.
pub fn entries_stay_back_until_placed(before: State, after: State) -> Bool {
  after.picks.all_changes(before.picks, (key, was, is_now) => {
    (earlier, later) = (picks_of(key.1, was), picks_of(key.1, is_now))
    prize_ids = before.prize_ids(key.0)
    before.numbers_held(key.0, key.1).all(number => {
      later.has_come_back(number, prize_ids)
        == (earlier.has_come_back(number, prize_ids) and not later.placed.has(number))
    })
  })
}

fn picks_of(guest_id: Str, row: Private<Picks>?) -> Picks {
  stored = row else return Picks {}
  stored.read(private_rows.read_as(guest_id)) else Picks {}
}

// This covers the change that makes the draw too, so what's drawn from is what stays on record.
pub fn terms_are_fixed_by_the_draw(before: State, after: State) -> Bool {
  after.prizes.all_changes(before.prizes, (key, _, _) => not after.outcomes.has(key.0))
    and after.batches.all_changes(before.batches, (key, _, _) => not after.outcomes.has(key.0))
    and after.picks.all_changes(before.picks, (key, _, _) => not after.outcomes.has(key.0))
    and after.drawings.all_changes(before.drawings, (id, was, is_now) => {
      if was is none { return true }
      not after.outcomes.has(id) or was?.settings.win_limit == is_now?.settings.win_limit
    })
    and after.outcomes.all_changes(before.outcomes, (_, was, is_now) => {
      earlier = opened(was else return true)
      later = opened(is_now else return true)
      later.win_limit == earlier.win_limit
    })
}

// This goes by how the change leaves the baskets, so one that reopens them may also change the
// terms, and one that locks them may not. A deleted drawing takes its prizes with it, and
// `numbers_are_new` allows that only if it has no entries.
pub fn terms_change_only_while_open(before: State, after: State, now: Moment) -> Bool {
  prizes_in_time = after.prizes.all_changes(before.prizes, (key, _, _) => {
    after.is_open(key.0, now) or not after.drawings.has(key.0)
  })

  prizes_in_time and after.drawings.all_changes(before.drawings, (id, was, is_now) => {
    if was is none or is_now is none { return true }
    after.is_open(id, now) or was?.settings.win_limit == is_now?.settings.win_limit
  })
}

// Only the functions that main.stet lists can get here, so a query can't.
fn opened(stored: Private<Outcome>) -> read Outcome {
  from stored

  stored.read(private_rows.read_as(stored.owner)) else never
}

pub fn draws_match_the_picks(before: State, after: State) -> Bool {
  after.outcomes.all_changes(before.outcomes, (id, was, is_now) => {
    if was is not none { return true }
    drawn = opened(is_now else return true)
    shuffle.all_match_picks(drawn.baskets, before.prize_ids(id), before.entrants(id))
  })
}

pub fn draws_start_at_the_top(before: State, after: State) -> Bool {
  after.outcomes.all_changes(before.outcomes, (id, was, is_now) => {
    if was is not none { return true }
    drawn = opened(is_now else return true)
    drawing = after.drawings.get(id) else return false
    drawn.is_newly_drawn(drawing.settings.win_limit)
  })
}

// The win limit can't be used as an excuse to skip an alternate.
pub fn nobody_is_skipped_unfairly(before: State, after: State) -> Bool {
  after.outcomes.all_changes(before.outcomes, (id, was, is_now) => {
    earlier = opened(was else return true)
    later = opened(is_now else return true)
    drawing = after.drawings.get(id) else return false
    outcome.keeps_favorites(later.baskets, earlier.baskets, drawing.settings.win_limit)
  })
}

pub fn desk_records_its_volunteer(before: State, after: State, user_id: Str) -> Bool {
  after.outcomes.all_changes(before.outcomes, (_, was, is_now) => {
    earlier = opened(was else return true)
    later = opened(is_now else return true)
    outcome.is_signed_by(later.baskets, earlier.baskets, user_id)
  })
}

// All that can happen to a batch is that it's voided, so any change to one counts.
pub fn players_void_only_their_own(before: State, after: State, user_id: Str) -> Bool {
  after.batches.all_changes(before.batches, (key, was, _) => {
    batch = was else return true
    batch.guest_id == user_id or not before.is_playing(key.0, user_id)
  })
}

// `numbers_are_new` lets a drawing be deleted, with its prizes, only if nobody has an entry in it.
pub fn players_leave_the_terms_alone(before: State, after: State, user_id: Str) -> Bool {
  same_prizes = after.prizes.all_changes(before.prizes, (key, _, _) => {
    not before.is_playing(key.0, user_id) or not after.drawings.has(key.0)
  })

  same_prizes and after.drawings.all_changes(before.drawings, (id, was, is_now) => {
    if was is none or is_now is none { return true }
    was?.settings.win_limit == is_now?.settings.win_limit or not before.is_playing(id, user_id)
  })
}

pub fn players_pass_only_their_own(before: State, after: State, user_id: Str) -> Bool {
  after.outcomes.all_changes(before.outcomes, (id, was, is_now) => {
    earlier = opened(was else return true)
    later = opened(is_now else return true)
    not before.is_playing(id, user_id)
      or outcome.passes_only_from(later.baskets, earlier.baskets, user_id)
  })
}

pub fn nobody_hands_over_their_own(before: State, after: State, user_id: Str) -> Bool {
  after.outcomes.all_changes(before.outcomes, (_, was, is_now) => {
    earlier = opened(was else return true)
    later = opened(is_now else return true)
    outcome.hands_nothing_to(later.baskets, earlier.baskets, user_id)
  })
}

pub fn gifts_go_from_a_bystander_to_a_player(before: State, after: State, user_id: Str) -> Bool {
  after.outcomes.all_changes(before.outcomes, (id, was, is_now) => {
    earlier = opened(was else return true)
    later = opened(is_now else return true)
    outcome.recipients_since(later.baskets, earlier.baskets).all(guest_id => {
      before.is_playing(id, guest_id) and not before.is_playing(id, user_id)
    })
  })
}

// So nobody can reset a code, or bring back a slip that was replaced.
pub fn slips_stay_as_made(before: State, after: State) -> Bool {
  after.slips.all_changes(before.slips, (id, was, is_now) => {
    made = is_now else return false
    if was is not none { return was == slip.Slip { ..made, is_replaced: false } }
    key = (made.drawing_id, made.number)
    not before.batches.has(key) and after.batches.get(key)?.guest_id == id
  })
}

pub fn slips_may_take_their_entries(before: State, after: State) -> Bool {
  after.batches.all_changes(before.batches, (key, was, is_now) => {
    if was is not none { return true }
    batch = is_now else return true
    holder = after.slips.get(batch.guest_id) else return true
    holder.drawing_id == key.0
      and not holder.is_replaced
      and after.count_held(key.0, batch.guest_id) <= slip.max_entries
  })
}

// All that can happen to a slip is that it's replaced, so any change to one counts.
pub fn replacing_keeps_the_total(before: State, after: State) -> Bool {
  after.slips.all_changes(before.slips, (id, was, _) => {
    lost = was else return true
    not after.is_playing(lost.drawing_id, id)
      and after.batches.total_change(before.batches, batch => batch.unvoided()) == 0
  })
}

// Someone who is signing in to a slip has no user id yet. So no volunteer's call can touch a latch.
pub fn pins_are_set_once(before: State, after: State, user_id: Str) -> Bool {
  after.latches.all_changes(before.latches, (_, was, is_now) => {
    latch = is_now else return false
    user_id == "" and (was is none or was?.pin_hash == latch.pin_hash)
  })
}

pub fn visits_begin_at_sign_in(before: State, after: State, user_id: Str) -> Bool {
  after.visits.all_changes(before.visits, (_, was, is_now) => {
    visit = is_now else return true
    if was is some(earlier) {
      return earlier == slip.Visit { ..visit, ends_at: earlier.ends_at }
    }

    user_id == "" and after.latches.has(visit.slip_id)
  })
}

// A visit that has ended stays so, and one on a shared device never has over two minutes left.
pub fn visits_last_only_while_used(before: State, after: State, user_id: Str, now: Moment) -> Bool {
  after.visits.all_changes(before.visits, (_, was, is_now) => {
    visit = is_now else return true
    (visit.is_own_phone or visit.ends_at <= now + idle_limit)
      and (was is none
        or (visit.slip_id == user_id and was is some(earlier) and now < earlier.ends_at))
  })
}
