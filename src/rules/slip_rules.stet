// How paper slips are made, replaced and signed in to.
import server/saved_state { Tx }
import ../../share/paper { idle_limit }
import ../slip
import ../state { State }

pub fn enforce(before: State, after: State, edit tx: Tx) {
  kept_slips = tx.keeps_rule(
    "a slip is made with its first entries, and can then only be replaced",
    slips_stay_as_made(before, after),
  )
  proved require kept_slips

  kept_slip_entries = tx.keeps_rule(
    "a slip is given entries only in its own drawing, up to its limit, until it's replaced",
    slips_may_take_their_entries(before, after),
  )
  proved require kept_slip_entries

  kept_total = tx.keeps_rule(
    "replacing a slip voids all its entries, and gives out as many",
    replacing_keeps_the_total(before, after),
  )
  proved require kept_total

  kept_pins = tx.keeps_rule(
    "a PIN is chosen by signing in, and is never reset",
    pins_are_set_once(before, after, tx.user_id),
  )
  proved require kept_pins

  kept_visits = tx.keeps_rule(
    "a visit begins only by signing in to a slip that has a PIN",
    visits_begin_at_sign_in(before, after, tx.user_id),
  )
  proved require kept_visits

  kept_idle_limit = tx.keeps_rule(
    "a visit on a shared device lasts only while its holder uses it",
    visits_last_only_while_used(before, after, tx.user_id, tx.now),
  )
  proved require kept_idle_limit
}

// So nobody can reset a code, or bring back a slip that was replaced.
fn slips_stay_as_made(before: State, after: State) -> Bool {
  after.slips.all_changes(before.slips, (id, was, is_now) => {
    made = is_now else return false
    if was is not none { return was == slip.Slip { ..made, is_replaced: false } }
    key = (made.drawing_id, made.number)
    not before.batches.has(key) and after.batches.get(key)?.guest_id == id
  })
}

fn slips_may_take_their_entries(before: State, after: State) -> Bool {
  after.batches.all_changes(before.batches, (key, was, is_now) => {
    if was is not none { return true }
    batch = is_now else return true
    holder = after.slips.get(batch.guest_id) else return true
    holder.drawing_id == key.0
      and not holder.is_replaced
      and after.count_held(key.0, batch.guest_id) <= slip.max_entries
  })
}

// All that can happen to a slip is that it's replaced, so any change to one counts.
fn replacing_keeps_the_total(before: State, after: State) -> Bool {
  after.slips.all_changes(before.slips, (id, was, _) => {
    lost = was else return true
    not after.is_playing(lost.drawing_id, id)
      and after.batches.total_change(before.batches, batch => batch.unvoided()) == 0
  })
}

// Someone who is signing in to a slip has no user id yet. So no volunteer's call can touch a latch.
fn pins_are_set_once(before: State, after: State, user_id: Str) -> Bool {
  after.latches.all_changes(before.latches, (_, was, is_now) => {
    latch = is_now else return false
    user_id == "" and (was is none or was?.pin_hash == latch.pin_hash)
  })
}

fn visits_begin_at_sign_in(before: State, after: State, user_id: Str) -> Bool {
  after.visits.all_changes(before.visits, (_, was, is_now) => {
    visit = is_now else return true
    if was is some(earlier) {
      return earlier == slip.Visit { ..visit, ends_at: earlier.ends_at }
    }

    user_id == "" and after.latches.has(visit.slip_id)
  })
}

// A visit that has ended stays so, and one on a shared device never has over two minutes left.
fn visits_last_only_while_used(before: State, after: State, user_id: Str, now: Moment) -> Bool {
  after.visits.all_changes(before.visits, (_, was, is_now) => {
    visit = is_now else return true
    (visit.is_own_phone or visit.ends_at <= now + idle_limit)
      and (was is none
        or (visit.slip_id == user_id and was is some(earlier) and now < earlier.ends_at))
  })
}
