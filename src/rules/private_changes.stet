// How the rules look inside private rows. Only the functions that main.stet lists can get here, so
// a query can't.
import server/private_rows { Private }
import ../outcome { Outcome }
import ../state { State }

pub fn opened<T>(stored: Private<T>) -> read T {
  from stored

  stored.read(private_rows.read_as(stored.owner)) else never
}

// Tests each outcome that a change added. `holds` is given its drawing's id.
pub inline fn all_new_outcomes(
  before: State,
  after: State,
  holds: fn(Str, Outcome) -> Bool,
) -> Bool {
  after.outcomes.all_changes(before.outcomes, (id, was, is_now) => {
    if was is not none { return true }
    holds(id, opened(is_now else return true))
  })
}

// Tests each outcome that a change edited, and not one that it added or removed. `holds` is given
// its drawing's id, and then the earlier and the later outcome.
pub inline fn all_outcome_edits(
  before: State,
  after: State,
  holds: fn(Str, Outcome, Outcome) -> Bool,
) -> Bool {
  after.outcomes.all_changes(before.outcomes, (id, was, is_now) => {
    earlier = opened(was else return true)
    later = opened(is_now else return true)
    holds(id, earlier, later)
  })
}
