// What only a volunteer may change.
import server/saved_state { Tx }
import ../roles { Role }
import ../state { State }

pub fn enforce(before: State, after: State, edit tx: Tx) {
  // A new table won't compile until it's listed here. Those that are skipped are in pick_rules.stet
  // and slip_rules.stet.
  State { names, drawings, prizes, batches, outcomes, slips, picks: _, latches: _, visits: _ } =
    after
  is_volunteer = tx.role >= Role.volunteer.rank()

  only_own_name = names.all_changes(before.names, (id, _, _) => id == tx.user_id)
  tx.guard_rule("only a volunteer can set someone else's name", only_own_name or is_volunteer)

  only_volunteers = drawings.all_changes(before.drawings, (_, _, _) => is_volunteer)
    and prizes.all_changes(before.prizes, (_, _, _) => is_volunteer)
    and batches.all_changes(before.batches, (_, _, _) => is_volunteer)
    and outcomes.all_changes(before.outcomes, (_, _, _) => is_volunteer)
    and slips.all_changes(before.slips, (_, _, _) => is_volunteer)
  kept_only_volunteers = tx.keeps_rule("only volunteers run a drawing", only_volunteers)
  proved require kept_only_volunteers
}
