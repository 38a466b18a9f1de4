// How prizes may move after the draw.
import server/saved_state { Tx }
import ../outcome
import ../state { State }
import ./private_changes { all_outcome_edits, opened }

pub fn enforce(before: State, after: State, edit tx: Tx) {
  kept_onward = tx.keeps_rule(
    "no basket is reshuffled, and no collected prize is taken back",
    baskets_only_move_onward(before, after),
  )
  proved require kept_onward

  kept_turns = tx.keeps_rule(
    "an alternate is skipped only if they can't take the prize",
    nobody_is_skipped_unfairly(before, after),
  )
  proved require kept_turns

  kept_names = tx.keeps_rule(
    "a pass or a pickup is recorded under the volunteer who made it",
    desk_records_its_volunteer(before, after, tx.user_id),
  )
  proved require kept_names
}

// This is the rule that stops a draw from being removed, which `all_outcome_edits` wouldn't see.
fn baskets_only_move_onward(before: State, after: State) -> Bool {
  after.outcomes.all_changes(before.outcomes, (_, was, is_now) => {
    earlier = opened(was else return true)
    later = opened(is_now else return false)
    outcome.all_follow(later.baskets, earlier.baskets)
  })
}

// The win limit can't be used as an excuse to skip an alternate.
fn nobody_is_skipped_unfairly(before: State, after: State) -> Bool {
  all_outcome_edits(before, after, (id, earlier, later) => {
    drawing = after.drawings.get(id) else return false
    outcome.keeps_favorites(later.baskets, earlier.baskets, drawing.settings.win_limit)
  })
}

fn desk_records_its_volunteer(before: State, after: State, user_id: Str) -> Bool {
  all_outcome_edits(before, after, (_, earlier, later) => {
    outcome.is_signed_by(later.baskets, earlier.baskets, user_id)
  })
}
