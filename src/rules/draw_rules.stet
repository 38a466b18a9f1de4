// Who may hold a prize, and what a new draw has to look like.
import server/saved_state { Tx }
import ../outcome
import ../shuffle
import ../state { State }
import ./private_changes { all_new_outcomes, opened }

pub fn enforce(before: State, after: State, edit tx: Tx) {
  kept_limit =
    tx.keeps_rule("nobody exceeds the win limit", nobody_exceeds_the_limit(before, after))
  proved require kept_limit

  kept_picks = tx.keeps_rule(
    "a draw's lists come from the guests' picks",
    draws_match_the_picks(before, after),
  )
  proved require kept_picks

  kept_start = tx.keeps_rule(
    "at the draw, each prize goes to the first guest who can take it",
    draws_start_at_the_top(before, after),
  )
  proved require kept_start
}

fn nobody_exceeds_the_limit(before: State, after: State) -> Bool {
  after.outcomes.all_changes(before.outcomes, (id, _, is_now) => {
    drawn = opened(is_now else return true)
    after.drawings.get(id) is some(drawing)
      and outcome.is_within_limit(drawn.baskets, drawing.settings.win_limit)
  })
}

fn draws_match_the_picks(before: State, after: State) -> Bool {
  all_new_outcomes(before, after, (id, drawn) => {
    shuffle.all_match_picks(drawn.baskets, before.prize_ids(id), before.entrants(id))
  })
}

fn draws_start_at_the_top(before: State, after: State) -> Bool {
  all_new_outcomes(before, after, (id, drawn) => {
    drawing = after.drawings.get(id) else return false
    drawn.is_newly_drawn(drawing.settings.win_limit)
  })
}
