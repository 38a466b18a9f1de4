// When a drawing's terms may change. Those are its prizes and its win limit.
import server/saved_state { Tx }
import ../state { State }
import ./private_changes { all_outcome_edits }

pub fn enforce(before: State, after: State, edit tx: Tx) {
  kept_terms = tx.keeps_rule(
    "after the draw, the prizes, the entries and the win limit don't change",
    terms_are_fixed_by_the_draw(before, after),
  )
  proved require kept_terms

  kept_locked_terms = tx.keeps_rule(
    "the prizes and the win limit change only if guests can respond",
    terms_change_only_while_open(before, after, tx.now),
  )
  proved require kept_locked_terms
}

// This covers the change that makes the draw too, so what's drawn from is what stays on record.
fn terms_are_fixed_by_the_draw(before: State, after: State) -> Bool {
  after.prizes.all_changes(before.prizes, (key, _, _) => not after.outcomes.has(key.0))
    and after.batches.all_changes(before.batches, (key, _, _) => not after.outcomes.has(key.0))
    and after.picks.all_changes(before.picks, (key, _, _) => not after.outcomes.has(key.0))
    and after.drawings.all_changes(before.drawings, (id, was, is_now) => {
      if was is none { return true }
      not after.outcomes.has(id) or was?.settings.win_limit == is_now?.settings.win_limit
    })
    and all_outcome_edits(before, after, (_, was, is_now) => was.win_limit == is_now.win_limit)
}

// This goes by how the change leaves the baskets, so one that reopens them may also change the
// terms, and one that locks them may not. A deleted drawing takes its prizes with it, and
// entry_rules.stet allows that only if it has no entries.
fn terms_change_only_while_open(before: State, after: State, now: Moment) -> Bool {
  prizes_in_time = after.prizes.all_changes(before.prizes, (key, _, _) => {
    after.is_open(key.0, now) or not after.drawings.has(key.0)
  })

  prizes_in_time and after.drawings.all_changes(before.drawings, (id, was, is_now) => {
    if was is none or is_now is none { return true }
    after.is_open(id, now) or was?.settings.win_limit == is_now?.settings.win_limit
  })
}
