// What a volunteer can't do in a drawing that they have entries in. The mutations ask
// `access.Powers`. These rules don't, so that one mistake can't change both.
import server/saved_state { Tx }
import ../outcome
import ../state { State }
import ./private_changes { all_outcome_edits }

pub fn enforce(before: State, after: State, edit tx: Tx) {
  kept_rivals_entries = tx.keeps_rule(
    "a playing volunteer voids only their own entries",
    players_void_only_their_own(before, after, tx.user_id),
  )
  proved require kept_rivals_entries

  kept_rivals_terms = tx.keeps_rule(
    "a playing volunteer changes neither the prizes nor the win limit",
    players_leave_the_terms_alone(before, after, tx.user_id),
  )
  proved require kept_rivals_terms

  kept_rivals_prizes = tx.keeps_rule(
    "a playing volunteer passes only their own prizes",
    players_pass_only_their_own(before, after, tx.user_id),
  )
  proved require kept_rivals_prizes

  kept_witness = tx.keeps_rule(
    "nobody hands a prize to themselves",
    nobody_hands_over_their_own(before, after, tx.user_id),
  )
  proved require kept_witness

  kept_give_aways = tx.keeps_rule(
    "a prize is given away only to a guest with an entry, by a volunteer with none",
    only_neutrals_give_away_to_players(before, after, tx.user_id),
  )
  proved require kept_give_aways
}

// All that can happen to a batch is that it's voided, so any change to one counts.
fn players_void_only_their_own(before: State, after: State, user_id: Str) -> Bool {
  after.batches.all_changes(before.batches, (key, was, _) => {
    batch = was else return true
    batch.guest_id == user_id or not before.is_playing(key.0, user_id)
  })
}

// entry_rules.stet lets a drawing be deleted, with its prizes, only if nobody has an entry in it.
fn players_leave_the_terms_alone(before: State, after: State, user_id: Str) -> Bool {
  same_prizes = after.prizes.all_changes(before.prizes, (key, _, _) => {
    not before.is_playing(key.0, user_id) or not after.drawings.has(key.0)
  })

  same_prizes and after.drawings.all_changes(before.drawings, (id, was, is_now) => {
    if was is none or is_now is none { return true }
    was?.settings.win_limit == is_now?.settings.win_limit or not before.is_playing(id, user_id)
  })
}

fn players_pass_only_their_own(before: State, after: State, user_id: Str) -> Bool {
  all_outcome_edits(before, after, (id, earlier, later) => {
    not before.is_playing(id, user_id)
      or outcome.passes_only_from(later.baskets, earlier.baskets, user_id)
  })
}

fn nobody_hands_over_their_own(before: State, after: State, user_id: Str) -> Bool {
  all_outcome_edits(before, after, (_, earlier, later) => {
    outcome.hands_nothing_to(later.baskets, earlier.baskets, user_id)
  })
}

fn only_neutrals_give_away_to_players(before: State, after: State, user_id: Str) -> Bool {
  all_outcome_edits(before, after, (id, earlier, later) => {
    outcome.recipients_since(later.baskets, earlier.baskets).all(guest_id => {
      before.is_playing(id, guest_id) and not before.is_playing(id, user_id)
    })
  })
}
