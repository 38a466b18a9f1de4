// Proves that some replies don't depend on what's private. Each function makes a reply, changes the
// secret and makes it again. Nothing calls them, but `stet prove` shows that they return true.
// Add any new query that opens picks or an outcome, and any new refusal of a volunteer.
import calls { Edit, Seen }
import server/backend { Staff, Tx, User }
import server/private_rows { Private }
import ../share/picks { Picks }
import ./access { Powers }
import ./basket { Basket }
import ./choosing
import ./drawings { Settings }
import ./entries
import ./outcome { Outcome }
import ./pickup { DeskRow }
import ./prizes { ListedPrize, Prize }
import ./results
import ./standing { Standing }
import ./state { State }

// A refusal could give a secret away too.
type Reply<T, E> = sent(T) | refused(E)

fn reply<T, E>(query: fn() -> T fails E) -> Reply<T, E> {
  :sent(query() catch failure { return :refused(failure) })
}

pub fn hand_hides_other_picks(
  edit db: State,
  user: User,
  asked_id: Text,
  drawing_id: Text,
  guest_id: Text,
  picks: Picks,
) -> ProofOnly<Bool> fails nothing {
  claim result

  if guest_id == user.id { return proof_only(true) }
  first = reply(() => choosing.hand(user, db, asked_id))
  db.picks.put((drawing_id, guest_id), Private(guest_id, picks))
  second = reply(() => choosing.hand(user, db, asked_id))
  proof_only(identical(first, second))
}

// All that a guest may know: the basket's size, its winning number, whether it's been collected,
// whether it's theirs, and either why it left them or how far away it is. So who else it was given
// away to may differ.
spec fn are_alike_to_guest(a: Basket, b: Basket, guest_id: Str) -> Bool {
  a.prize_id == b.prize_id
    and a.entry_count == b.entry_count
    and a.holder()?.entry == b.holder()?.entry
    and (a.pickup is none) == (b.pickup is none)
    and a.is_owned_by(guest_id) == b.is_owned_by(guest_id)
    and match (position(a, guest_id), position(b, guest_id)) {
      (none, none) => true
      (some(i), some(j)) => max(i - a.exits.size, -1) == max(j - b.exits.size, -1)
        and (a.exits.get(i) is some(:at_limit)) == (b.exits.get(j) is some(:at_limit))
      else => false
    }
}

spec fn position(basket: Basket, guest_id: Str) -> Int? {
  basket.line.find_where(place => place.guest_id == guest_id)
}

pub fn results_hide_other_places(
  edit db: State,
  user: User,
  id: Text,
  a: Outcome,
  b: Outcome,
) -> ProofOnly<Bool> fails nothing {
  proved require a.baskets.size == b.baskets.size
  proved require every i, basket in a.baskets { are_alike_to_guest(basket, b.baskets[i], user.id) }
  claim result

  prove every i, basket in a.baskets {
    identical(Standing(basket, user.id), Standing(b.baskets[i], user.id))
  }

  db.outcomes.put(id, Private(id, a))
  standings = access.standings(db, user, id)
  first = reply(() => results.list(user, db, id))
  db.outcomes.put(id, Private(id, b))
  again = access.standings(db, user, id)
  prove identical(standings, again)
  second = reply(() => results.list(user, db, id))
  proof_only(identical(first, second))
}

// A volunteer may know all but the ranks, and the places after the next three alternates.
spec fn are_alike_to_volunteer(a: Basket, b: Basket) -> Bool {
  a == Basket { ..b, line: a.line } and every i in 0..a.exits.size + 4 {
    a.line.get(i)?.guest_id == b.line.get(i)?.guest_id
      and a.line.get(i)?.entry == b.line.get(i)?.entry
  }
}

proof fn desk_rows_agree(
  db_a: State,
  a: Basket,
  db_b: State,
  b: Basket,
  id: Str,
  powers: Powers,
  first: DeskRow,
  second: DeskRow,
) {
  require identical(db_a.names, db_b.names) and identical(db_a.slips, db_b.slips)
  require identical(db_a.prizes, db_b.prizes)
  require are_alike_to_volunteer(a, b)
  require first.shows(db_a, id, a, powers) and second.shows(db_b, id, b, powers)
  claim identical(first, second)
}

pub fn desk_hides_ranks_and_later_alternates(
  edit db: State,
  staff: Staff,
  id: Text,
  a: Outcome,
  b: Outcome,
) -> ProofOnly<Bool> fails nothing {
  proved require a.baskets.size == b.baskets.size
  proved require every i, basket in a.baskets { are_alike_to_volunteer(basket, b.baskets[i]) }
  claim result

  db.outcomes.put(id, Private(id, a))
  spec db_a = db
  powers = access.powers(db, staff.id, id)
  first = reply(() => pickup.desk(staff, db, id))
  db.outcomes.put(id, Private(id, b))
  second = reply(() => pickup.desk(staff, db, id))
  spec has_prizes = every basket in a.baskets { db.prizes.row((id, basket.prize_id)) is not none }
  prove (first is :sent(_)) == has_prizes
  prove (second is :sent(_)) == has_prizes
  if first is :sent(rows) and second is :sent(again) {
    prove rows.size == a.baskets.size and again.size == rows.size
    prove every i, row in rows { row.shows(db_a, id, a.baskets[i], powers) }
    prove every i, row in rows { identical(row, again[i]) } by {
      desk_rows_agree(db_a, a.baskets[i], db, b.baskets[i], id, powers, row, again[i])
    }
  }

  proof_only(identical(first, second))
}

// The volunteers' calls whose refusals are compared below. Replacing a slip can be refused for
// playing too, but isn't here, since the claim on `slips.replace` says just when it's accepted.
// Nor are giving entries and making a slip, whose refusals are only tested.
pub type Attempt =
  | void(first: Int)
  | add_prize(Prize)
  | edit_prize(prize_id: Text, change: Edit<Prize>)
  | remove_prize(Seen<ListedPrize>)
  | edit_settings(Edit<Settings>)
  | pass(prize_id: Text, entry: Int)
  | collect(prize_id: Text, entry: Int)
  | give_away(prize_id: Text, guest_id: Text)

// This drops the result, so its reply is only whether it was refused, and why.
fn Attempt.make(self, staff: Staff, edit db: State, edit tx: Tx, id: Text) {
  match self {
    :void(first) => entries.void(staff, edit db, edit tx, id, first)
    :add_prize(prize) => { _ = prizes.add(staff, edit db, edit tx, id, prize) }
    :edit_prize(prize_id, change) => {
      _ = prizes.update(staff, edit db, edit tx, id, prize_id, change)
    }
    :remove_prize(seen) => prizes.remove(staff, edit db, edit tx, id, seen)
    :edit_settings(change) => { _ = drawings.update(staff, edit db, edit tx, id, change) }
    :pass(prize_id, entry) => {
      _ = pickup.pass(staff, edit db, edit tx, id, prize_id, entry)
    }
    :collect(prize_id, entry) => pickup.collect(staff, edit db, edit tx, id, prize_id, entry)
    :give_away(prize_id, guest_id) =>
      pickup.give_away(staff, edit db, edit tx, id, prize_id, guest_id)
  }
}

pub fn refusals_hide_picks(
  edit a: State,
  edit b: State,
  staff: Staff,
  edit tx: Tx,
  edit same_tx: Tx,
  id: Text,
  attempt: Attempt,
) -> ProofOnly<Bool> fails nothing {
  proved require identical(b, State { ..a, picks: b.picks }) and identical(tx, same_tx)
  claim result

  first = reply(() => attempt.make(staff, edit a, edit tx, id))
  second = reply(() => attempt.make(staff, edit b, edit same_tx, id))
  proof_only(identical(first, second))
}

// The draw copies the picks into its lists, so the desk's refusals mustn't depend on those either.
pub fn desk_refusals_hide_lists(
  edit db: State,
  staff: Staff,
  edit tx: Tx,
  id: Text,
  prize_id: Text,
  entry: Int,
  is_pass: Bool,
  a: Outcome,
  b: Outcome,
) -> ProofOnly<Bool> fails nothing {
  proved require a.win_limit == b.win_limit and a.baskets.size == b.baskets.size
  proved require every i, basket in a.baskets {
    are_alike_to_volunteer(basket, b.baskets[i])
      and db.prizes.row((id, basket.prize_id)) is not none
  }

  claim result

  prove a.baskets.find_where(it => it.prize_id == prize_id)
    == b.baskets.find_where(it => it.prize_id == prize_id)

  attempt: Attempt = if is_pass { :pass(prize_id, entry) } else { :collect(prize_id, entry) }
  spec was_playing = db.is_playing(id, tx.user_id)
  db.outcomes.put(id, Private(id, a))
  spec winner = pickup.winner(db, staff, id, prize_id, entry)
  spec is_allowed = winner is some(guest_id)
    and if is_pass { guest_id == tx.user_id or not was_playing } else { guest_id != tx.user_id }
  prove identical(access.whole_outcome(db, staff, id), some(a))
  prove was_playing == db.is_playing(id, tx.user_id)
  first = reply(() => attempt.make(staff, edit db, edit tx, id))
  prove (first is :sent(_)) == is_allowed
  db.outcomes.put(id, Private(id, b))
  prove identical(access.whole_outcome(db, staff, id), some(b))
  prove was_playing == db.is_playing(id, tx.user_id)
  prove winner == pickup.winner(db, staff, id, prize_id, entry)
  second = reply(() => attempt.make(staff, edit db, edit tx, id))
  prove (second is :sent(_)) == is_allowed
  proof_only(identical(first, second))
}

// The same goes for giving a prize away, which also asks how many prizes its guest has.
pub fn give_away_refusals_hide_lists(
  edit db: State,
  staff: Staff,
  edit tx: Tx,
  id: Text,
  prize_id: Text,
  guest_id: Text,
  a: Outcome,
  b: Outcome,
) -> ProofOnly<Bool> fails nothing {
  proved require a.win_limit == b.win_limit and a.baskets.size == b.baskets.size
  proved require every i, basket in a.baskets { are_alike_to_volunteer(basket, b.baskets[i]) }
  claim result

  prove a.baskets.find_where(it => it.prize_id == prize_id)
    == b.baskets.find_where(it => it.prize_id == prize_id)
  prove outcome.wins(a.baskets, guest_id) == outcome.wins(b.baskets, guest_id)

  spec (is_giver_playing, is_guest_playing) =
    (db.is_playing(id, tx.user_id), db.is_playing(id, guest_id))
  spec is_allowed = db.drawings.row(id) is not none
    and a.baskets.first_where(it => it.prize_id == prize_id) is some(basket)
    and basket.is_unclaimed()
    and not is_giver_playing
    and is_guest_playing
    and outcome.wins(a.baskets, guest_id) < a.win_limit
  prove every i, basket in a.baskets { basket.is_unclaimed() == b.baskets[i].is_unclaimed() }

  db.outcomes.put(id, Private(id, a))
  prove identical(access.whole_outcome(db, staff, id), some(a))
  prove is_giver_playing == db.is_playing(id, tx.user_id)
  prove is_guest_playing == db.is_playing(id, guest_id)
  first = reply(() => pickup.give_away(staff, edit db, edit tx, id, prize_id, guest_id))
  prove (first is :sent(_)) == is_allowed
  db.outcomes.put(id, Private(id, b))
  prove identical(access.whole_outcome(db, staff, id), some(b))
  prove is_guest_playing == db.is_playing(id, guest_id)
  second = reply(() => pickup.give_away(staff, edit db, edit tx, id, prize_id, guest_id))
  prove (second is :sent(_)) == is_allowed
  proof_only(identical(first, second))
}
