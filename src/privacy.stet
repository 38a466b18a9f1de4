// Proves that some replies don't depend on what's private. Each function makes a reply, changes the
// secret and makes it again. Nothing calls them, but `stet prove` shows that they return true.
// Add any new query that opens picks or an outcome.
import server/backend { Staff, User }
import server/private_rows { Private }
import ../share/picks { Picks }
import ./access { Powers }
import ./basket { Basket }
import ./choosing
import ./outcome { Outcome }
import ./pickup { DeskRow }
import ./results
import ./standing { Standing }
import ./state { State }

// A refusal could give a secret away too.
type Reply<T, E> = sent(T) | refused(E)

fn reply<T, E>(query: fn() -> T fails E) -> Reply<T, E> {
  :sent(query() catch failure { return :refused(failure) })
}

pub fn hand_hides_other_picks(
  edit db: State,
  user: User,
  asked_id: Text,
  drawing_id: Text,
  guest_id: Text,
  picks: Picks,
) -> ProofOnly<Bool> fails nothing {
  claim result

  if guest_id == user.id { return proof_only(true) }
  first = reply(() => choosing.hand(user, db, asked_id))
  db.picks.put((drawing_id, guest_id), Private(guest_id, picks))
  second = reply(() => choosing.hand(user, db, asked_id))
  proof_only(identical(first, second))
}

// All that a guest may know: the basket's size, its winning number, whether it's been collected,
// and either why it left them or how far away it is.
spec fn are_alike_to_guest(a: Basket, b: Basket, guest_id: Str) -> Bool {
  a.prize_id == b.prize_id
    and a.entry_count == b.entry_count
    and a.holder()?.entry == b.holder()?.entry
    and (a.pickup is none) == (b.pickup is none)
    and a.is_held_by(guest_id) == b.is_held_by(guest_id)
    and match (position(a, guest_id), position(b, guest_id)) {
      (none, none) => true
      (some(i), some(j)) => max(i - a.exits.size, -1) == max(j - b.exits.size, -1)
        and (a.exits.get(i) is some(:at_limit)) == (b.exits.get(j) is some(:at_limit))
      else => false
    }
}

spec fn position(basket: Basket, guest_id: Str) -> Int? {
  basket.line.find_where(place => place.guest_id == guest_id)
}

pub fn results_hide_other_places(
  edit db: State,
  user: User,
  id: Text,
  a: Outcome,
  b: Outcome,
) -> ProofOnly<Bool> fails nothing {
  proved require a.baskets.size == b.baskets.size
  proved require every i, basket in a.baskets { are_alike_to_guest(basket, b.baskets[i], user.id) }
  claim result

  prove every i, basket in a.baskets {
    identical(Standing(basket, user.id), Standing(b.baskets[i], user.id))
  }

  db.outcomes.put(id, Private(id, a))
  standings = access.standings(db, user, id)
  first = reply(() => results.list(user, db, id))
  db.outcomes.put(id, Private(id, b))
  again = access.standings(db, user, id)
  prove identical(standings, again)
  second = reply(() => results.list(user, db, id))
  proof_only(identical(first, second))
}

// A volunteer may know all but the ranks, and the places after the next three alternates.
spec fn are_alike_to_volunteer(a: Basket, b: Basket) -> Bool {
  a == Basket { ..b, line: a.line } and every i in 0..a.exits.size + 4 {
    a.line.get(i)?.guest_id == b.line.get(i)?.guest_id
      and a.line.get(i)?.entry == b.line.get(i)?.entry
  }
}

proof fn desk_rows_agree(
  db_a: State,
  a: Basket,
  db_b: State,
  b: Basket,
  id: Str,
  powers: Powers,
  first: DeskRow,
  second: DeskRow,
) {
  require identical(db_a.names, db_b.names) and identical(db_a.prizes, db_b.prizes)
  require are_alike_to_volunteer(a, b)
  require first.shows(db_a, id, a, powers) and second.shows(db_b, id, b, powers)
  claim identical(first, second)
}

pub fn desk_hides_ranks_and_later_alternates(
  edit db: State,
  staff: Staff,
  id: Text,
  a: Outcome,
  b: Outcome,
) -> ProofOnly<Bool> fails nothing {
  proved require a.baskets.size == b.baskets.size
  proved require every i, basket in a.baskets { are_alike_to_volunteer(basket, b.baskets[i]) }
  claim result

  db.outcomes.put(id, Private(id, a))
  spec db_a = db
  powers = access.powers(db, staff.id, id)
  first = reply(() => pickup.desk(staff, db, id))
  db.outcomes.put(id, Private(id, b))
  second = reply(() => pickup.desk(staff, db, id))
  prove (first is :sent(_)) == (second is :sent(_))
  if first is :sent(rows) and second is :sent(again) {
    prove rows.size == a.baskets.size and again.size == rows.size
    prove every i, row in rows { row.shows(db_a, id, a.baskets[i], powers) }
    prove every i, row in rows { identical(row, again[i]) } by {
      desk_rows_agree(db_a, a.baskets[i], db, b.baskets[i], id, powers, row, again[i])
    }
  }

  proof_only(identical(first, second))
}
