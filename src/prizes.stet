// Listing a drawing's prizes. Nothing here looks in a basket, so no refusal can tell a volunteer
// where the entries are.
import calls { Edit, Seen }
import server/backend { Staff, Tx, User }
import ./access
import ./records
import ./state { State }

pub type Prize = records.Prize

pub data ListedPrize { key id: Text, prize: Prize }

// This keeps the draw, which compares the baskets with each other, within one request's time.
const max_prizes = 200

export query list(user: User, db: State, drawing_id: Text) -> List<ListedPrize> {
  access.prizes(db, user, drawing_id).map(((id, prize)) => ListedPrize { id, prize })
}

// allow(mass-assignment): a volunteer chooses every field
export mutation add(
  _staff: Staff,
  edit db: State,
  edit tx: Tx,
  drawing_id: Text,
  prize: Prize,
) -> Text {
  access.check_terms_may_change(db, tx.user_id, drawing_id, tx.now)
  if db.prizes.count_under(drawing_id) >= max_prizes {
    fail calls.invalid("A drawing can have at most {max_prizes} prizes.")
  }

  id = tx.new_id()
  db.prizes.insert((drawing_id, id), prize)
  id
}

// allow(mass-assignment): a volunteer chooses every field
export mutation update(
  _staff: Staff,
  edit db: State,
  edit tx: Tx,
  drawing_id: Text,
  id: Text,
  change: Edit<Prize>,
) -> Prize {
  access.check_terms_may_change(db, tx.user_id, drawing_id, tx.now)
  prize = change.over(access.prize(db, drawing_id, id))
  db.prizes.put((drawing_id, id), prize)
  prize
}

// allow(mass-assignment): the prize that was seen is only compared
export mutation remove(
  _staff: Staff,
  edit db: State,
  edit tx: Tx,
  drawing_id: Text,
  seen: Seen<ListedPrize>,
) {
  access.check_terms_may_change(db, tx.user_id, drawing_id, tx.now)
  id = seen.value.id
  seen.check_unchanged(ListedPrize { id, prize: access.prize(db, drawing_id, id) })
  db.prizes.remove((drawing_id, id))
}
