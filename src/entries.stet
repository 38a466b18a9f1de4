// Giving guests their numbered entries, and voiding those that were given by mistake.
import calls
import fields
import server/backend { Staff, Tx }
import ./access
import ./account
import ./records { Batch }
import ./slip
import ./state { State }

pub type BatchSize = records.BatchSize

pub data Receipt { guest: Text, first: Int, last: Int }

// A line of the volunteers' record. It says nothing of where the entries are.
pub data GivenBatch {
  first: Int,
  count: Int,
  guest_id: Text,
  guest: Text,
  given_by: Text,
  given_at: Moment,
  voided_by: Text?,
  may_void: Bool,
}

pub GivenBatch is fields.Fields

export query list(staff: Staff, db: State, drawing_id: Text) -> List<GivenBatch> {
  powers = access.powers(db, staff.id, drawing_id)
  access.batches(db, staff, drawing_id).map(batch => GivenBatch {
    first: batch.first,
    count: batch.count,
    guest_id: batch.guest_id,
    guest: account.name_of(db, batch.guest_id),
    given_by: account.name_of(db, batch.given_by),
    given_at: batch.given_at,
    voided_by: batch.voided_by.map(id => account.name_of(db, id)),
    may_void: powers.allows(:void(batch.guest_id)),
  })
}

export mutation give(
  staff: Staff,
  edit db: State,
  edit tx: Tx,
  drawing_id: Text,
  guest_id: Text,
  count: BatchSize,
) -> Receipt {
  access.check_open(db, drawing_id, tx.now)
  if guest_id == tx.user_id {
    fail calls.invalid("Ask another volunteer to give you your entries.", field: "guest_id")
  }

  if db.slips.has(guest_id) {
    _ = access.working_slip(db, staff, drawing_id, guest_id)
  } else if tx.members.get(guest_id)?.disabled != false {
    fail calls.invalid("That guest's account has been disabled or removed.", field: "guest_id")
  }

  first = add_batch(edit db, tx, drawing_id, guest_id, count)

  // A refusal saves nothing, so this can count the new entries with the rest.
  if db.slips.has(guest_id) {
    held = db.count_held(drawing_id, guest_id)
    if held > slip.max_entries {
      why: Text =
        "A slip can have at most {slip.max_entries} entries, and this one has {held - count}."
      fail calls.invalid(why, field: "count")
    }
  }

  Receipt { guest: account.name_of(db, guest_id), first, last: first + count - 1 }
}

// Gives a guest the drawing's next numbers, and returns the first of them.
pub fn add_batch(edit db: State, tx: Tx, drawing_id: Str, guest_id: Text, count: BatchSize) -> Int {
  require guest_id != tx.user_id

  var drawing = access.drawing(db, drawing_id)
  first = drawing.last_number + 1
  batch = Batch { first, count, guest_id, given_by: tx.user_id, given_at: tx.now }
  drawing.last_number += count
  db.batches.insert((drawing_id, first), batch)
  db.drawings.put(drawing_id, drawing)
  first
}

// A batch's guest and numbers never change, so its first number is all that has to be sent.
export mutation void(staff: Staff, edit db: State, edit tx: Tx, drawing_id: Text, first: Int) {
  claim succeeds
    == ((old db).drawings.row(drawing_id) is not none
      and (old db).outcomes.row(drawing_id) is none
      and (old db).batches.row((drawing_id, first)) is some(given)
      and given.voided_by is none
      and (given.guest_id == old tx.user_id or not (old db).is_playing(drawing_id, old tx.user_id)))

  access.check_not_drawn(db, drawing_id)
  var batch = access.batch(db, staff, drawing_id, first)
  if batch.voided_by is not none {
    fail calls.invalid("Those entries have already been voided.")
  }

  access.powers(db, tx.user_id, drawing_id).check(:void(batch.guest_id))
  batch.voided_by = tx.user_id
  db.batches.put((drawing_id, first), batch)
}
