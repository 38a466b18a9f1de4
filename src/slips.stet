// Making paper slips for guests who have no account, and replacing those that are lost.
import calls
import json
import settings
import sha256
import client/new_token
import server/backend { ShownOnce, Staff, Tx }
import ../share/paper { Paper }
import ../share/refusals
import ./access
import ./account { UserName }
import ./entries { BatchSize }
import ./records { Batch }
import ./slip { Slip }
import ./state { State }

// `entry_count` leaves out the entries that were voided.
pub data ListedSlip { key id: Text, label: Text, entry_count: Int }

export query list(staff: Staff, db: State, drawing_id: Text) -> List<ListedSlip> {
  access.slips(db, staff, drawing_id).map(((id, listed)) => ListedSlip {
    id,
    label: listed.label(),
    entry_count: db.count_held(drawing_id, id),
  })
}

// The address to put on a slip, if one is set. A bad SITE_URL is logged when the server starts.
export query site_address(_staff: Staff) -> Text? {
  url = settings.url("SITE_URL") catch _ { return none }
  Text(Str(try url))
}

export mutation make(
  _staff: Staff,
  edit db: State,
  edit tx: Tx,
  drawing_id: Text,
  name: UserName,
  count: BatchSize,
) -> ShownOnce {
  access.check_open(db, drawing_id, tx.now)
  shown_once(add_slip(edit db, edit tx, drawing_id, name, count))
}

export mutation replace(
  staff: Staff,
  edit db: State,
  edit tx: Tx,
  drawing_id: Text,
  slip_id: Text,
) -> ShownOnce {
  // So a refusal says nothing of whether the slip has been used.
  claim succeeds
    == ((old db).is_open(drawing_id, old tx.now)
      and not (old db).is_playing(drawing_id, old tx.user_id)
      and (old db).slips.row(slip_id) is some(lost)
      and lost.drawing_id == drawing_id
      and not lost.is_replaced
      and (old db).is_playing(drawing_id, slip_id))

  // The old slip stops, and the drawing's next numbers go to a new one with its name.
  claim if succeeds {
    first = ((old db).drawings.row(drawing_id)?.last_number else 0) + 1
    db.slips.row(slip_id)?.is_replaced == true
      and db.batches.row((drawing_id, first)) is some(batch)
      and (old db).slips.row(batch.guest_id) is none
      and db.slips.row(batch.guest_id)?.name == (old db).slips.row(slip_id)?.name
  }

  // Nobody else's entries change.
  claim every key: (Text, Int) {
    if (old db).batches.row(key) is some(batch) and batch.guest_id != slip_id {
      db.batches.row(key) == batch
    }
  }

  access.check_open(db, drawing_id, tx.now)
  lost = access.working_slip(db, staff, drawing_id, slip_id)
  access.powers(db, tx.user_id, drawing_id).check(:replace_slip)

  count = void_remaining(edit db, drawing_id, slip_id, tx.user_id)
  if count == 0 {
    fail calls.invalid("All of that slip's entries have been voided.")
  }

  db.slips.put(slip_id, Slip { ..lost, is_replaced: true })
  size = BatchSize.of(count) else panic("a slip never has more entries than fit in a batch")
  shown_once(add_slip(edit db, edit tx, drawing_id, lost.name, size))
}

// Returns how many entries it voided.
fn void_remaining(edit db: State, drawing_id: Text, slip_id: Text, volunteer_id: Text) -> Int {
  claim identical(db, State { ..old db, batches: db.batches })
  claim db.batches.sum_change((old db).batches, batch => batch.unvoided()) == -result
  claim result >= 0 and (result > 0) == (old db).is_playing(drawing_id, slip_id)
  claim every key: (Text, Int) {
    if (old db).batches.row(key) is some(batch)
        and key.0 == drawing_id
        and batch.guest_id == slip_id
        and batch.voided_by is none {
      db.batches.row(key) == Batch { ..batch, voided_by: volunteer_id }
    } else {
      db.batches.row(key) == (old db).batches.row(key)
    }
  }

  var count = 0
  keys = db.batches.all_with_key(it => it.drawing_and_guest, (drawing_id, slip_id)).keys()
  for done, key in keys {
    invariant count >= 0
    invariant if count > 0 { (old db).is_playing(drawing_id, slip_id) }
    invariant count > 0
      or every other in keys[..done] { (old db).batches.row(other)?.voided_by is not none }
    invariant every other: (Text, Int) {
      if keys[..done].has(other)
          and (old db).batches.row(other) is some(was)
          and was.voided_by is none {
        db.batches.row(other) == Batch { ..was, voided_by: volunteer_id }
      } else {
        db.batches.row(other) == (old db).batches.row(other)
      }
    }

    batch = db.batches.get(key) else never
    if batch.voided_by is not none { continue }
    prove (old db).holds(drawing_id, slip_id, batch.first)
    db.batches.put(key, Batch { ..batch, voided_by: volunteer_id })
    count += batch.count
  }

  count
}

fn add_slip(
  edit db: State,
  edit tx: Tx,
  drawing_id: Text,
  name: UserName,
  count: BatchSize,
) -> Paper {
  (id, code) = ("slip-{tx.new_id()}", slip.new_code())
  number = entries.add_batch(edit db, tx, drawing_id, id, count)
  made = Slip { drawing_id, number, name, code_hash: slip.hash_of(code) }
  db.slips.insert(id, made)
  if db.count_held(drawing_id, id) != count { panic("a new id has no other entries") }
  Paper { guest: made.label(), first: number, last: number + count - 1, code }
}

// An ordinary reply is saved to answer a repeat, which would put the code on the disk. This one is
// sealed to the volunteer's session. It has to be a single text, so it's the Paper's JSON.
fn shown_once(made: Paper) -> ShownOnce {
  text = json.encode(made)
  backend.show_once(new_token.any_new(copy text, sha256.sha256(text)))
}
