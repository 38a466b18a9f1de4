// Making paper slips for guests who have no account, and replacing those that are lost.
import calls
import json
import settings
import sha256
import client/new_token
import server/backend { ShownOnce, Staff, Tx }
import ../share/paper { Paper }
import ../share/refusals
import ./access
import ./account { UserName }
import ./entries { BatchSize }
import ./records { Batch }
import ./slip { Slip }
import ./state { State }

// `entry_count` leaves out the entries that were voided.
pub data ListedSlip { key id: Text, label: Text, entry_count: Int }

export query list(staff: Staff, db: State, drawing_id: Text) -> List<ListedSlip> {
  access.slips(db, staff, drawing_id).map(((id, listed)) => ListedSlip {
    id,
    label: listed.label(),
    entry_count: db.count_held(drawing_id, id),
  })
}

// The address to put on a slip, if one is set. A bad SITE_URL is logged when the server starts.
export query site_address(_staff: Staff) -> Text? {
  url = settings.url("SITE_URL") catch _ { return none }
  Text(Str(try url))
}

export mutation make(
  _staff: Staff,
  edit db: State,
  edit tx: Tx,
  drawing_id: Text,
  name: UserName,
  count: BatchSize,
) -> ShownOnce {
  access.check_open(db, drawing_id, tx.now)
  shown_once(add_slip(edit db, edit tx, drawing_id, name, count))
}

export mutation replace(
  staff: Staff,
  edit db: State,
  edit tx: Tx,
  drawing_id: Text,
  slip_id: Text,
) -> ShownOnce {
  access.check_open(db, drawing_id, tx.now)
  lost = access.working_slip(db, staff, drawing_id, slip_id)
  if access.powers(db, tx.user_id, drawing_id).is_playing {
    fail calls.forbidden(refusals.cannot_replace)
  }

  count = void_remaining(edit db, drawing_id, slip_id, tx.user_id)
  if count == 0 {
    fail calls.invalid("All of that slip's entries have been voided.")
  }

  db.slips.put(slip_id, Slip { ..lost, is_replaced: true })
  size = BatchSize.of(count) else panic("a slip never has more entries than fit in a batch")
  shown_once(add_slip(edit db, edit tx, drawing_id, lost.name, size))
}

// Returns how many entries it voided.
fn void_remaining(edit db: State, drawing_id: Text, slip_id: Text, volunteer_id: Text) -> Int {
  var count = 0
  for key in db.batches.all_with_key(it => it.drawing_and_guest, (drawing_id, slip_id)).keys() {
    batch = db.batches.get(key) else never
    if batch.voided_by is not none { continue }
    db.batches.put(key, Batch { ..batch, voided_by: volunteer_id })
    count += batch.count
  }

  count
}

fn add_slip(
  edit db: State,
  edit tx: Tx,
  drawing_id: Text,
  name: UserName,
  count: BatchSize,
) -> Paper {
  (id, code) = ("slip-{tx.new_id()}", slip.new_code())
  number = entries.add_batch(edit db, tx, drawing_id, id, count)
  made = Slip { drawing_id, number, name, code_hash: slip.hash_of(code) }
  db.slips.insert(id, made)
  Paper { guest: made.label(), first: number, last: number + count - 1, code }
}

// An ordinary reply is saved to answer a repeat, which would put the code on the disk. This one is
// sealed to the volunteer's session. It has to be a single text, so it's the Paper's JSON.
fn shown_once(made: Paper) -> ShownOnce {
  text = json.encode(made)
  backend.show_once(new_token.any_new(copy text, sha256.sha256(text)))
}
