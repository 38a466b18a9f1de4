// Making paper slips, for guests who have no account.
import json
import settings
import sha256
import client/new_token
import server/backend { ShownOnce, Staff, Tx }
import ../share/paper { Paper }
import ./access
import ./account { UserName }
import ./entries { BatchSize }
import ./slip { Slip }
import ./state { State }

// `entry_count` leaves out the entries that were voided.
pub data ListedSlip { key id: Text, label: Text, entry_count: Int }

export query list(staff: Staff, db: State, drawing_id: Text) -> List<ListedSlip> {
  access.slips(db, staff, drawing_id).map(((id, listed)) => ListedSlip {
    id,
    label: listed.label(),
    entry_count: db.count_held(drawing_id, id),
  })
}

// The address to put on a slip, if one is set. A bad SITE_URL is logged when the server starts.
export query site_address(_staff: Staff) -> Text? {
  url = settings.url("SITE_URL") catch _ { return none }
  Text(Str(try url))
}

export mutation make(
  _staff: Staff,
  edit db: State,
  edit tx: Tx,
  drawing_id: Text,
  name: UserName,
  count: BatchSize,
) -> ShownOnce {
  access.check_open(db, drawing_id, tx.now)
  shown_once(add_slip(edit db, edit tx, drawing_id, name, count))
}

fn add_slip(
  edit db: State,
  edit tx: Tx,
  drawing_id: Text,
  name: UserName,
  count: BatchSize,
) -> Paper {
  (id, code) = ("slip-{tx.new_id()}", slip.new_code())
  number = entries.add_batch(edit db, tx, drawing_id, id, count)
  made = Slip { drawing_id, number, name, code_hash: slip.hash_of(code) }
  db.slips.insert(id, made)
  Paper { guest: made.label(), first: number, last: number + count - 1, code }
}

// An ordinary reply is saved to answer a repeat, which would put the code on the disk. This one is
// sealed to the volunteer's session. It has to be a single text, so it's the Paper's JSON.
fn shown_once(made: Paper) -> ShownOnce {
  text = json.encode(made)
  backend.show_once(new_token.any_new(copy text, sha256.sha256(text)))
}
