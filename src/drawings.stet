// Listing drawings, and setting them up.
import calls
import server/backend { Now, Staff, Tx, User }
import ./access
import ./records { Drawing }
import ./state { State }

pub type Settings = records.Settings

pub type Phase = open | locked

pub data Overview { key id: Text, settings: Settings, phase: Phase }

fn overview(db: State, id: Str, drawing: Drawing, now: Moment) -> Overview {
  phase: Phase = if db.is_open(id, now) { :open } else { :locked }
  Overview { id, settings: drawing.settings, phase }
}

export query list(user: User, db: State, now: Now) -> List<Overview> {
  access.drawings(db, user).map(((id, drawing)) => overview(db, id, drawing, now))
}

export mutation create(_staff: Staff, edit db: State, edit tx: Tx, settings: Settings) -> Text {
  check_lock_time(settings, tx.now)
  id = tx.new_id()
  db.drawings.insert(id, Drawing { settings })
  id
}

fn check_lock_time(settings: Settings, now: Moment) {
  if settings.locks_at is some(time) and time <= now {
    fail calls.invalid("That time has already passed.", field: "locks_at")
  }
}
