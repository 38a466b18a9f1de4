// Listing drawings, and setting them up.
import calls { Edit }
import server/backend { Now, Staff, Tx, User }
import ./access { Viewer }
import ./records { Drawing }
import ./state { State }

pub type Settings = records.Settings

pub type Phase = open | locked | drawn

pub data Overview {
  key id: Text,
  settings: Settings,
  phase: Phase,
  has_entries: Bool,
  viewer: Viewer,
}

fn overview(db: State, user: User, id: Str, drawing: Drawing, now: Moment) -> Overview {
  phase: Phase = if db.is_open(id, now) {
    :open
  } else if db.outcomes.has(id) {
    :drawn
  } else {
    :locked
  }

  Overview {
    id,
    settings: drawing.settings,
    phase,
    has_entries: drawing.last_number > 0,
    viewer: access.viewer(db, user, id),
  }
}

export query list(user: User, db: State, now: Now) -> List<Overview> {
  access.drawings(db, user).map(((id, drawing)) => overview(db, user, id, drawing, now))
}

export query one(user: User, db: State, now: Now, id: Text) -> Overview {
  overview(db, user, id, access.drawing(db, id), now)
}

export mutation create(_staff: Staff, edit db: State, edit tx: Tx, settings: Settings) -> Text {
  check_lock_time(settings, tx.now)
  id = tx.new_id()
  db.drawings.insert(id, Drawing { settings })
  id
}

export mutation update(
  _staff: Staff,
  edit db: State,
  edit tx: Tx,
  id: Text,
  change: Edit<Settings>,
) -> Settings {
  var drawing = access.drawing(db, id)
  settings = change.over(drawing.settings)
  is_new_limit = settings.win_limit != drawing.settings.win_limit
  if settings.locks_at != drawing.settings.locks_at {
    access.check_not_drawn(db, id)
    check_lock_time(settings, tx.now)
  }

  drawing.settings = settings
  db.drawings.put(id, drawing)

  // This comes last, since the same save may have reopened the baskets. A refusal saves nothing.
  if is_new_limit { access.check_terms_may_change(db, tx.user_id, id, tx.now) }
  settings
}

export mutation delete(_staff: Staff, edit db: State, id: Text) {
  access.check_not_drawn(db, id)
  if access.drawing(db, id).last_number > 0 {
    fail calls.invalid("Entries have been given out, so this drawing can't be deleted.")
  }

  _ = db.prizes.remove_range(:under(id))
  db.drawings.remove(id)
}

fn check_lock_time(settings: Settings, now: Moment) {
  if settings.locks_at is some(time) and time <= now {
    fail calls.invalid("That time has already passed.", field: "locks_at")
  }
}
