// Signing in to a slip, and out of it. Slips aren't members, so that none has a role, an address or
// a password, and their sign-ins are kept here. Once one is in, it's a `User` like any guest.
import calls
import codec
import time
import server/auth
import server/backend { Session, Tx, User }
import server/http
import server/members
import server/rules as callers
import ../share/paper { idle_limit }
import ./slip { Latch, Visit }
import ./state { database, store_options, State }

pub type Pin = paper.Pin

// A slip on its holder's own phone stays signed in as an account does.
const lifetime = store_options.members.lifetime
const max_visits = store_options.members.max_sessions_per_member

// This is the cookie that an account's session is in, so a browser can never hold both.
fn cookie_name() -> Text {
  name = store_options.members.sessions().cookie
  is_https = (Env.get("STET_BEHIND_PROXY") else "").starts_with("https")
  if is_https { "__Host-{name}" } else { name }
}

// Says which slip sent a request, if any.
pub fn identify(request: backend.Credentials) -> backend.Identity {
  auth.by_hash(request.cookie(cookie_name()), hash => {
    visit = database.state().live_visit(codec.hex(hash), Clock.now()) else return :unknown
    :found(visit.slip_id, 0)
  })
}

fn slip_with_code(db: State, code: Str) -> Text {
  (id, found) = db.slips.find(it => it.code_hash, slip.hash_of(code))
    else fail calls.invalid("No slip has that code. Check it and try again.", field: "code")
  if found.is_replaced {
    fail calls.invalid(
      "This slip was replaced. Use the new one, or ask a volunteer.",
      field: "code",
    )
  }

  id
}

// Whether to ask for the slip's PIN, or have its holder choose one.
export query has_pin(db: State, code: Text) -> Bool by anyone {
  db.latches.has(slip_with_code(db, code))
}

// The first PIN that a slip is given becomes its own. This isn't `safe to repeat`, since the page
// would then send a wrong PIN again by itself, and have it counted twice.
export mutation sign_in(edit session: Session, code: Text, pin: Pin, is_own_phone: Bool) by anyone {
  token = auth.new_token()
  admission = database.change(callers.no_caller(), (db, tx) => {
    admit(edit db, code, pin, codec.hex(token.hash), is_own_phone, tx.now)
  })

  // After a save, the page would take `calls.invalid` to mean that the server hadn't answered.
  match admission {
    :admitted(id) => {
      session.response =
        backend.signed_in(id).token_cookie(cookie_name(), token, lifetime.ms() / 1000)
    }
    :wrong_pin => fail calls.forbidden("That isn't this slip's PIN.")
    :stopped(wait) => {
      minutes = wait.ms().ceil_div(60_000).with_noun("minute", "minutes")
      fail calls.forbidden("This slip has had too many wrong PINs. Try again in {minutes}.")
    }
  }
}

// A wrong PIN isn't a failure, which would undo its being counted.
type Admission = admitted(slip_id: Text) | wrong_pin | stopped(wait: Duration)

fn admit(
  edit db: State,
  code: Str,
  pin: Str,
  key: Text,
  is_own_phone: Bool,
  now: Moment,
) -> Admission {
  // Whoever gets in gave that slip's code, and its PIN if it had one, and it wasn't stopped.
  claim if succeeds and result is :admitted(id) {
    (old db).slips.row(id) is some(found)
      and found.code_hash == slip.hash_of(code)
      and not found.is_replaced
      and db.latches.row(id)?.pin_hash == slip.pin_hash_of(code, pin)
      and if (old db).latches.row(id) is some(latch) {
        latch.pin_hash == slip.pin_hash_of(code, pin) and latch.wait_left(now) is none
      }
  }

  // No visit begins but theirs, and none is altered.
  claim every other: Text {
    if db.visits.row(other) is some(visit) and (old db).visits.row(other) != visit {
      succeeds
        and other == key
        and result == :admitted(visit.slip_id)
        and (old db).visits.row(key) is none
        and (visit.is_own_phone or visit.ends_at == now + idle_limit)
    }
  }

  slip_id = slip_with_code(db, code)
  pin_hash = slip.pin_hash_of(code, pin)
  var latch = db.latches.get(slip_id) else Latch { pin_hash }
  is_open = latch.try_pin(pin_hash, now)
  db.latches.put(slip_id, latch)
  if not is_open { return :stopped(latch.wait_left(now) else return :wrong_pin) }

  ends_at = now + (if is_own_phone { lifetime } else { idle_limit })
  if db.visits.has(key) { panic("a new token has no visit") }
  make_room(edit db, slip_id)
  db.visits.insert(key, Visit { slip_id, is_own_phone, ends_at })
  :admitted(slip_id)
}

// Those that end soonest go first, so any that have already ended do.
fn make_room(edit db: State, slip_id: Str) {
  earlier = db.visits.all_with_key(it => it.slip_id, slip_id).to_list()
  for i, (key, _) in earlier.sorted_by(it => it.1.ends_at) {
    if earlier.size - i >= max_visits { db.visits.remove(key) }
  }
}

// The key of the visit that a call came from. An account's call has none.
fn key_of(db: State, slip_id: Str, caller: callers.Actor<Text>) -> Text? {
  keys = db.visits.all_with_key(it => it.slip_id, slip_id).keys()
  keys.first_where(key => caller.is_key_valid(hash => codec.hex(hash) == key))
}

pub type TimeAgo = time.Milliseconds where 0s <= it

// The page reports a touch this way. Nothing else puts off a visit's end, so a screen that's only
// following other people's changes doesn't.
export mutation touch(user: User, edit db: State, edit tx: Tx, ago: TimeAgo) {
  run in background

  key = key_of(db, user.id, user.actor()) else return
  var visit = db.live_visit(key, tx.now) else return
  visit.ends_at = max(visit.ends_at, tx.now - ago + idle_limit)
  db.visits.put(key, visit)
}

pub data Holding { drawing_id: Text, label: Text, is_own_phone: Bool }

// The slip that this browser is signed in to, if any. A page that follows this hears at once that
// it's been replaced, where the server would take up to 30 seconds to cut it off.
export query mine(user: User?, db: State) -> Holding? by anyone {
  holder = try user
  held = try db.slips.get(holder.id)
  if held.is_replaced { return none }
  visit = try db.visits.get(try key_of(db, holder.id, holder.actor()))
  Holding { drawing_id: held.drawing_id, label: held.label(), is_own_phone: visit.is_own_phone }
}

// What the page's `Server.sign_out` calls. The library's own route knows only accounts.
pub fn sign_out(caller: http.SignedIn<Text>, request: http.Request) -> http.Response {
  if not database.state().slips.has(caller.id) { return members.log_out(request, caller, database) }
  actor = callers.caller(caller)
  database.change(caller, (db, _) => {
    if key_of(db, caller.id, actor) is some(key) { db.visits.remove(key) }
  })

  http.empty(204).cookie(cookie_name(), "", 0)
}
