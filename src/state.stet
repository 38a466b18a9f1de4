// What the server saves, and the rules that it follows. Rows are held in memory, and each change is
// synced to a log on disk before the reply is sent.
import error
import server/members
import server/private_rows { Private }
import server/saved_state
import server/store
import ../share/picks { Picks }
import ./outcome { Outcome }
import ./records { Batch, BatchIndexes, Drawing, Prize }
import ./roles { Role }
import ./rules/desk_rules
import ./rules/draw_rules
import ./rules/entry_rules
import ./rules/pick_rules
import ./rules/playing_rules
import ./rules/role_rules
import ./rules/slip_rules
import ./rules/term_rules
import ./shuffle { Entrant }
import ./slip { Latch, Slip, SlipIndexes, Visit, VisitIndexes }

// A form shows the message that follows each `where`.
pub type UserName = Text
  where not it.is_blank() and it.char_count() <= 100, "Enter a name of up to 100 characters."

pub type State {
  // By user id. Show these to others, and not email addresses.
  pub names: store.Table<Text, UserName> = store.Table(),
  pub drawings: store.Table<Text, Drawing> = store.Table(),      // by id
  pub prizes: store.Table<(Text, Text), Prize> = store.Table(),  // by drawing and id

  // By drawing and first number.
  pub batches: store.Table<(Text, Int), Batch, store.InMemory, BatchIndexes> = store.Table(),

  // By drawing and guest.
  pub picks: store.Table<(Text, Text), Private<Picks>> = store.Table(),

  // By drawing. A drawing is closed once it has one of these.
  pub outcomes: store.Table<Text, Private<Outcome>> = store.Table(),

  // By guest id. A slip has no account, but its id goes wherever a guest's does.
  pub slips: store.Table<Text, Slip, store.InMemory, SlipIndexes> = store.Table(),
  pub latches: store.Table<Text, Latch> = store.Table(),  // by the slip's id

  // By the hash of the token that's in the browser's cookie.
  pub visits: store.Table<Text, Visit, store.InMemory, VisitIndexes> = store.Table(),
}

pub State is store.Tables

pub const database = saved_state.Database<State>.new()

// Users sign in with an email address that they've shown is theirs. Their session is in a cookie.
pub const store_options: saved_state.Options = saved_state.Options {
  members: members.Options {
    token_transport: :cookie,
    names: :confirmed_emails,
    // So that an admin who leaves can be removed by another. Any admin can then demote or disable
    // the rest, so say that in your README.
    top_role: Role.organizer.rank(),
  },
}

pub State is saved_state.Stored {
  keeps_members = true
  keeps_jobs = true
  staff_role = Role.volunteer.rank()  // The lowest rank for an export that takes `Staff`.

  // A visit can end while a call that it sent is still on its way.
  fn check_caller(self, user: saved_state.AppUser, now: Moment) {
    key = user.key_hash else return
    if @live_visit(key, now) is none { fail error.new(401) }
  }

  // This runs after every change, and nothing is saved if a rule is broken. Each file in rules/
  // begins with the list of its own, and `stet prove` shows that no mutation breaks one that has a
  // `proved require`. A rule compares the data before the change with the data after it, and looks
  // only at the rows that differ.
  fn rules(before: State, after: State, edit tx: saved_state.Tx) {
    role_rules.enforce(before, after, edit tx)
    entry_rules.enforce(before, after, edit tx)
    pick_rules.enforce(before, after, edit tx)
    term_rules.enforce(before, after, edit tx)
    draw_rules.enforce(before, after, edit tx)
    desk_rules.enforce(before, after, edit tx)
    playing_rules.enforce(before, after, edit tx)
    slip_rules.enforce(before, after, edit tx)

    // This is about every row, so it's proved and never run. The `if` lets off the tests that break
    // a rule on purpose, as `keeps_rule` does for the others. It lets off no mutation, since
    // package.stet forbids `skip_proof`.
    //
    // Keep a `proved require` in this function itself. Only then does the prover pass those in
    // rules/ on to each mutation.
    if not tx.skips_proof {
      proved require if entry_rules.batches_are_apart(before) {
        entry_rules.batches_are_apart(after)
      }
    }
  }
}

// Whether guests may still move their entries.
pub fn State.is_open(self, drawing_id: Str, now: Moment) -> Bool {
  // The rules and the mutations both call this, so only this claim would notice a mistake in it.
  claim result
    == (@outcomes.row(drawing_id) is none
      and @drawings.row(drawing_id) is some(saved)
      and not (saved.settings.locks_at is some(deadline) and deadline <= now))

  if @outcomes.has(drawing_id) { return false }
  drawing = @drawings.get(drawing_id) else return false
  if drawing.settings.locks_at is some(time) { now < time } else { true }
}

// A visit that still signs its browser in.
pub fn State.live_visit(self, key: Str, now: Moment) -> Visit? {
  claim (result is not none)
    == (@visits.row(key) is some(saved)
      and now < saved.ends_at
      and @slips.row(saved.slip_id)?.is_replaced == false)

  claim result is none or result == @visits.row(key)

  visit = try @visits.get(key)
  if now < visit.ends_at and @slips.get(visit.slip_id)?.is_replaced == false { visit } else { none }
}

pub fn State.prize_ids(self, drawing_id: Str) -> List<Text> {
  claim every id: Text {
    result.has(id) == (@prizes.row((drawing_id, id)) is not none)
  }

  claim result.all_distinct(id => id)

  @prizes.all().under(drawing_id).keys().map(key => key.1)
}

pub fn State.batches_of(self, drawing_id: Str, guest_id: Str) -> List<Batch> {
  claim every batch in result {
    batch.guest_id == guest_id and any first: Int { @batches.row((drawing_id, first)) == batch }
  }

  claim every first: Int {
    if @batches.row((drawing_id, first)) is some(batch) and batch.guest_id == guest_id {
      result.has(batch)
    }
  }

  @batches.all_with_key(it => it.drawing_and_guest, (drawing_id, guest_id)).values()
}

// How many unvoided entries a guest has.
pub fn State.count_held(self, drawing_id: Str, guest_id: Str) -> Int {
  @numbers_held(drawing_id, guest_id).size
}

// Whether this entry was given to the guest, and hasn't been voided.
pub spec fn State.holds(self, drawing_id: Str, guest_id: Str, number: Int) -> Bool {
  any first: Int {
    @batches.row((drawing_id, first)) is some(batch)
      and batch.guest_id == guest_id
      and batch.voided_by is none
      and batch.has(number)
  }
}

// Whether someone has an entry that isn't voided. It needn't be in a basket, so this gives away
// nothing that volunteers don't already know.
pub fn State.is_playing(self, drawing_id: Str, user_id: Str) -> Bool {
  // The rules and the mutations both call this too.
  claim result == any number: Int { @holds(drawing_id, user_id, number) }

  not @numbers_held(drawing_id, user_id).is_empty()
}

// A guest's entry numbers in rising order, without those that were voided.
pub fn State.numbers_held(self, drawing_id: Str, guest_id: Str) -> List<Int> {
  // The rules and the mutations both call this too.
  claim every number: Int { result.has(number) == @holds(drawing_id, guest_id, number) }

  valid_numbers(@batches_of(drawing_id, guest_id))
}

fn valid_numbers(batches: [Batch]) -> List<Int> {
  claim every number: Int {
    result.has(number) == batches.any(batch => batch.voided_by is none and batch.has(number))
  }

  var numbers = List<Int>()
  for batch in batches {
    if batch.voided_by is none { numbers.append(batch.numbers()) }
  }

  numbers
}

// Everyone who has picks in a drawing. Of the functions that main.stet lists, only the draw and the
// rules call this, and no other can.
pub fn State.entrants(self, drawing_id: Str) -> List<Entrant> {
  claim every guest_id: Text {
    if @picks.row((drawing_id, guest_id)) is some(stored) {
      result.any(entrant => stored == Private(entrant.guest_id, entrant.picks))
    }
  }

  claim every entrant in result {
    any key: (Text, Text) {
      key.0 == drawing_id and @picks.row(key) == Private(entrant.guest_id, entrant.picks)
    }
  }

  claim every entrant in result {
    every number: Int {
      entrant.numbers.has(number) == @holds(drawing_id, entrant.guest_id, number)
    }
  }

  rows = @picks.all().under(drawing_id).values()
  prove every stored in rows {
    any key: (Text, Text) {
      key.0 == drawing_id and identical(@picks.row(key), some(stored))
    }
  }

  rows.map(stored => Entrant {
    guest_id: stored.owner,
    numbers: @numbers_held(drawing_id, stored.owner),
    picks: stored.read(private_rows.read_as(stored.owner)) else never,
  })
}
