// What the server saves, and the rules that it follows. Rows are held in memory, and each change is
// synced to a log on disk before the reply is sent.
import error
import server/members
import server/private_rows { Private }
import server/saved_state
import server/store
import ../share/picks { Picks }
import ./outcome { Outcome }
import ./records { Batch, BatchIndexes, Drawing, Prize }
import ./roles { Role }
import ./rules
import ./shuffle { Entrant }
import ./slip { Latch, Slip, SlipIndexes, Visit, VisitIndexes }

// A form shows the message that follows each `where`.
pub type UserName = Text
  where not it.is_blank() and it.char_count() <= 100, "Enter a name of up to 100 characters."

pub type State {
  // By user id. Show these to others, and not email addresses.
  pub names: store.Table<Text, UserName> = store.Table(),
  pub drawings: store.Table<Text, Drawing> = store.Table(),      // by id
  pub prizes: store.Table<(Text, Text), Prize> = store.Table(),  // by drawing and id

  // By drawing and first number.
  pub batches: store.Table<(Text, Int), Batch, store.InMemory, BatchIndexes> = store.Table(),

  // By drawing and guest.
  pub picks: store.Table<(Text, Text), Private<Picks>> = store.Table(),

  // By drawing. A drawing is closed once it has one of these.
  pub outcomes: store.Table<Text, Private<Outcome>> = store.Table(),

  // By guest id. A slip has no account, but its id goes wherever a guest's does.
  pub slips: store.Table<Text, Slip, store.InMemory, SlipIndexes> = store.Table(),
  pub latches: store.Table<Text, Latch> = store.Table(),  // by the slip's id

  // By the hash of the token that's in the browser's cookie.
  pub visits: store.Table<Text, Visit, store.InMemory, VisitIndexes> = store.Table(),
}

pub State is store.Tables

pub const database = saved_state.Database<State>.new()

// Users sign in with an email address that they've shown is theirs. Their session is in a cookie.
pub const store_options: saved_state.Options = saved_state.Options {
  members: members.Options {
    token_transport: :cookie,
    names: :confirmed_emails,
    // So that an admin who leaves can be removed by another. Any admin can then demote or disable
    // the rest, so say that in your README.
    top_role: Role.organizer.rank(),
  },
}

pub State is saved_state.Stored {
  keeps_members = true
  keeps_jobs = true
  staff_role = Role.volunteer.rank()  // The lowest rank for an export that takes `Staff`.

  // A visit can end while a call that it sent is still on its way.
  fn check_caller(self, user: saved_state.AppUser, now: Moment) {
    key = user.key_hash else return
    if @live_visit(key, now) is none { fail error.new(401) }
  }

  // This runs after every change, and nothing is saved if a rule is broken. `stet prove` shows that
  // no mutation breaks one that has a `proved require`.
  fn rules(before: State, after: State, edit tx: saved_state.Tx) {
    // A new table won't compile until it's listed here.
    State { names, drawings, prizes, batches, picks, outcomes, slips, latches: _, visits: _ } =
      after
    is_volunteer = tx.role >= Role.volunteer.rank()

    only_own_name = names.all_changes(before.names, (member_id, _, _) => member_id == tx.user_id)
    tx.guard_rule("only a volunteer can set someone else's name", only_own_name or is_volunteer)

    only_volunteers = drawings.all_changes(before.drawings, (_, _, _) => is_volunteer)
      and prizes.all_changes(before.prizes, (_, _, _) => is_volunteer)
      and batches.all_changes(before.batches, (_, _, _) => is_volunteer)
      and outcomes.all_changes(before.outcomes, (_, _, _) => is_volunteer)
      and slips.all_changes(before.slips, (_, _, _) => is_volunteer)
    kept_only_volunteers = tx.keeps_rule("only volunteers run a drawing", only_volunteers)
    proved require kept_only_volunteers

    kept_numbers =
      tx.keeps_rule("no number is given out twice", rules.numbers_are_new(before, after))
    proved require kept_numbers

    kept_batches = tx.keeps_rule(
      "entries never change hands, and nobody gives them to themselves",
      rules.entries_stay_with_their_guest(before, after, tx.user_id),
    )
    proved require kept_batches

    kept_givers = tx.keeps_rule(
      "entries are given and voided under the name of the volunteer who did it",
      rules.batches_record_their_volunteer(before, after, tx.user_id),
    )
    proved require kept_givers

    kept_lock = tx.keeps_rule(
      "entries are given only while the baskets are open",
      rules.entries_are_given_in_time(before, after, tx.now),
    )
    proved require kept_lock

    if not tx.skips_proof {
      proved require if rules.batches_are_apart(before) { rules.batches_are_apart(after) }
    }

    kept_own_picks = tx.keeps_rule(
      "a guest changes only their own picks, and only while the baskets are open",
      rules.picks_are_own_and_in_time(before, after, tx.user_id, tx.now),
    )
    proved require kept_own_picks

    only_own_entries = picks.all_changes(before.picks, (key, _, row) => {
      stored = row else return true
      chosen = stored.read(private_rows.read_as(stored.owner)) else return false
      rules.places_own_entries(before, key.0, stored.owner, chosen)
    })

    kept_own_entries =
      tx.keeps_rule("a guest places only their own entries, in real baskets", only_own_entries)
    proved require kept_own_entries

    kept_notice = tx.keeps_rule(
      "a guest is told of entries that came back, until they've placed them",
      rules.entries_stay_back_until_placed(before, after),
    )
    proved require kept_notice

    kept_terms = tx.keeps_rule(
      "after the draw, the prizes, the entries and the win limit don't change",
      rules.terms_are_fixed_by_the_draw(before, after),
    )
    proved require kept_terms

    kept_locked_terms = tx.keeps_rule(
      "the prizes and the win limit change only if guests can respond",
      rules.terms_change_only_while_open(before, after, tx.now),
    )
    proved require kept_locked_terms

    within_limit = outcomes.all_changes(before.outcomes, (id, _, row) => {
      stored = row else return true
      drawn = stored.read(private_rows.read_as(stored.owner)) else return false
      drawings.get(id) is some(drawing)
        and outcome.is_within_limit(drawn.baskets, drawing.settings.win_limit)
    })

    kept_limit = tx.keeps_rule("nobody exceeds the win limit", within_limit)
    proved require kept_limit

    kept_picks = tx.keeps_rule(
      "a draw's lists come from the guests' picks",
      rules.draws_match_the_picks(before, after),
    )
    proved require kept_picks

    kept_start = tx.keeps_rule(
      "at the draw, each prize goes to the first guest who can take it",
      rules.draws_start_at_the_top(before, after),
    )
    proved require kept_start

    only_onward = outcomes.all_changes(before.outcomes, (_, was, is_now) => {
      old_row = was else return true
      new_row = is_now else return false
      earlier = old_row.read(private_rows.read_as(old_row.owner)) else return false
      later = new_row.read(private_rows.read_as(new_row.owner)) else return false
      outcome.all_follow(later.baskets, earlier.baskets)
    })

    kept_onward =
      tx.keeps_rule("no basket is reshuffled, and no collected prize is taken back", only_onward)
    proved require kept_onward

    kept_turns = tx.keeps_rule(
      "an alternate is skipped only if they can't take the prize",
      rules.nobody_is_skipped_unfairly(before, after),
    )
    proved require kept_turns

    kept_names = tx.keeps_rule(
      "a pass or a pickup is recorded under the volunteer who made it",
      rules.desk_records_its_volunteer(before, after, tx.user_id),
    )
    proved require kept_names

    kept_rivals_entries = tx.keeps_rule(
      "a playing volunteer voids only their own entries",
      rules.players_void_only_their_own(before, after, tx.user_id),
    )
    proved require kept_rivals_entries

    kept_rivals_terms = tx.keeps_rule(
      "a playing volunteer changes neither the prizes nor the win limit",
      rules.players_leave_the_terms_alone(before, after, tx.user_id),
    )
    proved require kept_rivals_terms

    kept_rivals_prizes = tx.keeps_rule(
      "a playing volunteer passes only their own prizes",
      rules.players_pass_only_their_own(before, after, tx.user_id),
    )
    proved require kept_rivals_prizes

    kept_witness = tx.keeps_rule(
      "nobody hands a prize to themselves",
      rules.nobody_hands_over_their_own(before, after, tx.user_id),
    )
    proved require kept_witness

    kept_gifts = tx.keeps_rule(
      "a prize is given away only to a guest with an entry, by a volunteer with none",
      rules.gifts_go_from_a_bystander_to_a_player(before, after, tx.user_id),
    )
    proved require kept_gifts

    kept_slips = tx.keeps_rule(
      "a slip is made with its first entries, and can then only be replaced",
      rules.slips_stay_as_made(before, after),
    )
    proved require kept_slips

    kept_slip_entries = tx.keeps_rule(
      "a slip is given entries only in its own drawing, up to its limit, until it's replaced",
      rules.slips_may_take_their_entries(before, after),
    )
    proved require kept_slip_entries

    kept_total = tx.keeps_rule(
      "replacing a slip voids all its entries, and gives out as many",
      rules.replacing_keeps_the_total(before, after),
    )
    proved require kept_total

    kept_pins = tx.keeps_rule(
      "a PIN is chosen by signing in, and is never reset",
      rules.pins_are_set_once(before, after, tx.user_id),
    )
    proved require kept_pins

    kept_visits = tx.keeps_rule(
      "a visit begins only by signing in to a slip that has a PIN",
      rules.visits_begin_at_sign_in(before, after, tx.user_id),
    )
    proved require kept_visits

    kept_idle_limit = tx.keeps_rule(
      "a visit on a shared device lasts only while its holder uses it",
      rules.visits_last_only_while_used(before, after, tx.user_id, tx.now),
    )
    proved require kept_idle_limit
  }
}

// Whether guests may still move their entries.
pub fn State.is_open(self, drawing_id: Str, now: Moment) -> Bool {
  // The rules and the mutations both call this, so only this claim would notice a mistake in it.
  claim result
    == (@outcomes.row(drawing_id) is none
      and @drawings.row(drawing_id) is some(saved)
      and not (saved.settings.locks_at is some(deadline) and deadline <= now))

  if @outcomes.has(drawing_id) { return false }
  drawing = @drawings.get(drawing_id) else return false
  if drawing.settings.locks_at is some(time) { now < time } else { true }
}

// A visit that still signs its browser in.
pub fn State.live_visit(self, key: Str, now: Moment) -> Visit? {
  claim (result is not none)
    == (@visits.row(key) is some(saved)
      and now < saved.ends_at
      and @slips.row(saved.slip_id)?.is_replaced == false)

  claim result is none or result == @visits.row(key)

  visit = try @visits.get(key)
  if now < visit.ends_at and @slips.get(visit.slip_id)?.is_replaced == false { visit } else { none }
}

pub fn State.prize_ids(self, drawing_id: Str) -> List<Text> {
  claim every id: Text {
    result.has(id) == (@prizes.row((drawing_id, id)) is not none)
  }

  claim result.all_distinct(id => id)

  @prizes.all().under(drawing_id).keys().map(key => key.1)
}

pub fn State.batches_of(self, drawing_id: Str, guest_id: Str) -> List<Batch> {
  claim every batch in result {
    batch.guest_id == guest_id and any first: Int { @batches.row((drawing_id, first)) == batch }
  }

  claim every first: Int {
    if @batches.row((drawing_id, first)) is some(batch) and batch.guest_id == guest_id {
      result.has(batch)
    }
  }

  @batches.all_with_key(it => it.drawing_and_guest, (drawing_id, guest_id)).values()
}

// How many unvoided entries a guest has.
pub fn State.count_held(self, drawing_id: Str, guest_id: Str) -> Int {
  @numbers_held(drawing_id, guest_id).size
}

// Whether this entry was given to the guest, and hasn't been voided.
pub spec fn State.holds(self, drawing_id: Str, guest_id: Str, number: Int) -> Bool {
  any first: Int {
    @batches.row((drawing_id, first)) is some(batch)
      and batch.guest_id == guest_id
      and batch.voided_by is none
      and batch.has(number)
  }
}

// Whether someone has an entry that isn't voided. It needn't be in a basket, so this gives away
// nothing that volunteers don't already know.
pub fn State.is_playing(self, drawing_id: Str, user_id: Str) -> Bool {
  // The rules and the mutations both call this too.
  claim result == any number: Int { @holds(drawing_id, user_id, number) }

  not @numbers_held(drawing_id, user_id).is_empty()
}

// A guest's entry numbers in rising order, without those that were voided.
pub fn State.numbers_held(self, drawing_id: Str, guest_id: Str) -> List<Int> {
  // The rules and the mutations both call this too.
  claim every number: Int { result.has(number) == @holds(drawing_id, guest_id, number) }

  valid_numbers(@batches_of(drawing_id, guest_id))
}

fn valid_numbers(batches: [Batch]) -> List<Int> {
  claim every number: Int {
    result.has(number) == batches.any(batch => batch.voided_by is none and batch.has(number))
  }

  var numbers = List<Int>()
  for batch in batches {
    if batch.voided_by is none { numbers.append(batch.numbers()) }
  }

  numbers
}

// Everyone who has picks in a drawing. Of the functions that main.stet lists, only the draw and the
// rules call this, and no other can.
pub fn State.entrants(self, drawing_id: Str) -> List<Entrant> {
  claim every guest_id: Text {
    if @picks.row((drawing_id, guest_id)) is some(stored) {
      result.any(entrant => stored == Private(entrant.guest_id, entrant.picks))
    }
  }

  claim every entrant in result {
    any key: (Text, Text) {
      key.0 == drawing_id and @picks.row(key) == Private(entrant.guest_id, entrant.picks)
    }
  }

  claim every entrant in result {
    every number: Int {
      entrant.numbers.has(number) == @holds(drawing_id, entrant.guest_id, number)
    }
  }

  rows = @picks.all().under(drawing_id).values()
  prove every stored in rows {
    any key: (Text, Text) {
      key.0 == drawing_id and identical(@picks.row(key), some(stored))
    }
  }

  rows.map(stored => Entrant {
    guest_id: stored.owner,
    numbers: @numbers_held(drawing_id, stored.owner),
    picks: stored.read(private_rows.read_as(stored.owner)) else never,
  })
}
