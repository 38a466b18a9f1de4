// Who may see what. Queries and mutations get their rows from these functions. Those that are only
// for volunteers take a `Staff`, which the server supplies for nobody else.
import calls
import server/backend { Staff, User }
import server/private_rows
import ../share/picks { Picks }
import ../share/refusals
import ./outcome { Outcome }
import ./records { Batch, Drawing, Prize }
import ./roles { Role }
import ./slip { Slip }
import ./standing { Standing }
import ./state { State }

// Everyone who is signed in may see every drawing. The newest comes first.
pub fn drawings(db: State, _user: User) -> List<(Text, Drawing)> {
  db.drawings.all().reversed().to_list()
}

pub fn drawing(db: State, id: Str) -> Drawing {
  db.drawings.get(id)
    else fail calls.not_found("That drawing isn't here. It may have been deleted.")
}

pub fn check_not_drawn(db: State, drawing_id: Str) {
  _ = drawing(db, drawing_id)
  if db.outcomes.has(drawing_id) {
    fail calls.invalid("It's too late for that. The winners have already been drawn.")
  }
}

pub fn check_open(db: State, drawing_id: Str, now: Moment) {
  check_not_drawn(db, drawing_id)
  if not db.is_open(drawing_id, now) {
    fail calls.invalid("It's too late for that. The baskets are locked for the draw.")
  }
}

// What a volunteer may be refused for having a stake in the drawing. `guest_id` is the guest who
// has the entries or holds the prize, and the terms are the prizes and the win limit.
pub type Act =
  | void(guest_id: Str)
  | pass(guest_id: Str)
  | hand_over(guest_id: Str)
  | give_away
  | replace_slip
  | set_terms

// What one volunteer may do in one drawing. It depends on nobody's picks.
pub type Powers { volunteer_id: Text, is_playing: Bool }

pub fn powers(db: State, volunteer_id: Str, drawing_id: Str) -> Powers {
  Powers { volunteer_id, is_playing: db.is_playing(drawing_id, volunteer_id) }
}

pub fn Powers.allows(self, act: Act) -> Bool {
  match act {
    :void(guest_id) | :pass(guest_id) => guest_id == @volunteer_id or not @is_playing
    :hand_over(guest_id) => guest_id != @volunteer_id
    :give_away | :replace_slip | :set_terms => not @is_playing
  }
}

pub fn Powers.check(self, act: Act) {
  if @allows(act) { return }
  fail calls.forbidden(match act {
    :void(_) => refusals.cannot_void
    :pass(_) => refusals.cannot_pass
    :hand_over(_) => refusals.cannot_hand_over
    :give_away => refusals.cannot_give_away
    :replace_slip => refusals.cannot_replace
    :set_terms => refusals.cannot_set_terms
  })
}

// The prizes and the win limit are changed only by a volunteer who has nothing to gain, and only
// while guests can still move their entries.
pub fn check_terms_may_change(db: State, volunteer_id: Str, drawing_id: Str, now: Moment) {
  check_not_drawn(db, drawing_id)

  // This comes before the lock, so that nobody reopens the baskets only to be refused again.
  powers(db, volunteer_id, drawing_id).check(:set_terms)
  if not db.is_open(drawing_id, now) { fail calls.invalid(refusals.terms_are_locked) }
}

// Who is looking at a drawing. A neutral volunteer is one who isn't playing in it.
pub type Viewer = guest | neutral_volunteer | playing_volunteer

pub fn viewer(db: State, user: User, drawing_id: Str) -> Viewer {
  if user.role < Role.volunteer.rank() { return :guest }
  if powers(db, user.id, drawing_id).is_playing { :playing_volunteer } else { :neutral_volunteer }
}

// Everyone who is signed in may see the prizes. They come with their ids, in the order of listing.
pub fn prizes(db: State, _user: User, drawing_id: Str) -> List<(Text, Prize)> {
  db.prizes.all().under(drawing_id).map(row => (row.key().1, row.value()))
}

pub fn prize(db: State, drawing_id: Str, id: Str) -> Prize {
  db.prizes.get((drawing_id, id)) else fail calls.not_found("That prize has been removed.")
}

pub fn batches(db: State, _staff: Staff, drawing_id: Str) -> List<Batch> {
  db.batches.all().under(drawing_id).values()
}

pub fn batch(db: State, _staff: Staff, drawing_id: Str, first: Int) -> Batch {
  db.batches.get((drawing_id, first))
    else fail calls.not_found("Those entries were never given out.")
}

// Those that haven't been replaced. They come with their ids, oldest first.
pub fn slips(db: State, _staff: Staff, drawing_id: Str) -> List<(Text, Slip)> {
  db.slips.all_with_key(it => it.drawing, drawing_id).to_list().filter(it => not it.1.is_replaced)
}

pub fn working_slip(db: State, _staff: Staff, drawing_id: Str, id: Str) -> Slip {
  found = db.slips.get(id) else fail calls.not_found("That slip was never made.")
  if found.drawing_id != drawing_id { fail calls.invalid("That slip is for another drawing.") }

  if found.is_replaced { fail calls.invalid(refusals.already_replaced) }
  found
}

// This reads as the user, so it couldn't open another guest's row even if it were given one.
pub fn own_picks(db: State, user: User, drawing_id: Str) -> Picks {
  claim if db.picks.row((drawing_id, user.id))?.owner != user.id {
    result.placed.size == 0 and result.ranking.is_empty()
  }

  stored = db.picks.get((drawing_id, user.id)) else return Picks {}
  stored.read(private_rows.read_as(user.id)) else Picks {}
}

// An outcome says who entered each basket, so only a volunteer's call can open a whole one.
pub fn whole_outcome(db: State, _staff: Staff, drawing_id: Str) -> Outcome? {
  stored = try db.outcomes.get(drawing_id)
  stored.read(private_rows.read_as(stored.owner))
}

// Everyone else gets only the winning numbers, and their own place on each list.
pub fn standings(db: State, user: User, drawing_id: Str) -> List<Standing> {
  found = db.outcomes.read(drawing_id, stored => {
    drawn = stored.read(private_rows.read_as(stored.owner)) else never
    drawn.baskets.map(basket => Standing(basket, user.id))
  })

  found else []
}
