// These tests break each rule in rules/ on purpose. The mutations never do, so nothing else
// would notice if a rule were weakened or removed.
import ./basket { Basket, Pickup, Place }
import ./records { Settings }

const lock_time = Moment.epoch() + 1h

fn sample_state() -> State {
  var sample = State {}
  sample.drawings.insert("fair", Drawing {
    settings: Settings { name: "Fair", locks_at: lock_time },
  })

  for id in ["bike", "cake"] { sample.prizes.insert(("fair", id), Prize { name: id }) }
  give(edit sample, "ann", first: 1, count: 3)
  give(edit sample, "bo", first: 4, count: 3)
  sample
}

fn give(edit db: State, guest_id: Str, first: Int = 7, count: Int = 2) {
  batch = Batch { first, count, guest_id, given_by: "val", given_at: Moment.epoch() }
  db.batches.put(("fair", first), batch)
  _ = db.drawings.update("fair", drawing => { drawing.last_number = first + count - 1 })
}

// Names the first rule that a change breaks. Val and Vic are volunteers, and the rest are guests.
fn broken_rule(
  user_id: Str,
  before: State = sample_state(),
  now: Moment = Moment.epoch(),
  make_edit: fn(edit State),
) -> Text? {
  role: Role = if user_id is "val" | "vic" { :volunteer } else { :guest }
  var after = copy before, tx = saved_state.fake_tx(user_id, now, role.rank())
  make_edit(edit after)
  saved_state.run_rules(before, after, edit tx)
  tx.broken_rule.map(rule => "{rule.text()}")
}

fn is_allowed(
  user_id: Str,
  before: State = sample_state(),
  now: Moment = Moment.epoch(),
  make_edit: fn(edit State),
) -> Bool {
  broken_rule(user_id, before, now, make_edit) is none
}

test "only a volunteer can set someone else's name" {
  expect is_allowed(each("ann", "val"), db => db.names.put("ann", "Ann"))
  expect not is_allowed("bo", db => db.names.put("ann", "Ann"))
}

test "only volunteers set up drawings" {
  gala = Drawing { settings: Settings { name: "Gala" } }
  expect is_allowed("val", db => db.drawings.put("gala", gala))
  expect not is_allowed("ann", db => db.drawings.put("gala", gala))
}

test "only volunteers list prizes" {
  expect is_allowed("val", db => db.prizes.put(("fair", "pie"), Prize { name: "Pie" }))
  expect not is_allowed("ann", db => db.prizes.put(("fair", "pie"), Prize { name: "Pie" }))
}

test "only a volunteer gives entries, and never to themselves" {
  expect is_allowed("val", db => give(edit db, each("ann", "vic")))
  expect not is_allowed("val", db => give(edit db, "val"))
  expect not is_allowed("bo", db => give(edit db, "ann"))
}

test "no number is given out twice" {
  expect not is_allowed("val", db => give(edit db, "cy", first: 6))
  expect not is_allowed("val", db => {
    _ = db.drawings.update("fair", it => { it.last_number = 3 })
  })

  expect not is_allowed("val", db => db.drawings.remove("fair"))
}

test "the same numbers can't go to two guests in one change" {
  expect not is_allowed("val", db => {
    give(edit db, "ann", first: 7)
    twin = Batch { ..db.batches.get(("fair", 7)) else never, guest_id: "bo" }
    db.batches.put(("fair", 8), twin)
  })
}

test "a batch can be voided, but not handed on, enlarged or erased" {
  expect is_allowed("val", db => {
    _ = db.batches.update(("fair", 1), it => { it.voided_by = "val" })
  })

  expect not is_allowed("val", db => {
    _ = db.batches.update(("fair", 1), it => { it.guest_id = "bo" })
  })

  expect not is_allowed("val", db => {
    _ = db.batches.update(("fair", 1), it => { it.count = 4 })
  })

  expect not is_allowed("val", db => db.batches.remove(("fair", 1)))
}

fn void(edit db: State, first: Int, volunteer_id: Text = "val") {
  _ = db.batches.update(("fair", first), it => { it.voided_by = volunteer_id })
}

test "nobody gives or voids entries under another volunteer's name" {
  expect not is_allowed("vic", db => give(edit db, "ann"))
  expect not is_allowed("vic", db => void(edit db, 1))
}

test "no entries are given once the baskets are locked" {
  expect is_allowed("val", now: lock_time - 1ms, db => give(edit db, "ann"))
  expect not is_allowed("val", now: lock_time, db => give(edit db, "ann"))
}

type Term = new_prize | edited_prize | removed_prize | win_limit

fn change(edit db: State, term: Term) {
  match term {
    :new_prize => db.prizes.put(("fair", "tea"), Prize { name: "Tea" })
    :edited_prize => db.prizes.put(("fair", "bike"), Prize { name: "Bell" })
    :removed_prize => db.prizes.remove(("fair", "bike"))
    :win_limit => {
      _ = db.drawings.update("fair", it => { it.settings.win_limit = 2 })
    }
  }
}

test "a change to the terms has to leave the baskets open, whatever it does to the lock time" {
  (term, now) = (each(Term.all), each(lock_time - 1ms, lock_time))
  locks_at: Moment? = each(none, some(lock_time - 1ms), some(lock_time), some(lock_time + 1ms))
  rule = broken_rule("val", now: now, db => {
    _ = db.drawings.update("fair", it => { it.settings.locks_at = locks_at })
    change(edit db, term)
  })

  if locks_at is some(time) and time <= now {
    expect rule == "the prizes and the win limit change only if guests can respond"
  } else {
    expect rule is none
  }
}

test "a locked drawing can be renamed, and its entries voided" {
  expect is_allowed("val", now: lock_time, db => {
    _ = db.drawings.update("fair", it => { it.settings.name = "Gala" })
    void(edit db, 1)
  })
}

test "a guest's numbers come once each and in order, without voided ones or another drawing's" {
  var db = sample_state()
  for first in [7, 9, 11] { give(edit db, "ann", first: first) }
  void(edit db, 9)
  db.batches.put(("gala", 9), Batch { ..db.batches.get(("fair", 1)) else never, first: 9 })
  expect db.numbers_held("fair", "ann") == [1, 2, 3, 7, 8, 11, 12]
}

fn place(edit db: State, guest_id: Str, number: Int, prize_id: Text = "bike") {
  var chosen = Picks {}
  chosen.move([number], prize_id)
  db.picks.put(("fair", guest_id), Private(guest_id, chosen))
}

test "a guest changes only their own picks, and only while the baskets are open" {
  expect is_allowed("ann", now: lock_time - 1ms, db => place(edit db, "ann", 1))
  expect not is_allowed("ann", now: lock_time, db => place(edit db, "ann", 1))
  expect not is_allowed(each("bo", "val"), db => place(edit db, "ann", 1))
}

test "a guest places only their own entries, in real baskets" {
  number = each(0..9)
  expect is_allowed("bo", db => place(edit db, "bo", number)) == (4 <= number <= 6)
  expect not is_allowed("bo", db => place(edit db, "bo", 4, "pony"))

  var voided = sample_state()
  void(edit voided, 4)
  expect not is_allowed("bo", voided, db => place(edit db, "bo", 4))
}

const notice_rule = "a guest is told of entries that came back, until they've placed them"

fn mark_as_back(edit db: State, numbers: [Int]) {
  db.picks.put(("fair", "ann"), Private("ann", Picks { returned: Set.of(numbers) }))
}

test "an entry that came back is forgotten only once it's placed or voided" {
  var db = sample_state()
  place(edit db, "ann", 1, "cake")
  db.prizes.remove(("fair", "cake"))
  expect is_allowed("ann", db, it => place(edit it, "ann", 1))
  expect broken_rule("ann", db, it => place(edit it, "ann", 2)) == notice_rule

  // Nor can an entry that was never in that basket be said to have come back.
  expect is_allowed("ann", db, it => mark_as_back(edit it, [1]))
  expect broken_rule("ann", db, it => mark_as_back(edit it, [1, 2])) == notice_rule

  give(edit db, "ann")
  void(edit db, 1)
  expect is_allowed("ann", db, it => place(edit it, "ann", 7))
}

// ## The draw

// Ann has #1 in the bike and #2 in the cake, in that order of liking, and her #3 is unused. Bo has
// #4 and #5 in the cake. Cy put #7 in the bike, but it was voided.
fn entered_state() -> State {
  var entered = sample_state()
  place(edit entered, "cy", 7)
  give(edit entered, "cy")
  void(edit entered, 7)

  var ann = Picks {}, bo = Picks {}
  ann.move([1], "bike")
  ann.move([2], "cake")
  bo.move([4, 5], "cake")
  entered.picks.put(("fair", "ann"), Private("ann", ann))
  entered.picks.put(("fair", "bo"), Private("bo", bo))
  entered
}

// One way that those could come out.
fn true_draw() -> List<Basket> {
  ann_for_bike = Place { guest_id: "ann", entry: 1, rank: 0 }
  ann_for_cake = Place { guest_id: "ann", entry: 2, rank: 1 }
  bo_for_cake = Place { guest_id: "bo", entry: 5, rank: 0 }
  [
    Basket { prize_id: "bike", entry_count: 1, line: [ann_for_bike] },
    Basket { prize_id: "cake", entry_count: 3, line: [bo_for_cake, ann_for_cake] },
  ]
}

fn set_baskets(edit db: State, baskets: List<Basket>, win_limit: Int = 1) {
  db.outcomes.put("fair", Private("fair", Outcome { win_limit, baskets }))
}

fn broken_by_draw(alter: fn(edit List<Basket>)) -> Text? {
  var baskets = true_draw()
  alter(edit baskets)
  broken_rule("val", entered_state(), db => set_baskets(edit db, baskets))
}

test "only a volunteer draws, and nobody exceeds the win limit" {
  expect is_allowed("val", entered_state(), db => set_baskets(edit db, true_draw()))
  expect not is_allowed("ann", entered_state(), db => set_baskets(edit db, true_draw()))

  // The outcome's own limit is lax, so that it's the rule that has to enforce the drawing's.
  var both_to_ann = true_draw()
  both_to_ann[1].line.reverse()
  expect broken_rule("val", entered_state(), db => set_baskets(edit db, both_to_ann, win_limit: 20))
    == "nobody exceeds the win limit"
}

type Mistake =
  | missing_prize
  | extra_prize
  | swapped_prizes
  | missing_guest
  | repeated_guest
  | voided_entry
  | unused_entry
  | other_baskets_entry
  | other_guests_entry
  | wrong_rank
  | unranked
  | wrong_size

test "a draw's lists come from the guests' picks" {
  mistake = each(Mistake.all)
  rule = broken_by_draw(baskets => match mistake {
    :missing_prize => baskets.truncate(1)
    :extra_prize => baskets.push(Basket { prize_id: "pony", entry_count: 0, line: [] })
    :swapped_prizes => baskets.reverse()
    :missing_guest => baskets[1].line.truncate(1)
    :repeated_guest => baskets[1].line.push(Place { guest_id: "bo", entry: 4, rank: 0 })
    :voided_entry => baskets[0].line.push(Place { guest_id: "cy", entry: 7, rank: 0 })
    :unused_entry => baskets[0].line[0].entry = 3
    :other_baskets_entry => baskets[0].line[0].entry = 2
    :other_guests_entry => baskets[1].line[1].entry = 4
    :wrong_rank => baskets[1].line[1].rank = 0
    :unranked => baskets[0].line[0].rank = 2
    :wrong_size => baskets[0].entry_count = 2
  })

  expect rule == "a draw's lists come from the guests' picks"
}

test "at the draw, each prize goes to the first guest who can take it" {
  expect broken_by_draw(baskets => {
    baskets[1].line.reverse()
    baskets[1].exits.push(:at_limit)
  }) is none

  pickup = Pickup { volunteer_id: "val", at: Moment.epoch() }
  for rule in [
    broken_by_draw(baskets => baskets[0].exits.push(:at_limit)),
    broken_by_draw(baskets => baskets[0].exits.push(:passed("val"))),
    broken_by_draw(baskets => { baskets[0].pickup = pickup }),
    // Ann is drawn for both, and is left with the one that she likes less.
    broken_by_draw(baskets => {
      baskets[1].line.reverse()
      baskets[0].exits.push(:at_limit)
    }),
    broken_rule("val", entered_state(), db => set_baskets(edit db, true_draw(), win_limit: 2)),
  ] {
    expect rule == "at the draw, each prize goes to the first guest who can take it"
  }
}

test "the change that makes the draw can't also change what goes into it" {
  part = each("entries", "prizes", "picks")
  var entered = entered_state()
  give(edit entered, "vic", first: 9)
  rule = broken_rule("vic", entered, db => {
    set_baskets(edit db, true_draw())
    match part {
      "entries" => void(edit db, 1, "vic")
      "prizes" => db.prizes.remove(("fair", "bike"))
      else => place(edit db, "vic", 9)
    }
  })

  expect rule == "after the draw, the prizes, the entries and the win limit don't change"
}

// ## After the draw

fn basket_of(prize_id: Str, guests: [Str]) -> Basket {
  line = guests.map(guest_id => Place { guest_id, entry: 1, rank: 0 })
  Basket { prize_id, entry_count: line.size, line }
}

fn drawn_state(only: Basket) -> State {
  var drawn = sample_state()
  set_baskets(edit drawn, [only])
  drawn
}

// This names its rule, so that a later one can't hide a hole in it.
fn may_become(earlier: Basket, later: Basket) -> Bool {
  rule =
    broken_rule("val", drawn_state(earlier), db => set_baskets(edit db, [later])) else return true
  expect rule == "no basket is reshuffled, and no collected prize is taken back"
  false
}

test "a prize only moves down its list, and a collected one stays put" {
  bike = basket_of("bike", ["ann", "bo", "cy"])
  passed = Basket { ..bike, exits: [:passed("val")] }
  collected = Basket { ..bike, pickup: Pickup { volunteer_id: "val", at: Moment.epoch() } }
  expect may_become(bike, passed) and may_become(bike, collected)
  expect not may_become(bike, basket_of("bike", ["ann", "cy", "bo"]))
  expect not may_become(passed, bike)
  expect not may_become(collected, bike)
  expect not may_become(collected, Basket { ..collected, exits: [:at_limit] })
}

test "the record of a basket's size and of its earlier passes can't be rewritten" {
  passed = Basket { ..basket_of("bike", ["ann", "bo", "cy"]), exits: [:passed("vic")] }
  expect may_become(passed, Basket { ..passed, exits: [:passed("vic"), :passed("val")] })
  expect not may_become(passed, Basket { ..passed, exits: [each(:passed("val"), :at_limit)] })
  expect not may_become(passed, Basket { ..passed, exits: [:passed("val"), :passed("val")] })
  expect not may_become(passed, Basket { ..passed, entry_count: 4 })
}

test "a prize whose list has run out can't be collected or passed" {
  unclaimed = Basket { ..basket_of("bike", ["ann"]), exits: [:passed("val")] }
  pickup = Pickup { volunteer_id: "val", at: Moment.epoch() }
  expect may_become(basket_of("bike", ["ann"]), unclaimed)
  expect not may_become(unclaimed, Basket { ..unclaimed, pickup })
  expect not may_become(unclaimed, Basket { ..unclaimed, exits: [:passed("val"), :passed("val")] })
}

test "an alternate is skipped only if their limit is filled by a better or a collected prize" {
  (cake_rank, has_collected, holds_cake) = (each(0, 2), each(false, true), each(false, true))
  var bike = basket_of("bike", ["ann", "bo", "cy"])
  var cake = basket_of("cake", [if holds_cake { "bo" } else { "di" }])
  bike.line[1].rank = 1
  cake.line[0].rank = cake_rank
  if has_collected {
    cake.pickup = Pickup { volunteer_id: "val", at: Moment.epoch() }
  }

  var drawn = sample_state()
  set_baskets(edit drawn, [bike, cake])

  skipping_bo = Basket { ..bike, exits: [:passed("val"), :at_limit] }
  expect is_allowed("val", drawn, db => set_baskets(edit db, [skipping_bo, cake]))
    == (holds_cake and (cake_rank == 0 or has_collected))
}

test "nobody records a pass or a pickup under another volunteer's name" {
  bike = basket_of("bike", ["ann", "bo"])
  later = each(
    Basket { ..bike, exits: [:passed("vic")] },
    Basket { ..bike, pickup: Pickup { volunteer_id: "vic", at: Moment.epoch() } },
  )
  expect is_allowed("vic", drawn_state(bike), db => set_baskets(edit db, [later]))
  expect not is_allowed("val", drawn_state(bike), db => set_baskets(edit db, [later]))
}

test "a draw can't be undone, and nothing that went into it can change" {
  drawn = drawn_state(basket_of("bike", ["ann"]))
  expect not is_allowed("val", drawn, db => db.outcomes.remove("fair"))
  expect not is_allowed("ann", drawn, db => place(edit db, "ann", 1))
  expect not is_allowed("val", drawn, db => give(edit db, "cy"))
  expect not is_allowed("val", drawn, db => db.prizes.remove(("fair", "bike")))
  expect not is_allowed("val", drawn, db => {
    _ = db.drawings.update("fair", it => { it.settings.win_limit = 2 })
  })
}

test "the copy of the win limit that a pass goes by can't change either" {
  bike = basket_of("bike", ["ann"])
  expect not is_allowed("val", drawn_state(bike), db => set_baskets(edit db, [bike], win_limit: 2))
}

// ## Volunteers who take part

// The entries that Vic has, from #7.
type Stake = no_entries | voided | other_drawing | unused | in_a_basket | one_of_two_voided

fn Stake.is_playing(self) -> Bool { self is :unused | :in_a_basket | :one_of_two_voided }

fn state_with(stake: Stake) -> State {
  var db = sample_state()
  match stake {
    :no_entries => {}
    :other_drawing => {
      db.batches.put(("gala", 1), Batch {
        ..db.batches.get(("fair", 1)) else never,
        guest_id: "vic",
      })
    }
    else => give(edit db, "vic")
  }

  if stake is :in_a_basket { place(edit db, "vic", 7) }
  if stake is :voided | :one_of_two_voided { void(edit db, 7) }
  if stake is :one_of_two_voided { give(edit db, "vic", first: 9) }
  db
}

test "a volunteer voids another's entries only if they aren't playing" {
  stake = each(Stake.all)
  expect broken_rule("vic", state_with(stake), db => void(edit db, 1, "vic"))
    == if stake.is_playing() { "a playing volunteer voids only their own entries" } else { none }
}

test "a volunteer changes the prizes or the win limit only if they aren't playing" {
  (stake, term) = (each(Stake.all), each(Term.all))
  rule = "a playing volunteer changes neither the prizes nor the win limit"
  expect broken_rule("vic", state_with(stake), db => change(edit db, term))
    == if stake.is_playing() { rule } else { none }
}

test "a playing volunteer may change a drawing's other settings" {
  expect is_allowed("vic", state_with(:in_a_basket), db => {
    _ = db.drawings.update("fair", it => { it.settings = Settings { name: "Gala", note: "At 8." } })
  })
}

test "a playing volunteer may give entries, and void their own" {
  expect is_allowed("vic", state_with(:in_a_basket), db => void(edit db, 7, "vic"))
  expect is_allowed("vic", state_with(:in_a_basket), db => {
    give(edit db, "ann", first: 9)
    _ = db.batches.update(("fair", 9), it => { it.given_by = "vic" })
  })
}

// Names the first rule that Vic breaks by changing a basket.
fn broken_at_desk(stake: Stake, earlier: Basket, later: Basket) -> Text? {
  var drawn = state_with(stake)
  set_baskets(edit drawn, [earlier])
  broken_rule("vic", drawn, db => set_baskets(edit db, [later]))
}

test "a volunteer passes another's prize only if they aren't playing, even along with their own" {
  (stake, guests) = (each(Stake.all), each(["ann", "vic"], ["vic", "ann"]))
  bike = basket_of("bike", guests)
  expect broken_at_desk(stake, bike, Basket { ..bike, exits: [:passed("vic"), :passed("vic")] })
    == if stake.is_playing() { "a playing volunteer passes only their own prizes" } else { none }
}

test "a playing volunteer may pass their own prize, and hand over anyone's but their own" {
  pickup = Pickup { volunteer_id: "vic", at: Moment.epoch() }
  (own, anns) = (basket_of("bike", ["vic", "ann"]), basket_of("bike", ["ann", "vic"]))
  expect broken_at_desk(:in_a_basket, own, Basket { ..own, exits: [:passed("vic")] }) is none
  expect broken_at_desk(:in_a_basket, anns, Basket { ..anns, pickup }) is none
  expect broken_at_desk(:in_a_basket, own, Basket { ..own, pickup })
    == "nobody hands a prize to themselves"
}

test "passes and pickups that an earlier build let a playing volunteer make still stand" {
  pickup = Pickup { volunteer_id: "vic", at: Moment.epoch() }
  taken = Basket { ..basket_of("bike", ["ann", "vic"]), exits: [:passed("vic")], pickup }
  cake = basket_of("cake", ["bo"])
  var drawn = state_with(:in_a_basket)
  set_baskets(edit drawn, [taken, cake])
  expect is_allowed("vic", drawn, db => set_baskets(edit db, [taken, Basket { ..cake, pickup }]))
}

// ## Giving prizes away

fn given_away(basket: Basket, guest_id: Text, volunteer_id: Text = "val") -> Basket {
  Basket { ..basket, pickup: Pickup { volunteer_id, at: Moment.epoch(), given_to: guest_id } }
}

test "only an unclaimed prize is given away, with its list and history as they were" {
  (empty, waiting) = (basket_of("bike", []), basket_of("bike", ["ann"]))
  run_out = Basket { ..waiting, exits: [:passed("val")] }
  expect may_become(empty, given_away(empty, "ann"))
    and may_become(run_out, given_away(run_out, "ann"))
  expect not may_become(waiting, given_away(each(copy waiting, copy run_out), each("ann", "bo")))
  expect not may_become(run_out, given_away(each(copy empty, copy waiting), "ann"))
}

test "a prize is given away only once, and is never taken back" {
  empty = basket_of("bike", [])
  expect not may_become(given_away(empty, "ann"), each(copy empty, given_away(empty, "bo")))
}

test "nobody gives a prize away under another volunteer's name" {
  empty = basket_of("bike", [])
  expect broken_at_desk(:no_entries, empty, given_away(empty, "ann", "val"))
    == "a pass or a pickup is recorded under the volunteer who made it"
}

test "a prize is given away only by a volunteer who isn't playing, and to a guest who is" {
  (stake, empty) = (each(Stake.all), basket_of("bike", []))
  rule = "a prize is given away only to a guest with an entry, by a volunteer with none"
  expect broken_at_desk(stake, empty, given_away(empty, "ann", "vic"))
    == if stake.is_playing() { rule } else { none }

  var drawn = state_with(stake)
  set_baskets(edit drawn, [empty])
  expect broken_rule("val", drawn, db => set_baskets(edit db, [given_away(empty, "vic")]))
    == if stake.is_playing() { none } else { rule }
}

test "a prize that's given away counts toward the win limit" {
  cake = basket_of("cake", [])
  bike = each(basket_of("bike", ["ann"]), given_away(basket_of("bike", []), "ann"))
  var drawn = sample_state()
  set_baskets(edit drawn, [bike, cake], win_limit: 2)  // The drawing's own limit is 1.
  expect broken_rule(
    "val",
    drawn,
    db => set_baskets(edit db, [bike, given_away(cake, "ann")], win_limit: 2),
  ) == "nobody exceeds the win limit"
}

// ## Paper slips

// Makes Gran's slip, with #7 and #8 unless the count says otherwise.
fn make_slip(edit db: State, drawing_id: Text = "fair", number: Int = 7, count: Int = 2) {
  db.slips.put("gran", Slip { drawing_id, number, name: "Gran", code_hash: "code" })
  give(edit db, "gran", count: count)
}

fn slip_state(count: Int = 2) -> State {
  var with_slip = sample_state()
  make_slip(edit with_slip, count: count)
  with_slip
}

test "a volunteer makes a slip together with its first entries, whose number it takes" {
  expect is_allowed("val", db => make_slip(edit db))
  expect not is_allowed("ann", db => make_slip(edit db))
  expect not is_allowed("val", db => make_slip(edit db, number: each(1, 8)))
  expect not is_allowed("val", db => make_slip(edit db, drawing_id: "gala"))
}

test "nobody resets a slip's code, renames it or erases it" {
  expect not is_allowed("val", slip_state(), db => db.slips.remove("gran"))
  expect not is_allowed("val", slip_state(), db => {
    _ = db.slips.update("gran", it => {
      if each(true, false) { it.code_hash = "another" } else { it.name = "Val" }
    })
  })
}

test "a slip has entries only in its own drawing, and at most 500" {
  count = each(1, 2)
  expect is_allowed("val", slip_state(499), db => give(edit db, "gran", first: 506, count: count))
    == (count == 1)

  var elsewhere = slip_state()
  _ = elsewhere.slips.update("gran", it => { it.drawing_id = "gala" })
  expect not is_allowed("val", elsewhere, db => give(edit db, "gran", first: 9))
}

// Someone who is signing in has no user id yet.
const visitor = ""

fn begin_visit(edit db: State) {
  db.visits.put("key", Visit { slip_id: "gran", is_own_phone: false, ends_at: Moment.epoch() + 2m })
}

// Gran has chosen her PIN, and has just signed in on the tablet.
fn visited_state() -> State {
  var visited = slip_state()
  visited.latches.put("gran", Latch { pin_hash: "hers" })
  begin_visit(edit visited)
  visited
}

test "a PIN is chosen only by signing in, and nobody changes or clears it" {
  user_id = each(visitor, "gran", "val")
  choose = Latch { pin_hash: "another" }
  expect is_allowed(user_id, slip_state(), db => db.latches.put("gran", choose))
    == (user_id == visitor)
  expect not is_allowed(user_id, visited_state(), db => db.latches.put("gran", choose))
  expect not is_allowed(user_id, visited_state(), db => db.latches.remove("gran"))
}

test "a visit begins only by signing in, once the slip has a PIN" {
  user_id = each(visitor, "gran", "val")
  var latched = visited_state()
  latched.visits.remove("key")
  expect is_allowed(user_id, latched, db => begin_visit(edit db)) == (user_id == visitor)
  expect not is_allowed(user_id, slip_state(), db => begin_visit(edit db))
}

test "only its holder puts off a visit's end, while it lasts and by two minutes at most" {
  (user_id, now) = (each("gran", "val", visitor), Moment.epoch() + each(119s, 120s))
  time_left = each(120s, 121s)
  expect is_allowed(user_id, visited_state(), now, db => {
    _ = db.visits.update("key", it => { it.ends_at = now + time_left })
  }) == (user_id == "gran" and now < Moment.epoch() + 2m and time_left <= 2m)
}

test "a visit never moves to another slip, or becomes a phone's" {
  expect not is_allowed("gran", visited_state(), db => {
    _ = db.visits.update("key", it => { it.is_own_phone = true })
  })

  expect not is_allowed("pop", visited_state(), db => {
    _ = db.visits.update("key", it => { it.slip_id = "pop" })
  })
}

fn replace_slip(edit db: State, count: Int = 2, voids: Bool = true) {
  _ = db.slips.update("gran", it => { it.is_replaced = true })
  if voids { void(edit db, 7) }
  db.slips.put("new", Slip { drawing_id: "fair", number: 9, name: "Gran", code_hash: "new" })
  give(edit db, "new", first: 9, count: count)
}

test "replacing a slip neither makes entries nor loses any, and leaves it none" {
  count = each(1, 2, 3)
  expect is_allowed("val", slip_state(), db => replace_slip(edit db, count: count)) == (count == 2)
  expect not is_allowed("val", slip_state(), db => replace_slip(edit db, voids: false))

  // The total is right here, but at Ann's cost.
  expect not is_allowed("val", slip_state(), db => {
    replace_slip(edit db, count: 3, voids: false)
    void(edit db, 1)
  })
}

test "a replaced slip signs nobody in, gets no entries and never comes back" {
  var replaced = visited_state()
  expect replaced.live_visit("key", Moment.epoch()) is not none
  replace_slip(edit replaced)
  expect replaced.live_visit("key", Moment.epoch()) is none
  expect not is_allowed("val", replaced, db => give(edit db, "gran", first: 11))
  expect not is_allowed("val", replaced, db => {
    _ = db.slips.update("gran", it => { it.is_replaced = false })
  })
}
