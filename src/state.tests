// These tests break each rule in `State.rules` on purpose. The mutations never do, so nothing else
// would notice if a rule were weakened or removed.
import ./records { Settings }

const lock_time = Moment.epoch() + 1h

fn sample_state() -> State {
  var sample = State {}
  sample.drawings.insert("fair", Drawing {
    settings: Settings { name: "Fair", locks_at: lock_time },
  })

  for id in ["bike", "cake"] { sample.prizes.insert(("fair", id), Prize { name: id }) }
  give(edit sample, "ann", first: 1, count: 3)
  give(edit sample, "bo", first: 4, count: 3)
  sample
}

fn give(edit db: State, guest_id: Str, first: Int = 7, count: Int = 2) {
  batch = Batch { first, count, guest_id, given_by: "val", given_at: Moment.epoch() }
  db.batches.put(("fair", first), batch)
  _ = db.drawings.update("fair", drawing => { drawing.last_number = first + count - 1 })
}

// Val and Vic are volunteers, and everyone else is a guest.
fn is_allowed(
  user_id: Str,
  before: State = sample_state(),
  now: Moment = Moment.epoch(),
  make_edit: fn(edit State),
) -> Bool {
  role: Role = if user_id is "val" | "vic" { :volunteer } else { :guest }
  var after = copy before, tx = saved_state.fake_tx(user_id, now, role.rank())
  make_edit(edit after)
  saved_state.run_rules(before, after, edit tx)
  tx.broken_rule is none
}

test "only a volunteer can set someone else's name" {
  expect is_allowed(each("ann", "val"), db => db.names.put("ann", "Ann"))
  expect not is_allowed("bo", db => db.names.put("ann", "Ann"))
}

test "only volunteers set up drawings" {
  gala = Drawing { settings: Settings { name: "Gala" } }
  expect is_allowed("val", db => db.drawings.put("gala", gala))
  expect not is_allowed("ann", db => db.drawings.put("gala", gala))
}

test "only volunteers list prizes" {
  expect is_allowed("val", db => db.prizes.put(("fair", "pie"), Prize { name: "Pie" }))
  expect not is_allowed("ann", db => db.prizes.put(("fair", "pie"), Prize { name: "Pie" }))
}

test "only a volunteer gives entries, and never to themselves" {
  expect is_allowed("val", db => give(edit db, each("ann", "vic")))
  expect not is_allowed("val", db => give(edit db, "val"))
  expect not is_allowed("bo", db => give(edit db, "ann"))
}

test "no number is given out twice" {
  expect not is_allowed("val", db => give(edit db, "cy", first: 6))
  expect not is_allowed("val", db => {
    _ = db.drawings.update("fair", it => { it.last_number = 3 })
  })

  expect not is_allowed("val", db => db.drawings.remove("fair"))
}

test "a batch can be voided, but not handed on, enlarged or erased" {
  expect is_allowed("val", db => {
    _ = db.batches.update(("fair", 1), it => { it.voided_by = "val" })
  })

  expect not is_allowed("val", db => {
    _ = db.batches.update(("fair", 1), it => { it.guest_id = "bo" })
  })

  expect not is_allowed("val", db => {
    _ = db.batches.update(("fair", 1), it => { it.count = 4 })
  })

  expect not is_allowed("val", db => db.batches.remove(("fair", 1)))
}

fn place(edit db: State, guest_id: Str, number: Int, prize_id: Text = "bike") {
  var chosen = Picks {}
  chosen.move([number], prize_id)
  db.picks.put(("fair", guest_id), Private(guest_id, chosen))
}

test "a guest changes only their own picks, and only while the baskets are open" {
  expect is_allowed("ann", now: lock_time - 1ms, db => place(edit db, "ann", 1))
  expect not is_allowed("ann", now: lock_time, db => place(edit db, "ann", 1))
  expect not is_allowed(each("bo", "val"), db => place(edit db, "ann", 1))
}

test "a guest places only their own entries, in real baskets" {
  number = each(0..9)
  expect is_allowed("bo", db => place(edit db, "bo", number)) == (4 <= number <= 6)
  expect not is_allowed("bo", db => place(edit db, "bo", 4, "pony"))
}
