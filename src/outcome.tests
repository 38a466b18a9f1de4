import random
import ./basket { Place }

// Each place is a guest, and the rank that they gave this prize.
fn basket_of(places: [(Text, Int)]) -> Basket {
  line = places.map(((guest_id, rank)) => Place { guest_id, entry: 0, rank })
  Basket { prize_id: "", entry_count: line.size, line }
}

fn holders(outcome: Outcome) -> List<Text> {
  outcome.baskets.map(basket => basket.holder()?.guest_id else "nobody")
}

const pickup = Pickup { volunteer_id: "val", at: Moment.epoch() }

test "a guest who is drawn too often keeps their favorites, and that can ripple on" {
  baskets: List<Basket> = [
    basket_of([("bo", 1), ("cy", 0)]),
    basket_of([("ann", 2), ("bo", 0)]),
    basket_of([("ann", 0)]),
    basket_of([("ann", 1)]),
    basket_of([]),
  ]
  expect holders(Outcome(baskets, 1)) == ["cy", "bo", "ann", "nobody", "nobody"]
  expect holders(Outcome(baskets, 2)) == ["bo", "bo", "ann", "ann", "nobody"]
}

test "an alternate at the limit trades up, unless they've collected their prize" {
  drawn =
    Outcome([basket_of([("ann", 0), ("bo", 0), ("cy", 0)]), basket_of([("bo", 1), ("di", 0)])], 1)
  expect holders(drawn.after_pass(0, "val")) == ["bo", "di"]
  expect holders(drawn.after_pickup(1, pickup).after_pass(0, "val")) == ["cy", "bo"]
}

test "a pass skips an alternate who is full of better prizes, and stops at one who has room" {
  line: List<(Text, Int)> = [("ann", 0), ("bo", 1), ("cy", 5), ("di", 0)]
  passed = Outcome([basket_of(line), basket_of([("bo", 0)])], 1).after_pass(0, "val")
  expect holders(passed) == ["cy", "bo"]
  expect passed.baskets[0].exits == [:passed("val"), :at_limit]
}

test "a prize that's given away takes up room, as one that's collected does" {
  baskets: List<Basket> = [basket_of([("ann", 0), ("bo", 0), ("cy", 0)]), basket_of([])]
  limit = each(1, 2)
  given = Outcome(baskets, limit).after_give_away(1, "bo", "val", Moment.epoch())
  expect holders(given.after_pass(0, "val")) == [if limit == 1 { "cy" } else { "bo" }, "nobody"]
}

// A plain version, which works in rounds. In each, every guest turns down at once all the prizes
// that don't fit behind those that they've been given, have collected or like better.
fn settle_in_rounds(edit baskets: List<Basket>, limit: Int) {
  loop {
    before = copy baskets
    for edit basket in baskets {
      mine = copy (basket.line.get(basket.exits.size) else continue)
      ahead = before.count(other => {
        if other.pickup?.given_to == mine.guest_id { return true }
        theirs = other.line.get(other.exits.size) else return false
        theirs.guest_id == mine.guest_id and (other.pickup is not none or theirs.rank < mine.rank)
      })

      if basket.pickup is none and ahead >= limit { basket.exits.push(:at_limit) }
    }

    if baskets == before { return }
  }
}

// Five guests each enter and rank some of six baskets.
fn random_baskets(edit rng: random.Rng) -> List<Basket> {
  var baskets = List.filled(6, basket_of([]))
  for guest_id in ["ann", "bo", "cy", "di", "ed"] {
    count = rng.below(7)
    for rank, index in rng.sample([0, 1, 2, 3, 4, 5], count) {
      baskets[index].line.push(Place { guest_id, entry: 0, rank })
    }
  }

  for edit basket in baskets { rng.shuffle(edit basket.line) }
  baskets
}

test "any evening of passes, pickups and giving away matches the plain version" (seed: Int) {
  var rng = random.new(seed)
  limit = WinLimit.of(rng.between(1, 3)) else never
  var expected = random_baskets(edit rng)
  var outcome = Outcome(expected, limit)
  for _ in 0..20 {
    settle_in_rounds(edit expected, limit)
    expect outcome.baskets == expected

    index = rng.below(6)
    if expected[index].pickup is not none { continue }
    if expected[index].holder() is none {
      guest_id: Text = ["ann", "bo", "cy", "di", "ed"][rng.below(5)]
      count =
        expected.count(it => it.holder()?.guest_id == guest_id or it.pickup?.given_to == guest_id)
      expect wins(outcome.baskets, guest_id) == count
      if count == limit { continue }
      outcome = outcome.after_give_away(index, guest_id, "val", pickup.at)
      expected[index].pickup = Pickup { ..pickup, given_to: guest_id }
    } else if rng.chance(0.3) {
      outcome = outcome.after_pickup(index, pickup)
      expected[index].pickup = pickup
    } else {
      outcome = outcome.after_pass(index, "val")
      expected[index].exits.push(:passed("val"))
    }
  }
}

test "the order in which the prizes were listed makes no difference" (seed: Int) {
  var rng = random.new(seed)
  baskets = random_baskets(edit rng)
  expect holders(Outcome(baskets.reversed(), 1)).reversed() == holders(Outcome(baskets, 1))
}
