// The odds of a whole draw, from the saved picks to the saved lists. The seeds are fixed, so these
// can't fail by bad luck.
import server/private_rows { Private }
import ../share/picks { Picks }
import ./closing
import ./records { Batch, Prize }
import ./state { State }

// Each guest puts their count of entries in every basket.
fn entered(prize_ids: [Str], guests: [(Str, Int)]) -> State {
  var db = State {}, first = 1
  for id in prize_ids { db.prizes.insert(("fair", id), Prize { name: id }) }
  for (guest_id, count) in guests {
    var chosen = Picks {}
    for id in prize_ids {
      batch = Batch { first, count, guest_id, given_by: "val", given_at: Moment.epoch() }
      chosen.move(batch.numbers(), id)
      db.batches.insert(("fair", first), batch)
      first += count
    }

    db.picks.insert(("fair", guest_id), Private(guest_id, chosen))
  }

  db
}

// Counts how often each result comes out. For two baskets, one might be "abc cab".
fn tally(entered: State, draws: u64) -> Map<Text, Int> {
  var counts = Map<Text, Int>()
  for seed in 0..draws {
    var db = copy entered
    closing.draw(edit db, "fair", 20, seed)
    stored = db.outcomes.get("fair") else never
    drawn = stored.read(private_rows.read_as("fair")) else never
    orders = drawn.baskets.map(basket => basket.line.map(place => place.guest_id).join(""))
    counts.get_or_insert(orders.join(" "), 0) += 1
  }

  counts
}

test "the baskets of one draw are shuffled independently of each other" {
  counts = tally(entered(["bike", "books", "cake"], [("a", 1), ("b", 1), ("c", 1)]), 216 * 20)
  expect counts.size == 6 * 6 * 6

  // If all 216 results are equally likely, this has a mean of 215 and a standard deviation of 21.
  chi_squared = counts.values().sum(count => (count - 20).pow(2)) / 20
  expect chi_squared < 290
}

test "every entry has the same chance at each place on the list, and not just the first" {
  counts = tally(entered(["bike"], [("a", 2), ("b", 1), ("c", 1)]), 6_000)

  // "bac" has 1/4 for b, times 2/3 for a. No standard deviation here is over 34.
  for (order, twelfths) in [
    ("abc", 3), ("acb", 3), ("bac", 2), ("cab", 2), ("bca", 1), ("cba", 1),
  ] {
    expect ((counts.get(order) else 0) - twelfths * 500).abs() < 110
  }
}
