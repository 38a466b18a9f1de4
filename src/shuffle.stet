// Turns the guests' picks into a shuffled list for each basket.
import random { Rng }
import ../share/picks { Picks }
import ./basket { Basket, Place }

// `numbers` are the entries that the guest still holds. Their picks may also have voided ones.
pub data Entrant { guest_id: Text, numbers: List<Int>, picks: Picks }

// Whether each prize has one basket, which holds just what the guests put in it. This judges the
// shuffle below, so it shares none of its helpers.
pub fn all_match_picks(baskets: [Basket], prize_ids: [Text], entrants: [Entrant]) -> Bool {
  baskets.size == prize_ids.size and every i, basket in baskets {
    basket.prize_id == prize_ids[i] and matches_picks(basket, entrants)
  }
}

fn matches_picks(basket: Basket, entrants: [Entrant]) -> Bool {
  Basket { prize_id, entry_count, line, .. } = basket
  entry_count == entrants.sum(entrant => i128(entrant.count_in(prize_id)))
    and line.all(place => entrants.any(entrant => entrant.accounts_for(place, prize_id)))
    and entrants.all(
      entrant => is_listed(line, entrant.guest_id) or entrant.count_in(prize_id) == 0
    )
    and has_no_guest_twice(line)
}

fn Entrant.count_in(self, prize_id: Text) -> Int {
  @numbers.count(number => @picks.placed.get(number) == prize_id)
}

// Whether the place is this guest's, with an entry that they put in that basket, and their rank for
// it. A prize that they haven't ranked comes after all those that they have.
fn Entrant.accounts_for(self, place: Place, prize_id: Text) -> Bool {
  place.guest_id == @guest_id
    and @numbers.has(place.entry)
    and @picks.placed.get(place.entry) == prize_id
    and (@picks.ranking.get(place.rank) == prize_id
      or (place.rank == @picks.ranking.size and not @picks.ranking.has(prize_id)))
}

fn is_listed(line: [Place], guest_id: Str) -> Bool { line.any(place => place.guest_id == guest_id) }

fn has_no_guest_twice(line: [Place]) -> Bool {
  every i in 0..line.size {
    every j in 0..i { line[i].guest_id != line[j].guest_id }
  }
}

// One generator runs through all the baskets, so that no two get the same shuffle.
pub fn shuffled_baskets(prize_ids: [Text], entrants: [Entrant], seed: u64) -> List<Basket> {
  claim all_match_picks(result, prize_ids, entrants)
  claim every basket in result { basket.exits.is_empty() and basket.pickup is none }

  var rng = random.new(seed), baskets = List<Basket>()
  for prize_id in prize_ids { baskets.push(shuffled_basket(prize_id, entrants, edit rng)) }
  baskets
}

fn shuffled_basket(prize_id: Text, entrants: [Entrant], edit rng: Rng) -> Basket {
  claim result.prize_id == prize_id and result.exits.is_empty() and result.pickup is none
  claim matches_picks(result, entrants)

  var entries = all_entries_in(prize_id, entrants)
  rng.shuffle(edit entries)
  Basket { prize_id, entry_count: entries.size, line: first_of_each_guest(entries) }
}

fn all_entries_in(prize_id: Text, entrants: [Entrant]) -> List<Place> {
  claim result.size == entrants.sum(entrant => i128(entrant.count_in(prize_id)))
  claim every place in result {
    entrants.any(entrant => entrant.accounts_for(place, prize_id))
  }

  claim every entrant in entrants {
    is_listed(result, entrant.guest_id) or entrant.count_in(prize_id) == 0
  }

  entrants.flat_map(entrant => entries_in(prize_id, entrant))
}

fn entries_in(prize_id: Text, entrant: Entrant) -> List<Place> {
  claim result.size == entrant.count_in(prize_id)
  claim every place in result { entrant.accounts_for(place, prize_id) }

  Entrant { guest_id, numbers, picks } = entrant
  rank = picks.ranking.find(prize_id) else picks.ranking.size
  picks.entries_in(numbers, prize_id).map(entry => Place { guest_id, entry, rank })
}

fn first_of_each_guest(entries: [Place]) -> List<Place> {
  claim every place in result { entries.has(place) }
  claim every entry in entries { is_listed(result, entry.guest_id) }
  claim has_no_guest_twice(result)

  var seen = Set<Text>(), line = List<Place>()
  for entry in entries {
    if seen.has(entry.guest_id) { continue }
    seen.add(entry.guest_id)
    line.push(entry)
  }

  line
}
