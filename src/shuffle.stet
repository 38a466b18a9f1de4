// Turns the guests' picks into a shuffled list for each basket.
import random { Rng }
import ../share/picks { Picks }
import ./basket { Basket, Place }

// `numbers` are the entries that the guest still holds. Their picks may also have voided ones.
pub data Entrant { guest_id: Text, numbers: List<Int>, picks: Picks }

pub fn shuffled_basket(prize_id: Text, entrants: [Entrant], edit rng: Rng) -> Basket {
  var entries = entrants.flat_map(entrant => entries_in(prize_id, entrant))
  rng.shuffle(edit entries)
  Basket { prize_id, entry_count: entries.size, line: first_of_each_guest(entries) }
}

fn entries_in(prize_id: Text, entrant: Entrant) -> List<Place> {
  Entrant { guest_id, numbers, picks } = entrant
  rank = picks.ranking.find(prize_id) else picks.ranking.size
  picks.entries_in(numbers, prize_id).map(entry => Place { guest_id, entry, rank })
}

fn first_of_each_guest(entries: [Place]) -> List<Place> {
  var seen = Set<Text>(), line = List<Place>()
  for entry in entries {
    if seen.has(entry.guest_id) { continue }
    seen.add(entry.guest_id)
    line.push(entry)
  }

  line
}
