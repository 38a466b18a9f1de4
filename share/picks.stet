// What one guest has chosen in one drawing. The page runs these functions too, so that it can show
// a move before the server has answered.
import json { Json }

// `placed` gives the prize's id for each entry number that's in a basket. Since it's a map, an
// entry can't be in two. `ranking` has prizes' ids, with the favorite first.
pub data Picks { placed: Map<Int, Text> = Map(), ranking: List<Text> = [] }

// A guest is sent the whole of their own.
pub Picks is Json

// Puts entries in a prize's basket, or takes them back if `to` is none.
pub fn Picks.move(edit self, numbers: [Int], to: Text?) {
  claim every number: Int {
    @placed.get(number) == (if numbers.has(number) { to } else { (old @placed).get(number) })
  }

  if to is some(prize_id) {
    for number in numbers { @placed[number] = prize_id }
    if not @ranking.has(prize_id) { @ranking.push(prize_id) }
  } else {
    @placed.retain((number, _) => not numbers.has(number))
  }
}

// Ranks a prize just above another, or else last.
pub fn Picks.rank(edit self, prize_id: Text, above: Text?) {
  @ranking.retain(id => id != prize_id)
  @ranking.insert(@ranking.find_where(id => id == above) else @ranking.size, prize_id)
}

// Those of `numbers` that are in a prize's basket, or that are unused if `prize_id` is none.
pub fn Picks.entries_in(self, numbers: [Int], prize_id: Text?) -> List<Int> {
  numbers.filter(number => @placed.get(number) == prize_id)
}

// Forgets the entries that have been voided and the prizes that have been removed.
pub fn Picks.limit_to(edit self, numbers: [Int], prize_ids: [Text]) {
  claim every number, prize_id in @placed { numbers.has(number) and prize_ids.has(prize_id) }

  @placed.retain((number, prize_id) => numbers.has(number) and prize_ids.has(prize_id))
  @ranking.retain(prize_id => prize_ids.has(prize_id))
}
