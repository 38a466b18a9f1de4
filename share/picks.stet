// What one guest has chosen in one drawing. The page runs these functions too, so that it can show
// a move before the server has answered.
import json { Json }

// `placed` gives the prize's id for each entry number that's in a basket. Since it's a map, an
// entry can't be in two. `ranking` has prizes' ids, with the favorite first. `returned` has the
// entries that were taken out of a removed prize's basket, until they're placed again.
pub data Picks {
  placed: Map<Int, Text> = Map(),
  ranking: List<Text> = [],
  returned: Set<Int> = Set(),
}

// A guest is sent the whole of their own.
pub Picks is Json

// Puts entries in a prize's basket, or takes them back if `to` is none.
pub fn Picks.move(edit self, numbers: [Int], to: Text?) {
  claim every number: Int {
    @placed.get(number) == (if numbers.has(number) { to } else { (old @placed).get(number) })
  }

  // A basket that's entered for the first time is ranked last, and no other rank changes.
  claim if to is some(prize_id) and not (old @ranking).has(prize_id) {
    @ranking == old @ranking + [prize_id]
  } else {
    @ranking == old @ranking
  }

  claim every number: Int {
    @returned.has(number)
      == ((old @returned).has(number) and (to is none or not numbers.has(number)))
  }

  if to is some(prize_id) {
    for number in numbers { @placed[number] = prize_id }
    @returned.retain(number => not numbers.has(number))
    if not @ranking.has(prize_id) { @ranking.push(prize_id) }
  } else {
    @placed.retain((number, _) => not numbers.has(number))
  }
}

// Ranks a prize just above another, or else last.
pub fn Picks.rank(edit self, prize_id: Text, above: Text?) {
  // No entry moves, and the other prizes stay in their order.
  claim identical(@placed, old @placed) and identical(@returned, old @returned)
  claim @ranking.filter(id => id != prize_id) == (old @ranking).filter(id => id != prize_id)

  claim @ranking.count_of(prize_id) == 1
  claim if above is some(other) and other != prize_id and (old @ranking).has(other) {
    @ranking.find(prize_id) is some(position) and @ranking.get(position + 1) == other
  } else {
    @ranking.last() == prize_id
  }

  @ranking.retain(id => id != prize_id)
  @ranking.insert(@ranking.find_where(id => id == above) else @ranking.size, prize_id)
}

// Those of `numbers` that are in a prize's basket, or that are unused if `prize_id` is none.
pub fn Picks.entries_in(self, numbers: [Int], prize_id: Text?) -> List<Int> {
  // So each entry is unused or in exactly one basket.
  claim every number: Int {
    result.has(number) == (numbers.has(number) and @placed.get(number) == prize_id)
  }

  numbers.filter(number => @placed.get(number) == prize_id)
}

// Whether an entry was in the basket of a prize that has been removed, and hasn't been placed
// since.
pub fn Picks.has_come_back(self, number: Int, prize_ids: [Text]) -> Bool {
  if @placed.get(number) is some(prize_id) {
    not prize_ids.has(prize_id)
  } else {
    @returned.has(number)
  }
}

// Records in `returned` the entries that have come back. It then drops every entry that isn't in
// `numbers`, and every prize that isn't in `prize_ids`.
pub fn Picks.record_returns_and_prune(edit self, numbers: [Int], prize_ids: [Text]) {
  claim every number, prize_id in @placed { numbers.has(number) and prize_ids.has(prize_id) }

  // Nothing that's still good is lost, and nothing is added or moved.
  claim every number, prize_id in old @placed {
    if numbers.has(number) and prize_ids.has(prize_id) { @placed.get(number) == prize_id }
  }

  claim every number, prize_id in @placed { (old @placed).get(number) == prize_id }
  claim @ranking == (old @ranking).filter(prize_id => prize_ids.has(prize_id))
  claim every number: Int {
    @returned.has(number) == (numbers.has(number) and (old self).has_come_back(number, prize_ids))
  }

  @returned = Set.of(numbers.filter(number => @has_come_back(number, prize_ids)))
  @placed.retain((number, prize_id) => numbers.has(number) and prize_ids.has(prize_id))
  @ranking.retain(prize_id => prize_ids.has(prize_id))
}
