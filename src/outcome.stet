// Who holds each prize after the shuffle. Whenever a guest holds too many, the one that they like
// least moves down its list, until nobody does. This is deferred acceptance, so the result doesn't
// depend on the order of the baskets.
import ./basket { Basket, Pickup }
import ./records { WinLimit }

pub data Outcome { win_limit: WinLimit, baskets: List<Basket> }
  where is_within_limit(baskets, win_limit)

pub fn wins(baskets: [Basket], guest_id: Str) -> Int {
  baskets.count(basket => basket.is_owned_by(guest_id))
}

pub fn is_within_limit(baskets: [Basket], limit: Int) -> Bool {
  // The saved rule and the code both count with `wins`, so this says it again without that.
  claim if result and limit >= 0 {
    every guest_id: Text {
      baskets.count(basket => match basket.line.get(basket.exits.size) {
        some(place) => place.guest_id == guest_id
        none => basket.pickup?.given_to == guest_id
      }) <= limit
    }
  }

  baskets.all(basket => {
    if basket.owner() is some(guest_id) { wins(baskets, guest_id) <= limit } else { true }
  })
}

pub fn all_follow(later: [Basket], earlier: [Basket]) -> Bool {
  claim result
    == (later.size == earlier.size and every i in 0..later.size { later[i].follows(earlier[i]) })

  if later.size != earlier.size { return false }
  for i, basket in later {
    if not basket.follows(earlier[i]) { return false }
  }

  true
}

// Counts a guest's prizes that they've collected, or that they ranked at `worst` or higher.
fn wins_as_good(baskets: [Basket], guest_id: Str, worst: Int) -> Int {
  baskets.count(basket => {
    basket.is_owned_by(guest_id) and (basket.pickup is not none or rank(basket) <= worst)
  })
}

// Whether everyone whom the win limit has cost a prize since `earlier` is unable to take it: their
// limit is filled by prizes that they've collected, or that they like at least as much.
pub fn keeps_favorites(later: [Basket], earlier: [Basket], limit: Int) -> Bool {
  later.size == earlier.size and every i, basket in later {
    every position, place in basket.line {
      position < earlier[i].exits.size
        or basket.exits.get(position) is not some(:at_limit)
        or wins_as_good(later, place.guest_id, place.rank) >= limit
    }
  }
}

// Whether only the win limit has acted since `earlier`, with no pass and no pickup.
spec fn only_settled(later: [Basket], earlier: [Basket]) -> Bool {
  later.size == earlier.size and every i, basket in later {
    basket.pickup == earlier[i].pickup and every position, exit in basket.exits {
      position < earlier[i].exits.size or exit is :at_limit
    }
  }
}

// Whether each pass and pickup since `earlier` is recorded under this volunteer's name.
pub fn is_signed_by(later: [Basket], earlier: [Basket], volunteer_id: Str) -> Bool {
  later.size == earlier.size and every i, basket in later {
    (basket.pickup == earlier[i].pickup or basket.pickup?.volunteer_id == volunteer_id)
      and every position, exit in basket.exits {
        position < earlier[i].exits.size or exit is :at_limit or exit == :passed(volunteer_id)
      }
  }
}

// Whether each pass since `earlier` took its prize from this guest.
pub fn passes_only_from(later: [Basket], earlier: [Basket], guest_id: Str) -> Bool {
  later.size == earlier.size and every i, basket in later {
    every position, exit in basket.exits {
      position < earlier[i].exits.size
        or exit is :at_limit
        or basket.line.get(position)?.guest_id == guest_id
    }
  }
}

// Whether this guest has collected nothing since `earlier`.
pub fn hands_nothing_to(later: [Basket], earlier: [Basket], guest_id: Str) -> Bool {
  later.size == earlier.size and every i, basket in later {
    basket.pickup == earlier[i].pickup or not basket.is_owned_by(guest_id)
  }
}

// The guests to whom a prize has been given away since `earlier`.
pub fn recipients_since(later: [Basket], earlier: [Basket]) -> List<Text> {
  claim every guest_id: Text {
    result.has(guest_id) == any i, basket in later {
      basket.pickup != earlier.get(i)?.pickup and basket.pickup?.given_to == guest_id
    }
  }

  claim result.is_empty() == every i, basket in later {
    basket.pickup == earlier.get(i)?.pickup or basket.pickup?.given_to is none
  }

  var guest_ids = List<Text>()
  for i, basket in later {
    if basket.pickup != earlier.get(i)?.pickup and basket.pickup?.given_to is some(guest_id) {
      guest_ids.push(guest_id)
    }
  }

  guest_ids
}

// Whether nothing has been passed or collected, and each prize is with the first guest on its list
// who can take it.
pub fn Outcome.is_newly_drawn(self, limit: Int) -> Bool {
  @win_limit == limit and every _, basket in @baskets {
    basket.pickup is none
      and basket.exits.size <= basket.line.size
      and every position, place in basket.line {
        position >= basket.exits.size
          or (basket.exits[position] is :at_limit
            and wins_as_good(@baskets, place.guest_id, place.rank) >= limit)
      }
  }
}

pub fn Outcome.new(shuffled: [Basket], win_limit: WinLimit) -> Outcome {
  require shuffled.all(basket => basket.pickup is none)
  claim result.win_limit == win_limit and is_within_limit(result.baskets, win_limit)
  claim all_follow(result.baskets, shuffled)
  claim skips_only_the_full(result.baskets, shuffled, win_limit)
  claim only_settled(result.baskets, shuffled)
  claim keeps_favorites(result.baskets, shuffled, win_limit)
  claim if shuffled.all(basket => basket.exits.is_empty()) { result.is_newly_drawn(win_limit) }

  var baskets: List<Basket> = shuffled
  settle(edit baskets, win_limit)
  Outcome { win_limit, baskets }
}

// Takes a prize that's waiting from its holder, and offers it to the next on its list.
pub fn Outcome.after_pass(self, index: Size, volunteer_id: Str) -> Outcome {
  require index < @baskets.size and @baskets[index].is_waiting()
  claim result.win_limit == @win_limit and all_follow(result.baskets, @baskets)
  claim result.baskets[index].exits.size > @baskets[index].exits.size
  claim recipients_since(result.baskets, @baskets).is_empty()

  // It records this one pass, and whatever else moves is moved by the win limit.
  spec basket = @baskets[index]
  claim result.baskets[index].exits[basket.exits.size] == :passed(volunteer_id)
  claim every i, later in result.baskets {
    later.pickup == @baskets[i].pickup
      and every position in @baskets[i].exits.size..later.exits.size {
        later.exits[position] is :at_limit or (i == index and position == basket.exits.size)
      }
  }

  // Each prize stops at the first alternate who can take it.
  claim keeps_favorites(result.baskets, @baskets, @win_limit)

  // If the next alternate has room, it's theirs, and no other prize moves.
  claim if basket.line.get(basket.exits.size + 1) is some(next)
      and wins(@baskets, next.guest_id) < @win_limit {
    result.baskets[index].holder() == next
      and every i, later in result.baskets { i == index or later == @baskets[i] }
  }

  // Nobody else is left with fewer prizes.
  claim every guest_id: Text {
    @baskets[index].is_owned_by(guest_id)
      or wins(result.baskets, guest_id) >= wins(@baskets, guest_id)
  }

  // Nor with one that they like less.
  claim every guest_id: Text {
    basket.is_owned_by(guest_id) or every worst: Int {
      wins_as_good(result.baskets, guest_id, worst) >= wins_as_good(@baskets, guest_id, worst)
    }
  }

  var baskets = copy @baskets
  baskets[index].exits.push(:passed(volunteer_id))
  settle(edit baskets, @win_limit)
  Outcome { win_limit: @win_limit, baskets }
}

pub fn Outcome.after_pickup(self, index: Size, pickup: Pickup) -> Outcome {
  require index < @baskets.size and @baskets[index].is_waiting() and pickup.given_to is none
  claim result.win_limit == @win_limit and all_follow(result.baskets, @baskets)
  claim recipients_since(result.baskets, @baskets).is_empty()

  // The prize is marked as collected by its holder, and nothing else changes.
  claim result.baskets == @baskets.with_item_at(index, Basket { ..@baskets[index], pickup })

  var baskets = copy @baskets
  baskets[index].pickup = pickup
  Outcome { win_limit: @win_limit, baskets }
}

// Gives an unclaimed prize away to a guest who has room for it.
pub fn Outcome.after_give_away(
  self,
  index: Size,
  guest_id: Text,
  volunteer_id: Text,
  at: Moment,
) -> Outcome {
  require index < @baskets.size and @baskets[index].is_unclaimed()
  require wins(@baskets, guest_id) < @win_limit
  claim result.win_limit == @win_limit and all_follow(result.baskets, @baskets)

  // The prize is marked as collected by that guest, and nothing else changes.
  claim result.baskets == @baskets.with_item_at(index, Basket {
    ..@baskets[index],
    pickup: Pickup { volunteer_id, at, given_to: guest_id },
  })

  var baskets = copy @baskets
  baskets[index].pickup = Pickup { volunteer_id, at, given_to: guest_id }
  Outcome { win_limit: @win_limit, baskets }
}

spec fn collected(baskets: [Basket], guest_id: Str) -> Int {
  baskets.count(basket => basket.is_owned_by(guest_id) and basket.pickup is not none)
}

// Every guest whom a prize has left behind since `earlier` has as many as they may win.
spec fn skips_only_the_full(later: [Basket], earlier: [Basket], limit: Int) -> Bool {
  later.size == earlier.size and every i, basket in later {
    every position, place in basket.line {
      if earlier[i].exits.size <= position < basket.exits.size {
        wins(later, place.guest_id) >= limit
      }
    }
  }
}

// However a guest's prizes are cut off by rank, they still have as many, up to the limit.
spec fn keeps_the_best(later: [Basket], earlier: [Basket], limit: Int) -> Bool {
  every guest_id: Text {
    every worst: Int {
      wins_as_good(later, guest_id, worst) >= min(wins_as_good(earlier, guest_id, worst), limit)
    }
  }
}

// This ends, since each step uses up a place on some list.
fn settle(edit baskets: List<Basket>, limit: WinLimit) {
  proved require every guest_id: Text { collected(baskets, guest_id) <= limit }
  claim terminates
  claim is_within_limit(baskets, limit) and all_follow(baskets, old baskets)
  claim skips_only_the_full(baskets, old baskets, limit)
  claim only_settled(baskets, old baskets) and keeps_favorites(baskets, old baskets, limit)
  claim if is_within_limit(old baskets, limit) { identical(baskets, old baskets) }
  claim keeps_the_best(baskets, old baskets, limit)

  // The limit costs a guest only the prizes that they have too many of.
  claim every guest_id: Text {
    wins(baskets, guest_id) >= min(wins(old baskets, guest_id), limit)
  }

  while surplus(baskets, limit) is some(index) {
    decreases baskets.sum(basket => max(basket.line.size - basket.exits.size, 0))
    invariant all_follow(baskets, old baskets)
    invariant every guest_id: Text { collected(baskets, guest_id) <= limit }
    invariant every guest_id: Text {
      wins(baskets, guest_id) >= min(wins(old baskets, guest_id), limit)
    }

    invariant skips_only_the_full(baskets, old baskets, limit)
    invariant only_settled(baskets, old baskets)
    invariant keeps_favorites(baskets, old baskets, limit)
    invariant keeps_the_best(baskets, old baskets, limit)
    invariant if is_within_limit(old baskets, limit) { identical(baskets, old baskets) }

    baskets[index].exits.push(:at_limit)
  }

  prove every guest_id: Text { wins(baskets, guest_id) <= limit } by {
    all_collected(baskets, guest_id)
  }
}

proof fn all_collected(baskets: [Basket], guest_id: Str) {
  claim baskets.any(basket => basket.is_waiting_for(guest_id))
    or wins(baskets, guest_id) == collected(baskets, guest_id)
}

// Finds a prize that has to move on because its holder has too many.
fn surplus(baskets: [Basket], limit: WinLimit) -> Size? {
  claim if result is some(index) {
    index < baskets.size
      and baskets[index].pickup is none
      and baskets[index].holder() is some(place)
      and wins(baskets, place.guest_id) > limit
      and every other in baskets {
        if other.is_waiting_for(place.guest_id) { rank(other) <= place.rank }
      }
  }

  claim if result is none {
    every basket in baskets {
      if basket.pickup is none and basket.holder() is some(place) {
        wins(baskets, place.guest_id) <= limit
      }
    }
  }

  for basket in baskets {
    place = basket.holder() else continue
    if basket.pickup is none and wins(baskets, place.guest_id) > limit {
      return least_favorite(baskets, place.guest_id)
    }
  }

  none
}

// Of the prizes that a guest holds and hasn't collected, finds the one that they ranked lowest.
fn least_favorite(baskets: [Basket], guest_id: Str) -> Size? {
  claim if result is some(index) {
    index < baskets.size and baskets[index].is_waiting_for(guest_id)
  }

  claim every basket in baskets {
    if basket.is_waiting_for(guest_id) {
      result is some(index) and rank(basket) <= rank(baskets[index])
    }
  }

  var found: Size? = none
  for index, basket in baskets {
    if not basket.is_waiting_for(guest_id) { continue }
    if found is some(other) and rank(baskets[other]) > rank(basket) { continue }
    found = index
  }

  found
}

fn rank(basket: Basket) -> Int { basket.holder()?.rank else 0 }
