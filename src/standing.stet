// What one guest may know about a basket after the draw. It names nobody.
import ./basket { Basket }

// The first alternate is 1. One who has collected all that they may win has `no_room`, and will be
// skipped if the prize gets that far. `given` is for the guest whom it was given away to.
pub type Luck = not_entered | won | given | alternate(Int) | no_room | at_limit | passed

pub data Standing {
  key prize_id: Text,
  entry_count: Int,
  winning_entry: Int?,
  is_collected: Bool,
  luck: Luck,
}

pub fn Standing.new(basket: Basket, guest_id: Str) -> Standing {
  // A guest is told that they've won it, or been given it, exactly when the prize is theirs.
  claim (result.luck is :won) == (basket.holder()?.guest_id == guest_id)
  claim (result.luck is :given) == (basket.holder() is none and basket.pickup?.given_to == guest_id)

  Standing {
    prize_id: basket.prize_id,
    entry_count: basket.entry_count,
    winning_entry: basket.holder()?.entry,
    is_collected: basket.pickup is not none,
    luck: luck_of(basket, guest_id),
  }
}

// This standing, for a guest who has collected all that they may win.
pub fn Standing.with_no_room(self) -> Standing {
  is_in_line = @luck is :alternate(_) and not @is_collected
  Standing { ..self, luck: if is_in_line { :no_room } else { @luck } }
}

fn luck_of(basket: Basket, guest_id: Str) -> Luck {
  if basket.is_held_by(guest_id) { return :won }
  if basket.was_given_away_to(guest_id) { return :given }

  position = basket.line.find_where(place => place.guest_id == guest_id) else return :not_entered
  match basket.exits.get(position) {
    some(:at_limit) => :at_limit
    some(:passed(_)) => :passed
    none => :alternate(position - basket.exits.size)
  }
}
