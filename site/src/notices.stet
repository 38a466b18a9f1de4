// What a guest is told about the baskets being locked, and about entries that volunteers took out.
import ../../src/choosing { Hand }
import ../../src/drawings { Phase }
import ./wording { entry_count }

pub view Notices(phase: Phase, hand: Hand) {
  if phase is :locked {
    <p class="alert">"The baskets are locked. Your results will appear here after the draw."</p>
  }
  if phase is not :open { <ReturnedNotice phase={phase} hand={hand}/> }
  if hand.voided > 0 {
    <p class="alert warning">"A volunteer voided {hand.voided} of your entries."</p>
  }
}

// While the baskets are open a guest can act on this, so `Choosing` pins it in view. After that
// it's one of the `Notices`.
pub view ReturnedNotice(phase: Phase, hand: Hand) {
  count = hand.picks.returned.size

  if count == 0 { return }

  <p class="alert warning">
    if phase is :open {
      "A prize was removed, so you have {entry_count(count)} back."
    } else {
      "A prize was removed, which left {entry_count(count)} of yours out of the draw."
    }
  </p>
}
