// A drawing as a guest sees it.
import ../../src/choosing { Hand }
import ../../src/drawings { Phase }
import ../../src/prizes
import ../../src/results
import ./choosing_view { Choosing }
import ./drawing_layout { DrawingLayout }
import ./results_view { Results }
import ./wording { entry_count }

view BasketsScreen(id: Text) at "/drawings/{id}" in DrawingLayout {
  live drawing = await Server.drawings.one(id)
  live listing = await Server.prizes.list(id)
  live hand = await Server.choosing.hand(id)
  live drawn = await Server.results.list(id)

  <Notices phase={@drawing.phase} hand={@hand}/>
  if @drawn.is_empty() {
    <Choosing drawing={@drawing} listing={@listing} hand={@hand}/>
  } else {
    <Results drawn={@drawn}/>
  }
}

view Notices(phase: Phase, hand: Hand) {
  if phase is :locked {
    <p class="alert">"The baskets are locked. Your results will appear here after the draw."</p>
  }
  if hand.returned > 0 and phase is not :open {
    <p class="alert warning">
      "A prize was removed, which left {entry_count(hand.returned)} of yours out of the draw."
    </p>
  }
  if hand.voided > 0 {
    <p class="alert warning">"A volunteer voided {hand.voided} of your entries."</p>
  }
}
