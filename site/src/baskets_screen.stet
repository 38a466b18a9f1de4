// A drawing as a guest sees it.
import ../../src/choosing
import ../../src/drawings
import ../../src/prizes
import ../../src/results
import ./choosing_view { Choosing }
import ./drawing_layout { DrawingLayout }
import ./notices { Notices }
import ./results_view { Results }

view BasketsScreen(id: Text) at "/drawings/{id}" in DrawingLayout {
  live drawing = await Server.drawings.one(id)
  live listing = await Server.prizes.list(id)
  live hand = await Server.choosing.hand(id)
  live drawn = await Server.results.list(id)

  <Notices phase={@drawing.phase} hand={@hand}/>
  if @drawn.is_empty() {
    <Choosing drawing={@drawing} listing={@listing} hand={@hand}/>
  } else {
    <Results drawn={@drawn}/>
  }
}
