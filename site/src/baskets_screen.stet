// A drawing as a guest sees it.
import ../../src/choosing
import ../../src/drawings
import ../../src/prizes
import ./choosing_view { Choosing }
import ./drawing_layout { DrawingLayout }

view BasketsScreen(id: Text) at "/drawings/{id}" in DrawingLayout {
  live drawing = await Server.drawings.one(id)
  live listing = await Server.prizes.list(id)
  live hand = await Server.choosing.hand(id)

  <Choosing drawing={@drawing} listing={@listing} hand={@hand}/>
}
