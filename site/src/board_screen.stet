// The winning numbers, for a projector. It shows no names, and nothing about whoever is signed in.
import ../../src/drawings
import ../../src/prizes
import ../../src/results
import ./drawing_parts { DrawingFacts }
import ./layout { Layout }
import ./prize_parts { PrizeCard }
import ./results_view { WinningNumber }

view BoardScreen(id: Text) at "/board/{id}" in Layout {
  live drawing = await Server.drawings.one(id)
  live listing = await Server.prizes.list(id)
  live drawn = await Server.results.list(id)

  task live { await Server.follow_changes() }

  <title>{@drawing.settings.name}</title>
  <main class="board awning dark">
    <header>
      <h1><a href="/drawings/{id}">{@drawing.settings.name}</a></h1>
      <p>
        match @drawing.phase {
          :open => "The baskets are open. Drop in your entries!"
          :locked => "The baskets are locked. The draw is coming up!"
          :drawn => "Is one of these numbers yours? Come to the pickup desk."
        }
      </p>
      <DrawingFacts drawing={@drawing}/>
    </header>
    <div class="tiles">
      if @drawn.is_empty() {
        for listed in @listing {
          <PrizeCard prize={listed.prize}><p><span class="ticket">"?"</span></p></PrizeCard>
        }
      }

      // The prizes that are waiting for someone come first.
      for it in @drawn.sorted_by(
        it => it.standing.is_collected or it.standing.winning_entry is none
      )
          key it.standing.prize_id {
        <PrizeCard prize={it.prize}><WinningNumber standing={it.standing}/></PrizeCard>
      }
    </div>
  </main>
}
