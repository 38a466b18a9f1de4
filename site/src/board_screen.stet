// The winning numbers, for a projector. It shows no names, and nothing about whoever is signed in.
import ../../src/drawings
import ../../src/prizes
import ../../src/results
import ./drawing_parts { DrawingFacts }
import ./layout { Layout }
import ./prize_parts { PrizeCard }
import ./results_view { WinningNumber }

// Nobody can scroll a projector, so a longer list is shown a page at a time.
const page_size = 8

view BoardScreen(id: Text) at "/board/{id}" in Layout {
  live drawing = await Server.drawings.one(id)
  live listing = await Server.prizes.list(id)
  live drawn = await Server.results.list(id)
  live waiting_first =
    @drawn.sorted_by(it => it.standing.is_collected or it.standing.winning_entry is none)
  var turns = 0
  live page_count = max(1, @listing.size.ceil_div(page_size))
  live page = @turns % @page_count
  live is_one_row = @listing.size - @page * page_size <= page_size / 2
  live digits = "{@drawn.filter_map(it => it.standing.winning_entry).max() else 0}".size

  task live { await Server.follow_changes() }

  task turn_pages {
    loop {
      await sleep(12s)
      @turns += 1
    }
  }

  <title>{@drawing.settings.name}</title>
  <main class="board awning dark">
    <header>
      <h1><a href="/drawings/{id}">{@drawing.settings.name}</a></h1>
      <p>
        match @drawing.phase {
          :open => "The baskets are open. Drop in your entries!"
          :locked => "The baskets are locked. The draw is coming up!"
          :drawn => "Is one of these numbers yours? Come to the pickup desk."
        }
      </p>
      <DrawingFacts drawing={@drawing}/>
    </header>
    <div class="tiles" class.one-row={@is_one_row} style.--digits={@digits}>
      if @drawn.is_empty() {
        for i, listed in @listing if i / page_size == @page {
          <PrizeCard prize={listed.prize}><p><span class="ticket">"?"</span></p></PrizeCard>
        }
      }
      for i, it in @waiting_first if i / page_size == @page key it.standing.prize_id {
        <PrizeCard prize={it.prize}><WinningNumber standing={it.standing}/></PrizeCard>
      }
    </div>
    if @page_count > 1 {
      <footer class="muted">"Page {@page + 1} of {@page_count}"</footer>
    }
  </main>
}
