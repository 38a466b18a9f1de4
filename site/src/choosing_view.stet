// Before the draw, a guest spreads their entries among the baskets, and ranks those prizes.
import icons { Icon }
import extra/sortable { Sortable }
import ../../src/choosing { Hand }
import ../../src/drawings { Overview }
import ../../src/prizes { ListedPrize }
import ./notices { ReturnedNotice }
import ./prize_parts { Picture, PrizeCard }
import ./tickets { Tickets }

pub view Choosing(drawing: Overview, listing: List<ListedPrize>, hand: Hand) {
  // This includes the calls that are on their way, so that quick taps each take a different entry.
  live chosen = {
    var latest = copy hand.picks
    for call in Server.choosing.move.pending {
      if call.args.drawing_id != drawing.id { continue }
      latest.move(call.args.numbers, call.args.to)
    }

    for call in Server.choosing.rank.pending {
      if call.args.drawing_id != drawing.id { continue }
      latest.rank(call.args.prize_id, call.args.above)
    }

    latest
  }

  live unused = @chosen.entries_in(hand.numbers, none)
  live favorites = @chosen.ranking
    .filter(id => @chosen.placed.any((_, prize_id) => prize_id == id))
    .filter_map(id => listing.first_where(listed => listed.id == id))

  if not hand.numbers.is_empty() {
    <div class="pinned">
      // In the other phases, `Notices` has this.
      if drawing.phase is :open { <ReturnedNotice phase={drawing.phase} hand={hand}/> }
      <p class="tally">
        <strong>"{@unused.size} unused"</strong>
        <a href="#favorites">"Your favorites"</a>
      </p>
    </div>
  }
  <div class="choosing">
    <Wallet total={hand.numbers.size} unused={@unused}/>
    <div class="tiles">
      if listing.is_empty() { <p class="empty">"The prizes haven't been listed yet."</p> }
      for listed in listing {
        inside = @chosen.entries_in(hand.numbers, listed.id)
        <PrizeCard prize={listed.prize}>
          <Tickets numbers={inside}/>
          if drawing.phase is :open and not hand.numbers.is_empty() {
            <Stepper drawing_id={drawing.id} listed={listed} inside={inside} unused={@unused}/>
          }
        </PrizeCard>
      }
    </div>
    <Ranking drawing={drawing} favorites={@favorites}/>
  </div>
}

view Wallet(total: Int, unused: List<Int>) {
  <section class="card stack wallet">
    <h2>"Your entries"</h2>
    <p role="status">
      if total == 0 {
        "You have no entries yet. Ask a volunteer for some."
      } else if unused.is_empty() {
        "Every entry is in a basket. Good luck!"
      } else {
        "{unused.size} of {total} still unused. Only entries in a basket can win."
      }
    </p>
    <Tickets numbers={unused}/>
    <ul class="facts">
      <li><Icon name={icons.eye_off}/>"Only you can see your picks before the draw."</li>
    </ul>
  </section>
}

view Stepper(drawing_id: Text, listed: ListedPrize, inside: List<Int>, unused: List<Int>) {
  fn drop_in(count: Size) {
    Server.choosing.move(drawing_id, unused[..count], none, listed.id)
  }

  fn take_back() {
    if inside.last() is some(number) { Server.choosing.move(drawing_id, [number], listed.id, none) }
  }

  <div class="stepper">
    <button
      class="icon"
      aria-label="Take an entry out of {listed.prize.name}"
      disabled={inside.is_empty()}
      on.click={take_back()}
    >
      <Icon name={icons.minus}/>
    </button>
    <output aria-label="Your entries in {listed.prize.name}">{inside.size}</output>
    <button
      class="icon primary"
      aria-label="Drop an entry in {listed.prize.name}"
      disabled={unused.is_empty()}
      on.click={drop_in(1)}
    >
      <Icon name={icons.plus}/>
    </button>
    if unused.size > 1 {
      <button
        class="ghost small"
        aria-label="Add all {unused.size} to {listed.prize.name}"
        on.click={drop_in(unused.size)}
      >
        "Add all {unused.size}"
      </button>
    }
  </div>
}

view Ranking(drawing: Overview, favorites: List<ListedPrize>) {
  live limit = drawing.settings.win_limit.with_noun("prize", "prizes")

  <section class="card stack ranking" id="favorites">
    <h2>"Your favorites"</h2>
    <p class="muted">
      "If you're drawn for more than {@limit}, you keep what's highest here."
      if drawing.phase is :open and favorites.size > 1 { " Drag to reorder." }
    </p>
    if favorites.is_empty() {
      <p class="empty">"The baskets that you enter are ranked here."</p>
    } else if drawing.phase is :open {
      <Sortable
        items={favorites}
        id={listed => listed.id}
        name={listed => listed.prize.name}
        label="Your ranking"
        on.move={Server.choosing.rank(drawing.id, value.id, value.before)}
      >
        view row(listed) { <Favorite listed={listed} favorites={favorites}/> }
      </Sortable>
    } else {
      for listed in favorites { <Favorite listed={listed} favorites={favorites}/> }
    }
  </section>
}

view Favorite(listed: ListedPrize, favorites: List<ListedPrize>) {
  index = favorites.find_where(other => other.id == listed.id) else return

  <div class="favorite">
    <b>{index + 1}</b>
    <Picture theme={listed.prize.theme}/>
    <span class="name">{listed.prize.name}</span>
  </div>
}
