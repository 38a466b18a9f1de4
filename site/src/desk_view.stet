// The pickup desk lists who holds each prize, and who is next.
import icons { Icon }
import locale
import widgets/dialog
import widgets/tabs
import widgets/toasts
import ../../share/refusals
import ../../src/pickup { DeskRow, Drawn, Moved, Skipped }
import ./desk_search { Search }
import ./give_away_dialog { GiveAwayDialog }
import ./prize_parts { Picture }
import ./tickets { Ticket }
import ./wording { entry_count, winners_proof }

table Pile  | label: Str  | when_empty: Str {
  waiting   | "Waiting"   | "No prizes are waiting to be picked up."
  collected | "Collected" | "Nothing has been collected yet."
  unclaimed | "Unclaimed" | "Every prize has a winner."
}

fn pile_of(row: DeskRow) -> Pile {
  if row.handover is not none {
    :collected
  } else if row.holder is none {
    :unclaimed
  } else {
    :waiting
  }
}

fn rows_found(rows: [DeskRow], search: Search) -> List<DeskRow> {
  rows.filter(row => {
    guest = row.holder?.name else row.handover?.given_to else ""
    search.finds_prize(row.prize.name, guest, row.holder?.entry)
  })
}

pub view Desk(drawing_id: Text, rows: List<DeskRow>, is_playing: Bool) {
  var pile = Pile.waiting
  var search = ""

  // This isn't kept in the prize's card, which goes if another volunteer gives it away first.
  var giving_away: DeskRow? = none
  live found = rows_found(rows, Search(@search))
  live shown = @found.filter(row => pile_of(row) == @pile)

  <div class="row">
    <tabs.Tabs
      id="piles"
      aria-label="Prizes by status"
      items={Pile.all}
      selected={@pile}
      on.select={@pile = value}
    >
      view label(choice) {
        "{choice.label} ({@found.count(row => pile_of(row) == choice)})"
      }
    </tabs.Tabs>
    <input
      class="end desk-search"
      type="search"
      aria-label="Find a winner"
      placeholder="Name, number or prize"
      value={edit @search}
    />
  </div>
  <tabs.Panel id="piles" class="stack">
    if @shown.is_empty() {
      <p class="empty">
        {if @search.is_blank() { @pile.when_empty } else { "Nothing here matches that." }}
      </p>
    }
    for row in @shown {
      <DeskCard
        drawing_id={drawing_id}
        row={row}
        is_playing={is_playing}
        on.give_away={@giving_away = row}
      />
    }
  </tabs.Panel>
  if @giving_away is some(row) {
    <GiveAwayDialog drawing_id={drawing_id} row={row} on.close={@giving_away = none}/>
  }
}

view DeskCard(drawing_id: Text, row: DeskRow, is_playing: Bool, on.give_away) {
  <article class="card desk-card">
    <div class="beside">
      <Picture theme={row.prize.theme}/>
      <div>
        <h3>{row.prize.name}</h3><small class="muted">{entry_count(row.entry_count)}</small>
      </div>
    </div>
    <div class="line">
      if row.holder is some(holder) {
        <p class="beside holder"><Ticket number={holder.entry}/><strong>{holder.name}</strong></p>
        if row.handover is none { <small class="next">{next_up(row.alternates)}</small> }
      } else if row.handover?.given_to is some(name) {
        <p class="holder"><strong>{name}</strong></p>
      }
      if not row.skipped.is_empty() { <History skipped={row.skipped}/> }
    </div>
    if row.handover is some(handover) {
      how = if handover.given_to is none { "Handed over" } else { "Given away" }
      <small class="success">
        "{how} by {handover.volunteer}, {locale.date_time(handover.at, :month_and_day)}"
      </small>
    } else if row.holder is some(holder) {
      <DeskButtons drawing_id={drawing_id} row={row} holder={holder}/>
    } else if is_playing {
      <small class="refusal">{refusals.cannot_give_away}</small>
    } else {
      <div class="row">
        <button aria-label="Give away {row.prize.name}" on.click={on.give_away()}>
          <Icon name={icons.gift}/>"Give away"
        </button>
      </div>
    }
  </article>
}

fn next_up(alternates: [Drawn]) -> Text {
  if alternates.is_empty() { return "No alternates" }
  "Next: {alternates.map(it => "{it.name} #{it.entry}").join(", then ")}"
}

view History(skipped: List<Skipped>) {
  <details class="history">
    <summary>"Moved past {skipped.size.with_noun("guest", "guests")}"</summary>
    <ol>
      for earlier in skipped key earlier.guest.entry {
        <li>
          "{earlier.guest.name} #{earlier.guest.entry}: "
          if earlier.passed_by is some(name) { "passed on by {name}" } else { "at the win limit" }
        </li>
      }
    </ol>
  </details>
}

// Each action takes the holder whom its question names, in case the prize moves while that's open.
view DeskButtons(drawing_id: Text, row: DeskRow, holder: Drawn) {
  action collect(named: Drawn) {
    skip if running

    screen: Text = "Their screen should show “{winners_proof(named.entry)}”."
    evidence: Text = if named.is_slip {
      "Ask to see either their slip or their screen. {screen} If the slip is lost, go by name."
    } else {
      screen
    }

    is_sure = await dialog.confirm(
      "Hand {row.prize.name} to {named.name}?",
      detail: "{evidence} A collected prize is never taken back.",
      accept: "Mark collected",
    )
    if is_sure {
      await Server.pickup.collect(drawing_id, row.prize_id, named.entry)
    }
  }

  action pass(named: Drawn) {
    skip if running

    effect = if row.alternates.is_empty() {
      "There are no alternates, so it will stay unclaimed."
    } else {
      "It goes to the next alternate who can take it. If none can, it will stay unclaimed."
    }

    is_sure = await dialog.confirm(
      "Pass {row.prize.name} on from {named.name}?",
      detail: "{effect} {named.name} can't get it back, unless it's left over and given away.",
      accept: "Pass it on",
      is_destructive: true,
    )
    if not is_sure { return }
    moved = await Server.pickup.pass(drawing_id, row.prize_id, named.entry)
    toasts.show(moved.map(describe).join(" "), duration: 15s)
  }

  <div class="row">
    if row.may_pass {
      <button aria-label="Pass on {row.prize.name}" on.click={pass(holder)}>"Pass on"</button>
    } else {
      <small class="refusal">{refusals.cannot_pass}</small>
    }
    if row.may_hand_over {
      <button class="primary" aria-label="Hand over {row.prize.name}" on.click={collect(holder)}>
        <Icon name={icons.check}/>"Hand over"
      </button>
    } else {
      <small class="refusal">{refusals.cannot_hand_over}</small>
    }
  </div>
}

fn describe(moved: Moved) -> Text {
  if moved.holder is some(name) {
    "{moved.prize} goes to {name}."
  } else {
    "Nobody is left for {moved.prize}."
  }
}
