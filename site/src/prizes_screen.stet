// Where volunteers list a drawing's prizes.
import calls
import editing { Draft }
import icons { Icon }
import widgets/dialog
import ../../share/themes { Theme }
import ../../src/drawings { Overview }
import ../../src/prizes { ListedPrize, Prize }
import ./drawing_layout { DrawingLayout }
import ./drawing_parts { TermsRefusals }
import ./layout { Field }
import ./prize_parts { PrizeCard }

view PrizesScreen(id: Text) at "/drawings/{id}/prizes" in DrawingLayout {
  live listing = await Server.prizes.list(id)
  live drawing = await Server.drawings.one(id)
  var is_adding = false

  <header>
    <h2>{@listing.size.with_noun("prize", "prizes")}</h2>
    if may_edit(@drawing) {
      <button class="primary" on.click={@is_adding = true}>
        <Icon name={icons.plus}/>"Add a prize"
      </button>
    }
  </header>
  <TermsRefusals drawing={@drawing}/>
  if @listing.is_empty() {
    <p class="empty">"Each prize that's listed here gets a basket for guests' entries."</p>
  }
  <div class="tiles">
    for listed in @listing {
      <PrizeCard prize={listed.prize}>
        if @drawing.viewer is not :guest and @drawing.phase is not :drawn {
          <PrizeButtons drawing={@drawing} listed={listed}/>
        }
      </PrizeCard>
    }
  </div>
  if @is_adding {
    <NewPrizeDialog drawing={@drawing} on.close={@is_adding = false}/>
  }
}

fn may_edit(drawing: Overview) -> Bool {
  drawing.viewer is :neutral_volunteer and drawing.phase is :open
}

// The buttons go when the baskets lock or the volunteer is given an entry, but a form that's open
// stays, with what was typed in it.
view PrizeButtons(drawing: Overview, listed: ListedPrize) {
  live decision = calls.deciding_on(listed)
  var is_editing = false

  action remove() {
    skip if running

    is_sure = await dialog.confirm(
      "Remove {listed.prize.name}?",
      detail: "Any entries in its basket go back to their guests, unused.",
      accept: "Remove prize",
      is_destructive: true,
    )
    if is_sure { await Server.prizes.remove(drawing.id, @decision.seen) }
  }

  if may_edit(drawing) {
    <div class="row">
      <button class="small" aria-label="Edit {listed.prize.name}" on.click={@is_editing = true}>
        "Edit"
      </button>
      <button class="ghost small" aria-label="Remove {listed.prize.name}" on.click={remove()}>
        "Remove"
      </button>
    </div>
  }
  if @is_editing {
    <EditPrizeDialog drawing={drawing} listed={listed} on.close={@is_editing = false}/>
  }
}

view NewPrizeDialog(drawing: Overview, on.close) {
  var draft = Draft<Prize>.blank()

  <dialog.Dialog aria-label="New prize" on.close={on.close()}>
    <form
      edits={edit @draft}
      key={drawing.id}
      on.submit={
        _ = await Server.prizes.add(drawing.id, form)
        on.close()
      }
    >
      <h2>"New prize"</h2>
      <TermsRefusals drawing={drawing}/>
      <PrizeFields prize={edit @draft} on.cancel={on.close()}/>
    </form>
  </dialog.Dialog>
}

view EditPrizeDialog(drawing: Overview, listed: ListedPrize, on.close) {
  var draft = Draft.of(listed.prize)

  <dialog.Dialog aria-label="Edit prize" on.close={on.close()}>
    <form
      edits={edit @draft}
      key={listed.id}
      on.submit={
        await Server.prizes.update(drawing.id, listed.id, form)
        on.close()
      }
    >
      <h2>"Edit prize"</h2>
      <TermsRefusals drawing={drawing}/>
      <p class="muted">"Entries stay in this basket. To offer something else, add a new prize."</p>
      <PrizeFields prize={edit @draft} on.cancel={on.close()}/>
    </form>
  </dialog.Dialog>
}

view PrizeFields(edit prize: Draft<Prize>, on.cancel) {
  <Field label="Name" value={edit @prize.name} required placeholder="Family movie night"/>
  <label>"What's in it" <textarea value={edit @prize.description}></textarea></label>
  <Field label="Donated by (optional)" value={edit @prize.donor}/>
  <label>
    "Picture"
    <select value={edit @prize.theme}>
      for theme in Theme.all { <option value={theme.name}>{theme.label}</option> }
    </select>
  </label>
  <footer>
    <button type="button" on.click={on.cancel()}>"Cancel"</button>
    <button class="primary">"Save prize"</button>
  </footer>
}
