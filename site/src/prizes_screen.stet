// Where volunteers list a drawing's prizes.
import calls
import editing { Draft }
import icons { Icon }
import widgets/dialog
import ../../share/themes { Theme }
import ../../src/account
import ../../src/drawings { Phase }
import ../../src/prizes { ListedPrize, Prize }
import ./drawing_layout { DrawingLayout }
import ./drawing_parts { LockedTerms }
import ./layout { Field }
import ./prize_parts { PrizeCard }

view PrizesScreen(id: Text) at "/drawings/{id}/prizes" in DrawingLayout {
  live listing = await Server.prizes.list(id)
  live is_volunteer = await Server.account.is_volunteer()
  live drawing = await Server.drawings.one(id)
  live phase = @drawing.phase
  var is_adding = false

  <header>
    <h2>{@listing.size.with_noun("prize", "prizes")}</h2>
    if @is_volunteer and @phase is :open {
      <button class="primary" on.click={@is_adding = true}>
        <Icon name={icons.plus}/>"Add a prize"
      </button>
    }
  </header>
  if @is_volunteer { <LockedTerms phase={@phase}/> }
  if @listing.is_empty() {
    <p class="empty">"Each prize that's listed here gets a basket for guests' entries."</p>
  }
  <div class="tiles">
    for listed in @listing {
      <PrizeCard prize={listed.prize}>
        if @is_volunteer and @phase is not :drawn {
          <PrizeButtons drawing_id={id} listed={listed} phase={@phase}/>
        }
      </PrizeCard>
    }
  </div>
  if @is_adding {
    <NewPrizeDialog drawing_id={id} phase={@phase} on.close={@is_adding = false}/>
  }
}

// The buttons go when the baskets lock, but a form that's open stays, with what was typed in it.
view PrizeButtons(drawing_id: Text, listed: ListedPrize, phase: Phase) {
  live decision = calls.deciding_on(listed)
  var is_editing = false

  action remove() {
    skip if running

    is_sure = await dialog.confirm(
      "Remove {listed.prize.name}?",
      detail: "Any entries in its basket go back to their guests, unused.",
      accept: "Remove prize",
      is_destructive: true,
    )
    if is_sure { await Server.prizes.remove(drawing_id, @decision.seen) }
  }

  if phase is :open {
    <div class="row">
      <button class="small" aria-label="Edit {listed.prize.name}" on.click={@is_editing = true}>
        "Edit"
      </button>
      <button class="ghost small" aria-label="Remove {listed.prize.name}" on.click={remove()}>
        "Remove"
      </button>
    </div>
  }
  if @is_editing {
    <EditPrizeDialog
      drawing_id={drawing_id}
      listed={listed}
      phase={phase}
      on.close={@is_editing = false}
    />
  }
}

view NewPrizeDialog(drawing_id: Text, phase: Phase, on.close) {
  var draft = Draft<Prize>.blank()

  <dialog.Dialog aria-label="New prize" on.close={on.close()}>
    <form
      edits={edit @draft}
      key={drawing_id}
      on.submit={
        _ = await Server.prizes.add(drawing_id, form)
        on.close()
      }
    >
      <h2>"New prize"</h2>
      <LockedTerms phase={phase}/>
      <PrizeFields prize={edit @draft} on.cancel={on.close()}/>
    </form>
  </dialog.Dialog>
}

view EditPrizeDialog(drawing_id: Text, listed: ListedPrize, phase: Phase, on.close) {
  var draft = Draft.of(listed.prize)

  <dialog.Dialog aria-label="Edit prize" on.close={on.close()}>
    <form
      edits={edit @draft}
      key={listed.id}
      on.submit={
        await Server.prizes.update(drawing_id, listed.id, form)
        on.close()
      }
    >
      <h2>"Edit prize"</h2>
      <LockedTerms phase={phase}/>
      <p class="muted">"Entries stay in this basket. To offer something else, add a new prize."</p>
      <PrizeFields prize={edit @draft} on.cancel={on.close()}/>
    </form>
  </dialog.Dialog>
}

view PrizeFields(edit prize: Draft<Prize>, on.cancel) {
  <Field label="Name" value={edit @prize.name} required placeholder="Family movie night"/>
  <label>"What's in it" <textarea value={edit @prize.description}></textarea></label>
  <Field label="Donated by (optional)" value={edit @prize.donor}/>
  <label>
    "Picture"
    <select value={edit @prize.theme}>
      for theme in Theme.all { <option value={theme.name}>{theme.label}</option> }
    </select>
  </label>
  <footer>
    <button type="button" on.click={on.cancel()}>"Cancel"</button>
    <button class="primary">"Save prize"</button>
  </footer>
}
