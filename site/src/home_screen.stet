// The first screen lists every drawing.
import editing { Draft }
import icons { Icon }
import router
import widgets/dialog
import ../../src/account
import ../../src/drawings { Overview, Settings }
import ./drawing_parts { DrawingFacts, PhaseBadge, SettingsFields }
import ./layout { Shell }

view HomeScreen() at "/" in Shell {
  live listed = await Server.drawings.list()
  live is_volunteer = await Server.account.is_volunteer()
  var is_creating = false

  <title>"Drawings"</title>
  <header>
    <hgroup>
      <h1>"Drawings"</h1>
      <p>"Pick your baskets, rank your favorites, and cross your fingers."</p>
    </hgroup>
    if @is_volunteer {
      <button class="primary" on.click={@is_creating = true}>
        <Icon name={icons.plus}/>"New drawing"
      </button>
    }
  </header>
  if @listed.is_empty() {
    <p class="empty">"No drawings yet. They'll appear here as soon as a volunteer starts one."</p>
  }
  <div class="tiles">
    for drawing in @listed { <DrawingCard drawing={drawing}/> }
  </div>
  if @is_creating { <NewDrawingDialog on.close={@is_creating = false}/> }
}

view DrawingCard(drawing: Overview) {
  <article class="card stack drawing awning">
    <div><PhaseBadge phase={drawing.phase}/></div>
    <h2><a href="/drawings/{drawing.id}">{drawing.settings.name}</a></h2>
    <p class="muted">{drawing.settings.note}</p>
    <DrawingFacts drawing={drawing}/>
  </article>
}

view NewDrawingDialog(on.close) {
  var draft = Draft<Settings>.blank()

  <dialog.Dialog aria-label="Start a drawing" on.close={on.close()}>
    <form
      edits={edit @draft}
      key={1}
      on.submit={
        id = await Server.drawings.create(form)
        router.push("/drawings/{id}/prizes")
      }
    >
      <h2>"Start a drawing"</h2>
      <SettingsFields settings={edit @draft}/>
      <footer>
        <button type="button" on.click={on.close()}>"Cancel"</button>
        <button class="primary">"Create drawing"</button>
      </footer>
    </form>
  </dialog.Dialog>
}
