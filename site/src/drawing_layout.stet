// Goes around a drawing's screens, with its heading and the volunteers' links.
import editing { Draft }
import icons { Icon }
import router
import widgets/dialog
import ../../src/drawings { Overview }
import ./drawing_parts { DrawingFacts, PhaseBadge, SettingsFields, TermsRefusals }
import ./layout { Shell }

pub view DrawingLayout(id: Text, children: view()) at "/drawings/{id}" in Shell {
  live drawing = await Server.drawings.one(id)
  live is_volunteer = @drawing.viewer is not :guest
  var is_editing = false

  <title>{@drawing.settings.name}</title>
  <div class="card stack awning banner">
    <div class="row">
      <h1>{@drawing.settings.name}</h1>
      <PhaseBadge phase={@drawing.phase}/>
      if @is_volunteer {
        <button class="ghost small end" on.click={@is_editing = true}>
          <Icon name={icons.settings}/>"Settings"
        </button>
      }
    </div>
    if not @drawing.settings.note.is_blank() { <p>{@drawing.settings.note}</p> }
    <DrawingFacts drawing={@drawing}/>
  </div>
  if @is_volunteer { <VolunteerLinks id={id}/> }
  children()
  if @is_editing {
    <SettingsDialog drawing={@drawing} on.close={@is_editing = false}/>
  }
}

view VolunteerLinks(id: Str) {
  live screen = router.segments().get(2) else ""

  <nav class="screens" aria-label="This drawing">
    <a href="/drawings/{id}" aria-current={if @screen == "" { "page" }}>
      "Baskets"
    </a>
    for (path, label) in [("prizes", "Prizes"), ("entries", "Entries"), ("draw", "Draw & pickup")]
        key path {
      <a href="/drawings/{id}/{path}" aria-current={if @screen == path { "page" }}>
        {label}
      </a>
    }
    <a href="/board/{id}" class="wide-only">"Big screen"</a>
  </nav>
}

view SettingsDialog(drawing: Overview, on.close) {
  var draft = Draft.of(drawing.settings)

  action delete() {
    skip if running

    question: Text = "Delete {drawing.settings.name} and all its prizes?"
    if not await dialog.confirm(question, accept: "Delete", is_destructive: true) { return }
    await Server.drawings.delete(drawing.id)
    router.push("/")
  }

  <dialog.Dialog aria-label="Drawing settings" on.close={on.close()}>
    <form
      edits={edit @draft}
      key={drawing.id}
      on.submit={
        await Server.drawings.update(drawing.id, form)
        on.close()
      }
    >
      <h2>"Drawing settings"</h2>
      <TermsRefusals drawing={drawing}/>
      <SettingsFields settings={edit @draft}/>
      <footer>
        if not drawing.has_entries {
          <button type="button" class="ghost" on.click={delete()}>"Delete drawing"</button>
        }
        <button type="button" on.click={on.close()}>"Cancel"</button>
        <button class="primary">"Save"</button>
      </footer>
    </form>
  </dialog.Dialog>
}
