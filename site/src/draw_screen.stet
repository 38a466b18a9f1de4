// Where volunteers close a drawing. After the draw, it becomes the pickup desk.
import calls
import icons { Icon }
import locale
import widgets/dialog
import ../../src/closing
import ../../src/drawings { Overview }
import ../../src/pickup
import ./desk_view { Desk }
import ./drawing_layout { DrawingLayout }

view DrawScreen(id: Text) at "/drawings/{id}/draw" in DrawingLayout {
  live drawing = await Server.drawings.one(id)
  live rows = await Server.pickup.desk(id)

  if @drawing.phase is :drawn {
    <Desk drawing_id={id} rows={@rows} is_playing={@drawing.viewer is :playing_volunteer}/>
  } else {
    <Closing drawing={@drawing}/>
  }
}

view Closing(drawing: Overview) {
  live limit = drawing.settings.win_limit.with_noun("prize", "prizes")
  live decision = calls.deciding_on(drawing.settings)

  action close() {
    skip if running

    is_sure = await dialog.confirm(
      "Close {drawing.settings.name} and draw the winners?",
      detail: closing_warning(drawing),
      accept: "Draw the winners",
    )
    if is_sure { await Server.closing.close(drawing.id, @decision.seen) }
  }

  <div class="card stack closing">
    <h2>"Ready to draw?"</h2>
    <ol>
      <li>
        <Icon name={icons.lock}/>
        <h3>"The baskets close"</h3>
        <p>"No entry can move after that, so give guests a last call first."</p>
      </li>
      <li>
        <Icon name={icons.shuffle}/>
        <h3>"Each is shuffled once"</h3>
        <p>"That fixes who is first for each prize, and the order of its alternates."</p>
      </li>
      <li>
        <Icon name={icons.heart}/>
        <h3>"Winners keep their favorites"</h3>
        <p>"Nobody gets more than {@limit}. The rest pass down the lists."</p>
      </li>
    </ol>
    if drawing.viewer is :playing_volunteer {
      <p class="alert">
        "You have entries in this drawing, so passing other people's prizes will need a volunteer "
        "with no entries. An organizer can appoint one at any time."
      </p>
    }
    <div><button class="primary" on.click={close()}>"Close and draw"</button></div>
  </div>
}

fn closing_warning(drawing: Overview) -> Text {
  usual = "This happens once, and can't be undone. Entries that are still unused won't count."
  if drawing.phase is not :open { return usual }
  time = locale.date_time(drawing.settings.locks_at else return usual)
  "This closes the baskets early: guests were shown that they lock {time}. {usual}"
}
