// Where a volunteer chooses the guest who gets an unclaimed prize.
import text_search
import widgets/combobox
import widgets/dialog
import widgets/toasts
import ../../src/pickup { DeskRow, Recipient }

// A number has to match exactly, so that a search for slip 5 doesn't bring up slip 15.
fn is_match(guest: Recipient, search: Str) -> Bool {
  if search.replace("#", "").to_int() is some(number) { return guest.slip_number == number }
  text_search.contains(guest.label, search)
}

pub view GiveAwayDialog(drawing_id: Text, row: DeskRow, on.close) {
  var search = ""
  live guests = Server.pickup.recipients(drawing_id)
  live matches = @guests.map(
    all => all
      .filter(guest => is_match(guest, @search.trim()))
      .map(guest => combobox.Option { value: guest.id, label: guest.label })
  )

  <dialog.Dialog aria-label="Give a prize away" on.close={on.close()}>
    <form
      class="give-away"
      data-never-store=""
      on.submit={
        // allow(unchecked-edit): the field only chooses a guest, and begins empty
        await Server.pickup.give_away(drawing_id, row.prize_id, form)
        toasts.show("{row.prize.name} has been given away.")
        await on.close()
      }
    >
      <h2>"Give away {row.prize.name}"</h2>
      <label>
        "Guest"
        <combobox.SearchableSelect
          name="guest_id"
          options={@matches}
          on.search={@search = value}
          no_options="Nobody with an entry in this drawing has that name or slip number."
          placeholder="Search by name or slip number"
          required
        />
      </label>
      <p class="muted">
        "It's collected at once, counts toward the guest's win limit, and is never taken back."
      </p>
      <footer>
        <button type="button" on.click={on.close()}>"Cancel"</button>
        <button class="primary">"Give it away"</button>
      </footer>
    </form>
  </dialog.Dialog>
}
