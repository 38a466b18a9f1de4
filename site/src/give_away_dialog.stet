// Where a volunteer chooses the guest who gets an unclaimed prize.
import widgets/combobox
import widgets/dialog
import widgets/toasts
import ../../src/pickup { DeskRow, Recipient }
import ./desk_search { Search }

fn options_found(guests: [Recipient], search: Search) -> List<combobox.Option> {
  guests
    .filter(guest => search.finds_guest(guest.label, guest.slip_number))
    .map(guest => combobox.Option { value: guest.id, label: guest.label })
}

pub view GiveAwayDialog(drawing_id: Text, row: DeskRow, on.close) {
  var search = ""
  live guests = Server.pickup.recipients(drawing_id)
  live matches = @guests.map(all => options_found(all, Search(@search)))

  <dialog.Dialog aria-label="Give a prize away" on.close={on.close()}>
    <form
      class="give-away"
      data-never-store=""
      on.submit={
        // allow(unchecked-edit): the field only chooses a guest, and begins empty
        await Server.pickup.give_away(drawing_id, row.prize_id, form)
        toasts.show("{row.prize.name} has been given away.")
        await on.close()
      }
    >
      <h2>"Give away {row.prize.name}"</h2>
      <label>
        "Guest"
        <combobox.SearchableSelect
          name="guest_id"
          options={@matches}
          on.search={@search = value}
          no_options="Nobody with an entry in this drawing has that name or slip number."
          placeholder="Search by name or slip number"
          required
        />
      </label>
      <p class="muted">
        "It's collected at once, counts toward the guest's win limit, and is never taken back."
      </p>
      <footer>
        <button type="button" on.click={on.close()}>"Cancel"</button>
        <button class="primary">"Give it away"</button>
      </footer>
    </form>
  </dialog.Dialog>
}
