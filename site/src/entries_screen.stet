// The front table, where volunteers give guests their entries.
import locale
import text_search
import extra/data_table { DataTable }
import widgets/combobox
import widgets/dialog
import ../../share/paper { Paper }
import ../../share/refusals
import ../../src/drawings { Overview }
import ../../src/entries { GivenBatch }
import ../../src/people { Person }
import ../../src/slips { ListedSlip }
import ./drawing_layout { DrawingLayout }
import ./layout { Field }
import ./new_slips
import ./slip_forms { MakeSlipForm, ReplaceSlipForm }
import ./wording { entry_count, number_range }

view EntriesScreen(id: Text) at "/drawings/{id}/entries" in DrawingLayout {
  live drawing = await Server.drawings.one(id)
  live batches = await Server.entries.list(id)
  live everyone = await Server.people.list()
  live listed_slips = await Server.slips.list(id)
  live site_address = await Server.slips.site_address()
  live valid = @batches.filter(batch => batch.voided_by is none)
  live in_play = @valid.sum(batch => batch.count)

  fn show_slip(made: Paper) { new_slips.show(made, @drawing.settings.name, @site_address) }

  if @drawing.phase is :open {
    <GiveForm drawing_id={id} everyone={@everyone} listed_slips={@listed_slips}/>
    <div class="columns slip-forms">
      <MakeSlipForm drawing_id={id} on.made={show_slip(value)}/>
      if not @listed_slips.is_empty() {
        <ReplaceSlipForm
          drawing_id={id}
          listed_slips={@listed_slips}
          is_playing={@drawing.viewer is :playing_volunteer}
          on.made={show_slip(value)}
        />
      }
    </div>
  } else {
    <p class="alert">
      "Entries can only be given, and slips made or replaced, while the baskets are open."
    </p>
  }
  <dl class="stats">
    <div><dt>"Entries with guests"</dt><dd>{@in_play.with_commas()}</dd></div>
    <div><dt>"Guests"</dt><dd>{Set.of(@valid.map(batch => batch.guest_id)).size}</dd></div>
    <div><dt>"Entries voided"</dt><dd>{@batches.sum(batch => batch.count) - @in_play}</dd></div>
  </dl>
  if @drawing.phase is not :drawn and @valid.any(batch => not batch.may_void) {
    <p class="alert">{refusals.cannot_void}</p>
  }
  <BatchTable drawing={@drawing} batches={@batches}/>
}

view GiveForm(drawing_id: Text, everyone: List<Person>, listed_slips: List<ListedSlip>) {
  var search = ""
  var receipt = ""
  live accounts = everyone
    .filter(person => not person.is_disabled)
    .map(person => combobox.Option { value: person.id, label: "{person.name} ({person.email})" })
  live holders = listed_slips.map(it => combobox.Option { value: it.id, label: it.label })
  live matches =
    (@accounts + @holders).filter(option => text_search.contains(option.label, @search))

  <form
    class="card"
    on.submit={
      @receipt = ""
      // allow(unchecked-edit): ten is only a suggestion, and this replaces nothing
      given = await Server.entries.give(drawing_id, form)
      form.reset()
      @receipt = "Gave {number_range(given.first, given.last)} to {given.guest}."
    }
  >
    <h2>"Give entries"</h2>
    <div class="inline-fields">
      <div class="long">
        <label>
          "Guest"
          <combobox.SearchableSelect
            name="guest_id"
            options={@matches}
            on.search={@search = value}
            no_options="Nobody has that name, email or slip."
            placeholder="Search by name, email or slip"
            required
          />
        </label>
      </div>
      <Field label="How many" name="count" type="number" value="10" required/>
      <button class="primary">"Give"</button>
    </div>
    <p role="status" class="success">{@receipt}</p>
    <small class="muted">
      "Not listed? Guests can create an account on their own phone, or you can "
      <a href="/people">"invite them"</a> " or make them a slip."
    </small>
  </form>
}

view BatchTable(drawing: Overview, batches: List<GivenBatch>) {
  live columns = [
    data_table.column("guest", "Given to"),
    data_table.column("first", "Numbers"),
    data_table.column("count", "Count"),
    data_table.column("given_by", "Given by"),
    data_table.column("given_at", "When"),
    data_table.actions_column("Voiding", width: 220),
  ]
  live table = data_table.table(batches, batch => "{batch.first}", @columns, default_sort: "-first")

  <DataTable table={@table} label="Entries given" empty="No entries have been given yet.">
    view cell(batch, field) {
      match field {
        "first" => "{numbers_of(batch)}"
        "given_at" => "{locale.date_time(batch.given_at, :month_and_day)}"
        "actions" => <Voiding drawing={drawing} batch={batch}/>
        else => "{@table.cell_text(batch, field)}"
      }
    }
  </DataTable>
}

fn numbers_of(batch: GivenBatch) -> Text {
  number_range(batch.first, batch.first + batch.count - 1)
}

view Voiding(drawing: Overview, batch: GivenBatch) {
  action void() {
    skip if running

    first = batch.first
    is_sure = await dialog.confirm(
      "Void {entry_count(batch.count)} given to {batch.guest}?",
      detail: "This takes {numbers_of(batch)} out of the drawing for good, even from a basket.",
      accept: "Void entries",
      is_destructive: true,
    )
    if is_sure { await Server.entries.void(drawing.id, first) }
  }

  if batch.voided_by is some(name) {
    <span class="badge danger">"Voided by {name}"</span>
  } else if drawing.phase is not :drawn {
    if batch.may_void {
      <button class="ghost small" aria-label="Void {numbers_of(batch)}" on.click={void()}>
        "Void"
      </button>
    } else {
      <small class="refusal">"Ask a volunteer with no entries"</small>
    }
  }
}
