// Where volunteers make or replace a paper slip.
import calls
import json
import text_search
import widgets/combobox
import widgets/dialog
import ../../share/paper { Paper }
import ../../share/refusals
import ../../src/slips { ListedSlip }
import ./layout { Field }
import ./wording { entry_count }

pub view MakeSlipForm(drawing_id: Text, on.made: Paper) {
  <form
    class="card"
    on.submit={
      // allow(unchecked-edit): ten is only a suggestion, and this replaces nothing
      reply = await Server.slips.make(drawing_id, form)
      form.reset()
      await on.made(json.decode<Paper>(reply))
    }
  >
    <h2>"Make a paper slip"</h2>
    <div class="inline-fields">
      <div class="long">
        <Field label="Name on the slip" name="name" required autocomplete="off"/>
      </div>
      <Field label="Entries on the slip" name="count" type="number" value="10" required/>
      <button class="primary">"Make slip"</button>
    </div>
    <small class="muted">"For a guest with no email or phone."</small>
  </form>
}

pub view ReplaceSlipForm(
  drawing_id: Text,
  listed_slips: List<ListedSlip>,
  is_playing: Bool,
  on.made: Paper,
) {
  var search = ""
  live matches = listed_slips
    .filter(it => it.entry_count > 0 and text_search.contains(it.label, @search))
    .map(it => combobox.Option { value: it.id, label: it.label })

  fn replace(slip_id: Text) -> Paper? {
    lost = listed_slips.first_where(it => it.id == slip_id)
      else fail calls.invalid(refusals.already_replaced)
    is_sure = await dialog.confirm(
      "Replace {lost.label}?",
      detail: "This voids its {entry_count(lost.entry_count)}, and makes a new slip with as many. "
        + "The old slip stops working at once, and the guest will have to choose again.",
      accept: "Replace it",
      is_destructive: true,
    )
    if not is_sure { return none }
    json.decode<Paper>(await Server.slips.replace(drawing_id, slip_id))
  }

  <form
    class="card"
    on.submit={
      // allow(unchecked-edit): the field only chooses a slip, and begins empty
      made = (await replace(form)) else return
      form.reset()
      await on.made(made)
    }
  >
    <h2>"Replace a slip"</h2>
    if is_playing {
      <p class="refusal">{refusals.cannot_replace}</p>
    } else {
      <div class="inline-fields">
        <div class="long">
          <label>
            "Slip to replace"
            <combobox.SearchableSelect
              name="slip_id"
              options={@matches}
              on.search={@search = value}
              no_options="No slip with entries has that name or number."
              placeholder="Search by name or number"
              required
            />
          </label>
        </div>
        <button>"Replace"</button>
      </div>
    }
    <small class="muted">"For a lost slip or a forgotten PIN. Nobody can look either up."</small>
  </form>
}
