// Where volunteers make a paper slip, and the slip itself.
import browser
import icons { Icon }
import json
import ../../share/paper { Paper }
import ../../src/slips
import ./layout { Field }
import ./wording { number_range }

pub view MakeSlipForm(drawing_id: Text, on.made: Paper) {
  <form
    class="card"
    on.submit={
      // allow(unchecked-edit): ten is only a suggestion, and this replaces nothing
      reply = await Server.slips.make(drawing_id, form)
      form.reset()
      await on.made(json.decode<Paper>(reply))
    }
  >
    <h2>"Make a paper slip"</h2>
    <div class="inline-fields">
      <div class="long">
        <Field label="Name on the slip" name="name" required autocomplete="off"/>
      </div>
      <Field label="Entries on the slip" name="count" type="number" value="10" required/>
      <button class="primary">"Make slip"</button>
    </div>
    <small class="muted">"For a guest with no email or phone."</small>
  </form>
}

pub view SlipDialog(drawing_name: Text, made: Paper, site_address: Text?, on.close) {
  var origin = window.location.origin

  // Escape does nothing, since the code would be lost.
  <dialog aria-label="New slip" class="slip-dialog" on.cancel={}>
    <article class="slip stack">
      <hgroup><p>{drawing_name}</p><h2>{made.guest}</h2></hgroup>
      <p>"Your entries: " <strong>{number_range(made.first, made.last)}</strong></p>
      <p class="code">"{made.code.first_bytes(5)}-{made.code[5..]}"</p>
      <p>
        "Go to " <strong>{(site_address else @origin).trim_end_chars(ascii_set("/"))}</strong>
        ", press “I have a slip”, type this code and choose a PIN. Keep this slip to collect a prize."
      </p>
    </article>
    <p class="alert warning">
      "Print this slip or copy it by hand now. Its code is never shown again."
    </p>
    <footer>
      <button on.click={on.close()}>"Close"</button>
      <button class="primary" autofocus on.click={Window.print()}>
        <Icon name={icons.printer}/>"Print"
      </button>
    </footer>
  </dialog>
}
