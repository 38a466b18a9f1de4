// Shows each slip that's made or replaced, until its volunteer closes it. Nobody can look a code up
// afterward, so they wait here and not in a screen, which may go at any time.
import browser
import icons { Icon }
import router
import ../../share/paper { Paper }
import ../../src/slips
import ./wording { number_range }

data NewSlip { paper: Paper, drawing_name: Text, site_address: Text? }

// Oldest first. These are never stored on the device, where the next person could find them.
var waiting: List<NewSlip> = []

pub fn show(paper: Paper, drawing_name: Text, site_address: Text?) {
  @waiting.push(NewSlip { paper, drawing_name, site_address })
}

// The outermost layout draws this.
pub view NewSlips() {
  live on_their_way = Server.slips.make.pending.size + Server.slips.replace.pending.size

  task ask_before_leaving {
    run while @on_their_way > 0 or not @waiting.is_empty()

    await router.ask_before_leaving(
      "You haven't finished with a new slip, and its code could be lost. Leave anyway?"
    )
  }

  if @waiting.first() is some(slip) {
    <SlipDialog key={slip.paper.code} slip={slip} on.close={_ = @waiting.remove(0)}/>
  }
}

view SlipDialog(slip: NewSlip, on.close) {
  var origin = window.location.origin

  // Escape does nothing, since the code would be lost.
  <dialog aria-label="New slip" class="slip-dialog" on.cancel={}>
    <article class="slip stack">
      <hgroup><p>{slip.drawing_name}</p><h2>{slip.paper.guest}</h2></hgroup>
      <p>"Your entries: " <strong>{number_range(slip.paper.first, slip.paper.last)}</strong></p>
      <p class="code">"{slip.paper.code.first_bytes(5)}-{slip.paper.code[5..]}"</p>
      <p>
        "Go to " <strong>{(slip.site_address else @origin).trim_end_chars(ascii_set("/"))}</strong>
        ", press “I have a slip”, type this code and choose a PIN. Keep this slip to collect a prize."
      </p>
    </article>
    <p class="alert warning">
      "Print this slip or copy it by hand now. Its code is never shown again."
    </p>
    <footer>
      <button on.click={on.close()}>"Close"</button>
      <button class="primary" autofocus on.click={Window.print()}>
        <Icon name={icons.printer}/>"Print"
      </button>
    </footer>
  </dialog>
}
