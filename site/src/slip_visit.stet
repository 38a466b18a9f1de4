// Signing in to a slip, and what its holder has on every screen. The device may be shared.
import router
import ../../src/visits { Holding, Pin }
import ./idle { IdleTimer }
import ./layout { Field }

data Slip { code: Text, has_pin: Bool }

// `on.leave` clears the form, so that the next person can't choose the PIN for a code that was
// left.
pub view SlipSignIn(on.leave) {
  var typed: Slip? = none

  fn look_up(code: Text) {
    has_pin = await Server.visits.has_pin(code)
    @typed = Slip { code, has_pin }
  }

  <IdleTimer on.idle={on.leave()}/>
  if @typed is some(slip) {
    <PinForm slip={slip}/>
  } else {
    <form autocomplete="off" data-never-store="" on.submit={await look_up(form)}>
      <Field
        label="Code on your slip"
        name="code"
        required
        autocapitalize="characters"
        spellcheck="false"
        autofocus
      />
      <button class="primary">"Continue"</button>
    </form>
  }
}

view PinForm(slip: Slip) {
  fn sign_in(pin: Pin, is_own_phone: Bool) {
    await Server.visits.sign_in(slip.code, pin, is_own_phone)
  }

  <form autocomplete="off" data-never-store="" on.submit={await sign_in(form)}>
    // This isn't a password field, which the browser would offer to remember for the next person.
    <Field
      label={if slip.has_pin { "Your PIN" } else { "Choose a four-digit PIN" }}
      name="pin"
      class="pin"
      inputmode="numeric"
      required
      autofocus
    />
    if not slip.has_pin {
      <small class="muted">
        "Remember it, and don't write it on your slip. You'll need both from now on."
      </small>
    }
    <label><input name="is_own_phone" type="checkbox"/> "This is my own phone"</label>
    <button class="primary">"Sign in"</button>
  </form>
}

// The server ends a visit by itself too, so it's told of touches.
pub view SlipBar(holding: Holding, has_ended: Bool) {
  var unreported: Moment? = none

  task report_touches {
    loop {
      await until @unreported is not none
      touched_at = @unreported.take() else never

      // The next touch tries again, and a visit that has ended is signed out below.
      await Server.visits.touch(max(Clock.now() - touched_at, 0s)) catch _ {}
      await sleep(10s)
    }
  }

  task leave_at_the_end {
    run while has_ended

    Server.sign_out("/")
  }

  task stay_in_the_drawing {
    restart on router.url

    if router.segments() != ["drawings", holding.drawing_id] {
      router.replace("/drawings/{holding.drawing_id}")
    }
  }

  if not holding.is_own_phone {
    <IdleTimer on.idle={Server.sign_out("/")} on.touch={@unreported = value}/>
  }
  <aside class="slip-bar" aria-label="Your slip">
    <strong>{holding.label}</strong>
    <button class="primary" on.click={Server.sign_out("/")}>"Done"</button>
  </aside>
}
