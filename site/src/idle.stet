// Noticing that whoever was at a shared device has walked away.
import ../../share/paper { idle_limit }

// Scrolling isn't listed, since the page can do that by itself.
const touches: [Str] = ["pointerdown", "touchmove", "wheel", "keydown", "input", "click"]

// The time of the last touch is stored too, so that a touch in one tab counts in the others.
const storage_key = "touched_at"

// Calls `on.idle` once nobody has touched the page for `idle_limit`. It draws nothing.
pub view IdleTimer(on.idle, on.touch: Moment) {
  var touched_at = Clock.now()

  fn time_left() -> Duration {
    stored = Storage.get(:local, storage_key)?.to_int() else 0
    max(@touched_at, Moment.from_ms(stored)) + idle_limit - Clock.now()
  }

  task notice_touches {
    loop {
      await Window.wait_for(touches)
      if time_left() <= 0s { return }
      @touched_at = Clock.now()
      _ = Storage.set(:local, storage_key, "{@touched_at.ms()}")
      on.touch(@touched_at)
    }
  }

  // A long sleep would miss the time for which the device itself is asleep.
  task watch {
    while time_left() > 0s { await sleep(min(time_left(), 1s)) }
    on.idle()
  }
}
