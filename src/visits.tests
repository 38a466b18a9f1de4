import json
import tasks
import test_tabs { BrowserTab, css, open_tab }
import server/scenarios { TestClient, anonymous, as_user, kill, start, wait }
import ../share/paper { Paper }
import ./account { signed_in }
import ./choosing
import ./fair { Fair }
import ./in_view { is_in_window }
import ./main { play, play_with }
import ./people
import ./slips

with scenarios

// Signs in to a slip on a device of its own.
pub fn holder_of(made: Paper, pin: Str = "0482", is_own_phone: Bool = true) -> TestClient {
  reply = anonymous().post_call(Server.visits.sign_in(made.code, pin, is_own_phone))
  expect reply.status() == 200
  as_user("slip{made.first}").with_login(reply)
}

// Why a sign-in is refused, or none if it isn't.
pub fn sign_in_refusal(code: Str, pin: Str) -> Text? {
  anonymous().send(Server.visits.sign_in(code, pin, false)) catch e { return e.message }
  none
}

pub fn is_signed_in(client: TestClient) -> Bool {
  _ = client.send(Server.account.my_name()) catch e {
    expect e.kind is :signed_out
    return false
  }

  true
}

const wrong = "That isn't this slip's PIN."

fn stopped(wait: Str) -> Text {
  "This slip has had too many wrong PINs. Try again in {wait}."
}

test "the first PIN becomes the slip's, and its picks and sign-ins outlast a restart" {
  play(() => {
    fair = Fair()
    made = fair.slip("Gran", 3)
    typed: Text = " {made.code.first_bytes(3)} {made.code[3..]} ".lower_ascii()
    for pin in ["482", "48a1", "04821", "٤٨"] {
      body = json.object().put("code", typed).put("pin", pin).put("is_own_phone", false).finish()
      expect anonymous().post("/_calls/visits/sign_in", body).contains("Enter four digits.")
    }

    expect not anonymous().send(Server.visits.has_pin(typed))
    gran = holder_of(Paper { ..made, code: typed })
    expect anonymous().send(Server.visits.has_pin(made.code))
    gran.send(fair.drop([1, 2], "Bike"))
    hand = gran.send(Server.choosing.hand(fair.id))
    expect hand.numbers == [1, 2, 3] and hand.picks.placed.size == 2

    kill()
    start([])
    expect sign_in_refusal(made.code, "4820") == wrong
    for device in [gran, holder_of(made)] {
      expect device.send(Server.choosing.hand(fair.id)) == hand
    }
  })
}

test "of two people who choose different PINs at the same moment, just one gets in" {
  play(() => {
    (code, pins) = (Fair().slip("Gran", 2).code, ["1111", "2222"])
    simulate(only: [], () => {
      refusals = tasks.map_index(2, i => sign_in_refusal(code, pins[i]))
      expect refusals.filter_map(it => copy it) == [wrong]
      expect pins.map(pin => sign_in_refusal(code, pin)) == refusals
    })
  })
}

test "five wrong PINs in a row stop that slip for 15 minutes, and nobody else" {
  play(() => {
    fair = Fair()
    (_, made, other) = (fair.guest("ann", 5), fair.slip("Gran", 3), fair.slip("Gran", 2))
    gran = holder_of(made)
    for _ in 0..4 { expect sign_in_refusal(made.code, "9999") == wrong }
    expect sign_in_refusal(made.code, "9999") == stopped("15 minutes")
    expect sign_in_refusal(made.code, "0482") == stopped("15 minutes")
    expect [gran, holder_of(other), signed_in("ann")].all(is_signed_in)

    kill()
    start([])
    wait(14m + 50s)
    expect sign_in_refusal(made.code, each("0482", "9999")) == stopped("1 minute")
    wait(10s)
    for _ in 0..3 {
      for _ in 0..4 { expect sign_in_refusal(made.code, "9999") == wrong }
      expect sign_in_refusal(made.code, "0482") is none
    }
  })
}

test "guesses that are sent at the same moment still get only five tries" {
  play(() => {
    made = Fair().slip("Gran", 3)
    _ = holder_of(made)
    simulate(only: [], () => {
      refusals = tasks.map_index(7, i => sign_in_refusal(made.code, "111{i}"))
      expect refusals.count(it => it == wrong) == 4
      expect refusals.count(it => it == stopped("15 minutes")) == 3
    })
  })
}

test "a code that was never made is refused" {
  play(() => {
    made = Fair().slip("Gran", 3)
    for code in ["", "-", "AAAAAAAAAA", made.code.first_bytes(9), "{made.code}A"] {
      expect sign_in_refusal(code, "0482") == "No slip has that code. Check it and try again."
    }
  })
}

test "signing out ends that browser's visit and no other" {
  play(() => {
    made = Fair().slip("Gran", 3)
    (phone, tablet) = (holder_of(made), holder_of(made, is_own_phone: false))
    expect tablet.post("/_calls/sign_out", "").status() == 204
    expect is_signed_in(phone) and not is_signed_in(tablet)
  })
}

test "a slip is signed in on at most 20 devices, and the visit that ends first makes room" {
  play(() => {
    made = Fair().slip("Gran", 3)
    (phone, tablet) = (holder_of(made), holder_of(made, is_own_phone: false))
    for _ in 0..18 { _ = holder_of(made) }
    expect is_signed_in(tablet)
    _ = holder_of(made)
    expect is_signed_in(phone) and not is_signed_in(tablet)
  })
}

test "a slip has no role and no password" {
  play(() => {
    fair = Fair()
    made = fair.slip("Gran", 3)
    (gran, id, olga) = (holder_of(made), fair.slip_id(made), signed_in("admin"))
    expect olga.send(Server.people.set_role(id, :volunteer)) fails e and e.kind is :not_found
    expect gran.send(Server.slips.make(fair.id, "Gran", 3)) fails e and e.kind is :forbidden
    expect gran.send(Server.account.change_password("0482", "a-password")) fails e
      and e.kind is :invalid
  })
}

test "a slip's sign-in takes the place of an account's in the browser, over https too" {
  proxy = each("none", "https", "https,2")
  play_with(["STET_BEHIND_PROXY={proxy}", "HOSTS=app.example"], () => {
    made = Fair().slip("Gran", 3)
    as_account = anonymous().post_call(Server.account.sign_in("val@example.com", "a-password"))
    as_slip = anonymous().post_call(Server.visits.sign_in(made.code, "0482", false))
    expect as_slip.header("set-cookie").cut('=').0 == as_account.header("set-cookie").cut('=').0
    expect is_signed_in(anonymous().with_login(as_slip))
  })
}

// ## The hall's tablet

fn type_code(tab: BrowserTab, code: Str) {
  tab.click("I have a slip")
  tab.type("Code on your slip", code)
  tab.click("Continue")
}

pub fn use_slip(tab: BrowserTab, made: Paper, pin: Str = "0482", is_own_phone: Bool = false) {
  type_code(tab, made.code)
  tab.type(css(".pin"), pin)
  if is_own_phone { tab.click("This is my own phone") }
  tab.click("Sign in")
}

pub fn shows_only_sign_in(tab: BrowserTab) -> Bool {
  tab.is_visible("I have a slip") and tab.count(css(".ticket, .slip-bar, dialog")) == 0
}

test "a holder chooses a PIN, picks and presses Done, and the next person finds nothing"
    with test_tabs {
  play(() => {
    fair = Fair()
    (_, made, tab) = (fair.guest("ann", 5), fair.slip("Gran", 3), open_tab("/"))
    type_code(tab, "{made.code.first_bytes(4)} {made.code[4..]}".lower_ascii())
    for pin in ["482", "48a1"] {
      tab.type("Choose a four-digit PIN", pin)
      tab.click("Sign in")
      expect tab.is_visible("Enter four digits.")
    }

    tab.type("Choose a four-digit PIN", "0482")
    tab.click("Sign in")
    expect tab.address() == "/drawings/{fair.id}"
      and tab.has_text(css(".slip-bar"), "Gran (slip 6)")
    for name in ["Bike", "Bike", "Books"] { tab.click("Drop an entry in {name}") }
    tab.drag(css(".favorite", showing: "Books"), css(".favorite", showing: "Bike"))
    expect tab.texts(css(".favorite .name")) == ["Books", "Bike"]

    tab.click("Prize Baskets")  // so that her picks are a step back in the history
    tab.click("Done")
    expect shows_only_sign_in(tab)
    tab.back()
    expect shows_only_sign_in(tab) and tab.address() == "/drawings/{fair.id}"
    tab.reload()
    expect shows_only_sign_in(tab)
    tab.click("I have a slip")
    expect tab.value("Code on your slip") == ""

    kill()
    start([])
    phone = open_tab("/", browser: "phone")
    use_slip(phone, made)
    expect phone.texts(css(".prize .ticket")) == ["#6", "#7", "#8"]
    expect phone.texts(css(".stepper output")) == ["2", "1", "0"]
    expect phone.texts(css(".favorite .name")) == ["Books", "Bike"]
  })
}

test "whoever saw the code is asked for its PIN, and a stop doesn't close the tablet to others"
    with test_tabs {
  play(() => {
    fair = Fair()
    (_, made, other) = (fair.guest("ann", 5), fair.slip("Gran", 3), fair.slip("Gran", 2))
    (_, tab) = (holder_of(made), open_tab("/"))
    type_code(tab, "AAAAA-AAAAA")
    expect tab.is_visible("No slip has that code. Check it and try again.")
    tab.click("Back")
    type_code(tab, made.code)
    expect not tab.is_visible("Choose a four-digit PIN")
    for i, pin in ["1111", "2222", "3333", "4444", "5555", "0482"] {
      wait(1s)
      tab.type("Your PIN", pin)
      tab.click("Sign in")
      expect tab.is_visible(if i < 4 { wrong } else { stopped("15 minutes") })
    }

    tab.click("Back")
    use_slip(tab, other)
    expect tab.texts(css(".ticket")) == ["#9", "#10"]
    tab.click("Done")
    account.sign_in_by_form(tab, "ann", "a-password")
    expect tab.is_visible("Account menu") and not tab.is_visible("Done")
  })
}

test "after a lost reply, a new PIN works at the next press, and a wrong one counts once"
    with test_tabs {
  play(() => {
    (made, tab) = (Fair().slip("Gran", 3), open_tab("/"))
    tab.set_network(:lost_reply(1))
    use_slip(tab, made)
    wait(40s)
    tab.click("Sign in")
    tab.click("Done")

    tab.set_network(:lost_reply(1))
    use_slip(tab, made, "9999")
    wait(40s)
    for _ in 0..3 { expect sign_in_refusal(made.code, "9999") == wrong }
    expect sign_in_refusal(made.code, "9999") == stopped("15 minutes")
  })
}

test "a holder lands on their drawing, wherever the tablet was left" with test_tabs {
  play(() => {
    fair = Fair()
    tab = open_tab(each("/people", "/account", "/drawings/gone", "/board/{fair.id}"))
    use_slip(tab, fair.slip("Gran", 1))
    expect tab.address() == "/drawings/{fair.id}" and tab.texts(css(".ticket")) == ["#1"]
    tab.click("Prize Baskets")
    expect tab.address() == "/drawings/{fair.id}" and not tab.is_visible("Account menu")
  })
}

test "Done is in view at either end of a long page" with test_tabs {
  play(() => {
    (fair, tab) = (Fair(), open_tab("/"))
    use_slip(tab, fair.slip("WONDERFUL ".repeat(10), 3))
    tab.resize(360, 560)
    for distance in [0.0, 2000.0] {
      tab.scroll_by(css("main"), 0.0, distance)
      expect is_in_window(tab.bounding_box("Done"), 360, 560)
    }
  })
}

// ## Walking away

test "the server ends a visit two minutes after its last touch, whatever else is sent" {
  play(() => {
    fair = Fair()
    made = fair.slip("Gran", 3)
    (tablet, other_tablet) =
      (holder_of(made, is_own_phone: false), holder_of(made, is_own_phone: false))
    phone = holder_of(made)
    wait(100s)
    for device in [tablet, phone] { device.send(Server.visits.touch(10s)) }
    wait(109s)
    expect is_signed_in(tablet) and not is_signed_in(other_tablet)
    wait(1s)
    expect tablet.send(fair.drop([1], "Bike")) fails e and e.kind is :signed_out
    expect tablet.send(Server.visits.touch(0s)) fails e and e.kind is :signed_out
    wait(10m)
    expect is_signed_in(phone)
  })
}

test "the tablet signs out two minutes after a touch, though others are busy" with test_tabs {
  play(() => {
    fair = Fair()
    (ann, made, tab) = (fair.guest("ann", 12), fair.slip("Gran", 3), open_tab("/"))
    use_slip(tab, made)
    for n in 1..=11 {
      wait(10s)
      ann.send(fair.drop([n], "Bike"))
    }

    wait(8s)
    expect tab.is_visible("Done")
    wait(2s)
    expect shows_only_sign_in(tab)
  })
}

test "any touch keeps a holder signed in, in any of their tabs" with test_tabs {
  play(() => {
    (fair, tab) = (Fair(), open_tab("/"))
    use_slip(tab, fair.slip("Gran", 3))
    _ = open_tab("/")
    for pause in [110s, 5s, 118s, 118s] {
      wait(pause)
      tab.click(css(".wallet h2"))
    }

    tab.click("Drop an entry in Bike")
    wait(119s)
    expect tab.texts(css(".prize .ticket")) == ["#1"]
    wait(2s)
    expect shows_only_sign_in(tab)
  })
}

test "a tablet that has lost its network still hides the picks" with test_tabs {
  play(() => {
    (fair, tab) = (Fair(), open_tab("/"))
    use_slip(tab, fair.slip("Gran", 3))
    tab.set_network(:offline)
    wait(121s)
    expect not tab.screen().contains("Gran") and not tab.screen().contains("#1")
  })
}

test "a holder's own phone stays signed in, and so does an account" with test_tabs {
  play(() => {
    fair = Fair()
    (ann, phone) = (fair.guest("ann", 5).open_tab("/drawings/{fair.id}"), open_tab("/"))
    use_slip(phone, fair.slip("Gran", 3), is_own_phone: true)
    wait(10m)
    for tab in [ann, phone] { tab.click("Drop an entry in Bike") }
    for tab in [ann, phone] { tab.reload() }
    expect [ann, phone].map(tab => tab.texts(css(".prize .ticket"))) == [["#1"], ["#6"]]
  })
}

test "a code or a PIN that's typed and left is gone after two minutes, a reload or Back"
    with test_tabs {
  play(() => {
    (made, tab) = (Fair().slip("Gran", 3), open_tab("/"))
    tab.click("I have a slip")
    tab.type("Code on your slip", made.code)
    if each(false, true) {
      tab.click("Continue")
      tab.type(css(".pin"), "0482")
    }

    match each(0..3) {
      0 => wait(2m)
      1 => tab.reload()
      else => tab.click("Back")
    }

    tab.click("I have a slip")
    expect tab.value("Code on your slip") == ""
    expect not tab.screen().contains(made.code) and not tab.screen().contains("0482")
  })
}

type Leaving = done | done_offline | walking_away

test "however one holder leaves the tablet, the next can sign in" with test_tabs {
  play(() => {
    (fair, tab) = (Fair(), open_tab("/"))
    use_slip(tab, fair.slip("Gran", 1))
    match each(Leaving.all) {
      :done => tab.click("Done")
      :done_offline => {
        tab.set_network(:offline)
        tab.click("Done")
        tab.set_network(:ok)
        tab.visit("/drawings/{fair.id}")
      }
      :walking_away => wait(2m)
    }

    expect test_tabs.becomes_true(5s, () => shows_only_sign_in(tab))
    use_slip(tab, fair.slip("Pop", 1))
    expect tab.texts(css(".ticket")) == ["#2"] and tab.has_text(css(".slip-bar"), "Pop (slip 2)")
  })
}
