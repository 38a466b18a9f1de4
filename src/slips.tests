import tasks
import test_server { NetworkMode }
import test_tabs { BrowserTab, css }
import server/scenarios { checkpoint, kill, start, wait }
import ./account { signed_in }
import ./drawings { Settings }
import ./fair { Fair, paper_in }
import ./main { play }
import ./choosing
import ./people { id_of, invited }
import ./visits { holder_of, is_signed_in, sign_in_refusal }

with scenarios

test "each slip is a guest with its own number and code, and has no account or mail" {
  play(() => {
    fair = Fair()
    _ = fair.guest("ann", 5)
    (everyone, since) = (fair.val.send(Server.people.list()), checkpoint())
    (first, second) = (fair.slip("Gran", 3), fair.slip("Gran", 2))
    expect first is Paper { guest: "Gran (slip 6)", first: 6, last: 8, .. }
    expect second is Paper { guest: "Gran (slip 9)", first: 9, last: 10, .. }
    expect first.code != second.code
    expect fair.record()[1..]
      == ["Gran (slip 6): 3 from #6 by val", "Gran (slip 9): 2 from #9 by val"]

    wait(1m)
    expect since.outgoing_calls("MAIL").is_empty()
    expect fair.val.send(Server.people.list()) == everyone
  })
}

test "a slip can have any name that an account can" {
  play(() => {
    name: Text = each("Zoë \"Z\" <b>\\ 王", "é".repeat(100))
    expect Fair().slip(name, 500).guest == "{name} (slip 1)"
  })
}

test "a refusal leaves no slip behind, and uses up no number" {
  play(() => {
    fair = Fair(locks_at: Clock.now() + 1h)
    ann = fair.guest("ann", 5)
    for (name, count) in [(" ", 3), ("Gran", 0), ("Gran", 501)] {
      body = json.object().put("drawing_id", fair.id).put("name", name).put("count", count).finish()
      reply = fair.val.with_header("idempotency-key", "k{count}").post("/_calls/slips/make", body)
      expect reply.contains(if count == 3 { "Enter a name" } else { "from 1 to 500" })
    }

    expect ann.send(Server.slips.make(fair.id, "Gran", 3)) fails e and e.kind is :forbidden
    expect fair.val.send(Server.slips.make("none", "Gran", 3)) fails e and e.kind is :not_found
    expect fair.slip("Gran", 3).first == 6
    wait(1h)
    expect fair.val.send(Server.slips.make(fair.id, "Pop", 3)) fails e
      and e.message.contains("locked")
    expect fair.val.send(Server.slips.list(fair.id)).map(it => it.label) == ["Gran (slip 6)"]
  })
}

test "a slip takes more entries in its own drawing, up to 500 that aren't voided" {
  play(() => {
    fair = Fair()
    _ = fair.guest("ann", 5)
    (gran, _) = (fair.slip_id(fair.slip("Gran", 3)), fair.slip("Gran", 2))
    expect fair.val.send(fair.giving(gran, 4))
      == entries.Receipt { guest: "Gran (slip 6)", first: 11, last: 14 }
    expect fair.val.send(Server.slips.list(fair.id)).map(it => it.entry_count) == [7, 2]

    fall = Fair.run_by(fair.val, Settings { name: "Fall" })
    expect fair.val.send(fall.giving(gran, 1)) fails e and e.message.contains("another drawing")
    expect fair.val.send(Server.slips.list(fall.id)).is_empty()

    expect fair.val.send(fair.giving(gran, 494)) fails e
      and e.message.contains("at most 500 entries, and this one has 7")
    expect fair.val.send(fair.giving(gran, 493)).first == 15
    fair.val.send(Server.entries.void(fair.id, 11))
    expect fair.val.send(fair.giving(gran, 5)) fails e and e.kind is :invalid
    expect fair.val.send(fair.giving(gran, 4)).first == 508
  })
}

test "volunteers who top up a slip at the same moment can't take it over the limit" {
  play(() => {
    fair = Fair()
    (gran, volunteers) = (fair.slip_id(fair.slip("Gran", 3)), [copy fair.val, signed_in("admin")])
    simulate(only: [], () => {
      giving = fair.giving(gran, 300)
      replies = tasks.map_index(2, i => volunteers[i].post_call(giving))
      expect replies.map(it => it.status()).sorted() == [200, 400]
    })
  })
}

test "a slip is made once, even if the server crashes or its disk fails" {
  play(() => {
    fair = Fair()
    same_call = fair.val.with_header("idempotency-key", "first-slip")
    making = Server.slips.make(fair.id, "Gran", 3)
    _ = simulate(() => same_call.post_call(making))
    expect same_call.send(making) == same_call.send(making)
    expect fair.record() == ["Gran (slip 1): 3 from #1 by val"]
  })
}

// ## Replacing a slip

test "replacing a slip voids its entries, stops it, and gives as many to a new one" {
  play(() => {
    (fair, (olga, _)) = (Fair(), invited("olga", :organizer))
    (_, lost, _) = (fair.guest("ann", 5), fair.slip("Gran", 3), fair.slip("Gran", 2))
    (gran, id) = (holder_of(lost), fair.slip_id(lost))
    _ = fair.val.send(fair.giving(id, 4))
    gran.send(fair.drop([6, 11], "Bike"))

    made = paper_in(olga.send(Server.slips.replace(fair.id, id)))
    expect made is Paper { guest: "Gran (slip 15)", first: 15, last: 21, .. }
    record = fair.record()
    expect record == [
      "ann: 5 from #1 by val",
      "Gran (slip 6): 3 from #6 by val, voided by olga",
      "Gran (slip 9): 2 from #9 by val",
      "Gran (slip 6): 4 from #11 by val, voided by olga",
      "Gran (slip 15): 7 from #15 by olga",
    ]

    expect not is_signed_in(gran)
    expect sign_in_refusal(lost.code, "0482")
      == "This slip was replaced. Use the new one, or ask a volunteer."
    expect olga.send(fair.giving(id, 1)) fails e and e.message.contains("replaced")
    expect olga.send(Server.slips.replace(fair.id, id)) fails e and e.message.contains("replaced")
    expect fair.record() == record

    expect not gran.send(Server.visits.has_pin(made.code))
    hand = holder_of(made, "1234").send(Server.choosing.hand(fair.id))
    expect hand.numbers == [15, 16, 17, 18, 19, 20, 21]
    expect hand.picks.placed.size == 0 and hand.picks.ranking.is_empty()
  })
}

test "entries that were already voided aren't replaced, and keep their record" {
  play(() => {
    (fair, olga) = (Fair(), signed_in("admin"))
    id = fair.slip_id(fair.slip("Gran", 3))
    fair.val.send(Server.entries.void(fair.id, 1))
    expect olga.send(Server.slips.replace(fair.id, id)) fails e and e.message.contains("voided")
    for count in [499, 1] { _ = fair.val.send(fair.giving(id, count)) }
    expect paper_in(olga.send(Server.slips.replace(fair.id, id)))
      is Paper { first: 504, last: 1003, .. }
    expect fair.record()[0] == "Gran (slip 1): 3 from #1 by val, voided by val"
  })
}

test "replacing takes open baskets, and a volunteer who isn't playing" {
  play(() => {
    (fair, olga) = (Fair(locks_at: Clock.now() + 1h), signed_in("admin"))
    made = fair.slip("Gran", 2)
    (gran, replacing) = (holder_of(made), Server.slips.replace(fair.id, fair.slip_id(made)))
    fair.give("val", 1, giver: olga)
    expect fair.slip("Pop", 1).first == 4
    expect fair.val.send(replacing) fails e and e.message == refusals.cannot_replace
    expect gran.send(replacing) fails e and e.kind is :forbidden

    // Val isn't playing in the other drawing, but the slip isn't in it.
    fall = Fair.run_by(fair.val, Settings { name: "Fall" })
    expect fair.val.send(Server.slips.replace(fall.id, fair.slip_id(made))) fails e
      and e.message.contains("another drawing")

    wait(1h)
    expect olga.send(replacing) fails e and e.message.contains("locked")
    expect gran.send(Server.choosing.hand(fair.id)).numbers == [1, 2]
  })
}

test "of two volunteers who replace a slip at once, one does, and a late sign-in doesn't last" {
  play(() => {
    fair = Fair()
    (lost, volunteers) = (fair.slip("Gran", 3), [copy fair.val, signed_in("admin")])
    replacing = Server.slips.replace(fair.id, fair.slip_id(lost))
    simulate(only: [], () => {
      replies = tasks.map_index(3, i => if i < 2 {
        volunteers[i].post_call(replacing)
      } else {
        scenarios.anonymous().post_call(Server.visits.sign_in(lost.code, "0482", true))
      })

      expect replies[..2].map(it => it.status()).sorted() == [200, 400]
      expect fair.val.send(Server.slips.list(fair.id)).map(it => (copy it.label, it.entry_count))
        == [("Gran (slip 4)", 3)]
      if replies[2].status() == 200 {
        expect not is_signed_in(scenarios.anonymous().with_login(replies[2]))
      }
    })
  })
}

test "a crash or a failed disk leaves the old slip or the new one, and never both" {
  play(() => {
    fair = Fair()
    lost = fair.slip("Gran", 3)
    (gran, replacing) = (holder_of(lost), Server.slips.replace(fair.id, fair.slip_id(lost)))
    _ = simulate(() => fair.val.post_call(replacing))
    [working] = fair.val.send(Server.slips.list(fair.id)) else panic("there should be one slip")
    expect working.entry_count == 3 and is_signed_in(gran) == (working.label == lost.guest)
  })
}

// ## The front table

fn make_by_form(tab: BrowserTab, name: Str, count: Str) {
  tab.type("Name on the slip", name)
  tab.type("Entries on the slip", count)
  tab.click("Make slip")
}

test "the front table shows a slip once, and can then find it" with test_tabs {
  play(() => {
    fair = Fair()
    _ = fair.guest("ann", 5)
    tab = fair.open("entries")
    make_by_form(tab, "Gran", "501")
    expect tab.is_visible("Give from 1 to 500 entries at a time.")
    make_by_form(tab, "Gran", "3")
    tab.press("escape")
    code = copy tab.texts(css(".slip .code"))[0]
    expect code.size == 11
      and tab.texts(css(".slip :is(p, h2)")) == [
        "Spring Fair",
        "Gran (slip 6)",
        "Your entries: #6–8",
        code,
        "Go to https://app.example, press “I have a slip”, type this code and choose a PIN. "
          + "Keep this slip to collect a prize.",
      ]

    tab.click("Close")
    tab.type("Guest", "Gran (slip 6)")
    tab.type("How many", "4")
    tab.click("Give")
    expect tab.is_visible("Gave #9–12 to Gran (slip 6).")
    expect tab.texts(css(".stats dd")) == ["12", "2", "0"]
    expect not tab.screen().contains(code)

    later = signed_in("admin").open_tab("/drawings/{fair.id}/entries")
    expect later.texts(css("tbody tr > :first-child")) == ["Gran (slip 6)", "Gran (slip 6)", "ann"]
    expect not later.received_text().contains(code.replace("-", ""))
  })
}

test "a lost reply still shows the slip, and makes no second one" with test_tabs {
  play(() => {
    fair = Fair()
    tab = fair.open("entries")
    tab.set_network(:lost_reply(1))
    make_by_form(tab, "Gran", "3")
    expect test_tabs.becomes_true(10s, () => tab.is_visible(css(".slip .code")))
    expect fair.record() == ["Gran (slip 1): 3 from #1 by val"]
  })
}

test "a slip is printed alone" with test_tabs {
  play(() => {
    tab = Fair().open("entries")
    make_by_form(tab, "Gran", "3")
    tab.set_printing(true)
    expect tab.is_visible(css(".slip .code"))
    expect not ["table", "form", "button", ".alert", "h1"].any(other => tab.is_visible(css(other)))
  })
}

test "a replacement warns the volunteer, shows the new slip, and signs out the old one's screen"
    with test_tabs {
  play(() => {
    fair = Fair()
    (lost, _) = (fair.slip("Gran", 3), fair.slip("Gran", 2))
    (tab, phone) = (fair.open("entries"), test_tabs.open_tab("/", browser: "phone"))
    visits.use_slip(phone, lost, is_own_phone: true)
    phone.click("Drop an entry in Bike")

    tab.type("Slip to replace", "Gran (slip 1)")
    tab.click("Replace")
    expect tab.has_text(css("dialog"), "This voids its 3 entries")
    expect tab.has_text(css("dialog"), "the guest will have to choose again")
    tab.click("Replace it")
    expect tab.texts(css(".slip :is(h2, strong)"))[..2] == ["Gran (slip 6)", "#6–8"]
    expect tab.texts(css(".stats dd")) == ["5", "2", "3"]
    expect test_tabs.becomes_true(1s, () => visits.shows_only_sign_in(phone))

    visits.use_slip(phone, Paper { ..lost, code: tab.texts(css(".slip .code"))[0] }, "1234")
    expect phone.texts(css(".wallet .ticket")) == ["#6", "#7", "#8"]
  })
}

test "the screen says why a slip can't be made or replaced" with test_tabs {
  play(() => {
    (fair, olga) = (Fair(locks_at: Clock.now() + 1m), signed_in("admin"))
    fair.give("val", 1, giver: olga)
    tab = fair.open("entries")
    make_by_form(tab, "Gran", "3")
    expect tab.is_visible(refusals.cannot_replace)
      and not tab.is_visible(css("button", text: "Replace"))

    // A slip that's still being copied stays.
    wait(65s)
    expect tab.is_visible(css(".slip .code"))
    tab.click("Close")
    expect tab.count(css("form")) == 0 and tab.has_text(css(".alert"), "slips made or replaced")
  })
}

// ## Seeing every code

fn replace_by_form(tab: BrowserTab, label: Str) {
  tab.type("Slip to replace", label)
  tab.press_in("Replace", "enter")
  tab.click("Replace it")
}

// Reads the one slip that's showing, and closes it. This returns its guest and entries, and its
// code.
fn close_slip(tab: BrowserTab) -> (Text, Text) {
  [code] = tab.texts(css(".slip .code")) else panic("there should be one slip")
  heading = tab.texts(css(".slip :is(h2, strong)"))[..2].join(" ")
  tab.click("Close")
  wait(1s)
  (heading, code)
}

test "two slips that wait out an outage are both shown, each until it's closed" with test_tabs {
  is_restart = each(false, true)
  play(() => {
    fair = Fair()
    (lost, tab) = (fair.slip("Gran", 3), fair.open("entries"))
    if is_restart { kill() } else { tab.set_network(:offline) }
    replace_by_form(tab, "Gran (slip 1)")
    make_by_form(tab, "Nan", "10")
    if is_restart { start([]) } else { tab.set_network(:ok) }
    wait(20s)

    for (expected, count) in [("Gran (slip 4) #4–6", 3), ("Nan (slip 7) #7–16", 10)] {
      (heading, code) = close_slip(tab)
      expect heading == expected
      expect holder_of(Paper { ..lost, code }).send(Server.choosing.hand(fair.id)).numbers.size
        == count
    }

    expect tab.count(css(".slip")) == 0
      and sign_in_refusal(lost.code, "0482")?.contains("replaced") == true
  })
}

test "a link asks first while a slip is on its way, and nothing asks once it's closed"
    with test_tabs {
  play(() => {
    fair = Fair()
    tab = fair.open("prizes")
    tab.click("Entries")
    tab.set_network(:late_request(1s))
    make_by_form(tab, "Gran", "3")
    tab.click("Prizes")
    wait(10s)
    expect tab.browser_messages().size == 1
    tab.back()
    expect tab.browser_messages().size == 2 and tab.address() == "/drawings/{fair.id}/entries"

    (heading, code) = close_slip(tab)
    expect heading == "Gran (slip 1) #1–3"
    tab.back()
    expect tab.address() == "/drawings/{fair.id}/prizes"
    tab.forward()
    expect not tab.screen().contains(code)
    tab.reload()
    expect tab.browser_messages().size == 2 and not tab.screen().contains(code)
  })
}

test "neither Escape nor a double click closes a slip that hasn't been seen" with test_tabs {
  play(() => {
    fair = Fair()
    (_, tab) = (fair.slip("Gran", 3), fair.open("entries"))
    tab.set_network(:offline)
    make_by_form(tab, "Nan", "10")
    replace_by_form(tab, "Gran (slip 1)")
    tab.set_network(:ok)
    wait(10s)
    for _ in 0..3 { tab.press("escape") }

    // This needs Chromium, which by itself would close a dialog at the second Escape.
    expect tab.bounding_box(css(".slip")).height > 0.0
      and tab.texts(css(".slip h2")) == ["Nan (slip 4)"]
    tab.double_click("Close")
    expect tab.texts(css(".slip h2")) == ["Gran (slip 14)"]
  })
}

test "a slip that's open is still there after a session ends and its volunteer signs in again"
    with test_tabs {
  play(() => {
    fair = Fair()
    tab = fair.open("entries")
    make_by_form(tab, "Gran", "3")
    codes = tab.texts(css(".slip .code"))
    expect fair.val.post("/_calls/sign_out", "").status() == 204
    expect test_tabs.becomes_true(2m, () => tab.is_visible("Your session has ended."))
    account.sign_in_by_form(tab, "val", "a-password")
    expect codes.size == 1 and tab.texts(css(".slip .code")) == codes
    expect close_slip(tab).0 == "Gran (slip 1) #1–3"
  })
}

// What may happen between a volunteer's press and their closing the slip.
type Upset =
  | link
  | link_just_before
  | link_anyway
  | back
  | sign_out
  | reload
  | escape
  | baskets_lock
  | given_an_entry
  | role_is_lost
  | long_outage

test "whatever happens meanwhile, a slip that's saved is shown, unless its volunteer agrees to leave"
    with test_tabs {
  set_time_limit(5m)
  (upset, is_replacing) = (each(Upset.all), each(false, true))
  network: NetworkMode = each(:ok, :late_request(3s), :late_reply(3s), :lost_reply(1))
  play(() => {
    (fair, olga) = (Fair(), signed_in("admin"))
    (lost, tab) = (fair.slip("Gran", 3), fair.open("draw"))
    tab.click("Entries")
    tab.set_allowed(:dialogs, upset is :link_anyway)
    if upset is :link_just_before {
      tab.set_network(:late_reply(2s), only: "prizes/list")
      tab.click("Prizes")
    }

    tab.set_network(network)
    if is_replacing { replace_by_form(tab, lost.guest) } else { make_by_form(tab, "Gran", "3") }
    is_covered = tab.count(css(".slip")) > 0
    match upset {
      :link_just_before => {}
      :link | :link_anyway => if not is_covered { tab.click("Prizes") }
      :back => tab.back()
      :sign_out => if not is_covered {
        tab.click("Account menu")
        tab.click("Sign out")
      }
      :reload => {
        tab.reload()
        wait(5s)
        expect tab.browser_messages() == ["Leave site?"]
        expect tab.count(css(".slip")) == 0
        return
      }
      :escape => for _ in 0..3 { tab.press("escape") }
      :baskets_lock => {
        _ = olga.send(fair.saving(it => { it.locks_at = Clock.now() + 1s }))
      }
      :given_an_entry => fair.give("val", 1, giver: olga)
      :role_is_lost => olga.send(Server.people.set_role(id_of(olga, "val"), :guest))
      :long_outage => {
        tab.set_network(:offline)
        wait(45s)
        tab.set_network(:ok)
      }
    }

    wait(10s)

    // The page asks again for a reply that hasn't come, and only a volunteer is given a code.
    if upset is :role_is_lost and network is :late_reply(_) | :lost_reply(_) {
      expect tab.has_text(css("body"), "An earlier try may have been saved, so please check.")
      return
    }

    for saved in olga.send(Server.slips.list(fair.id)) {
      if saved.label == lost.guest { continue }
      (heading, code) = close_slip(tab)
      expect heading.starts_with(saved.label) and sign_in_refusal(code, "0482") is none
    }

    expect tab.count(css(".slip")) == 0
  })
}

// ## The draw

test "two slips with one name each win within their own limit, and only the desk sees names"
    with test_tabs {
  play(() => {
    (fair, olga) = (Fair(locks_at: Clock.now() + 1m), signed_in("admin"))
    (ann, lost, nine) = (fair.guest("ann", 5), fair.slip("Gran", 3), fair.slip("Gran", 2))
    _ = fair.val.send(fair.giving(fair.slip_id(lost), 4))
    holder_of(lost).send(fair.drop([6, 7, 8], "Cake"))
    fifteen = paper_in(olga.send(Server.slips.replace(fair.id, fair.slip_id(lost))))
    gran = holder_of(fifteen)
    gran.send(fair.drop([15], "Bike"))
    gran.send(fair.drop([16], "Books"))
    gran.send(Server.choosing.rank(fair.id, fair.prize("Books").id, fair.prize("Bike").id))
    holder_of(nine).send(fair.drop([9], "Bike"))
    expect gran.send(fair.drop([10], "Bike")) fails e and e.kind is :forbidden

    wait(1m)
    expect gran.send(fair.drop([17], "Bike")) fails e and e.message.contains("locked")
    fair.val.send(fair.closing())

    desk = fair.open("draw")
    expect desk.texts(css(".holder strong")) == ["Gran (slip 9)", "Gran (slip 15)"]
    desk.click("Hand over Books")
    expect desk.has_text(css("dialog"), "Hand Books to Gran (slip 15)?")
    expect desk.has_text(css("dialog"), "either their slip or their screen")

    tablet = test_tabs.open_tab("/", browser: "tablet")
    for (made, prize, number) in [(fifteen, "Books", 16), (nine, "Bike", 9)] {
      visits.use_slip(tablet, made)
      expect tablet.texts(css(".win h3")) == [prize]
      expect tablet.has_text(css(".win"), "Your #{number} won")
      tablet.click("Done")
    }

    for tab in [ann.open_tab("/drawings/{fair.id}"), ann.open_tab("/board/{fair.id}")] {
      expect tab.texts(css(".winning .ticket")) == ["#9", "#16"]
      expect tab.texts(css(".winning small"))
        == ["Winning number, out of 2 entries", "Winning number, out of 1 entry", "No winner"]
      expect not tab.received_text().contains("Gran")
    }
  })
}
