import tasks
import test_tabs { BrowserTab, css }
import server/scenarios { checkpoint, wait }
import ./account { signed_in }
import ./drawings { Settings }
import ./fair { Fair }
import ./main { play }
import ./people

with scenarios

test "each slip is a guest with its own number and code, and has no account or mail" {
  play(() => {
    fair = Fair()
    _ = fair.guest("ann", 5)
    (everyone, since) = (fair.val.send(Server.people.list()), checkpoint())
    (first, second) = (fair.slip("Gran", 3), fair.slip("Gran", 2))
    expect first is Paper { guest: "Gran (slip 6)", first: 6, last: 8, .. }
    expect second is Paper { guest: "Gran (slip 9)", first: 9, last: 10, .. }
    expect first.code != second.code
    expect fair.record()[1..]
      == ["Gran (slip 6): 3 from #6 by val", "Gran (slip 9): 2 from #9 by val"]

    wait(1m)
    expect since.outgoing_calls("MAIL").is_empty()
    expect fair.val.send(Server.people.list()) == everyone
  })
}

test "a slip can have any name that an account can" {
  play(() => {
    name: Text = each("Zoë \"Z\" <b>\\ 王", "é".repeat(100))
    expect Fair().slip(name, 500).guest == "{name} (slip 1)"
  })
}

test "a refusal leaves no slip behind, and uses up no number" {
  play(() => {
    fair = Fair(locks_at: Clock.now() + 1h)
    ann = fair.guest("ann", 5)
    for (name, count) in [(" ", 3), ("Gran", 0), ("Gran", 501)] {
      body = json.object().put("drawing_id", fair.id).put("name", name).put("count", count).finish()
      reply = fair.val.with_header("idempotency-key", "k{count}").post("/_calls/slips/make", body)
      expect reply.contains(if count == 3 { "Enter a name" } else { "from 1 to 500" })
    }

    expect ann.send(Server.slips.make(fair.id, "Gran", 3)) fails e and e.kind is :forbidden
    expect fair.val.send(Server.slips.make("none", "Gran", 3)) fails e and e.kind is :not_found
    expect fair.slip("Gran", 3).first == 6
    wait(1h)
    expect fair.val.send(Server.slips.make(fair.id, "Pop", 3)) fails e
      and e.message.contains("locked")
    expect fair.val.send(Server.slips.list(fair.id)).map(it => it.label) == ["Gran (slip 6)"]
  })
}

test "a slip takes more entries in its own drawing, up to 500 that aren't voided" {
  play(() => {
    fair = Fair()
    _ = fair.guest("ann", 5)
    (gran, _) = (fair.slip_id(fair.slip("Gran", 3)), fair.slip("Gran", 2))
    expect fair.val.send(Server.entries.give(fair.id, gran, 4))
      == entries.Receipt { guest: "Gran (slip 6)", first: 11, last: 14 }
    expect fair.val.send(Server.slips.list(fair.id)).map(it => it.entry_count) == [7, 2]

    fall = fair.val.send(Server.drawings.create(Settings { name: "Fall" }))
    expect fair.val.send(Server.entries.give(fall, gran, 1)) fails e
      and e.message.contains("another drawing")
    expect fair.val.send(Server.slips.list(fall)).is_empty()

    expect fair.val.send(Server.entries.give(fair.id, gran, 494)) fails e
      and e.message.contains("at most 500 entries, and this one has 7")
    expect fair.val.send(Server.entries.give(fair.id, gran, 493)).first == 15
    fair.val.send(Server.entries.void(fair.id, 11))
    expect fair.val.send(Server.entries.give(fair.id, gran, 5)) fails e and e.kind is :invalid
    expect fair.val.send(Server.entries.give(fair.id, gran, 4)).first == 508
  })
}

test "volunteers who top up a slip at the same moment can't take it over the limit" {
  play(() => {
    fair = Fair()
    (gran, volunteers) = (fair.slip_id(fair.slip("Gran", 3)), [copy fair.val, signed_in("admin")])
    simulate(only: [], () => {
      giving = Server.entries.give(fair.id, gran, 300)
      replies = tasks.map_index(2, i => volunteers[i].post_call(giving))
      expect replies.map(it => it.status()).sorted() == [200, 400]
    })
  })
}

test "a slip is made once, even if the server crashes or its disk fails" {
  play(() => {
    fair = Fair()
    same_call = fair.val.with_header("idempotency-key", "first-slip")
    making = Server.slips.make(fair.id, "Gran", 3)
    _ = simulate(() => same_call.post_call(making))
    expect same_call.send(making) == same_call.send(making)
    expect fair.record() == ["Gran (slip 1): 3 from #1 by val"]
  })
}

// ## The front table

fn make_by_form(tab: BrowserTab, name: Str, count: Str) {
  tab.type("Name on the slip", name)
  tab.type("Entries on the slip", count)
  tab.click("Make slip")
}

test "the front table shows a slip once, and can then find it" with test_tabs {
  play(() => {
    fair = Fair()
    _ = fair.guest("ann", 5)
    tab = fair.open("entries")
    make_by_form(tab, "Gran", "501")
    expect tab.is_visible("Give from 1 to 500 entries at a time.")
    make_by_form(tab, "Gran", "3")
    tab.press("escape")
    code = copy tab.texts(css(".slip .code"))[0]
    expect code.size == 11
      and tab.texts(css(".slip :is(p, h2)")) == [
        "Spring Fair",
        "Gran (slip 6)",
        "Your entries: #6–8",
        code,
        "Go to https://app.example, press “I have a slip”, type this code and choose a PIN. "
          + "Keep this slip to collect a prize.",
      ]

    tab.click("Close")
    tab.type("Guest", "Gran (slip 6)")
    tab.type("How many", "4")
    tab.click("Give")
    expect tab.is_visible("Gave #9–12 to Gran (slip 6).")
    expect tab.texts(css(".stats dd")) == ["12", "2", "0"]
    expect not tab.screen().contains(code)

    later = signed_in("admin").open_tab("/drawings/{fair.id}/entries")
    expect later.texts(css("tbody tr > :first-child")) == ["Gran (slip 6)", "Gran (slip 6)", "ann"]
    expect not later.received_text().contains(code.replace("-", ""))
  })
}

test "a lost reply still shows the slip, and makes no second one" with test_tabs {
  play(() => {
    fair = Fair()
    tab = fair.open("entries")
    tab.set_network(:lost_reply(1))
    make_by_form(tab, "Gran", "3")
    expect test_tabs.becomes_true(10s, () => tab.is_visible(css(".slip .code")))
    expect fair.record() == ["Gran (slip 1): 3 from #1 by val"]
  })
}

test "a slip is printed alone" with test_tabs {
  play(() => {
    tab = Fair().open("entries")
    make_by_form(tab, "Gran", "3")
    tab.set_printing(true)
    expect tab.is_visible(css(".slip .code"))
    expect not ["table", "form", "button", ".alert", "h1"].any(other => tab.is_visible(css(other)))
  })
}
