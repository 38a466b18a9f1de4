import calls { Edit }
import tasks
import test_tabs { css }
import time
import server/scenarios
import ./account { signed_in }
import ./choosing
import ./drawings { Settings }
import ./entries
import ./fair { Fair }
import ./main { play }
import ./prizes
import ./people

with scenarios

test "closing takes a volunteer, something to draw, and the win limit that they saw" {
  play(() => {
    fair = Fair()
    expect fair.val.send(fair.closing()) fails e and e.message.contains("nothing to draw")
    expect fair.guest("ann", 1).send(fair.closing()) fails e and e.kind is :forbidden
    seen = Seen.of(Settings { name: "Spring Fair", win_limit: 2 })
    expect fair.val.send(Server.closing.close(fair.id, seen)) fails e
      and e.message.contains("settings have just been changed")
  })
}

test "of two volunteers who close at once, only one draws" {
  play(() => {
    fair = Fair()
    fair.guest("ann", 1).send(fair.drop([1], "Bike"))
    (volunteers, call) = ([copy fair.val, signed_in("admin")], fair.closing())
    statuses =
      simulate(only: [], () => tasks.map_index(2, i => volunteers[i].post_call(call).status()))
    expect statuses.sorted() == [200, 400]
  })
}

test "a locked drawing can be drawn, and a disabled guest's entries stay in it" {
  play(() => {
    fair = Fair(locks_at: Clock.now() + 1h)
    fair.guest("ann", 1).send(fair.drop([1], "Bike"))
    signed_in("admin").send(Server.people.set_disabled(people.id_of(fair.val, "ann"), true))
    scenarios.wait(1h)
    fair.val.send(fair.closing())
    expect fair.row("Bike").holder?.name == "ann"
  })
}

test "after the draw, only a drawing's name and note can change" {
  play(() => {
    fair = Fair()
    (ann, bike) = (fair.guest("ann", 2), fair.prize("Bike"))
    ann.send(fair.drop([1], "Bike"))
    fair.val.send(fair.closing())

    (val, id) = (copy fair.val, fair.id)
    for reply in [
      ann.post_call(fair.drop([2], "Bike")),
      ann.post_call(Server.choosing.rank(id, bike.id, none)),
      val.post_call(fair.closing()),
      val.post_call(fair.giving(people.id_of(val, "ann"), 1)),
      val.post_call(Server.entries.void(id, 1)),
      val.post_call(Server.prizes.add(id, bike.prize)),
      val.post_call(Server.prizes.update(id, bike.id, Edit.of(bike.prize, bike.prize))),
      val.post_call(fair.removing("Bike")),
      val.post_call(fair.saving(it => { it.win_limit = 2 })),
      val.post_call(Server.drawings.delete(id)),
    ] {
      expect reply.status() == 400 and reply.contains("already been drawn")
    }

    noted = Settings { ..fair.settings(), note: "Collect from the office." }
    expect val.send(fair.saving(it => { it = noted })) == noted
  })
}

test "drawings that are set up alike are shuffled differently" {
  play(() => {
    (val, (ann, _)) = (signed_in("admin"), people.invited("ann"))
    var winners = Set<Int>()
    for _ in 0..5 {
      fair = Fair.run_by(val, Settings { name: "Fair" }, prizes: ["Bike"])
      fair.give("ann", 100)
      ann.send(fair.drop(List.filled_by(100, i => i + 1), "Bike"))
      val.send(fair.closing())
      winners.add(fair.row("Bike").holder?.entry else never)
    }

    expect winners.size > 1
  })
}

test "after the draw, the page offers no way to change prizes or entries" with test_tabs {
  play(() => {
    fair = Fair.with_rivals()
    fair.val.send(fair.closing())
    (listing, table) = (fair.open("prizes"), fair.open("entries"))
    expect listing.is_visible("Bike") and table.is_visible("#1–2")
    expect not listing.is_visible("Add a prize") and not listing.is_visible("Edit Bike")
    expect not table.is_visible("Give") and not table.is_visible("Void #1–2")
  })
}

test "a draw is stopped if another volunteer has just given the guests more time" with test_tabs {
  play(() => {
    fair = Fair(locks_at: Clock.now() + 1m)
    _ = fair.guest("ann", 1)
    scenarios.wait(1m)
    tab = fair.open("draw")
    tab.click("Close and draw")

    _ = signed_in("admin").send(fair.saving(it => { it.locks_at = Clock.now() + 1h }))
    scenarios.wait(5s)
    tab.click("Draw the winners")
    expect fair.val.send(Server.drawings.one(fair.id)).phase == :open
  })
}

test "any change to the settings stops a draw once, whether or not the page has heard of it"
    with test_tabs {
  (field, is_behind) = (each(0..4), each(false, true))
  play(() => {
    fair = Fair()
    (_, admin, tab) = (fair.guest("ann", 1), signed_in("admin"), fair.open("draw"))

    // A new setting won't compile until it's listed here.
    Settings { name, note, win_limit, locks_at } = fair.settings()
    changed = Settings {
      name: if field == 0 { "Next year's fair" } else { name },
      note: if field == 1 { "The draw has been put off." } else { note },
      win_limit: if field == 2 { 2 } else { win_limit },
      locks_at: if field == 3 { Clock.now() + 1h } else { locks_at },
    }

    tab.click("Close and draw")
    if is_behind {
      tab.set_network(:late_request(3s), only: "/_calls/closing/close")
      tab.click("Draw the winners")
    }

    _ = admin.send(fair.saving(it => { it = changed }))
    scenarios.wait(5s)
    if not is_behind { tab.click("Draw the winners") }
    expect admin.send(Server.drawings.one(fair.id)).phase == :open

    tab.set_network(:ok)
    tab.click("Close and draw")
    tab.click("Draw the winners")
    expect admin.send(Server.drawings.one(fair.id)).phase == :drawn
  })
}

test "a volunteer's own change to the settings doesn't stop their draw" with test_tabs {
  play(() => {
    fair = Fair()
    (_, tab) = (fair.guest("ann", 1), fair.open("draw"))
    tab.click("Settings")
    tab.type("Note for guests", "Collect from the office.")
    for button in ["Save", "Close and draw", "Draw the winners"] { tab.click(button) }
    expect tab.is_visible("Winners drawn")
  })
}

fn evening(clock: Str) -> Moment { time.parse("2027-03-01T{clock}:00Z") else never }

test "closing before the lock time says that it's early, and gives the time that guests were shown"
    with test_tabs {
  play(() => {
    fair = Fair(locks_at: evening("20:00"))
    ann = fair.guest("ann", 1)
    scenarios.wait(evening("19:30") - Clock.now())
    fact = ann.open_tab("/drawings/{fair.id}").texts(css(".facts li"))[1]
    shown = fact.strip_prefix("Baskets lock ") else panic("guests aren't shown the lock time")
    expect shown.contains("8:00") and shown.ends_with("PM")

    tab = fair.open("draw")
    tab.click("Close and draw")
    expect tab.has_text(css("dialog"), "This closes the baskets early")
      and tab.has_text(css("dialog"), shown)
    tab.click("Draw the winners")
    expect tab.is_visible("Winners drawn")
  })
}

test "with no lock time, or once it has passed, closing isn't called early" with test_tabs {
  has_lock_time = each(false, true)
  play(() => {
    fair = Fair(locks_at: if has_lock_time { Clock.now() + 1m } else { none })
    (_, tab) = (fair.guest("ann", 1), fair.open("draw"))
    scenarios.wait(65s)
    tab.click("Close and draw")
    expect tab.has_text(css("dialog"), "This happens once")
      and not tab.has_text(css("dialog"), "early")
  })
}
