// What can change while the baskets are locked. Olga is an organizer with no entries.
import calls { Edit, Seen }
import tasks
import test_tabs { css }
import server/scenarios { TestClient, wait }
import ./drawings { Settings }
import ./entries
import ./fair { Fair }
import ./main { play }
import ./people { invited }
import ./prizes { Prize }

with scenarios

const advice = "Reopen the baskets first, by moving or clearing the lock time"

// Ann has #1 and #2, and the lock time has passed. This returns Olga and then Ann.
fn locked_fair() -> (Fair, TestClient, TestClient) {
  (fair, (olga, _)) = (Fair(locks_at: Clock.now() + 1m), invited("olga", :organizer))
  ann = fair.guest("ann", 2)
  wait(1m)
  (fair, olga, ann)
}

test "while the baskets are locked, the prizes and the win limit don't change" {
  play(() => {
    (fair, olga, _) = locked_fair()
    (bike, settings, listing) =
      (fair.prize("Bike"), fair.settings(), olga.send(Server.prizes.list(fair.id)))
    bell = Edit.of(bike.prize, Prize { name: "Bell" })
    for reply in [
      olga.post_call(Server.prizes.add(fair.id, Prize { name: "Tea" })),
      olga.post_call(Server.prizes.update(fair.id, bike.id, bell)),
      olga.post_call(fair.removing("Books")),
      olga.post_call(fair.saving(it => { it.win_limit = 2 })),
      olga.post_call(fair.saving(it => { it = Settings { ..it, name: "Gala", win_limit: 2 } })),
    ] {
      expect reply.status() == 400
      expect reply.contains(advice)
    }

    expect fair.settings() == settings and olga.send(Server.prizes.list(fair.id)) == listing
  })
}

test "a locked drawing's name and note can change, and its entries can be voided" {
  play(() => {
    (fair, olga, _) = locked_fair()
    _ = olga.send(fair.saving(it => { it = Settings { ..it, name: "Gala", note: "At eight." } }))
    olga.send(Server.entries.void(fair.id, 1))
    expect fair.settings().name == "Gala" and fair.settings().note == "At eight."
    expect olga.send(Server.entries.list(fair.id)).map(it => it.voided_by) == [some("olga")]
  })
}

test "one save can reopen the baskets and change the limit, and guests can then respond" {
  is_cleared = each(false, true)
  play(() => {
    (fair, olga, ann) = locked_fair()
    locks_at: Moment? = if is_cleared { none } else { Clock.now() + 10m }
    _ = olga.send(fair.saving(it => { it = Settings { ..it, win_limit: 2, locks_at } }))
    expect fair.settings().win_limit == 2
    _ = olga.send(Server.prizes.add(fair.id, Prize { name: "Tea" }))
    expect ann.send(fair.drop([1], "Tea")) succeeds
  })
}

test "a lock time that's moved, but is still past, doesn't let the limit change" {
  play(() => {
    (fair, olga, _) = locked_fair()
    (settings, locks_at) = (fair.settings(), Clock.now())
    expect olga.send(fair.saving(it => { it = Settings { ..it, win_limit: 2, locks_at } })) fails e
      and e.message == "That time has already passed."
    expect fair.settings() == settings
  })
}

test "a prize that races the reopening is listed just if it was accepted" {
  play(() => {
    (fair, olga, _) = locked_fair()
    (reopening, adding) =
      (fair.saving(it => { it.locks_at = none }), Server.prizes.add(fair.id, Prize { name: "Tea" }))
    statuses = simulate(only: [], () => tasks.map_index(2, i => {
      if i == 0 { olga.post_call(reopening).status() } else { fair.val.post_call(adding).status() }
    }))

    expect (statuses, olga.send(Server.prizes.list(fair.id)).size) is ([200, 200], 4)
      | ([200, 400], 3)
  })
}

test "a locked drawing that has no entries can still be deleted, with its prizes" {
  play(() => {
    fair = Fair(locks_at: Clock.now() + 1m)
    wait(1m)
    fair.val.send(Server.drawings.delete(fair.id))
    expect fair.val.send(Server.prizes.list(fair.id)).is_empty()
  })
}

// ## Through the page

test "the screens say to reopen the baskets before any form is filled in" with test_tabs {
  lock_time = each("2027-03-01T09:30", "")
  play(() => {
    (fair, olga, ann) = locked_fair()
    tab = olga.open_tab("/drawings/{fair.id}/prizes")
    expect tab.has_text(css(".alert"), advice)
    expect not tab.is_visible("Add a prize") and tab.count(css(".prize button")) == 0
    expect ann.open_tab("/drawings/{fair.id}/prizes").count(css(".alert")) == 0

    tab.click("Settings")
    expect tab.has_text(css("dialog .alert"), advice)
    tab.type("Name", "Gala")
    tab.click("Save")
    expect tab.texts(css("h1")) == ["Gala"] and tab.is_visible("Baskets locked")

    tab.click("Settings")
    tab.type("Most prizes one guest can win", "2")
    tab.type("Lock the baskets at (optional)", lock_time)
    tab.click("Save")
    expect tab.is_visible("Up to 2 wins per guest") and tab.count(css(".alert")) == 0
    expect tab.is_visible("Add a prize") and tab.count(css(".prize button")) == 6
  })
}

test "a form that's opened before the lock and saved after it is refused, and says why"
    with test_tabs {
  (opener, field, saver) = each(
    ("Add a prize", "Name", "Save prize"),
    ("Edit Bike", "Name", "Save prize"),
    ("Settings", "Most prizes one guest can win", "Save"),
  )
  play(() => {
    fair = Fair(locks_at: Clock.now() + 1m)
    (settings, listing) = (fair.settings(), fair.val.send(Server.prizes.list(fair.id)))
    tab = fair.open("prizes")
    tab.click(opener)
    tab.type(field, "2")
    wait(65s)
    expect tab.has_text(css("dialog .alert"), advice) and tab.value(field) == "2"

    tab.click(saver)
    expect tab.texts(css("[role=alert]")).any(it => it.contains(advice))
    expect fair.settings() == settings and fair.val.send(Server.prizes.list(fair.id)) == listing
  })
}

test "a question about removing a prize is withdrawn when the baskets lock" with test_tabs {
  play(() => {
    fair = Fair(locks_at: Clock.now() + 1m)
    tab = fair.open("prizes")
    tab.click("Remove Books")
    wait(65s)
    expect not tab.is_visible("Remove prize") and tab.has_text(css("main .alert"), advice)
    expect tab.texts(css(".prize h3")) == ["Bike", "Books", "Cake"]
  })
}
