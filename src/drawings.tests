import test_tabs { css }
import server/scenarios { anonymous, wait }
import ./account { joined, signed_in }
import ./fair { Fair }
import ./main { play }
import ./prizes

with scenarios

test "a volunteer starts a drawing, and guests see it lock on time" with test_tabs {
  play(() => {
    (desk, ann) = (signed_in("admin").open_tab("/"), joined("ann").open_tab("/"))
    expect ann.has_text(css(".empty"), "No drawings yet") and not ann.is_visible("New drawing")

    desk.click("New drawing")
    desk.type("Name", "Spring Fair")
    desk.type("Most prizes one guest can win", "0")
    desk.click("Create drawing")
    expect desk.is_visible("Choose a number from 1 to 20.")
    desk.type("Most prizes one guest can win", "2")
    desk.type("Lock the baskets at (optional)", "2027-03-01T08:00")
    desk.click("Create drawing")
    expect desk.is_visible("That time has already passed.")
    desk.type("Lock the baskets at (optional)", "2027-03-01T09:03")
    desk.click("Create drawing")

    wait(5s)
    expect ann.texts(css(".drawing h2")) == ["Spring Fair"] and ann.is_visible("Open")
    wait(3m)
    expect ann.is_visible("Baskets locked")
  })
}

test "a guest can't start a drawing, and a visitor can't see one" {
  play(() => {
    expect joined("ann").send(Server.drawings.create(Settings { name: "Mine" })) fails e
      and e.kind is :forbidden
    expect anonymous().send(Server.drawings.list()) fails e and e.kind is :signed_out
  })
}

test "a volunteer changes a drawing's settings, and deletes it" with test_tabs {
  play(() => {
    fair = Fair()
    tab = fair.open("prizes")
    tab.click("Settings")
    tab.type("Most prizes one guest can win", "3")
    tab.click("Save")
    expect tab.is_visible("Up to 3 wins per guest")

    tab.click("Settings")
    tab.click("Delete drawing")
    tab.click("Delete")
    expect tab.address() == "/" and tab.has_text(css(".empty"), "No drawings yet")
    expect fair.val.send(Server.prizes.list(fair.id)).is_empty()
  })
}
