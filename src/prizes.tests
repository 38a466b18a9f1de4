import test_tabs { css }
import server/scenarios { wait }
import ./account { joined }
import ./fair { Fair }
import ./main { play }

with scenarios

test "a volunteer adds, edits and removes prizes, though a reply is lost" with test_tabs {
  play(() => {
    tab = Fair().open("prizes")
    tab.click("Add a prize")
    tab.type("Name", "Tent")
    tab.type("Donated by (optional)", "Trail Shop")
    tab.set_network(:lost_reply(1))
    tab.click("Save prize")
    wait(45s)
    expect tab.is_visible("4 prizes") and tab.is_visible("Donated by Trail Shop")

    tab.click("Edit Cake")
    tab.type("Name", "Pie")
    tab.click("Save prize")
    tab.click("Remove Books")
    tab.click("Remove prize")
    expect tab.texts(css(".prize h3")) == ["Bike", "Pie", "Tent"]
  })
}

test "a prize can't be changed by a guest, or from a screen that's behind" {
  play(() => {
    (fair, ann) = (Fair(), joined("ann"))
    bike = fair.prize("Bike")
    renaming = Server.prizes.update(fair.id, bike.id, Edit.of(bike.prize, Prize { name: "Trike" }))
    removing = Server.prizes.remove(fair.id, Seen.of(bike))
    expect ann.send(Server.prizes.add(fair.id, bike.prize)) fails e and e.kind is :forbidden
    expect ann.send(renaming) fails e and e.kind is :forbidden
    expect ann.send(removing) fails e and e.kind is :forbidden

    _ = fair.val.send(renaming)
    expect fair.val.send(removing) fails e and e.code == "changed_elsewhere"
  })
}

test "a drawing takes 200 prizes, and no more" {
  set_time_limit(2m)
  play(() => {
    fair = Fair()
    for n in 4..=200 { fair.add("Prize {n}") }

    expect fair.val.send(Server.prizes.add(fair.id, Prize { name: "One more" })) fails e
      and e.message == "A drawing can have at most 200 prizes."
  })
}
