import tasks
import test_tabs { css }
import server/scenarios { wait }
import ./account { signed_in }
import ./drawings
import ./fair { Fair }
import ./main { play }
import ./people { id_of, invited }

with scenarios

test "the front table gives numbered entries, voids a mistake and keeps count" with test_tabs {
  play(() => {
    (fair, _, _) = (Fair(), invited("ann"), invited("bo"))
    tab = fair.open("entries")
    expect tab.texts(css(".stats dd")) == ["0", "0", "0"]
    for (name, count) in [("ann", "10"), ("bo", "50"), ("ann", "1")] {
      tab.type("Guest", "{name} ({name}@example.com)")
      tab.type("How many", count)
      tab.click("Give")
      wait(1s)
    }

    expect tab.is_visible("Gave #61 to ann.") and tab.texts(css(".stats dd")) == ["61", "2", "0"]
    tab.click("Void #11–60")
    tab.click("Void entries")
    expect tab.texts(css(".stats dd")) == ["11", "1", "50"] and tab.is_visible("Voided by val")
    expect tab.texts(css("tbody tr > :nth-child(2)")) == ["#61", "#11–60", "#1–10"]
  })
}

test "entries are refused, with the reason, for the wrong people and after the lock" {
  play(() => {
    (fair, (ann, ann_id), (_, bo_id)) =
      (Fair(locks_at: Clock.now() + 1h), invited("ann"), invited("bo"))
    expect ann.send(fair.giving(bo_id, 5)) fails e and e.kind is :forbidden
    expect fair.val.send(fair.giving(id_of(fair.val, "val"), 5)) fails e
      and e.message.contains("Ask another volunteer")
    signed_in("admin").send(Server.people.set_disabled(bo_id, true))
    for id in [bo_id, "nobody"] {
      expect fair.val.send(fair.giving(id, 5)) fails e and e.message.contains("disabled or removed")
    }

    _ = fair.val.send(fair.giving(ann_id, 5))
    expect ann.send(Server.entries.void(fair.id, 1)) fails e and e.kind is :forbidden
    expect fair.val.send(Server.drawings.delete(fair.id)) fails e
      and e.message.contains("Entries have been given")
    wait(1h)
    expect fair.val.send(fair.giving(ann_id, 5)) fails e and e.message.contains("locked")
  })
}

test "volunteers who give entries at the same moment never share a number" {
  play(() => {
    (fair, (_, ann_id)) = (Fair(), invited("ann"))
    volunteers = [copy fair.val, signed_in("admin"), invited("vic", :volunteer).0]
    simulate(only: [], () => {
      given = tasks.map_index(3, i => volunteers[i].send(fair.giving(ann_id, 5)))
      expect given.map(it => (it.first, it.last)).sorted() == [(1, 5), (6, 10), (11, 15)]
    })
  })
}

test "a batch is given once, even if the server crashes or its disk fails" {
  play(() => {
    (fair, (_, ann_id)) = (Fair(), invited("ann"))
    same_call = fair.val.with_header("idempotency-key", "first-batch")
    _ = simulate(() => same_call.post_call(fair.giving(ann_id, 5)))
    expect same_call.send(fair.giving(ann_id, 5)).last == 5
    expect fair.val.send(Server.entries.list(fair.id)).size == 1
  })
}
