// What can change while the baskets are locked. Olga is an organizer with no entries.
import calls { Edit, Seen }
import tasks
import server/scenarios { TestClient, wait }
import ./drawings { Settings }
import ./entries
import ./fair { Fair }
import ./main { play }
import ./people { invited }
import ./prizes { Prize }

with scenarios

fn saving(fair: Fair, alter: fn(edit Settings)) -> calls.ExportCall<Settings> {
  was = fair.settings()
  var settings = copy was
  alter(edit settings)
  Server.drawings.update(fair.id, Edit.of(was, settings))
}

// Ann has #1 and #2, and the lock time has passed. This returns Olga and then Ann.
fn locked_fair() -> (Fair, TestClient, TestClient) {
  (fair, (olga, _)) = (Fair(locks_at: Clock.now() + 1m), invited("olga", :organizer))
  ann = fair.guest("ann", 2)
  wait(1m)
  (fair, olga, ann)
}

test "while the baskets are locked, the prizes and the win limit don't change" {
  play(() => {
    (fair, olga, _) = locked_fair()
    (bike, settings, listing) =
      (fair.prize("Bike"), fair.settings(), olga.send(Server.prizes.list(fair.id)))
    bell = Edit.of(bike.prize, Prize { name: "Bell" })
    for reply in [
      olga.post_call(Server.prizes.add(fair.id, Prize { name: "Tea" })),
      olga.post_call(Server.prizes.update(fair.id, bike.id, bell)),
      olga.post_call(Server.prizes.remove(fair.id, Seen.of(fair.prize("Books")))),
      olga.post_call(saving(fair, it => { it.win_limit = 2 })),
      olga.post_call(saving(fair, it => { it = Settings { ..it, name: "Gala", win_limit: 2 } })),
    ] {
      expect reply.status() == 400
      expect reply.contains("Reopen the baskets first, by moving or clearing the lock time")
    }

    expect fair.settings() == settings and olga.send(Server.prizes.list(fair.id)) == listing
  })
}

test "a locked drawing's name and note can change, and its entries can be voided" {
  play(() => {
    (fair, olga, _) = locked_fair()
    _ = olga.send(saving(fair, it => { it = Settings { ..it, name: "Gala", note: "At eight." } }))
    olga.send(Server.entries.void(fair.id, 1))
    expect fair.settings().name == "Gala" and fair.settings().note == "At eight."
    expect olga.send(Server.entries.list(fair.id)).map(it => it.voided_by) == [some("olga")]
  })
}

test "one save can reopen the baskets and change the limit, and guests can then respond" {
  is_cleared = each(false, true)
  play(() => {
    (fair, olga, ann) = locked_fair()
    locks_at: Moment? = if is_cleared { none } else { Clock.now() + 10m }
    _ = olga.send(saving(fair, it => { it = Settings { ..it, win_limit: 2, locks_at } }))
    expect fair.settings().win_limit == 2
    _ = olga.send(Server.prizes.add(fair.id, Prize { name: "Tea" }))
    expect ann.send(fair.drop([1], "Tea")) succeeds
  })
}

test "a lock time that's moved, but is still past, doesn't let the limit change" {
  play(() => {
    (fair, olga, _) = locked_fair()
    (settings, locks_at) = (fair.settings(), Clock.now())
    expect olga.send(saving(fair, it => { it = Settings { ..it, win_limit: 2, locks_at } })) fails e
      and e.message == "That time has already passed."
    expect fair.settings() == settings
  })
}

test "a prize that races the reopening is listed just if it was accepted" {
  play(() => {
    (fair, olga, _) = locked_fair()
    (reopening, adding) = (
      saving(fair, it => { it.locks_at = none }),
      Server.prizes.add(fair.id, Prize { name: "Tea" }),
    )
    statuses = simulate(only: [], () => tasks.map_index(2, i => {
      if i == 0 { olga.post_call(reopening).status() } else { fair.val.post_call(adding).status() }
    }))

    expect (statuses, olga.send(Server.prizes.list(fair.id)).size) is ([200, 200], 4)
      | ([200, 400], 3)
  })
}

test "a locked drawing that has no entries can still be deleted, with its prizes" {
  play(() => {
    fair = Fair(locks_at: Clock.now() + 1m)
    wait(1m)
    fair.val.send(Server.drawings.delete(fair.id))
    expect fair.val.send(Server.prizes.list(fair.id)).is_empty()
  })
}
