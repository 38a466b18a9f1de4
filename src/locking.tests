// What can change while the baskets are locked. Olga is an organizer with no entries.
import calls { Edit, Seen }
import server/scenarios { TestClient, wait }
import ./drawings { Settings }
import ./entries
import ./fair { Fair }
import ./main { play }
import ./people { invited }
import ./prizes { Prize }

with scenarios

fn saving(fair: Fair, alter: fn(edit Settings)) -> calls.ExportCall<Settings> {
  was = fair.settings()
  var settings = copy was
  alter(edit settings)
  Server.drawings.update(fair.id, Edit.of(was, settings))
}

// Ann has #1 and #2, and the lock time has passed. This returns Olga and then Ann.
fn locked_fair() -> (Fair, TestClient, TestClient) {
  (fair, (olga, _)) = (Fair(locks_at: Clock.now() + 1m), invited("olga", :organizer))
  ann = fair.guest("ann", 2)
  wait(1m)
  (fair, olga, ann)
}

test "while the baskets are locked, the prizes and the win limit don't change" {
  play(() => {
    (fair, olga, _) = locked_fair()
    (bike, settings, listing) =
      (fair.prize("Bike"), fair.settings(), olga.send(Server.prizes.list(fair.id)))
    bell = Edit.of(bike.prize, Prize { name: "Bell" })
    for reply in [
      olga.post_call(Server.prizes.add(fair.id, Prize { name: "Tea" })),
      olga.post_call(Server.prizes.update(fair.id, bike.id, bell)),
      olga.post_call(Server.prizes.remove(fair.id, Seen.of(fair.prize("Books")))),
      olga.post_call(saving(fair, it => { it.win_limit = 2 })),
      olga.post_call(saving(fair, it => { it = Settings { ..it, name: "Gala", win_limit: 2 } })),
    ] {
      expect reply.status() == 400
      expect reply.contains("Reopen the baskets first, by moving or clearing the lock time")
    }

    expect fair.settings() == settings and olga.send(Server.prizes.list(fair.id)) == listing
  })
}
