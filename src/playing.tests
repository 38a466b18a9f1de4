// What a volunteer may do in a drawing that they have entries in. Olga is an organizer, Val is a
// volunteer and Ann is a guest.
import server/scenarios { TestClient }
import ./entries
import ./fair { Fair }
import ./main { play }
import ./people { id_of, invited }

with scenarios

fn give(fair: Fair, giver: TestClient, name: Str, count: Int) {
  _ = giver.send(Server.entries.give(fair.id, id_of(giver, name), count))
}

// Ann has #1 to #500 in the bike's basket, and Val has #501 there. Val draws, and Ann is first.
fn long_odds() -> (Fair, TestClient) {
  (fair, (olga, _)) = (Fair(), invited("olga", :organizer))
  fair.guest("ann", 500).send(fair.drop(List.filled_by(500, i => i + 1), "Bike"))
  give(fair, olga, "val", 1)
  fair.val.send(fair.drop([501], "Bike"))
  fair.val.send(fair.closing())
  expect fair.row("Bike").holder?.name == "ann"
  (fair, olga)
}

test "a playing volunteer can't pass a guest's prize, but can hand it to them" {
  play(() => {
    (fair, _) = long_odds()
    expect fair.val.send(fair.passing("Bike")) fails e
      and e.kind is :forbidden
      and e.message.contains("You have entries")
      and e.message.contains("volunteer with no entries")
    expect fair.row("Bike").holder?.name == "ann" and fair.row("Bike").skipped.is_empty()

    fair.val.send(fair.collecting("Bike"))
    expect fair.row("Bike").handover?.volunteer == "val"
  })
}

test "a volunteer can't hand a prize to themselves, but can be handed it or pass it on" {
  keeps_it = each(true, false)
  play(() => {
    (fair, olga) = long_odds()
    _ = olga.send(fair.passing("Bike"))
    expect fair.val.send(fair.collecting("Bike")) fails e
      and e.kind is :forbidden
      and e.message.contains("your own prize")
      and e.message.contains("another volunteer")
    expect fair.row("Bike").holder?.name == "val" and fair.row("Bike").handover is none

    if keeps_it {
      olga.send(fair.collecting("Bike"))
      expect fair.row("Bike").holder?.name == "val"
        and fair.row("Bike").handover?.volunteer == "olga"
    } else {
      _ = fair.val.send(fair.passing("Bike"))
      expect fair.row("Bike").holder is none
    }
  })
}

test "a playing volunteer can't void a guest's entries until they've voided their own" {
  play(() => {
    (fair, (olga, _)) = (Fair(), invited("olga", :organizer))
    _ = fair.guest("ann", 5)
    give(fair, olga, "val", 1)
    expect fair.val.send(Server.entries.void(fair.id, 1)) fails e
      and e.kind is :forbidden
      and e.message.contains("You have entries")
      and e.message.contains("volunteer with no entries")
    expect olga.send(Server.entries.list(fair.id)).all(batch => batch.voided_by is none)

    for first in [6, 1] { fair.val.send(Server.entries.void(fair.id, first)) }
    expect olga.send(Server.entries.list(fair.id)).all(batch => batch.voided_by == "val")
  })
}
