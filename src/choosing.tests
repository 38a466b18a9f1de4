import tasks
import server/scenarios { kill, start, wait }
import ./entries
import ./fair { Fair }
import ./main { play }
import ./prizes

with scenarios

test "nobody can move someone else's entry, or one that was never given" {
  play(() => {
    fair = Fair()
    (ann, bo) = (fair.guest("ann", 2), fair.guest("bo", 2))
    expect bo.send(fair.drop([3, 2], "Bike")) fails e
      and e.message == "Entry #2 isn't one of yours."
    expect bo.send(fair.drop([5], "Bike")) fails e and e.kind is :forbidden
    expect fair.val.send(fair.drop([1], "Bike")) fails e and e.kind is :forbidden
    for guest in [ann, bo] {
      expect guest.send(Server.choosing.hand(fair.id)).picks == Picks {}
    }
  })
}

test "an entry that's dropped in three baskets at once lands in one, and survives a restart" {
  play(() => {
    fair = Fair()
    (ann, names) = (fair.guest("ann", 1), ["Bike", "Books", "Cake"])
    drops = names.map(name => fair.drop([1], name))
    statuses = simulate(only: [], () => tasks.map_index(3, i => ann.post_call(drops[i]).status()))
    expect statuses.count(status => status == 200) == 1

    kill()
    start([])
    chosen = fair.prize(names[statuses.find(200) else never])
    expect ann.send(Server.choosing.hand(fair.id)).picks.placed.values() == [chosen.id]
  })
}

test "nothing moves once the baskets are locked" {
  play(() => {
    fair = Fair(locks_at: Clock.now() + 1h)
    ann = fair.guest("ann", 2)
    ann.send(fair.drop([1], "Bike"))
    wait(1h)
    bike = fair.prize("Bike").id
    for call in [
      fair.drop([2], "Bike"),
      Server.choosing.move(fair.id, [1], bike, none),
      Server.choosing.rank(fair.id, bike, none),
    ] {
      expect ann.send(call) fails e and e.message.contains("locked")
    }
  })
}

test "a removed prize's entries can be used again, and voided ones can't" {
  play(() => {
    fair = Fair()
    ann = fair.guest("ann", 2)
    into_bike = fair.drop([1, 2], "Bike")
    ann.send(into_bike)
    fair.val.send(Server.prizes.remove(fair.id, calls.Seen.of(fair.prize("Bike"))))
    expect ann.send(into_bike) fails e and e.message == "That prize has been removed."
    ann.send(fair.drop([1], "Cake"))

    fair.val.send(Server.entries.void(fair.id, 1))
    expect ann.send(Server.choosing.hand(fair.id)).picks.placed.size == 0
    expect ann.send(fair.drop([2], "Cake")) fails e and e.kind is :forbidden
  })
}
