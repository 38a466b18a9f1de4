import random
import tasks
import test_tabs { BrowserTab, css }
import server/scenarios { TestClient, kill, start, wait }
import ./entries
import ./fair { Fair }
import ./in_view { is_above, is_between_bars, is_in_window }
import ./main { play }
import ./people
import ./visits

with scenarios

test "nobody can move someone else's entry, or one that was never given" {
  play(() => {
    fair = Fair()
    (ann, bo) = (fair.guest("ann", 2), fair.guest("bo", 2))
    expect bo.send(fair.drop([3, 2], "Bike")) fails e
      and e.message == "Entry #2 isn't one of yours."
    expect bo.send(fair.drop([5], "Bike")) fails e and e.kind is :forbidden
    expect fair.val.send(fair.drop([1], "Bike")) fails e and e.kind is :forbidden
    for guest in [ann, bo] {
      expect guest.send(Server.choosing.hand(fair.id)).picks == Picks {}
    }
  })
}

test "an entry that's dropped in three baskets at once lands in one, and survives a restart" {
  play(() => {
    fair = Fair()
    (ann, names) = (fair.guest("ann", 1), ["Bike", "Books", "Cake"])
    drops = names.map(name => fair.drop([1], name))
    statuses = simulate(only: [], () => tasks.map_index(3, i => ann.post_call(drops[i]).status()))
    expect statuses.count(status => status == 200) == 1

    kill()
    start([])
    chosen = fair.prize(names[statuses.find(200) else never])
    expect ann.send(Server.choosing.hand(fair.id)).picks.placed.values() == [chosen.id]
  })
}

test "nothing moves once the baskets are locked" {
  play(() => {
    fair = Fair(locks_at: Clock.now() + 1h)
    ann = fair.guest("ann", 2)
    ann.send(fair.drop([1], "Bike"))
    wait(1h)
    bike = fair.prize("Bike").id
    for call in [
      fair.drop([2], "Bike"),
      Server.choosing.move(fair.id, [1], bike, none),
      Server.choosing.rank(fair.id, bike, none),
    ] {
      expect ann.send(call) fails e and e.message.contains("locked")
    }
  })
}

test "locked baskets open again if a volunteer moves the lock time" {
  play(() => {
    fair = Fair(locks_at: Clock.now() + 1h)
    ann = fair.guest("ann", 1)
    wait(1h)
    _ = fair.val.send(fair.saving(it => { it.locks_at = Clock.now() + 1h }))
    expect ann.send(fair.drop([1], "Bike")) succeeds
  })
}

test "a removed prize's entries can be used again, and voided ones can't" {
  play(() => {
    fair = Fair()
    ann = fair.guest("ann", 2)
    into_bike = fair.drop([1, 2], "Bike")
    ann.send(into_bike)
    fair.remove("Bike")
    expect ann.send(into_bike) fails e and e.message == "That prize has been removed."
    ann.send(fair.drop([1], "Cake"))

    fair.val.send(Server.entries.void(fair.id, 1))
    expect ann.send(Server.choosing.hand(fair.id)).picks.placed.size == 0
    expect ann.send(fair.drop([2], "Cake")) fails e and e.kind is :forbidden
  })
}

test "a prize that's dragged above one that has just been removed doesn't fall to the bottom" {
  play(() => {
    fair = Fair()
    (ann, names) = (fair.guest("ann", 3), ["Bike", "Books", "Cake"])
    for i, name in names { ann.send(fair.drop([i + 1], name)) }
    [bike, books, cake] = names.map(name => fair.prize(name)) else never
    fair.remove("Bike")

    reply = ann.post_call(Server.choosing.rank(fair.id, books.id, each(bike.id, books.id)))
    expect ann.send(Server.choosing.hand(fair.id)).picks.ranking == [books.id, cake.id]
    expect reply.status() == 400 and reply.contains("Your favorites have changed")
  })
}

// ## Through the page

test "a guest spreads their entries, and sees each one in just one place" with test_tabs {
  play(() => {
    fair = Fair()
    (_, tab) = (fair.guest("bo", 2), fair.guest("ann", 5).open_tab("/"))
    tab.click("Spring Fair")
    for name in ["Cake", "Bike", "Cake"] { tab.click("Drop an entry in {name}") }
    expect tab.texts(css(".stepper output")) == ["1", "0", "2"]
    expect tab.texts(css(".prize .ticket")) == ["#4", "#3", "#5"]
    expect tab.texts(css(".wallet .ticket")) == ["#6", "#7"]
    expect tab.has_text(css(".wallet"), "2 of 5 still unused")
    expect tab.texts(css(".favorite .name")) == ["Cake", "Bike"]

    tab.click("Take an entry out of Bike")
    tab.click("Add all 3 to Books")
    tab.reload()
    expect tab.texts(css(".stepper output")) == ["0", "3", "2"]
    expect tab.texts(css(".favorite .name")) == ["Cake", "Books"]
    expect tab.is_disabled("Drop an entry in Bike")
  })
}

test "a basket that's emptied and filled again keeps its place among the favorites" with test_tabs {
  play(() => {
    fair = Fair()
    tab = fair.guest("ann", 3).open_tab("/drawings/{fair.id}")
    for name in ["Bike", "Books", "Cake"] { tab.click("Drop an entry in {name}") }
    tab.click("Take an entry out of Bike")
    expect tab.texts(css(".favorite .name")) == ["Books", "Cake"]
    tab.reload()
    tab.click("Drop an entry in Bike")
    expect tab.texts(css(".favorite .name")) == ["Bike", "Books", "Cake"]
  })
}

test "a run of 21 entries shares a ticket, and 20 have one each" with test_tabs {
  play(() => {
    fair = Fair()
    tab = fair.guest("ann", 21).open_tab("/drawings/{fair.id}")
    expect tab.texts(css(".wallet .ticket")) == ["#1–21"]
    tab.click("Drop an entry in Bike")
    expect tab.texts(css(".prize .ticket")) == ["#1"]
    expect tab.texts(css(".wallet .ticket")) == List.filled_by(20, i => "#{i + 2}")
  })
}

test "quick taps on a slow network all count, and one that can't be saved goes back"
    with test_tabs {
  play(() => {
    fair = Fair()
    ann = fair.guest("ann", 5)
    tab = ann.open_tab("/drawings/{fair.id}")
    tab.set_network(:late_request(2s))
    for _ in 0..3 { tab.click("Drop an entry in Bike") }
    expect tab.texts(css(".stepper output")) == ["3", "0", "0"]
    wait(20s)
    expect ann.send(Server.choosing.hand(fair.id)).picks.placed.keys() == [1, 2, 3]

    tab.set_network(:offline)
    tab.click("Drop an entry in Cake")
    wait(1m)
    expect tab.texts(css(".stepper output")) == ["3", "0", "0"]
    expect tab.has_text(css("body"), "The server can't be reached")
  })
}

test "a guest reorders their favorites, which stay as they are after the lock" with test_tabs {
  play(() => {
    fair = Fair(locks_at: Clock.now() + 3m)
    tab = fair.guest("ann", 3).open_tab("/drawings/{fair.id}")
    for name in ["Bike", "Books", "Cake"] { tab.click("Drop an entry in {name}") }
    tab.press_in(css(".ranking li:last-of-type button"), "space")
    for key in ["arrowup", "arrowup", "space"] { tab.press(key) }
    expect tab.texts(css(".favorite .name")) == ["Cake", "Bike", "Books"]

    wait(3m)
    expect tab.has_text(css(".alert"), "The baskets are locked") and tab.count(css(".stepper")) == 0
    tab.reload()
    expect tab.texts(css(".favorite .name")) == ["Cake", "Bike", "Books"]
    expect tab.texts(css(".favorite b")) == ["1", "2", "3"]
  })
}

test "a guest is told when a prize is removed or their entries are voided" with test_tabs {
  play(() => {
    fair = Fair()
    ann = fair.guest("ann", 3)
    ann.send(fair.drop([1, 2], "Bike"))
    tab = ann.open_tab("/drawings/{fair.id}")
    fair.remove("Bike")
    wait(5s)
    expect tab.texts(css(".alert")) == ["A prize was removed, so you have 2 entries back."]
    expect tab.texts(css(".wallet .ticket")) == ["#1", "#2", "#3"]
    fair.val.send(Server.entries.void(fair.id, 1))
    wait(5s)
    expect tab.texts(css(".alert")) == ["A volunteer voided 3 of your entries."]
  })
}

// ## Entries that come back

fn back(count: Int) -> List<Text> { ["A prize was removed, so you have {count} entries back."] }

test "a guest is told of entries that came back until she has placed them" with test_tabs {
  play(() => {
    fair = Fair()
    ann = fair.guest("ann", 9)
    ann.send(fair.drop([1, 2, 3, 4, 5], "Cake"))
    tab = ann.open_tab("/drawings/{fair.id}")
    tab.set_network(:offline)
    tab.click("Drop an entry in Bike")
    fair.remove("Cake")
    tab.set_network(:ok)
    wait(10s)
    expect tab.texts(css(".prize .ticket")) == ["#6"] and tab.count(css(".wallet .ticket")) == 8
    expect tab.texts(css(".alert")) == back(5)

    tab.reload()
    expect tab.texts(css(".alert")) == back(5)
    kill()
    start([])
    tab.reload()
    expect tab.texts(css(".alert")) == back(5)

    tab.click("Drop an entry in Books")
    expect tab.texts(css(".prize .ticket")) == ["#6", "#1"] and tab.texts(css(".alert")) == back(4)
    tab.click("Take an entry out of Books")
    expect tab.texts(css(".prize .ticket")) == ["#6"] and tab.texts(css(".alert")) == back(4)

    fair.val.send(fair.closing())
    wait(5s)
    expect tab.texts(css(".alert"))
      == ["A prize was removed, which left 4 entries of yours out of the draw."]
  })
}

test "the notice follows two removals, a voiding, the lock and a reopening" with test_tabs {
  play(() => {
    fair = Fair(locks_at: Clock.now() + 2m)
    ann = fair.guest("ann", 3)
    fair.give("ann", 2)
    ann.send(fair.drop([1, 2], "Cake"))
    ann.send(fair.drop([4], "Books"))
    tab = ann.open_tab("/drawings/{fair.id}")
    for (name, count) in [("Cake", 2), ("Books", 3)] {
      fair.remove(name)
      wait(5s)
      expect tab.texts(css(".alert")) == back(count)
    }

    voided = "A volunteer voided 3 of your entries."
    one_back = "A prize was removed, so you have 1 entry back."
    fair.val.send(Server.entries.void(fair.id, 1))
    wait(5s)
    expect tab.texts(css(".alert")) == [voided, one_back]

    wait(2m)
    expect tab.texts(css(".alert")) == [
      "The baskets are locked. Your results will appear here after the draw.",
      "A prize was removed, which left 1 entry of yours out of the draw.",
      voided,
    ]

    _ = fair.val.send(fair.saving(it => { it.locks_at = none }))
    wait(5s)
    expect tab.texts(css(".alert")) == [voided, one_back]
  })
}

// Where the plain model below has an entry.
type Spot = unused | came_back | voided | basket(Text)

test "whatever happens, each guest is told of just their own entries that came back" {
  seed = each(0..4)
  play(() => {
    var rng = random.new(u64(seed)), names: List<Text> = ["Bike", "Books", "Cake"]
    var spots = List.filled(12, Spot.unused)  // Ann has #1 to #6, and Bo has #7 to #12.
    fair = Fair()
    guests = ["ann", "bo"].map(name => {
      (guest, id) = people.invited(name)
      for _ in 0..3 { _ = fair.val.send(fair.giving(id, 2)) }
      guest
    })

    for step in 0..60 {
      (i, k) = (rng.below(12), rng.below(3))
      (guest, prize_id) = (guests[i / 6], fair.prize(names[k]).id)
      from: Text? = if spots[i] is :basket(id) { id } else { none }
      match rng.below(20) {
        _ if spots[i] is :voided => continue
        0 => {
          fair.val.send(Server.entries.void(fair.id, i / 2 * 2 + 1))
          spots[i / 2 * 2..i / 2 * 2 + 2].fill(:voided)
        }
        1..=4 => {
          fair.remove(names[k])
          names[k] = "Prize {step}"
          fair.add(names[k])
          for edit spot in spots {
            if spot == :basket(prize_id) { spot = :came_back }
          }
        }
        5..=7 => guest.send(Server.choosing.rank(fair.id, from else continue, none))
        8..=11 => {
          guest.send(Server.choosing.move(fair.id, [i + 1], from, none))
          if from is not none { spots[i] = :unused }
        }
        else => {
          guest.send(Server.choosing.move(fair.id, [i + 1], from, prize_id))
          spots[i] = :basket(prize_id)
        }
      }

      expect guests.map(it => it.send(Server.choosing.hand(fair.id)).picks.returned.size)
        == [spots[..6].count(it => it is :came_back), spots[6..].count(it => it is :came_back)]
    }
  })
}

// Each has different bars around their screen.
type Player = account | slip | volunteer

// Gives someone the next `count` entries, and opens their baskets.
fn open_as(fair: Fair, player: Player, count: Int) -> (TestClient, BrowserTab) {
  if player is :slip {
    (made, tab) = (fair.slip("Gran", count), test_tabs.open_tab("/", browser: "phone"))
    visits.use_slip(tab, made, is_own_phone: true)
    return (visits.holder_of(made), tab)
  }

  (guest, id) = people.invited("ann", if player is :volunteer { :volunteer } else { :guest })
  _ = fair.val.send(fair.giving(id, count))
  tab = guest.open_tab("/drawings/{fair.id}")
  (guest, tab)
}

test "the notice is in view from the top of the page to its end, in any window" with test_tabs {
  set_time_limit(2m)
  play(() => {
    fair = Fair.with_many_prizes()
    _ = fair.val.send(fair.saving(it => {
      it.name = "WONDERFUL ".repeat(8)
      it.note = "Welcome. ".repeat(44)
    }))

    (guest, tab) = open_as(fair, each(Player.all), 9)
    guest.send(fair.drop([1, 2], "Cake"))
    fair.remove("Cake")
    tab.reload()
    for (width, height) in [(360, 640), (800, 360), (820, 1180), (1280, 800)] {
      tab.resize(width, height)
      for distance in [-9000.0, 300.0, 600.0, 9000.0] {
        tab.scroll_by(css(".shell > header"), 0.0, distance)
        expect is_between_bars(tab, css(".alert"), width, height)
      }
    }
  })
}

test "a guest who has scrolled down a phone sees that a prize was removed, and nobody else does"
    with test_tabs {
  play(() => {
    fair = Fair.with_many_prizes()
    (ann, bo) = (fair.guest("ann", 9), fair.guest("bo", 2))
    ann.send(fair.drop([1, 2, 3, 4, 5], "Cake"))
    bo.send(fair.drop([10], "Prize 2"))
    (tab, bos) = (ann.open_tab("/drawings/{fair.id}"), bo.open_tab("/drawings/{fair.id}"))
    tab.resize(390, 800)
    tab.hover("Drop an entry in Prize 16")
    fair.remove("Cake")
    wait(3s)
    expect tab.texts(css(".alert")) == back(5) and is_between_bars(tab, css(".alert"), 390, 800)
    expect bos.count(css(".prize")) == 15 and bos.count(css(".alert")) == 0

    tab.click("Add all 9 to Prize 16")
    expect tab.count(css(".alert")) == 0
  })
}

// ## The tally

test "the tally isn't hidden behind a phone's header" with test_tabs {
  play(() => {
    (_, tab) = open_as(Fair.with_many_prizes(), :account, 9)
    tab.resize(390, 800)
    tab.scroll_by(css("main"), 0.0, 1500.0)
    expect tab.texts(css(".tally > *")) == ["9 unused", "Your favorites"]
    expect is_between_bars(tab, css(".tally"), 390, 800)
  })
}

test "on any phone or upright tablet, the tally stays in view, and leads to an uncovered ranking"
    with test_tabs {
  set_time_limit(2m)
  (player, has_notice) = (each(Player.all), each(false, true))
  play(() => {
    fair = Fair.with_many_prizes()
    (guest, tab) = open_as(fair, player, 9 + 15)

    // The ranking is long, so that the link can bring it all the way up to the bars.
    for n in 2..=16 { guest.send(fair.drop([8 + n], "Prize {n}")) }
    if has_notice {
      guest.send(fair.drop([1, 2, 3, 4, 5], "Cake"))
      fair.remove("Cake")
    }

    tab.reload()
    expect tab.texts(css(".alert")) == if has_notice { back(5) } else { [] }
    for (width, height) in [(360, 640), (390, 800), (768, 1024), (820, 1180)] {
      tab.resize(width, height)
      for distance in [-9000.0, 9000.0, -1500.0] {
        tab.scroll_by(css(".shell > header"), 0.0, distance)
        expect tab.texts(css(".tally > *")) == ["9 unused", "Your favorites"]
        expect is_between_bars(tab, css(".tally"), width, height)
        if has_notice {
          expect is_between_bars(tab, css(".alert"), width, height)
          expect is_above(tab, css(".alert"), css(".tally"))
        }

        if player is :slip { expect is_in_window(tab.bounding_box("Done"), width, height) }
      }

      tab.click(css(".tally a"))
      expect is_between_bars(tab, css(".ranking h2"), width, height)
      expect is_above(tab, css(".tally"), css(".ranking h2"))
    }
  })
}
