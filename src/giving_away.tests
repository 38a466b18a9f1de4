// Giving away the prizes that are left unclaimed.
import calls { ExportCall }
import tasks
import test_tabs { css }
import server/scenarios { TestClient, kill, start, wait }
import ../share/refusals
import ./account { signed_in }
import ./drawings { Settings }
import ./entries
import ./fair { Fair }
import ./main { play }
import ./people { id_of, invited }
import ./pickup
import ./results
import ./slips
import ./visits { holder_of }

with scenarios

// Olga is an organizer, and like Val she has no entries.
data Evening { fair: Fair, olga: TestClient, grans_phone: TestClient }

// Ann has #1 and #2, Bo #3 and #4, Gran's slip #5 and #6, Pat #7, Ed #9 and Fay #10. Pat is a
// volunteer, Cy's #8 is voided and Di has none. Only #1 is in the bike, and only #3 in the books.
fn Evening.new(win_limit: Int = 1) -> Evening {
  (fair, (olga, _)) = (Fair(win_limit: win_limit), invited("olga", :organizer))
  for name in ["Kite", "Mug"] { fair.add(name) }

  fair.guest("ann", 2).send(fair.drop([1], "Bike"))
  fair.guest("bo", 2).send(fair.drop([3], "Books"))
  grans_phone = holder_of(fair.slip("Gran", 2))
  _ = fair.val.send(fair.giving(invited("pat", :volunteer).1, 1))
  for name in ["cy", "ed", "fay"] { _ = fair.guest(name, 1) }
  fair.val.send(Server.entries.void(fair.id, 8))
  _ = invited("di")
  Evening { fair, olga, grans_phone }
}

fn Evening.drawn(win_limit: Int = 1) -> Evening {
  evening = Evening(win_limit: win_limit)
  evening.fair.val.send(evening.fair.closing())
  evening
}

// A line for each prize, with who has it.
fn summary(fair: Fair) -> List<Text> {
  fair.val.send(Server.pickup.desk(fair.id)).map(row => {
    name = row.holder?.name else row.handover?.given_to else "nobody"
    "{row.prize.name}: {name}{row.handover.map(it => ", from {it.volunteer}") else ""}"
  })
}

// Returns why the call was refused, and checks that it changed nothing.
fn desk_refusal(fair: Fair, caller: TestClient, call: ExportCall<()>) -> Text {
  earlier = fair.val.send(Server.pickup.desk(fair.id))
  caller.send(call) catch e {
    expect fair.val.send(Server.pickup.desk(fair.id)) == earlier
    return e.message
  }

  panic("it was accepted")
}

const gran = "Gran (slip 5)"
const has_gone = "That prize has gone. It has already been collected."
const at_limit = "That guest already has as many prizes as the win limit allows."

test "nothing is given away before the draw, or while it's waiting for its winner" {
  play(() => {
    fair = Evening().fair
    expect desk_refusal(fair, fair.val, fair.giving_away("Cake", gran))
      == "The winners haven't been drawn yet."
    fair.val.send(fair.closing())
    expect desk_refusal(fair, fair.val, fair.giving_away("Bike", gran))
      == "That prize is waiting for its winner, so it can't be given away."
  })
}

test "the guest needs an unvoided entry in that drawing, and the volunteer mustn't have one" {
  play(() => {
    fair = Evening.drawn().fair
    fall = Fair.run_by(fair.val, Settings { name: "Fall" })
    pop_id = fall.slip_id(fall.slip("Pop", 1))
    for guest_id in [id_of(fair.val, "cy"), id_of(fair.val, "di"), pop_id, id_of(fair.val, "val")] {
      call = Server.pickup.give_away(fair.id, fair.prize("Kite").id, guest_id)
      expect desk_refusal(fair, fair.val, call)
        == "That guest has no entries in this drawing, or they've all been voided."
    }

    for name in ["ed", "pat"] {
      expect desk_refusal(fair, signed_in("pat"), fair.giving_away("Kite", name))
        == refusals.cannot_give_away
    }

    expect signed_in("ann").send(fair.giving_away("Kite", "ed")) fails e and e.kind is :forbidden
    expect summary(fair)[3] == "Kite: nobody"

    fair.val.send(fair.giving_away("Kite", "pat"))
    expect summary(fair)[3] == "Kite: pat, from val"
  })
}

test "a guest who was passed can be given the prize, and its history stays" {
  play(() => {
    Evening { fair, olga, .. } = Evening.drawn()
    _ = fair.val.send(fair.passing("Books"))
    passed = fair.row("Books")
    olga.send(fair.giving_away("Books", "bo"))
    books = fair.row("Books")
    expect summary(fair)[1] == "Books: bo, from olga"
    expect pickup.DeskRow { ..books, handover: none } == passed
    expect books.skipped.map(it => (it.guest.name[..], it.guest.entry, it.passed_by == "val"))
      == [("bo", 3, true)]
  })
}

test "of two volunteers who give a prize away at the same moment, one is told that it has gone" {
  play(() => {
    Evening { fair, olga, .. } = Evening.drawn()
    (volunteers, racing) =
      ([olga, copy fair.val], ["ed", "fay"].map(name => fair.giving_away("Kite", name)))
    guests = ["ed", "fay"].map(name => signed_in(name))
    simulate(only: [], () => {
      replies = tasks.map_index(2, i => volunteers[i].post_call(racing[i]))
      expect replies.map(it => it.status()).sorted() == [200, 400]
      is_eds = replies[0].status() == 200
      expect replies[if is_eds { 1 } else { 0 }].contains(has_gone)
      expect summary(fair)[3] == if is_eds { "Kite: ed, from olga" } else { "Kite: fay, from val" }
      kites = guests.map(guest => guest.send(Server.results.list(fair.id))[3].standing)
      expect kites.map(it => it.luck is :given) == [is_eds, not is_eds]
    })
  })
}

test "a prize that's given away stays so, and nothing that's collected is given away" {
  play(() => {
    Evening { fair, olga, .. } = Evening.drawn()
    fair.val.send(fair.giving_away("Cake", gran))
    _ = fair.val.send(fair.passing("Books"))
    olga.send(fair.giving_away("Books", "bo"))
    olga.send(fair.giving_away("Kite", "ed"))
    fair.val.send(fair.collecting("Bike"))
    for name in ["Cake", "Bike"] {
      expect desk_refusal(fair, olga, fair.giving_away(name, "fay")) == has_gone
    }

    (cake_id, collected) = (fair.prize("Cake").id, "That prize has already been collected.")
    expect olga.send(Server.pickup.pass(fair.id, cake_id, 5)) fails e and e.message == collected
    expect desk_refusal(fair, olga, Server.pickup.collect(fair.id, cake_id, 5)) == collected

    earlier = olga.send(Server.pickup.desk(fair.id))
    kill()
    start([])
    expect olga.send(Server.pickup.desk(fair.id)) == earlier
    expect summary(fair) == [
      "Bike: ann, from val",
      "Books: bo, from olga",
      "Cake: Gran (slip 5), from val",
      "Kite: ed, from olga",
      "Mug: nobody",
    ]
  })
}

test "a prize is given away just once, even if the server crashes or its disk fails" {
  play(() => {
    fair = Fair()
    _ = fair.guest("ann", 1)
    fair.val.send(fair.closing())
    (same_call, giving_away) =
      (fair.val.with_header("idempotency-key", "give-away"), fair.giving_away("Cake", "ann"))
    _ = simulate(() => same_call.post_call(giving_away))
    same_call.send(giving_away)
    expect summary(fair) == ["Bike: nobody", "Books: nobody", "Cake: ann, from val"]
  })
}

// ## The win limit

test "nobody is given a prize beyond the win limit, whether theirs are waiting, collected or given" {
  play(() => {
    fair = Evening.drawn(win_limit: 2).fair
    fair.val.send(fair.giving_away("Cake", "ann"))
    expect desk_refusal(fair, fair.val, fair.giving_away("Kite", "ann")) == at_limit
    fair.val.send(fair.collecting("Bike"))
    expect desk_refusal(fair, fair.val, fair.giving_away("Kite", "ann")) == at_limit
  })
}

test "a guest with room for one prize gets just one, when two are given at the same moment" {
  play(() => {
    Evening { fair, olga, .. } = Evening.drawn()
    (volunteers, racing) =
      ([olga, copy fair.val], ["Kite", "Mug"].map(name => fair.giving_away(name, "ed")))
    simulate(only: [], () => {
      replies = tasks.map_index(2, i => volunteers[i].post_call(racing[i]))
      expect replies.count(it => it.contains(at_limit)) == 1
      expect summary(fair).count(line => line.contains(": ed")) == 1
    })
  })
}

test "an alternate who is given a prize that fills their limit is told so, and is then skipped" {
  play(() => {
    fair = Fair()
    for i, name in ["ann", "bo"] { fair.guest(name, 1).send(fair.drop([i + 1], "Bike")) }
    fair.val.send(fair.closing())
    next = copy fair.row("Bike").alternates[0].name
    fair.val.send(fair.giving_away("Cake", next))
    expect signed_in(next).send(Server.results.list(fair.id)).map(it => it.standing.luck)
      == [:no_room, :not_entered, :given]

    _ = fair.val.send(fair.passing("Bike"))
    expect summary(fair) == ["Bike: nobody", "Books: nobody", "Cake: {next}, from val"]
  })
}

// ## What guests see

test "its guest sees “Given to you”, and other guests and the big screen see “Given away”"
    with test_tabs {
  play(() => {
    Evening { fair, grans_phone, .. } = Evening.drawn()
    (grans, anns) = (
      grans_phone.open_tab("/drawings/{fair.id}"),
      signed_in("ann").open_tab("/drawings/{fair.id}"),
    )
    board = fair.val.open_tab("/board/{fair.id}")
    fair.val.send(fair.giving_away("Cake", gran))
    wait(5s)
    expect grans.texts(css(".win :is(h3, small, .ticket)")) == ["Cake", "Given to you"]
    expect grans.texts(css(".prize .badge")) == ["Given to you"]
    expect not grans.is_visible("Given away")
    for tab in [anns, board] {
      expect tab.texts(css(".winning small"))[2..] == ["Given away", "No winner", "No winner"]
      expect tab.texts(css(".prize .ticket")) == ["#1", "#3"]
      expect not tab.screen().contains("Gran") and not tab.is_visible("Given to you")
    }
  })
}

test "a guest who is given the prize that they missed no longer sees it as passed on from them"
    with test_tabs {
  play(() => {
    Evening { fair, olga, .. } = Evening.drawn()
    _ = fair.val.send(fair.passing("Books"))
    tab = signed_in("bo").open_tab("/drawings/{fair.id}")
    expect tab.texts(css(".prize .badge")) == ["Passed on from you"]
    olga.send(fair.giving_away("Books", "bo"))
    wait(5s)
    expect tab.texts(css(".prize .badge")) == ["Given to you"]
    expect tab.texts(css(".win :is(h3, small, .ticket)")) == ["Books", "Given to you"]

    // The big screen says nothing about whoever is signed in.
    tab.visit("/board/{fair.id}")
    expect tab.is_visible("Given away") and not tab.is_visible("Given to you")
  })
}

// ## The desk

test "a volunteer finds a slip by its number, gives it a prize, and finds that by the slip's name"
    with test_tabs {
  play(() => {
    tab = Evening.drawn().fair.open("draw")
    expect tab.texts(css(".desk-card button")) == ["Pass on", "Hand over", "Pass on", "Hand over"]
    tab.click("Unclaimed (3)")
    expect tab.texts(css(".desk-card :is(h3, button)"))
      == ["Cake", "Give away", "Kite", "Give away", "Mug", "Give away"]

    tab.click("Give away Cake")
    tab.type("Guest", "5")
    expect tab.texts(css("[role=option]")) == [gran]
    tab.click(css("[role=option]"))
    tab.click("Give it away")
    expect tab.count(css("dialog")) == 0
    expect tab.texts(css("[role=tab]")) == ["Waiting (2)", "Collected (1)", "Unclaimed (2)"]

    tab.type("Find a winner", "Gran")
    expect tab.texts(css("[role=tab]")) == ["Waiting (0)", "Collected (1)", "Unclaimed (0)"]
    tab.click("Collected (1)")
    expect tab.texts(css(".desk-card :is(h3, strong, .success, .ticket, button)"))
      == ["Cake", gran, "Given away by val, Mar 1, 9:00 AM"]
  })
}

test "the desk offers each guest with an unvoided entry once, and a number finds only that slip"
    with test_tabs {
  play(() => {
    fair = Evening().fair
    fair.give("ann", 4)
    _ = fair.val.send(Server.slips.replace(fair.id, fair.slip_id(fair.slip("Gran", 10))))
    fair.val.send(fair.closing())
    expect fair.val.send(Server.pickup.recipients(fair.id)).map(it => it.label) == [
      "ann (ann@example.com)",
      "bo (bo@example.com)",
      gran,
      "pat (pat@example.com)",
      "ed (ed@example.com)",
      "fay (fay@example.com)",
      "Gran (slip 25)",
    ]

    tab = fair.open("draw")
    tab.click("Unclaimed (3)")
    tab.click("Give away Kite")
    tab.type("Guest", "gran")
    expect tab.texts(css("[role=option]")) == [gran, "Gran (slip 25)"]
    tab.type("Guest", "5")
    expect tab.texts(css("[role=option]")) == [gran]
    tab.type("Guest", "cy")
    expect tab.has_text(css("dialog"), "Nobody with an entry in this drawing")
    tab.click("Cancel")
    expect tab.count(css("dialog")) == 0 and summary(fair)[3] == "Kite: nobody"
  })
}

test "a number offers just that slip for a prize, though it offers any that has it for replacing"
    with test_tabs {
  play(() => {
    (fair, nan) = (Fair(), "Nan (slip 15)")
    _ = (fair.guest("ann", 4), fair.slip("Gran", 10), fair.slip("Nan", 1))
    table = fair.open("entries")
    table.type("Slip to replace", "5")
    expect table.texts(css("[role=option]")) == [gran, nan]

    fair.val.send(fair.closing())
    tab = fair.open("draw")
    tab.click("Unclaimed (3)")
    tab.click("Give away Bike")
    for (search, offered) in [
      ("5", gran),
      ("#5", gran),
      ("#15", nan),
      ("1", ""),
      ("#6", ""),
      ("ann@", "ann (ann@example.com)"),
    ] {
      tab.type("Guest", search)
      expect tab.texts(css("[role=option]")).join(", ") == offered
    }
  })
}

test "a playing volunteer sees why in place of the button" with test_tabs {
  play(() => {
    fair = Evening.drawn().fair
    tab = signed_in("pat").open_tab("/drawings/{fair.id}/draw")
    tab.click("Unclaimed (3)")
    expect tab.texts(css(".desk-card :is(.refusal, button)"))
      == List.filled(3, Text(refusals.cannot_give_away))
  })
}

test "a refusal is shown in the dialog, even once the prize has left the list behind it"
    with test_tabs {
  play(() => {
    Evening { fair, olga, .. } = Evening.drawn()
    tab = fair.open("draw")
    tab.click("Unclaimed (3)")
    tab.click("Give away Kite")
    tab.type("Guest", "ann (ann@example.com)")
    tab.click("Give it away")
    expect tab.has_text(css("dialog"), at_limit)

    tab.type("Guest", "fay (fay@example.com)")
    olga.send(fair.giving_away("Kite", "ed"))
    wait(5s)
    tab.click("Give it away")
    expect tab.has_text(css("dialog"), has_gone) and summary(fair)[3] == "Kite: ed, from olga"
  })
}
