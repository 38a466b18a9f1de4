import tasks
import test_tabs { css }
import server/scenarios { kill, start, wait }
import ./account { joined, signed_in }
import ./fair { Fair }
import ./main { play }
import ./choosing
import ./entries
import ./visits

with scenarios

// Five guests want the bike and nothing else, so it's up to the shuffle.
fn contested_bike() -> Fair {
  fair = Fair()
  for i, name in ["ann", "bo", "cy", "di", "ed"] {
    fair.guest(name, 2).send(fair.drop([2 * i + 1, 2 * i + 2], "Bike"))
  }

  fair.val.send(fair.closing())
  fair
}

test "a prize goes down the same list, through restarts, and offers each guest one turn" {
  play(() => {
    fair = contested_bike()
    for left in reverse 0..5 {
      earlier = fair.row("Bike")
      expect earlier.alternates.size == min(left, 3)
      _ = fair.val.send(fair.passing("Bike"))
      kill()
      start([])
      later = fair.row("Bike")
      expect later.holder == earlier.alternates.first()
      expect later.alternates.first() == earlier.alternates.get(1)
    }

    expect fair.row("Bike").skipped.map(it => it.guest.name).sorted()
      == ["ann", "bo", "cy", "di", "ed"]
  })
}

test "when volunteers pass and collect a prize at the same moment, just one of them does" {
  play(() => {
    (fair, admin) = (contested_bike(), signed_in("admin"))
    (passing, collecting) = (fair.passing("Bike"), fair.collecting("Bike"))
    statuses = simulate(only: [], () => tasks.map_index(3, i => match i {
      0 => fair.val.post_call(passing).status()
      1 => admin.post_call(passing).status()
      else => admin.post_call(collecting).status()
    }))

    expect statuses.sorted() == [200, 400, 400]
    bike = fair.row("Bike")
    expect (bike.handover is not none) == (statuses[2] == 200)
    expect bike.skipped.size == (if statuses[2] == 200 { 0 } else { 1 })
  })
}

test "a pass moves a prize one place, even if the server crashes or its disk fails" {
  play(() => {
    fair = contested_bike()
    (same_call, passing) = (fair.val.with_header("idempotency-key", "a-pass"), fair.passing("Bike"))
    _ = simulate(() => same_call.post_call(passing))
    _ = same_call.send(passing)
    expect fair.row("Bike").skipped.size == 1
  })
}

test "a guest can't use the desk, and a collected prize can't be passed" {
  play(() => {
    fair = contested_bike()
    (ann, passing, collecting) = (signed_in("ann"), fair.passing("Bike"), fair.collecting("Bike"))
    expect ann.send(Server.pickup.desk(fair.id)) fails e and e.kind is :forbidden
    expect ann.send(passing) fails e and e.kind is :forbidden
    expect ann.send(collecting) fails e and e.kind is :forbidden

    fair.val.send(collecting)
    expect fair.val.send(passing) fails e and e.message == "That prize has already been collected."
    expect fair.val.send(collecting) fails e
      and e.message == "That prize has already been collected."
  })
}

test "an entry that races the closing is in the draw just if it was accepted" {
  play(() => {
    fair = Fair()
    (people, racing) =
      ([fair.guest("ann", 1), copy fair.val], [fair.drop([1], "Bike"), fair.closing()])
    statuses =
      simulate(only: [], () => tasks.map_index(2, i => people[i].post_call(racing[i]).status()))
    expect (fair.row("Bike").holder?.name == "ann") == (statuses[0] == 200)
  })
}

test "the draw follows a guest's ranking, and leaves out voided entries" {
  play(() => {
    fair = Fair(win_limit: 2)
    (ann, bo) = (fair.guest("ann", 3), fair.guest("bo", 1))
    for i, name in ["Bike", "Books", "Cake"] { ann.send(fair.drop([i + 1], name)) }
    ann.send(Server.choosing.rank(fair.id, fair.prize("Cake").id, fair.prize("Bike").id))
    bo.send(fair.drop([4], "Books"))
    fair.val.send(Server.entries.void(fair.id, 4))
    fair.val.send(fair.closing())
    rows = fair.val.send(Server.pickup.desk(fair.id))
    expect rows.map(row => row.holder?.name else "nobody") == ["ann", "nobody", "ann"]
  })
}

// ## Through the page

test "a volunteer draws, passes a prize on and hands it over" with test_tabs {
  play(() => {
    fair = Fair.with_rivals()
    tab = fair.open("draw")
    tab.click("Close and draw")
    tab.click("Draw the winners")
    (first, second) = fair.rivals()
    expect tab.texts(css("[role=tab]")) == ["Waiting (2)", "Collected (0)", "Unclaimed (1)"]
    expect tab.texts(css(".desk-card h3")) == ["Bike", second.other_prize]
    expect tab.texts(css(".desk-card h3 + small")) == ["2 entries", "1 entry"]
    expect tab.texts(css(".holder strong")) == [first.name, second.name]
    expect tab.texts(css(".next")) == ["Next: {second.name} #{second.bike_entry}", "No alternates"]

    tab.type("Find a winner", each(second.name, "#{second.bike_entry + 1}"))
    expect tab.texts(css(".desk-card h3")) == [second.other_prize]
    tab.type("Find a winner", "")

    tab.click("Pass on Bike")
    tab.click("Pass it on")
    expect tab.has_text(
      css(".toast"),
      "Bike goes to {second.name}. Nobody is left for {second.other_prize}.",
    )
    tab.click("Moved past 1 guest")
    expect tab.texts(css(".history li")) == ["{first.name} #{first.bike_entry}: passed on by val"]

    tab.click("Hand over Bike")
    tab.click("Mark collected")
    expect tab.texts(css("[role=tab]")) == ["Waiting (0)", "Collected (1)", "Unclaimed (2)"]
    tab.click("Collected (1)")
    expect tab.texts(css(".holder .ticket")) == ["#{second.bike_entry}"]
    expect tab.has_text(css(".desk-card"), "Handed over by val")
      and not tab.is_visible("Pass on Bike")
  })
}

test "a prize that moves while a volunteer is confirming isn't passed twice" with test_tabs {
  play(() => {
    fair = contested_bike()
    tab = fair.open("draw")
    tab.click("Pass on Bike")
    _ = signed_in("admin").send(fair.passing("Bike"))
    wait(5s)
    tab.click("Pass it on")
    expect tab.has_text(css("body"), "That prize has moved on")
      and fair.row("Bike").skipped.size == 1
  })
}

test "a number finds a prize that has it in its name, and the one that it won" with test_tabs {
  play(() => {
    fair = Fair.with_prizes(["1984", "$50 voucher", "Bike"])
    fair.guest("ann", 50).send(fair.drop([50], "Bike"))
    _ = fair.slip("Gran", 1)
    fair.val.send(fair.closing())
    tab = fair.open("draw")
    tab.type("Find a winner", "1984")
    expect tab.texts(css("[role=tab]")) == ["Waiting (0)", "Collected (0)", "Unclaimed (1)"]
    fair.val.send(fair.giving_away("1984", "Gran (slip 51)"))
    wait(5s)
    expect tab.texts(css("[role=tab]")) == ["Waiting (0)", "Collected (1)", "Unclaimed (0)"]

    tab.type("Find a winner", "50")
    expect tab.texts(css("[role=tab]")) == ["Waiting (1)", "Collected (0)", "Unclaimed (1)"]
    tab.type("Find a winner", "#50")
    expect tab.texts(css("[role=tab]")) == ["Waiting (1)", "Collected (0)", "Unclaimed (0)"]
    expect tab.texts(css(".desk-card h3")) == ["Bike"]
    for search in ["5", "198", "51", "#1984"] {
      tab.type("Find a winner", search)
      expect tab.texts(css("[role=tab]")) == ["Waiting (0)", "Collected (0)", "Unclaimed (0)"]
    }
  })
}

test "a number finds just the names that have all of it, whatever is beside it" with test_tabs {
  gap = each(" ", "$", " #", "é", "-")
  play(() => {
    // These are often inside one another, and the last is too large for an Int.
    numbers = ["1", "11", "111", "5", "50", "05", "1984", "19841984198419841984"]
    var names = List<(Text, Text)>()
    for i, first in numbers {
      for step in [1, 3] { names.push((first, numbers[(i + step) % numbers.size])) }
    }

    fair = Fair.with_prizes(["Bike"])
    for (first, second) in names { fair.add("{first}{gap}{second}") }

    // The bike's winner has every number in her name, and wins with #11.
    visits.holder_of(fair.slip(numbers.join(" "), 11)).send(fair.drop([11], "Bike"))
    fair.val.send(fair.closing())
    tab = fair.open("draw")
    tab.click("Unclaimed (16)")
    for number in numbers {
      named = names.filter(it => it.0 == number or it.1 == number).map(it => "{it.0}{gap}{it.1}")
      for prefix in ["", "#"] {
        tab.type("Find a winner", "{prefix}{number}")
        expect tab.texts(css(".desk-card h3")) == if prefix == "" { named } else { [] }
        expect tab.is_visible(if number == "11" { "Waiting (1)" } else { "Waiting (0)" })
      }
    }
  })
}

test "a search for a number finds only that number" with test_tabs {
  play(() => {
    fair = Fair(win_limit: 2)
    ann = fair.guest("ann", 12)
    ann.send(fair.drop([12], "Bike"))
    ann.send(fair.drop([1], "Cake"))
    fair.val.send(fair.closing())
    tab = fair.open("draw")
    tab.type("Find a winner", "1")
    expect tab.texts(css(".desk-card h3")) == ["Cake"]
  })
}

test "the desk searches by a number with “#”, by a bare number and by words" with test_tabs {
  play(() => {
    fair = Fair.with_prizes(["Agent 007", "Bike", "7 wonders"])
    fair.guest("ann", 7).send(fair.drop([7], "Bike"))
    fair.val.send(fair.closing())
    (waiting, unclaimed) = (fair.open("draw"), fair.open("draw"))
    unclaimed.click("Unclaimed (2)")
    for (search, found) in [
      ("7", "Bike, 7 wonders"),
      (" 7 ", "Bike, 7 wonders"),
      ("007", "Bike, Agent 007"),
      ("#007", "Bike"),
      ("07", "Bike"),
      ("ANN", "Bike"),
      ("7 wonders", "7 wonders"),
      ("#", ""),
    ] {
      for tab in [waiting, unclaimed] { tab.type("Find a winner", search) }
      expect [waiting, unclaimed].flat_map(tab => tab.texts(css(".desk-card h3"))).join(", ")
        == found
    }
  })
}

// What the desk tells a volunteer to look for on a guest's phone, before they hand a prize over.
fn proof_asked_for(fair: Fair, prize: Str) -> Text {
  desk = fair.open("draw")
  desk.click("Hand over {prize}")
  question = desk.texts(css("dialog")).join("")
  desk.close()
  rest = question.cut_text("Their screen should show ").1 else panic("it asks for no proof")
  rest.cut('.').0.replace("“", "").replace("”", "")
}

test "someone who had no entries can't show what the desk asks a winner for" with test_tabs {
  play(() => {
    fair = Fair.with_rivals()
    fair.val.send(fair.closing())
    phone = joined("cy").open_tab("/drawings/{fair.id}")
    expect not phone.has_text(css("body"), proof_asked_for(fair, "Bike"))
  })
}

// Between them, these guests win, wait, don't enter, are passed, trade a prize up and collect one.
test "a phone shows what the desk asks for just while the prize is waiting for its owner"
    with test_tabs {
  play(() => {
    (fair, _, names) = (Fair.with_rivals(), joined("cy"), ["ann", "bo", "cy"])
    phones = names.map(name => signed_in(name).open_tab("/drawings/{fair.id}"))
    var proofs = Map<(Text, Text), Text>()  // by prize and holder
    for step in ["draw", "pass", "collect"] {
      match step {
        "draw" => fair.val.send(fair.closing())
        "pass" => { _ = fair.val.send(fair.passing("Bike")) }
        else => fair.val.send(fair.collecting("Bike"))
      }

      wait(5s)
      waiting = fair.val.send(Server.pickup.desk(fair.id))
        .filter(row => row.handover is none)
        .filter_map(row => some((Text(row.prize.name), try row.holder?.name)))
      for held in waiting { proofs[held] = proof_asked_for(fair, held.0) }
      for held, proof in proofs {
        for i, phone in phones {
          expect phone.has_text(css("body"), proof) == (waiting.has(held) and held.1 == names[i])
        }
      }
    }

    expect proofs.size == 3
  })
}

test "a volunteer is warned that a pass may leave a prize unclaimed, though it has an alternate"
    with test_tabs {
  play(() => {
    fair = Fair.with_rivals()
    fair.val.send(fair.closing())
    fair.val.send(fair.collecting(fair.rivals().1.other_prize))
    tab = fair.open("draw")
    tab.click("Pass on Bike")
    expect tab.has_text(css("dialog"), "stay unclaimed")
    tab.click("Pass it on")
    expect tab.has_text(css(".toast"), "Nobody is left for Bike.")
  })
}

// The question can't depend on the alternate's ranking, which is private.
test "whatever an alternate's ranking and pickups, no pass leaves a prize unclaimed without warning"
    with test_tabs {
  (likes_bike_best, has_collected) = (each(false, true), each(false, true))
  play(() => {
    fair = Fair.with_rivals()
    if not likes_bike_best {
      bike_last = Server.choosing.rank(fair.id, fair.prize("Bike").id, none)
      for name in ["ann", "bo"] { signed_in(name).send(bike_last) }
    }

    // Cy has nearly all of the bike's entries, so Ann and Bo are the alternates.
    fair.guest("cy", 500).send(fair.drop(List.filled_by(500, i => i + 5), "Bike"))
    fair.val.send(fair.closing())
    expect fair.row("Bike").alternates.size == 2
    if has_collected {
      for prize in ["Books", "Cake"] { fair.val.send(fair.collecting(prize)) }
    }

    tab = fair.open("draw")
    while fair.row("Bike").holder is not none {
      tab.click("Pass on Bike")
      was_warned = tab.has_text(css("dialog"), "stay unclaimed")
      tab.click("Pass it on")
      expect was_warned or fair.row("Bike").holder is not none
      wait(1s)
    }
  })
}
