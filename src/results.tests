import calls { Seen }
import test_tabs { BoundingBox, BrowserTab, css }
import server/scenarios { anonymous, wait }
import ./account { joined, signed_in }
import ./drawings { Phase, Settings }
import ./fair { Fair }
import ./in_view { is_in_window, is_inside }
import ./main { play }
import ./people { id_of }
import ./entries
import ./choosing

with scenarios

test "two guests' screens follow the draw, a pass and a pickup" with test_tabs {
  play(() => {
    fair = Fair.with_rivals()
    tabs = ["ann", "bo"].map(name => signed_in(name).open_tab("/drawings/{fair.id}"))
    fair.val.send(fair.closing())
    wait(5s)
    (first, second) = fair.rivals()
    (lucky, unlucky) = if first.name == "ann" { (tabs[0], tabs[1]) } else { (tabs[1], tabs[0]) }
    expect lucky.is_visible("You won 1 prize!") and lucky.texts(css(".win h3")) == ["Bike"]
    expect lucky.texts(css(".win .ticket")) == ["#{first.bike_entry}"]
    expect lucky.texts(css(".prize .badge")) == ["You won", "You were at the win limit"]
    expect unlucky.texts(css(".win h3")) == [second.other_prize]
    expect unlucky.texts(css(".prize .badge")) == ["You're next in line", "You won"]
    expect unlucky.has_text(css(".verdict"), "You're an alternate for 1 prize")

    _ = fair.val.send(fair.passing("Bike"))
    fair.val.send(fair.collecting("Bike"))
    wait(5s)
    expect lucky.has_text(css(".verdict"), "No prize this time")
      and lucky.is_visible("Passed on from you")
    expect unlucky.texts(css(".win h3")) == ["Bike"] and unlucky.is_visible("Collected. Enjoy!")
  })
}

test "an alternate moves up with each pass, until the prize is collected" with test_tabs {
  play(() => {
    fair = Fair()
    for i, name in ["ann", "bo", "cy"] { fair.guest(name, 1).send(fair.drop([i + 1], "Bike")) }
    fair.val.send(fair.closing())
    tab = signed_in(fair.row("Bike").alternates[1].name).open_tab("/drawings/{fair.id}")
    expect tab.is_visible("No prize yet") and tab.is_visible("You're alternate 2")
    _ = fair.val.send(fair.passing("Bike"))
    wait(5s)
    expect tab.is_visible("You're next in line")
    fair.val.send(fair.collecting("Bike"))
    wait(5s)
    expect tab.is_visible("Not this time") and tab.has_text(css(".verdict"), "No prize this time")
  })
}

test "the big screen shows the winning numbers, with those still waiting first" with test_tabs {
  play(() => {
    fair = Fair.with_rivals()
    tab = fair.open("prizes")
    tab.click("Big screen")
    expect tab.texts(css(".ticket")) == ["?", "?", "?"]
    fair.val.send(fair.closing())
    wait(5s)
    (first, second) = fair.rivals()
    expect tab.texts(css(".ticket")) == ["#{first.bike_entry}", "#{second.bike_entry + 1}"]
    expect tab.texts(css(".winning small"))
      == ["Winning number, out of 2 entries", "Winning number, out of 1 entry", "No winner"]

    fair.val.send(fair.collecting("Bike"))
    wait(5s)
    expect tab.texts(css("h3")) == [second.other_prize, "Bike", first.other_prize]
  })
}

test "the big screen takes a long list of prizes a page at a time" with test_tabs {
  play(() => {
    fair = Fair()
    for n in 4..=9 { fair.add("Prize {n}") }

    tab = fair.val.open_tab("/board/{fair.id}")
    expect tab.count(css("h3")) == 8 and tab.is_visible("Page 1 of 2")
    wait(13s)
    expect tab.texts(css("h3")) == ["Prize 9"]
    wait(12s)
    expect tab.is_visible("Bike")
  })
}

test "the results name nobody, and a visitor can't see them" {
  play(() => {
    fair = Fair.with_rivals()
    fair.val.send(fair.closing())
    reply = joined("cy").post_call(Server.results.list(fair.id))
    expect reply.contains("Bike")
    for name in ["ann", "bo"] {
      expect not reply.contains("\"{name}\"") and not reply.contains(id_of(fair.val, name))
    }

    expect anonymous().send(Server.results.list(fair.id)) fails e and e.kind is :signed_out
  })
}

test "a guest who next looks after the draw is still told that their entries were voided"
    with test_tabs {
  play(() => {
    fair = Fair()
    ann = fair.guest("ann", 3)
    ann.send(fair.drop([1, 2, 3], "Bike"))
    fair.val.send(Server.entries.void(fair.id, 1))
    fair.val.send(fair.closing())
    expect ann.open_tab("/drawings/{fair.id}").is_visible("A volunteer voided 3 of your entries.")
  })
}

test "in every phase, a guest is told just what volunteers have taken out of the baskets"
    with test_tabs {
  (phase, is_voided, is_removed) = (each(Phase.all), each(true, false), each(true, false))
  play(() => {
    fair = Fair(locks_at: Clock.now() + 1m)
    ann = fair.guest("ann", 3)
    fair.give("ann", 2)
    ann.send(fair.drop([1, 2, 3], "Bike"))
    ann.send(fair.drop([4, 5], "Cake"))
    if is_voided { fair.val.send(Server.entries.void(fair.id, 1)) }
    if is_removed { fair.remove("Cake") }

    if phase is not :open { wait(1m) }
    if phase is :drawn { fair.val.send(fair.closing()) }

    alerts = ann.open_tab("/drawings/{fair.id}").texts(css(".alert"))
    expect alerts.any(it => it.contains("removed") and it.contains("2 entries")) == is_removed
    expect alerts.any(it => it.contains("voided 3")) == is_voided

    // Entries are only "back" if they can be used again.
    expect alerts.any(it => it.contains("back")) == (is_removed and phase is :open)
  })
}

test "a guest who has collected all that they may win isn't told that they're next in line"
    with test_tabs {
  play(() => {
    fair = Fair.with_rivals()
    fair.val.send(fair.closing())
    (_, second) = fair.rivals()
    fair.val.send(fair.collecting(second.other_prize))
    tab = signed_in(second.name).open_tab("/drawings/{fair.id}")
    expect tab.texts(css(".prize .badge")) == ["You've reached the win limit", "You won"]
    expect not tab.has_text(css(".verdict"), "alternate")
  })
}

// Opens the big screen after a draw in which one guest has won `count` of these prizes.
fn board_of_winners(title: Text, prize: Prize, count: Int = 9) -> BrowserTab {
  fair = Fair.run_by(signed_in("admin"), Settings { name: title, win_limit: 20 })
  ann = fair.guest("ann", 500)
  for n in 0..count {
    prize_id = fair.val.send(Server.prizes.add(fair.id, prize))
    numbers = List.filled_by(40, i => 100 + 40 * n + i)
    ann.send(Server.choosing.move(fair.id, numbers, none, prize_id))
  }

  fair.val.send(fair.closing())
  fair.val.open_tab("/board/{fair.id}")
}

test "a projector of 1024 by 768 shows the last winning number on a page" with test_tabs {
  play(() => {
    name = "Family movie night with popcorn and a gift card"
    tab = board_of_winners("Spring Fair", Prize { name, donor: "The families of Room 12" })
    tab.resize(1024, 768)
    expect is_in_window(tab.bounding_boxes(css(".ticket"))[7], 1024, 768)
  })
}

test "on any common projector, every winning number is in view, even with the longest names"
    with test_tabs {
  set_time_limit(2m)
  play(() => {
    longest = "WONDERFUL ".repeat(8)
    prize = Prize { name: longest, donor: longest, description: longest.repeat(5) }
    count = each(1, 3, 4, 5, 9)
    tab = board_of_winners(longest, prize, count: count)
    for (width, height) in [(960, 576), (1024, 768), (1280, 600), (1366, 768), (1920, 1080)] {
      tab.resize(width, height)
      (cards, tickets) = (tab.bounding_boxes(css(".prize")), tab.bounding_boxes(css(".ticket")))
      expect tickets.size == min(count, 8)
      for i, card in cards {
        expect is_in_window(card, width, height) and is_inside(tickets[i], card)
      }
    }
  })
}

test "three prizes fill the big screen, and their numbers grow with it" with test_tabs {
  play(() => {
    tab = board_of_winners("Spring Fair", Prize { name: "Bike" }, count: 3)
    for (width, height) in [(1024, 768), (1920, 1080)] {
      tab.resize(width, height)
      cards = tab.bounding_boxes(css(".prize"))
      expect cards.sum(card => card.width * card.height) > 0.6 * F64(width * height)
      for i, ticket in tab.bounding_boxes(css(".ticket")) {
        expect ticket.width > 0.8 * cards[i].width and ticket.height > 0.1 * F64(height)
      }
    }
  })
}
