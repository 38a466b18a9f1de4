// What a volunteer may do in a drawing that they have entries in. Olga is an organizer, Val is a
// volunteer and Ann is a guest.
import calls { Edit, Seen }
import tasks
import test_tabs { css }
import server/scenarios { TestClient, wait }
import ../share/refusals
import ./account { signed_in }
import ./drawings { Settings }
import ./entries
import ./fair { Fair }
import ./main { play }
import ./people { id_of, invited }
import ./prizes { Prize }
import ./pickup
import ./roles

with scenarios

// Ann has #1 to #500 in the bike's basket, and Val has #501 there. Val draws, and Ann is first.
fn long_odds() -> (Fair, TestClient) {
  (fair, (olga, _)) = (Fair(), invited("olga", :organizer))
  fair.guest("ann", 500).send(fair.drop(List.filled_by(500, i => i + 1), "Bike"))
  fair.give("val", 1, giver: olga)
  fair.val.send(fair.drop([501], "Bike"))
  fair.val.send(fair.closing())
  expect fair.row("Bike").holder?.name == "ann"
  (fair, olga)
}

test "a playing volunteer can't pass a guest's prize, but can hand it to them" {
  play(() => {
    (fair, _) = long_odds()
    expect fair.val.send(fair.passing("Bike")) fails e
      and e.kind is :forbidden
      and e.message.contains("You have entries")
      and e.message.contains("volunteer with no entries")
    expect fair.row("Bike").holder?.name == "ann" and fair.row("Bike").skipped.is_empty()

    fair.val.send(fair.collecting("Bike"))
    expect fair.row("Bike").handover?.volunteer == "val"
  })
}

test "at the desk, what's wrong with the prize comes before a refusal for playing" {
  play(() => {
    (fair, (pat, _)) = (Fair(), invited("pat", :volunteer))
    fair.give("pat", 1)
    fair.guest("ann", 1).send(fair.drop([2], "Bike"))
    fair.guest("bo", 1).send(fair.drop([3], "Books"))
    fair.val.send(fair.closing())
    fair.val.send(fair.collecting("Books"))
    for (name, why) in [
      ("Bike", "That prize is waiting for its winner, so it can't be given away."),
      ("Books", "That prize has gone. It has already been collected."),
      ("Cake", refusals.cannot_give_away),
    ] {
      expect pat.send(fair.giving_away(name, "ann")) fails e and e.message == why
    }

    expect pat.send(fair.passing("Books")) fails e
      and e.message == "That prize has already been collected."
    expect pat.send(fair.passing("Bike")) fails e and e.message == refusals.cannot_pass
  })
}

test "a volunteer can't hand a prize to themselves, but can be handed it or pass it on" {
  keeps_it = each(true, false)
  play(() => {
    (fair, olga) = long_odds()
    _ = olga.send(fair.passing("Bike"))
    expect fair.val.send(fair.collecting("Bike")) fails e
      and e.kind is :forbidden
      and e.message.contains("your own prize")
      and e.message.contains("another volunteer")
    expect fair.row("Bike").holder?.name == "val" and fair.row("Bike").handover is none

    if keeps_it {
      olga.send(fair.collecting("Bike"))
      expect fair.row("Bike").holder?.name == "val"
        and fair.row("Bike").handover?.volunteer == "olga"
    } else {
      _ = fair.val.send(fair.passing("Bike"))
      expect fair.row("Bike").holder is none
    }
  })
}

test "a playing volunteer can't void a guest's entries until they've voided their own" {
  play(() => {
    (fair, (olga, _)) = (Fair(), invited("olga", :organizer))
    _ = fair.guest("ann", 5)
    fair.give("val", 1, giver: olga)
    expect fair.val.send(Server.entries.void(fair.id, 1)) fails e
      and e.kind is :forbidden
      and e.message.contains("You have entries")
      and e.message.contains("volunteer with no entries")
    expect olga.send(Server.entries.list(fair.id)).all(batch => batch.voided_by is none)

    for first in [6, 1] { fair.val.send(Server.entries.void(fair.id, first)) }
    expect olga.send(Server.entries.list(fair.id)).all(batch => batch.voided_by == "val")
  })
}

// Ann wins the bike, and each of `players` has an entry that they haven't used.
fn won_by_ann(name: Str, players: [Str]) -> Fair {
  fair = Fair.run_by(signed_in("val"), Settings { name }, prizes: ["Bike"])
  fair.give("ann", 1)
  for player in players { fair.give(player, 1, giver: signed_in("admin")) }
  signed_in("ann").send(fair.drop([1], "Bike"))
  fair.val.send(fair.closing())
  fair
}

test "an unused entry counts, for an organizer too, and only in its own drawing" {
  play(() => {
    ((val, _), (olga, _), _) =
      (invited("val", :volunteer), invited("olga", :organizer), invited("ann"))
    (spring, fall, third) =
      (won_by_ann("Spring", ["val"]), won_by_ann("Fall", []), won_by_ann("Third", ["olga"]))
    expect val.send(fall.passing("Bike")) succeeds
    for (player, fair) in [(val, spring), (olga, third)] {
      expect player.send(fair.passing("Bike")) fails e and e.message.contains("You have entries")
      expect fair.row("Bike").holder?.name == "ann"
    }
  })
}

test "after the draw, a playing organizer can appoint a volunteer to pass prizes" {
  play(() => {
    (_, (olga, _), _, (bo, bo_id)) =
      (invited("val", :volunteer), invited("olga", :organizer), invited("ann"), invited("bo"))
    fair = won_by_ann("Spring", ["val", "olga"])
    olga.send(Server.people.set_role(bo_id, :volunteer))
    _ = bo.send(fair.passing("Bike"))
    expect fair.row("Bike").skipped.map(it => it.passed_by) == [some("bo")]
  })
}

test "a playing volunteer's pass never lands on a prize that has just left them" {
  play(() => {
    (fair, (olga, _)) = (Fair(), invited("olga", :organizer))
    fair.give("val", 500, giver: olga)
    fair.val.send(fair.drop(List.filled_by(500, i => i + 1), "Bike"))
    fair.guest("ann", 1).send(fair.drop([501], "Bike"))
    fair.val.send(fair.closing())
    expect fair.row("Bike").holder?.name == "val"

    // Val passes the bike on from herself, and also from Ann, in case it has got there.
    (own, anns) = (fair.passing("Bike"), Server.pickup.pass(fair.id, fair.prize("Bike").id, 501))
    racing = [(olga, own), (copy fair.val, own), (copy fair.val, anns)]
    _ = simulate(only: [], () => {
      tasks.map_index(3, i => racing[i].0.post_call(racing[i].1).status())
    })

    expect fair.row("Bike").holder?.name == "ann"
  })
}

const cannot_set_terms =
  "You have entries in this drawing, so a volunteer with no entries has to change its prizes or "
    + "its win limit."

test "a playing volunteer can't change the prizes or the win limit, but can rename and close" {
  role: roles.Role = each(:volunteer, :organizer)
  play(() => {
    (fair, (pat, _)) = (Fair.with_prizes(["Bike", "Mug", "Kite"]), invited("pat", role))
    fair.guest("ann", 500).send(fair.drop(List.filled_by(500, i => i + 1), "Bike"))
    fair.give("pat", 1)
    pat.send(fair.drop([501], "Mug"))

    (bike, settings, listing) =
      (fair.prize("Bike"), fair.settings(), pat.send(Server.prizes.list(fair.id)))
    for reply in [
      pat.post_call(Server.prizes.update(fair.id, bike.id, Edit.of(bike.prize, Prize {
        name: "Mug",
      }))),
      pat.post_call(fair.removing("Bike")),
      pat.post_call(fair.removing("Kite")),
      pat.post_call(Server.prizes.add(fair.id, Prize { name: "Tea" })),
      pat.post_call(fair.saving(it => { it = Settings { ..it, name: "Gala", win_limit: 2 } })),
    ] {
      expect reply.status() == 403 and reply.contains(cannot_set_terms)
    }

    expect fair.settings() == settings and pat.send(Server.prizes.list(fair.id)) == listing

    renamed = Settings { ..settings, name: "Gala", note: "At eight.", locks_at: Clock.now() + 1h }
    expect pat.send(fair.saving(it => { it = renamed })) == renamed
    pat.send(fair.closing())
    expect fair.row("Bike").holder?.name == "ann" and fair.row("Mug").holder?.name == "pat"
  })
}

test "a prize that races a volunteer's first entry is listed just if it was accepted" {
  play(() => {
    (fair, (pat, pat_id)) = (Fair(), invited("pat", :volunteer))
    (giving, adding) = (fair.giving(pat_id, 1), Server.prizes.add(fair.id, Prize { name: "Tea" }))
    statuses = simulate(only: [], () => tasks.map_index(2, i => {
      if i == 0 { fair.val.post_call(giving).status() } else { pat.post_call(adding).status() }
    }))

    expect (statuses, pat.send(Server.prizes.list(fair.id)).size) is ([200, 200], 4)
      | ([200, 403], 3)
  })
}

// ## Through the page

test "the prizes screen and the settings say why a playing volunteer can't change the terms"
    with test_tabs {
  play(() => {
    fair = Fair()
    fair.give("val", 1, giver: signed_in("admin"))
    tab = fair.open("prizes")
    expect tab.texts(css(".alert")) == [cannot_set_terms]
    expect not tab.is_visible("Add a prize") and tab.count(css(".prize button")) == 0

    for (person, buttons) in [(signed_in("admin"), 6), (fair.guest("ann", 1), 0)] {
      other = person.open_tab("/drawings/{fair.id}/prizes")
      expect other.count(css(".alert")) == 0 and other.count(css(".prize button")) == buttons
    }

    tab.click("Settings")
    expect tab.texts(css("dialog .alert")) == [cannot_set_terms]
    tab.type("Name", "Gala")
    tab.type("Most prizes one guest can win", "2")
    tab.click("Save")
    expect tab.texts(css("[role=alert]")).any(it => it.contains(cannot_set_terms))
    tab.type("Most prizes one guest can win", "1")
    tab.click("Save")
    expect tab.texts(css("h1")) == ["Gala"] and tab.is_visible("Up to 1 win per guest")

    // After the draw, no other volunteer could change them either.
    fair.val.send(fair.closing())
    wait(5s)
    expect tab.count(css(".alert")) == 0
  })
}

test "once the baskets lock, playing is the first reason given, and only reopening is accepted"
    with test_tabs {
  play(() => {
    (fair, (pat, _)) = (Fair(locks_at: Clock.now() + 1m), invited("pat", :volunteer))
    fair.give("pat", 1)
    ann = fair.guest("ann", 2)
    wait(1m)
    alerts = [pat, fair.val, ann].map(person => {
      person.open_tab("/drawings/{fair.id}/prizes").texts(css(".alert"))
    })

    expect alerts[0] == [cannot_set_terms, refusals.terms_are_locked]
    expect alerts[1] == [refusals.terms_are_locked] and alerts[2].is_empty()

    expect pat.send(Server.prizes.add(fair.id, Prize { name: "Tea" })) fails e
      and e.message == cannot_set_terms
    expect pat.send(fair.saving(it => {
      it = Settings { ..it, win_limit: 2, locks_at: none }
    })) fails e and e.message == cannot_set_terms

    expect pat.send(Server.drawings.one(fair.id)).phase == :locked

    _ = pat.send(fair.saving(it => { it.locks_at = none }))
    expect pat.send(Server.drawings.one(fair.id)).phase == :open
  })
}

test "a prize's form is refused once its volunteer has an entry, and works when that's voided"
    with test_tabs {
  role: roles.Role = each(:volunteer, :organizer)
  play(() => {
    (fair, (pat, _)) = (Fair(), invited("pat", role))
    tab = pat.open_tab("/drawings/{fair.id}/prizes")
    tab.click("Edit Bike")
    tab.type("Name", "Trike")
    fair.give("pat", 1)
    wait(5s)
    tab.click("Save prize")
    expect tab.texts(css("[role=alert]")).any(it => it.contains(cannot_set_terms))
    expect tab.value("Name") == "Trike" and tab.texts(css(".prize h3")) == ["Bike", "Books", "Cake"]

    fall = Fair.run_by(pat, Settings { name: "Fall" }, prizes: ["Tea"])
    (tea, pie) = (fall.prize("Tea"), Prize { name: "Pie" })
    expect pat.send(Server.prizes.update(fall.id, tea.id, Edit.of(tea.prize, pie))) == pie

    pat.send(Server.entries.void(fair.id, 1))
    wait(5s)
    tab.click("Save prize")
    expect tab.texts(css(".prize h3")) == ["Trike", "Books", "Cake"]
    expect tab.is_visible("Add a prize") and tab.count(css(".alert")) == 0
  })
}

test "the desk says why in place of the one button that would be refused" with test_tabs {
  play(() => {
    (fair, olga) = long_odds()
    (vals, olgas) = (fair.open("draw"), olga.open_tab("/drawings/{fair.id}/draw"))
    expect vals.texts(css(".desk-card button")) == ["Hand over"]
    expect vals.texts(css(".refusal")) == [
      "You have entries in this drawing, so a volunteer with no entries has to pass this prize on.",
    ]
    expect olgas.count(css(".refusal")) == 0

    olgas.click("Pass on Bike")
    olgas.click("Pass it on")
    wait(5s)
    expect vals.texts(css(".desk-card button")) == ["Pass on"]
    expect vals.texts(css(".refusal"))
      == ["This is your own prize, so another volunteer has to hand it over."]
    expect olgas.texts(css(".desk-card button")) == ["Pass on", "Hand over"]
  })
}

test "an unused entry takes the button away, only at its own drawing's desk" with test_tabs {
  play(() => {
    _ = (invited("val", :volunteer), invited("ann"))
    (spring, fall) =
      (won_by_ann("Spring", ["val"]).open("draw"), won_by_ann("Fall", []).open("draw"))
    expect not spring.is_visible("Pass on Bike")
      and spring.has_text(css(".refusal"), "You have entries")
    expect fall.is_visible("Pass on Bike") and fall.count(css(".refusal")) == 0
  })
}

test "the front table and the closing screen warn a volunteer just while they're playing"
    with test_tabs {
  play(() => {
    fair = Fair()
    _ = fair.guest("ann", 5)
    fair.give("val", 1, giver: signed_in("admin"))
    (table, closing) = (fair.open("entries"), fair.open("draw"))
    expect table.texts(css("tbody tr > :last-child")) == ["Void", "Ask a volunteer with no entries"]
    expect table.texts(css(".alert")) == [
      "You have entries in this drawing, so a volunteer with no entries has to void anyone else's.",
    ]
    expect closing.has_text(css(".alert"), "will need a volunteer with no entries")
      and closing.has_text(css(".alert"), "An organizer can appoint one at any time.")

    table.click("Void #6")
    table.click("Void entries")
    wait(5s)
    expect table.texts(css("tbody tr > :last-child")) == ["Voided by val", "Void"]
    expect table.count(css(".alert")) == 0 and closing.count(css(".alert")) == 0
  })
}

test "a guest is never told that they're playing, even in a form that they opened as a volunteer"
    with test_tabs {
  play(() => {
    (fair, admin) = (Fair(), signed_in("admin"))
    tab = fair.open("prizes")
    tab.click("Settings")
    admin.send(Server.people.set_role(people.id_of(admin, "val"), :guest))
    wait(1m)
    expect tab.is_visible("Drawing settings") and not tab.is_visible("Entries")
    expect tab.texts(css(".alert")).is_empty()
  })
}
