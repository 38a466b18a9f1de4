import server/access_test { Customer }
import server/scenarios { TestClient, anonymous }
import server/two_worlds
import ./account { joined, signed_in }
import ./choosing
import ./closing
import ./fair { Fair }
import ./main { play }
import ./people { id_of, invited }
import ./drawings
import ./prizes
import ./entries
import ./visits { holder_of }
import ./slips

// This fails if a user can see or change what's another's, or use what's only for staff. It finds
// each export by itself. If the app is meant to share
// something, list that here.
test "each route keeps users apart" with scenarios {
  set_time_limit(5m)
  access_test.run(play, set_up_users, [
    :shared("/_calls/account/join"),
    :shared("/_calls/reset/*"),
    :shared("/_calls/drawings/list"),
    :shared("/_calls/drawings/one"),
    :shared("/_calls/prizes/list"),
    :shared("/_calls/results/list"),
    :shared_input("/_calls/visits/has_pin", "code"),  // These work for whoever holds the slip.
    :shared_input("/_calls/visits/sign_in", "code"),
  ])
}

// The test above lets a `:shared` route send anything. This one plays a scene twice, changing only
// a secret, and fails if any route then sends an outsider something different. Copy it for each
// thing that your app hides, such as a private title or a bid.
test "only staff can tell what a member's name or email address is" with scenarios {
  set_time_limit(5m)
  two_worlds.run(play, worlds => {
    (admin, (bo, _)) = (signed_in("admin"), invited("bo"))
    outsiders = [bo, anonymous()]
    _ = worlds.secretly_either(
      owner: admin,
      outsiders: outsiders,
      () => admin.post_call(Server.people.invite("Ann", "ann@example.com", :guest)),
      () => admin.post_call(Server.people.invite("Amy", "amy@example.com", :guest)),
    )

    // The test can't make up these calls by itself.
    for outsider in outsiders {
      use_a_slip(outsider)
      _ = outsider.post_call(Server.closing.close("", calls.Seen.of(drawings.Settings {
        name: "Fair",
      })))
    }
  })
}

test "before the draw, nobody else can tell whether a guest has placed or ranked anything"
    with scenarios {
  set_time_limit(5m)
  two_worlds.run(play, worlds => {
    fair = Fair()
    (ann, bo) = (fair.guest("ann", 3), fair.guest("bo", 3))
    bo.send(fair.drop([4], "Bike"))
    _ = worlds.secretly(
      owner: ann,
      outsiders: [bo, copy fair.val, signed_in("admin"), anonymous()],
      () => {
        ann.send(fair.drop([1, 2], "Bike"))
        ann.send(fair.drop([3], "Cake"))
        ann.post_call(Server.choosing.rank(fair.id, fair.prize("Bike").id, none))
      },
    )

    use_a_slip(fair.val)
    bike = fair.prize("Bike")
    _ = fair.val.send(Server.prizes.update(fair.id, bike.id, calls.Edit.of(bike.prize, bike.prize)))
  })
}

test "nobody else can tell whose entries came back from a removed prize" with scenarios {
  set_time_limit(5m)
  two_worlds.run(play, worlds => {
    fair = Fair()
    (ann, bo) = (fair.guest("ann", 3), fair.guest("bo", 3))
    bo.send(fair.drop([4], "Bike"))
    _ = worlds.secretly_either(
      owner: ann,
      outsiders: [bo, copy fair.val],
      () => ann.post_call(fair.drop([1, 2], "Cake")),
      () => ann.post_call(fair.drop([1, 2], "Books")),
    )

    fair.remove("Cake")
    ann.send(fair.drop([3], "Bike"))
    use_a_slip(fair.val)
    bike = fair.prize("Bike")
    _ = fair.val.send(Server.prizes.update(fair.id, bike.id, calls.Edit.of(bike.prize, bike.prize)))
  })
}

// Replacing the slip tells them nothing either.
test "nor can the volunteer who made a slip, and knows its code, tell what its holder has picked"
    with scenarios {
  set_time_limit(5m)
  two_worlds.run(play, worlds => {
    fair = Fair()
    (made, other) = (fair.slip("Gran", 3), holder_of(fair.slip("Gran", 2)))
    gran = holder_of(made)
    other.send(fair.drop([4], "Bike"))
    _ = worlds.secretly(owner: gran, outsiders: [copy fair.val, other], () => {
      gran.send(fair.drop([1, 2], "Bike"))
      gran.post_call(fair.drop([3], "Cake"))
    })

    _ = gran.send(Server.choosing.hand(fair.id))
    use_a_slip(fair.val)
    expect fair.val.send(Server.visits.has_pin(made.code))
    expect fair.val.post_call(Server.visits.sign_in(made.code, "9999", false)).status() == 403
    _ = fair.val.send(Server.slips.replace(fair.id, fair.slip_id(made)))
    bike = fair.prize("Bike")
    _ = fair.val.send(Server.prizes.update(fair.id, bike.id, calls.Edit.of(bike.prize, bike.prize)))
  })
}

test "nor can a volunteer who is playing, from what they're refused once the baskets are locked"
    with scenarios {
  set_time_limit(5m)
  two_worlds.run(play, worlds => {
    (fair, admin) = (Fair(locks_at: Clock.now() + 1m), signed_in("admin"))
    ann = fair.guest("ann", 3)
    fair.give("val", 1, giver: admin)
    fair.val.send(fair.drop([4], "Bike"))
    _ = worlds.secretly(owner: ann, outsiders: [copy fair.val], () => {
      ann.send(fair.drop([1, 2], "Bike"))
      ann.post_call(fair.drop([3], "Cake"))
    })

    fair.val.send(Server.choosing.rank(fair.id, fair.prize("Bike").id, none))
    use_a_slip(fair.val)
    scenarios.wait(1m)
    cake = fair.prize("Cake")
    for reply in [
      fair.val.post_call(Server.entries.void(fair.id, 1)),
      fair.val.post_call(
        Server.prizes.update(fair.id, cake.id, calls.Edit.of(cake.prize, cake.prize))
      ),
      fair.val.post_call(fair.removing("Cake")),
    ] {
      expect reply.contains("You have entries") or reply.contains("Reopen the baskets")
    }
  })
}

// Either way, Ann keeps the bike and the books, is skipped for the cake, and can't take the pie.
test "after the draw, not even a volunteer can tell apart two rankings that win the same prizes"
    with scenarios {
  set_time_limit(5m)
  two_worlds.run(play, worlds => {
    fair = Fair(win_limit: 2)
    fair.add("Pie")
    (ann, bo) = (fair.guest("ann", 4), fair.guest("bo", 9))
    for i, name in ["Bike", "Books", "Cake", "Pie"] { ann.send(fair.drop([i + 1], name)) }
    bo.send(fair.drop(List.filled_by(9, i => i + 5), "Pie"))
    _ = worlds.secretly(owner: ann, outsiders: [bo, copy fair.val, signed_in("admin")], () => {
      ann.send(Server.choosing.rank(fair.id, fair.prize("Books").id, fair.prize("Bike").id))
      ann.post_call(Server.choosing.rank(fair.id, fair.prize("Cake").id, none))
    })

    // The test can't make up these calls by itself.
    use_a_slip(fair.val)
    bike = fair.prize("Bike")
    _ = fair.val.send(Server.prizes.update(fair.id, bike.id, calls.Edit.of(bike.prize, bike.prize)))

    fair.val.send(fair.closing())
    _ = fair.val.send(fair.passing("Pie"))
    fair.val.send(fair.collecting("Bike"))
    expect fair.val.post_call(fair.giving_away("Cake", "ann")).contains("win limit")
    fair.val.send(fair.giving_away("Cake", "bo"))
  })
}

// The baskets are the same size either way, but their lists differ in who is on them, how long they
// are and how the others ranked them. Cy's own place is the same, however the shuffle goes.
test "after the draw, an entrant can't tell who else is on a list, or how many are" with scenarios {
  set_time_limit(5m)
  two_worlds.run(play, worlds => {
    fair = Fair(win_limit: 3)
    (cy, (ann, ann_id), (bo, bo_id)) = (fair.guest("cy", 3), invited("ann"), invited("bo"))
    for i, name in ["Bike", "Books", "Cake"] { cy.send(fair.drop([i + 1], name)) }
    _ = worlds.secretly_either(
      owner: fair.val,
      outsiders: [cy],
      () => {
        enter(fair, ann, ann_id, ["Bike", "Books", "Books", "Cake", "Cake"])
        ann.post_call(Server.choosing.rank(fair.id, fair.prize("Bike").id, none))
      },
      () => {
        enter(fair, bo, bo_id, ["Bike", "Books", "Cake"])
        enter(fair, ann, ann_id, ["Books", "Cake"])
        ann.post_call(Server.choosing.rank(fair.id, fair.prize("Books").id, none))
      },
    )

    fair.val.send(fair.closing())
    while fair.row("Books").holder?.name != "cy" { _ = fair.val.send(fair.passing("Books")) }
    while fair.row("Cake").holder is not none { _ = fair.val.send(fair.passing("Cake")) }

    use_a_slip(cy)
    bike = fair.prize("Bike")
    _ = cy.post_call(Server.prizes.update(fair.id, bike.id, calls.Edit.of(bike.prize, bike.prize)))
  })
}

test "no other guest can tell who a prize was given away to" with scenarios {
  set_time_limit(5m)
  two_worlds.run(play, worlds => {
    fair = Fair()
    (ann, _, _) = (fair.guest("ann", 2), fair.guest("bo", 1), fair.slip("Gran", 2))
    ann.send(fair.drop([1], "Bike"))
    ann.send(fair.drop([2], "Cake"))
    fair.val.send(fair.closing())
    _ = worlds.secretly_either(
      owner: fair.val,
      outsiders: [copy ann],
      () => fair.val.post_call(fair.giving_away("Cake", "Gran (slip 4)")),
      () => fair.val.post_call(fair.giving_away("Cake", "bo")),
    )

    expect fair.row("Cake").handover is not none
    use_a_slip(ann)
    bike = fair.prize("Bike")
    _ = ann.post_call(Server.prizes.update(fair.id, bike.id, calls.Edit.of(bike.prize, bike.prize)))
  })
}

// Has an outsider use a slip of their own, in another drawing.
fn use_a_slip(outsider: TestClient) {
  code = Fair.run_by(signed_in("admin"), drawings.Settings { name: "Gala" }).slip("Pop", 1).code
  _ = outsider.send(Server.visits.has_pin(code))
  outsider.send(Server.visits.sign_in(code, "9999", false))
}

// Gives a guest an entry for each of these prizes, which they drop in its basket.
fn enter(fair: Fair, guest: TestClient, guest_id: Str, names: [Str]) {
  given = fair.val.send(fair.giving(guest_id, names.size))
  for i, name in names { guest.send(fair.drop([given.first + i], name)) }
}

// List what a lower role may use after `except`, so that a route that's added later is refused too.
const only_for_admins = """
  /_calls/people/* except /_calls/people/list /_calls/people/invite /_calls/people/withdraw
  """

// This is called for each of two users, on one server. If the test can't make an export work, it
// prints a line to add here, and a release waits for that.
fn set_up_users(name: Str) -> Customer {
  (user, signed_out, admin) = (joined(name), joined("old-{name}"), signed_in("admin"))
  expect signed_out.post("/_calls/sign_out", "").status() == 204
  ((clerk, _), (leaver, leaver_id)) =
    (invited("clerk-{name}", :volunteer), invited("left-{name}", :volunteer))
  fair = take_part(user, name, admin)
  made = fair.slip("{name}'s gran", 1)
  gran = holder_of(made)
  _ = gran.send(Server.visits.has_pin(made.code))
  _ = gran.send(Server.visits.mine())
  gran.send(fair.drop([made.first], "Bike"))
  Customer {
    people: [user, gran],
    staff: [copy admin, copy clerk],  // They may see every user's data.
    staff_only: [
      "/_calls/people/*", "/_calls/pickup/*", "/_calls/closing/*", "/_calls/entries/*",
      "/_calls/drawings/create", "/_calls/drawings/update", "/_calls/drawings/delete",
      "/_calls/prizes/add", "/_calls/prizes/update", "/_calls/prizes/remove", "/_calls/slips/*",
    ],
    refused: [(signed_out, "/_calls/account/my_name"), (clerk, only_for_admins)],
    leavers: [(leaver, admin.new_call(Server.people.set_disabled(leaver_id, true)))],
  }
}

fn take_part(guest: TestClient, name: Str, volunteer: TestClient) -> Fair {
  fair = Fair.run_by(volunteer, drawings.Settings { name: "Fair" }, prizes: ["Bike", "Cake"])
  (bike, cake) = (fair.prize("Bike"), fair.prize("Cake"))
  _ = volunteer.send(Server.prizes.update(fair.id, bike.id, calls.Edit.of(bike.prize, bike.prize)))
  fair.give(name, 2)
  guest.send(fair.drop([1], "Bike"))
  guest.send(fair.drop([2], "Cake"))
  guest.send(Server.choosing.rank(fair.id, bike.id, none))
  guest.send(Server.choosing.rank(fair.id, bike.id, cake.id))
  fair
}
