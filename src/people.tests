import test_tabs { open_tab }
import server/scenarios { TestClient, anonymous, checkpoint }
import ./account { mailed_code, signed_in }
import ./fair { Fair }
import ./main { play }
import ./people
import ./reset
import ./roles { Role }

// Returns someone whom the admin has invited, and their account's id.
pub fn invited(name: Str, role: Role = :guest) -> (TestClient, Text) {
  (admin, since) = (signed_in("admin"), checkpoint())
  admin.send(Server.people.invite(name, "{name}@example.com", role))
  anonymous().send(Server.reset.set_password(mailed_code(name, since), "a-password"))
  (signed_in(name), id_of(admin, name))
}

pub fn id_of(staff: TestClient, name: Str) -> Text {
  everyone = staff.send(Server.people.list())
  copy (everyone.first_where(it => it.email == "{name}@example.com") else panic("not listed")).id
}

test "an organizer invites a volunteer, demotes them, and disables them" with scenarios, test_tabs {
  play(() => {
    (office, since) = (signed_in("admin").open_tab("/account"), checkpoint())
    office.click("People")
    office.type("Their name", "ann")
    office.type("Their email", "ann@example.com")
    office.type("Their role", "volunteer")
    office.click("Invite")
    anonymous().send(Server.reset.set_password(mailed_code("ann", since), "a-password"))

    ann = signed_in("ann")
    expect ann.send(Server.people.list()).size == 2
    office.click("Change ann@example.com")
    office.click("Make guest")
    expect ann.send(Server.people.list()) fails e and e.kind is :forbidden
    office.click("Change ann@example.com")
    office.click("Disable")
    expect ann.send(Server.people.list()) fails e and e.kind is :signed_out
  })
}

test "volunteers can't give a role, or change their equals or an organizer" with scenarios {
  play(() => {
    ((ann, _), _) = (invited("ann", :volunteer), invited("bo", :volunteer))
    inviting = Server.people.invite("cy", "cy@example.com", :volunteer)
    expect ann.send(inviting) fails e and e.kind is :forbidden
    for person in ann.send(Server.people.list()) {
      expect ann.send(Server.people.set_disabled(person.id, true)) fails e and e.kind is :forbidden
    }
  })
}

test "only an organizer disables or enables an account" with scenarios, test_tabs {
  play(() => {
    ((val, _), (ann, ann_id), olga) =
      (invited("val", :volunteer), invited("ann"), signed_in("admin"))
    val.send(Server.people.invite("bo", "bo@example.com", :guest))
    tab = val.open_tab("/people")
    expect not tab.is_visible("Change ann@example.com")
    tab.click("Change bo@example.com")
    expect tab.texts(test_tabs.role(:menuitem)) == ["Withdraw invitation"]

    expect val.send(Server.people.set_disabled(ann_id, true)) fails e and e.kind is :forbidden
    expect ann.send(Server.account.my_name()) == "ann"
    olga.send(Server.people.set_disabled(ann_id, true))
    expect val.send(Server.people.set_disabled(ann_id, false)) fails e and e.kind is :forbidden
    expect anonymous().send(Server.account.sign_in("ann@example.com", "a-password")) fails _
    olga.send(Server.people.set_disabled(ann_id, false))
    expect signed_in("ann").send(Server.account.my_name()) == "ann"
  })
}

test "an organizer can disable another, even the first, but not themselves" with scenarios {
  play(() => {
    ((ann, ann_id), first) = (invited("ann", :organizer), signed_in("admin"))
    ann.send(Server.people.set_disabled(id_of(ann, "admin"), true))
    expect first.send(Server.people.list()) fails e and e.kind is :signed_out
    expect ann.send(Server.people.set_disabled(ann_id, true)) fails e and e.kind is :forbidden
  })
}

test "an invitation can be withdrawn only until its guest has been given entries" with scenarios {
  play(() => {
    fair = Fair()
    for name in ["ann", "bo"] {
      fair.val.send(Server.people.invite(name, "{name}@example.com", :guest))
    }

    fair.give("ann", 5)
    fair.val.send(Server.people.withdraw(id_of(fair.val, "bo")))
    expect fair.val.send(Server.people.withdraw(id_of(fair.val, "ann"))) fails e
      and e.message.contains("stay on record")
  })
}
