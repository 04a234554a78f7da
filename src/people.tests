import test_tabs { css }
import server/scenarios { anonymous, checkpoint }
import ./main { play }
import ./people
import ./reset
import ./testing/accounts { id_of, invited, mailed_code, signed_in }
import ./testing/scenes { opened }
import ./testing/steps { seated, seated_invitee, testers }

test "an admin invites someone as a producer, demotes them, and disables them"
    with scenarios, test_tabs {
  play(() => {
    (office, since) = (signed_in("admin").open_tab("/account"), checkpoint())
    office.click("People")
    office.type("Their name", "ann")
    office.type("Their email", "ann@example.com")
    office.type("Their role", "producer")
    office.click("Invite")
    anonymous().send(Server.reset.set_password(mailed_code("ann", since), "a-password"))

    ann = signed_in("ann")
    expect ann.send(Server.people.list()).size == 2
    office.click("Change ann@example.com")
    office.click("Make tester")
    expect ann.send(Server.people.list()) fails e and e.kind is :forbidden
    office.click("Change ann@example.com")
    office.click("Disable")
    expect ann.send(Server.people.list()) fails e and e.kind is :signed_out
  })
}

test "a producer withdraws an invitation, and disables and enables a tester"
    with scenarios, test_tabs {
  play(() => {
    scene = opened()
    _ = (seated(scene, "ann"), seated_invitee(scene, "ivy"))
    tab = scene.producer.open_tab("/people")
    tab.click("Change ivy@example.com")
    expect tab.texts(css("[role=menuitem]")) == ["Disable", "Withdraw the invitation"]
    tab.click("Withdraw the invitation")
    expect tab.texts(css("tbody b")) == ["Admin", "ann", "pia"]
    expect testers(scene).map(tester => tester.name) == ["ann"]

    tab.click("Change ann@example.com")
    expect tab.texts(css("[role=menuitem]")) == ["Disable"]
    tab.click("Disable")
    expect tab.texts(css("tbody :is(b, .badge)")) == ["Admin", "ann", "Disabled", "pia"]
    tab.click("Change ann@example.com")
    tab.click("Enable")
    expect tab.texts(css("tbody :is(b, .badge)")) == ["Admin", "ann", "pia"]
    expect testers(scene).map(tester => tester.name) == ["ann"]
  })
}

test "a producer can't give a role, or change their equals or an admin" with scenarios {
  play(() => {
    ((ann, _), _) = (invited("ann", :producer), invited("bo", :producer))
    inviting = Server.people.invite("cy", "cy@example.com", :producer)
    expect ann.send(inviting) fails e and e.kind is :forbidden
    for person in ann.send(Server.people.list()) {
      expect ann.send(Server.people.set_disabled(person.id, true)) fails e and e.kind is :forbidden
    }
  })
}

test "an admin can disable another, even the first, but not themselves" with scenarios {
  play(() => {
    ((ann, ann_id), first) = (invited("ann", :admin), signed_in("admin"))
    ann.send(Server.people.set_disabled(id_of(ann, "admin"), true))
    expect first.send(Server.people.list()) fails e and e.kind is :signed_out
    expect ann.send(Server.people.set_disabled(ann_id, true)) fails e and e.kind is :forbidden
  })
}
