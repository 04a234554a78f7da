// What becomes of an invitation when the admin who gave its role leaves.
import test_tabs { css }
import server/scenarios { TestClient, anonymous, checkpoint, kill, start }
import ./account { mailed_code, signed_in }
import ./main { play }
import ./panel { seated_invitee, testers }
import ./people { id_of, invited }
import ./results
import ./roles { Role, give_role }
import ./stages { opened }
import ./reset

with scenarios

// Returns the code in their link.
fn invite(sender: TestClient, name: Str, role: Role) -> Text {
  since = checkpoint()
  sender.send(Server.people.invite(name, "{name}@example.com", role))
  mailed_code(name, since)
}

fn accept(code: Str) {
  anonymous().send(Server.reset.set_password(code, "a-password"))
}

// What People says of each, as in "invited tester".
fn standings(names: [Str]) -> List<Text> {
  everyone = signed_in("admin").send(Server.people.list())
  names.map(name => {
    person = everyone.first_where(it => it.name == name) else return "nobody"
    "{if person.is_invited { "invited " } else { "" }}{person.role.name}"
  })
}

test "a disabled admin's invitations become a tester's, even if she's enabled again"
    with test_tabs {
  play(() => {
    (scene, (eve, eve_id), max) = (opened(), invited("eve", :admin), signed_in("admin"))
    jos_code = invite(eve, "jo", :admin)
    _ = (invite(eve, "kit", :producer), invite(max, "nan", :producer))
    accept(invite(eve, "lu", :producer))
    kill()
    start([])

    tab = max.open_tab("/people")
    tab.click("Change eve@example.com")
    tab.click("Disable")
    expect tab.texts(css("tbody b")) == ["Admin", "eve", "jo", "kit", "lu", "nan", "pia"]
    expect tab.texts(css("tbody td:nth-child(3)"))[2..6]
      == ["Tester", "Tester", "Producer", "Producer"]
    expect standings(["jo", "kit", "lu", "nan"])
      == ["invited tester", "invited tester", "producer", "invited producer"]

    max.send(Server.people.set_disabled(eve_id, false))
    accept(jos_code)
    jo = signed_in("jo")
    expect standings(["eve", "jo"]) == ["admin", "tester"]
    expect jo.send(Server.people.list()) fails e and e.kind is :forbidden
    expect jo.send(Server.results.get(scene.id, "")) fails e and e.kind is :not_found
    scene.pia.send(Server.panel.add(scene.id, [id_of(max, "jo")]))
    expect testers(scene).map(tester => tester.name) == ["jo"]
  })
}

test "a demoted admin takes with her just the roles that she was the last to give" {
  play(() => {
    (scene, (eve, _)) = (opened(), invited("eve", :admin))
    eve.send(Server.people.set_role(seated_invitee(scene, "ivy"), :admin))
    _ = invite(eve, "kit", :producer)
    give_role("kit", :admin)
    panel = testers(scene)

    give_role("eve", each(:producer, :tester))
    expect standings(["ivy", "kit"]) == ["invited tester", "invited admin"]
    expect testers(scene) == panel and panel.map(tester => tester.name) == ["ivy"]
  })
}
