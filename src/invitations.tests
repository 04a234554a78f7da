// What becomes of an invitation when the admin who gave its role leaves.
import tasks
import test_tabs { css }
import server/scenarios { TestClient, anonymous, checkpoint, kill, start }
import ./main { play }
import ./panel
import ./people
import ./results
import ./roles { Role }
import ./reset
import ./testing/accounts { give_role, id_of, invited, mailed_code, signed_in }
import ./testing/scenes { opened }
import ./testing/steps { seated_invitee, testers }

with scenarios

// Returns the code in their link.
fn invite(sender: TestClient, name: Str, role: Role) -> Text {
  since = checkpoint()
  sender.send(Server.people.invite(name, "{name}@example.com", role))
  mailed_code(name, since)
}

fn accept(code: Str) {
  anonymous().send(Server.reset.set_password(code, "a-password"))
}

// What People says of each, as in "invited tester".
fn standings(names: [Str]) -> List<Text> {
  everyone = signed_in("admin").send(Server.people.list())
  names.map(name => {
    person = everyone.first_where(it => it.name == name) else return "nobody"
    "{if person.is_invited { "invited " } else { "" }}{person.role.name}"
  })
}

test "a disabled admin's invitations become a tester's, even if she's enabled again"
    with test_tabs {
  play(() => {
    (scene, (eve, eve_id), max) = (opened(), invited("eve", :admin), signed_in("admin"))
    jos_code = invite(eve, "jo", :admin)
    _ = (invite(eve, "kit", :producer), invite(max, "nan", :producer))
    accept(invite(eve, "lu", :producer))
    kill()
    start([])

    tab = max.open_tab("/people")
    tab.click("Change eve@example.com")
    tab.click("Disable")
    expect tab.texts(css("tbody b")) == ["Admin", "eve", "jo", "kit", "lu", "nan", "pia"]
    expect tab.texts(css("tbody td:nth-child(3)"))[2..6]
      == ["Tester", "Tester", "Producer", "Producer"]
    expect standings(["jo", "kit", "lu", "nan"])
      == ["invited tester", "invited tester", "producer", "invited producer"]

    max.send(Server.people.set_disabled(eve_id, false))
    accept(jos_code)
    jo = signed_in("jo")
    expect standings(["eve", "jo"]) == ["admin", "tester"]
    expect jo.send(Server.people.list()) fails e and e.kind is :forbidden
    expect jo.send(Server.results.get(scene.id, "")) fails e and e.kind is :not_found
    scene.producer.send(Server.panel.add(scene.id, [id_of(max, "jo")]))
    expect testers(scene).map(tester => tester.name) == ["jo"]
  })
}

test "a demoted admin takes with her just the roles that she was the last to give" {
  play(() => {
    (scene, (eve, _)) = (opened(), invited("eve", :admin))
    eve.send(Server.people.set_role(seated_invitee(scene, "ivy"), :admin))
    _ = invite(eve, "kit", :producer)
    give_role("kit", :admin)
    panel = testers(scene)

    give_role("eve", each(:producer, :tester))
    expect standings(["ivy", "kit"]) == ["invited tester", "invited admin"]
    expect testers(scene) == panel and panel.map(tester => tester.name) == ["ivy"]
  })
}

test "an admin who is made an admin again, or whose disabling is refused, keeps her invitations" {
  play(() => {
    ((eve, eve_id), (pia, _)) = (invited("eve", :admin), invited("pia", :producer))
    _ = invite(eve, "jo", :admin)
    give_role("eve", :admin)
    for caller in [eve, pia] {
      expect caller.send(Server.people.set_disabled(eve_id, true)) fails e and e.kind is :forbidden
    }

    expect standings(["jo"]) == ["invited admin"]
  })
}

test "no role that an admin gives while she's being disabled or demoted outlasts her" {
  play(() => {
    ((eve, eve_id), max) = (invited("eve", :admin), signed_in("admin"))
    _ = invite(max, "kit", :tester)
    calls = [
      Server.people.invite("jo", "jo@example.com", :admin),
      Server.people.set_role(id_of(max, "kit"), :admin),
    ]
    ousting =
      each(Server.people.set_disabled(eve_id, true), Server.people.set_role(eve_id, :producer))
    statuses = simulate(only: [], () => tasks.map_index(3, i => {
      (if i == 1 { max.post_call(ousting) } else { eve.post_call(calls[i / 2]) }).status()
    }))

    expect statuses[1] == 200 and statuses.all(status => status is 200 | 401 | 403)
    expect standings(["jo", "kit"])
      == [if statuses[0] == 200 { "invited tester" } else { "nobody" }, "invited tester"]
  })
}

// ## Any series of changes

// The first admin is always one. Eve starts as another, and Jo and Kit with no account.
type Giver = admin | eve | jo
type Invitee = jo | kit
type Leaver = eve | jo

type Step =
  | invite(Giver, Invitee, Role)
  | correct(Giver, Invitee, Role)
  | accept(Invitee)
  | withdraw(Invitee)
  | make(Leaver, Role)
  | set_disabled(Leaver, Bool)
  | restart

type Steps = List<Step> where it.size <= 10

// `given_by` is whoever last gave them a role, and `code` is from their link, while that works.
data Account {
  role: Role,
  given_by: Text,
  is_invited: Bool = true,
  is_disabled: Bool = false,
  code: Text? = none,
}

// The accounts as NOTES.md says they should be, by name.
type Model { accounts: Map<Text, Account> }

fn Model.is_admin(self, name: Str) -> Bool {
  @accounts.get(name) is some(it) and it.role == :admin and not it.is_invited and not it.is_disabled
}

fn Model.give(edit self, giver: Str, name: Str, role: Role) {
  if not @is_admin(giver) or giver == name { return }
  if edit @accounts.get(name) is some(account) {
    signed_in(giver).send(Server.people.set_role(id_of(signed_in("admin"), name), role))
    (account.role, account.given_by) = (role, giver)
  }
}

// A step that its caller couldn't take does nothing.
fn Model.take_step(edit self, step: Step, admin: TestClient) {
  match step {
    :invite(giver, invitee, role) => {
      known = @accounts.get(invitee.name)
      if not @is_admin(giver.name) or known?.is_invited == false or known?.is_disabled == true {
        return
      }

      code = invite(signed_in(giver.name), invitee.name, role)
      @accounts[invitee.name] = Account { role, given_by: giver.name, code }
    }
    :correct(giver, invitee, role) => @give(giver.name, invitee.name, role)
    :make(leaver, role) => @give("admin", leaver.name, role)
    :accept(invitee) => if edit @accounts.get(invitee.name) is some(account) {
      accept(account.code.take() else return)
      account.is_invited = false
    }
    :withdraw(invitee) => if @accounts.get(invitee.name)?.is_invited == true {
      admin.send(Server.people.withdraw(id_of(admin, invitee.name)))
      _ = @accounts.swap_remove(invitee.name)
    }
    :set_disabled(leaver, is_disabled) => if edit @accounts.get(leaver.name) is some(account) {
      admin.send(Server.people.set_disabled(id_of(admin, leaver.name), is_disabled))
      account.is_disabled = is_disabled
      if is_disabled { account.code = none }
    }
    :restart => {
      kill()
      start([])
    }
  }
}

test "an invitation has a studio role just while its giver has been an admin ever since" (
  first_role: Role,
  steps: Steps,
  last: Step,
) {
  set_time_limit(3m)
  play(() => {
    (_, admin) = (invited("eve", :admin), signed_in("admin"))
    var model = Model { accounts: Map() }
    for name in ["admin", "eve"] {
      model.accounts[name] = Account { role: :admin, given_by: "", is_invited: false }
    }

    // Whatever happens in between, Eve invites both at the start, and is disabled by the end.
    beginning: List<Step> = [:invite(:eve, :jo, :admin), :invite(:eve, :kit, first_role)]
    ending: List<Step> = [:set_disabled(:eve, true), last, :accept(:jo), :accept(:kit)]
    for step in beginning + steps + ending {
      model.take_step(step, admin)
      admins = model.accounts.keys().filter(name => model.is_admin(name))
      for _, edit account in model.accounts {
        if account.is_invited and not admins.has(account.given_by) { account.role = :tester }
      }

      listed = admin.send(Server.people.list())
      expect listed.size == model.accounts.size
      for person in listed {
        account = model.accounts.get(person.email.cut('@').0) else panic("not in the model")
        expect (person.role, person.is_invited) == (account.role, account.is_invited)
      }
    }
  })
}
