// What a change of role does to someone's place on a panel.
import calls { Edit, ExportCall, Seen }
import tasks
import test_tabs { css }
import server/scenarios { TestClient, kill, start }
import ../share/prices { prices_of }
import ../share/study_terms { AddOnDetails, Stage, StudyDetails }
import ./answers
import ./copies
import ./links
import ./main { play }
import ./panel
import ./people
import ./stages
import ./studies
import ./results
import ./add_ons
import ./testing/accounts { give_role, id_of, invited, signed_in }
import ./testing/scenes { anns_prices, launched, opened }
import ./testing/steps { Scene, duplicated, giving, new_code, opening, own_prices, testers }
import ./testing/tabs { open_panel }

with scenarios

fn adding(scene: Scene, names: [Str]) -> ExportCall<()> {
  admin = signed_in("admin")
  Server.panel.add(scene.id, names.map(name => id_of(admin, name)))
}

const why_barred = "in the studio while this study was under way"

fn expect_barred(caller: TestClient, call: ExportCall<()>) {
  expect caller.send(call) fails e and e.kind is :forbidden and e.message.contains(why_barred)
}

fn panel_names(scene: Scene) -> List<Text> { testers(scene).map(tester => tester.name).sorted() }

fn offered(scene: Scene) -> List<Text> {
  tab = open_panel(scene.producer, scene)
  tab.type("Testers to add", "example")
  tab.texts(css("[role=option]")).sorted()
}

test "a demoted producer can't join or be added to a study that was open" with test_tabs {
  play(() => {
    (scene, (quin, _), _) = (launched(), invited("quin", :producer), invited("cy"))
    code = new_code(scene)
    give_role("quin", :tester)
    expect_barred(quin, Server.links.join(scene.id, code))
    tab = quin.open_tab("/join/{scene.id}/{code}")
    expect tab.has_text(css("body"), "You were {why_barred}") and not tab.is_visible("Take part")
    expect offered(scene) == ["cy (cy@example.com)"]

    expect_barred(scene.producer, adding(scene, ["cy", "quin"]))
    expect_barred(signed_in("admin"), adding(scene, ["quin", "cy"]))
    expect panel_names(scene) == ["ann", "bo"]
    scene.producer.send(adding(scene, ["cy"]))

    kill()
    start([])
    scene.producer.send(Server.links.switch(scene.id, false))
    expect_barred(quin, Server.links.join(scene.id, new_code(scene)))
    expect_barred(quin, Server.links.join(scene.id, code))
    expect_barred(scene.producer, adding(scene, ["quin"]))
    expect panel_names(scene) == ["ann", "bo", "cy"]
  })
}

test "a demoted producer can't use her own link, and runs her study again once she's promoted" {
  play(() => {
    scene = launched()
    joining = Server.links.join(scene.id, new_code(scene))
    give_role("pia", :tester)
    expect_barred(scene.producer, joining)

    give_role("pia", :producer)
    expect_barred(scene.producer, joining)
    results = scene.producer.send(Server.results.get(scene.id, scene.caves))
    expect results.answers.map(answer => answer.prices) == [anns_prices]
    scene.close()
    expect scene.summary().stage == :closed
  })
}

test "a demotion bars someone from a draft, but not from a copy that's made later" with test_tabs {
  play(() => {
    (scene, (quin, _)) = (launched(), invited("quin", :producer))
    id = scene.producer.send(Server.studies.create(StudyDetails { game: "Vale", title: "Winter" }))
    winter = Scene { ..scene, id }
    _ = scene.producer.send(Server.add_ons.add(winter.id, AddOnDetails { name: "Sleds" }))
    give_role("quin", :tester)
    copied = duplicated(scene)

    expect_barred(scene.producer, adding(winter, ["quin"]))
    expect_barred(quin, Server.links.join(winter.id, new_code(winter)))
    winter.open()
    expect_barred(scene.producer, adding(winter, ["quin"]))

    expect offered(copied).has("quin (quin@example.com)")
    scene.producer.send(adding(copied, ["quin"]))
    copied.open()
    _ = quin.send(giving(copied, copied.caves, prices_of(1, 2, 5, 8)))
    expect own_prices(copied, quin) == [some(prices_of(1, 2, 5, 8)), none]
  })
}

test "a tester who is promoted and demoted keeps her seat and prices, and isn't barred" {
  play(() => {
    (scene, ann) = (launched(), signed_in("ann"))
    give_role("ann", :producer)
    give_role("ann", :tester)
    expect own_prices(scene, ann) == [some(anns_prices), none]
    changed = prices_of(3, 5, 7, 9)
    _ = ann.send(
      Server.answers.give(scene.id, scene.caves, Edit.of(some(anns_prices), some(changed)))
    )
    expect own_prices(scene, ann) == [some(changed), none]

    scene.producer.send(Server.panel.remove(scene.id, id_of(scene.producer, "ann")))
    scene.producer.send(adding(scene, ["ann"]))
    expect panel_names(scene) == ["ann", "bo"]
  })
}

test "a tester who is taken off a panel while promoted can't come back to it" {
  play(() => {
    (scene, bo) = (launched(), signed_in("bo"))
    give_role("bo", :producer)
    scene.producer.send(Server.panel.remove(scene.id, id_of(scene.producer, "bo")))
    expect bo.send(Server.results.get(scene.id, scene.caves)).answers[0].prices == anns_prices
    give_role("bo", :tester)
    expect_barred(scene.producer, adding(scene, ["bo"]))
    expect_barred(bo, Server.links.join(scene.id, new_code(scene)))
  })
}

test "correcting an invitation's role bars nobody" {
  play(() => {
    (scene, admin) = (launched(), signed_in("admin"))
    for name in ["di", "ed"] {
      admin.send(Server.people.invite(name, "{name}@example.com", :producer))
    }

    give_role("di", :tester)
    admin.send(Server.people.invite("ed", "ed@example.com", :tester))
    scene.producer.send(adding(scene, ["di", "ed"]))
    expect panel_names(scene) == ["ann", "bo", "di", "ed"]
  })
}

test "an admin is barred too, even if they're demoted in two steps and while disabled" {
  play(() => {
    (scene, (_, quin_id), admin) = (launched(), invited("quin", :admin), signed_in("admin"))
    admin.send(Server.people.set_disabled(quin_id, true))
    if each(true, false) { give_role("quin", :producer) }
    give_role("quin", :tester)
    admin.send(Server.people.set_disabled(quin_id, false))
    expect scene.producer.send(adding(scene, ["quin"])) fails e
      and e.message == "quin was {why_barred}, and so can't be on its panel."
  })
}

test "making a tester a tester again, or a demotion that's refused, bars nobody" {
  play(() => {
    (scene, _, admin) = (launched(), invited("cy"), signed_in("admin"))
    give_role("cy", :tester)
    scene.producer.send(adding(scene, ["cy"]))

    demoting = Server.people.set_role(id_of(admin, "admin"), :tester)
    for caller in [admin, scene.producer] {
      expect caller.send(demoting) fails e and e.kind is :forbidden
    }

    expect admin.send(Server.links.join(scene.id, new_code(scene))) fails e
      and e.message.starts_with("Producers and admins")
  })
}

test "a study that someone is barred from can still be deleted" {
  play(() => {
    (scene, (quin, _)) = (opened(), invited("quin", :producer))
    joining = Server.links.join(scene.id, new_code(scene))
    give_role("quin", :tester)
    scene.producer.send(Server.studies.delete(Seen.of(scene.summary())))
    expect quin.send(joining) fails e and e.kind is :not_found
  })
}

test "a promoted tester can't ask who may be added to their own panel" {
  play(() => {
    scene = launched()
    give_role("bo", :admin)
    expect signed_in("bo").send(Server.panel.candidates(scene.id)) fails e and e.kind is :forbidden
  })
}

test "joining or being added during a demotion gets no seat" {
  play(() => {
    (scene, (quin, quin_id), admin) = (opened(), invited("quin", :producer), signed_in("admin"))
    code = new_code(scene)
    statuses = simulate(only: [], () => tasks.map_index(3, i => match i {
      0 => admin.post_call(Server.people.set_role(quin_id, :tester)).status()
      1 => quin.post_call(Server.links.join(scene.id, code)).status()
      else => scene.producer.post_call(Server.panel.add(scene.id, [quin_id])).status()
    }))

    expect statuses == [200, 403, 403] and testers(scene).is_empty()
  })
}

// ## Any series of changes

type Which = oldest | newest

type Step =
  | make(Role)
  | add(Which)
  | join(Which)
  | remove(Which)
  | advance(Which)
  | duplicate
  | copy_with_panel(Which)
  | restart

type Steps = List<Step> where it.size <= 12

// Quin's history in one study. `has_watched` is noted when the server lets him read its panel.
data History {
  scene: Scene,
  code: Text,
  stage: Stage,
  is_seated: Bool = false,
  was_removed: Bool = false,
  has_watched: Bool = false,
}

fn history_of(scene: Scene) -> History {
  History { scene, code: new_code(scene), stage: scene.summary().stage }
}

fn is_accepted<T: Owned>(caller: TestClient, call: ExportCall<T>) -> Bool {
  status = caller.post_call(call).status()
  expect status is 200 | 403 | 404
  status == 200
}

test "a tester can have a seat just if they've never had the studio's view of that study" (
  first_role: Role,
  steps: Steps,
) {
  set_time_limit(3m)
  play(() => {
    (launch, (quin, quin_id), admin) = (launched(), invited("quin", first_role), signed_in("admin"))
    (pia, ann) = (launch.producer, signed_in("ann"))
    var role = first_role
    var histories: List<History> = [history_of(launch)]

    // Whatever has happened, he ends as a tester who tries each way onto a panel.
    ending: List<Step> = [:make(:tester), :join(:oldest), :add(:oldest), :add(:newest)]
    for step in steps + ending {
      for edit history in histories {
        if is_accepted(quin, Server.panel.get(history.scene.id)) { history.has_watched = true }
      }

      at = match step {
        :add(:newest) | :join(:newest) | :remove(:newest) | :advance(:newest) => histories.size - 1
        :copy_with_panel(:newest) => histories.size - 1
        else => 0
      }

      History { scene, code, stage, is_seated, was_removed, has_watched } = copy histories[at]
      is_welcome = role == :tester and not has_watched
      match step {
        :make(next) => {
          admin.send(Server.people.set_role(quin_id, next))
          role = next
        }
        :add(_) => {
          may_add = is_welcome and stage != :closed
          expect is_accepted(pia, Server.panel.add(scene.id, [quin_id])) == may_add
          if may_add { histories[at].is_seated = true }
        }
        :join(_) => {
          may_join = is_welcome and stage == :open and not was_removed
          expect is_accepted(quin, Server.links.join(scene.id, code))
            == (may_join or (is_seated and stage != :draft))
          if may_join { histories[at].is_seated = true }
        }
        :remove(_) => if is_seated and stage != :closed {
          pia.send(Server.panel.remove(scene.id, quin_id))
          (histories[at].is_seated, histories[at].was_removed) = (false, true)
        }
        :advance(_) => if stage != :closed {
          pia.send(if stage == :draft { opening(scene) } else { Server.stages.close(scene.id) })
          histories[at].stage = if stage == :draft { :open } else { :closed }
        }
        :duplicate => histories.push(history_of(duplicated(scene)))
        :copy_with_panel(_) => {
          id = pia.send(Server.copies.with_panel(scene.id)).study_id
          fresh = history_of(Scene { ..scene, id })
          histories.push(History { ..fresh, is_seated: is_seated and role == :tester })
        }
        :restart => {
          kill()
          start([])
        }
      }

      for history in histories {
        expect panel_names(history.scene).has("quin") == history.is_seated
        expect not (history.is_seated and history.has_watched)
      }

      expect own_prices(launch, ann) == [some(anns_prices), none]
    }
  })
}
