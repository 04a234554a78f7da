import calls { Edit }
import test_tabs { css }
import server/scenarios { becomes_true, wait }
import ../share/study_terms { AddOnDetails, StudyDetails }
import ./main { play }
import ./panel
import ./studies
import ./testing/accounts { invited }
import ./testing/scenes { drafted, opened }
import ./testing/steps { Scene, opening, seated, testers }
import ./testing/tabs { choose_from_more, open_study }

with scenarios

test "a study reaches its panel when the producer opens it, and is then closed" with test_tabs {
  play(() => {
    scene = drafted()
    (ann, pia) = (seated(scene, "ann").open_tab("/"), open_study(scene.producer, scene))
    expect not ann.is_visible("Launch")
    pia.click("Open to the panel")
    pia.click("Open it")
    expect becomes_true(5s, () => ann.is_visible("Launch"))
    expect not pia.is_visible("Describe an add-on")
    pia.click("Close the study")
    pia.click("Close it")
    expect pia.texts(css(".byline .badge")) == ["Closed"] and not pia.is_visible("Close the study")
  })
}

test "a tester who went to a study's address too early sees it when it opens" with test_tabs {
  play(() => {
    scene = drafted()
    tab = open_study(seated(scene, "ann"), scene)
    scene.open()
    expect becomes_true(5s, () => tab.is_visible("You've priced 0 of 2."))
  })
}

test "a study isn't opened empty, twice, or with add-ons that its producer hasn't seen" {
  play(() => {
    scene = drafted()
    empty = Scene {
      ..scene,
      id: scene.producer.send(Server.studies.create(scene.summary().details)),
    }

    expect scene.producer.send(opening(empty)) fails e
      and e.message.contains("Describe an add-on first")
    expect scene.producer.send(Server.stages.close(scene.id)) fails e
      and e.message.contains("hasn't been opened")

    behind = opening(scene)
    _ = scene.producer.send(Server.add_ons.add(scene.id, AddOnDetails { name: "Fox" }))
    expect scene.producer.send(behind) fails e and e.code == "changed_elsewhere"
    scene.open()
    expect scene.producer.send(opening(scene)) fails e
      and e.message == "This study is already open."
  })
}

test "an open study's add-ons and currency are fixed, though it can be renamed" {
  play(() => {
    scene = opened()
    (caves, details, fox) =
      (scene.summary().add_ons[0], scene.summary().details, AddOnDetails { name: "Fox" })
    replies = [
      scene.producer.post_call(Server.add_ons.add(scene.id, fox)),
      scene.producer.post_call(
        Server.add_ons.update(scene.id, caves.id, Edit.of(caves.details, fox))
      ),
      scene.producer.post_call(Server.add_ons.remove(scene.id, Seen.of(caves))),
      scene.producer.post_call(Server.add_ons.move(scene.id, caves.id, none)),
      scene.producer.post_call(Server.studies.update(scene.id, Edit.of(details, StudyDetails {
        ..details,
        currency: :eur,
      }))),
    ]
    for reply in replies { expect reply.contains("This study has been opened") }
    _ = scene.producer.send(Server.studies.update(scene.id, Edit.of(details, StudyDetails {
      ..details,
      title: "Spring",
    })))
  })
}

test "details that were being edited as the study opened can still be saved" with test_tabs {
  play(() => {
    scene = drafted()
    tab = open_study(scene.producer, scene)
    choose_from_more(tab, "Edit details")
    tab.type("Name of the study", "Spring")
    tab.type("Currency", "eur")
    scene.open()
    wait(3s)
    tab.click("Save")
    expect tab.is_visible("This study has been opened, so its currency can't change.")
    expect tab.is_enabled("Currency")
    tab.type("Currency", "usd")
    tab.click("Save")
    expect scene.summary().details == StudyDetails { game: "Lantern Vale", title: "Spring" }
  })
}

test "only its producer closes a study, and then it can't be reopened or its panel changed" {
  play(() => {
    scene = opened()
    (ann, (_, bo_id), (quin, _)) = (seated(scene, "ann"), invited("bo"), invited("quin", :producer))
    for other in [ann, quin] {
      expect other.send(Server.stages.close(scene.id)) fails e and e.kind is :forbidden
    }

    scene.close()
    for call in [
      opening(scene),
      Server.panel.add(scene.id, [bo_id]),
      Server.panel.remove(scene.id, testers(scene)[0].id),
    ] {
      expect scene.producer.send(call) fails e and e.message.contains("This study has closed")
    }
  })
}
