import test_tabs { css }
import server/scenarios { TestClient, anonymous }
import ../share/prices { prices_of }
import ../share/study_terms { AddOnDetails }
import ./main { play }
import ./picks
import ./testing/accounts { give_role, invited, joined, signed_in }
import ./testing/scenes { answered, drafted, launched, opened }
import ./testing/steps { duplicated, giving, new_code, testers }
import ./testing/tabs { choose_from_more, open_study }

with scenarios

test "a producer starts a study, which is a draft, and renames it" with test_tabs {
  play(() => {
    tab = invited("pia", :producer).0.open_tab("/")
    tab.click("New study")
    tab.type("Game", "Lantern Vale")
    tab.type("Name of the study", "Launch add-ons")
    tab.click("Start the study")
    expect tab.texts(css("h1")) == ["Launch add-ons"]
    choose_from_more(tab, "Edit details")
    tab.type("Name of the study", "Spring add-ons")
    tab.click("Save")
    tab.click("Studies")
    expect tab.texts(css(".study-card h3")) == ["Spring add-ons"]
    expect tab.texts(css(".study-card .badge")) == ["Draft"]
  })
}

test "only the studio can start a study" {
  play(() => {
    creating = Server.studies.create(StudyDetails { game: "Mine", title: "Mine" })
    expect joined("ann").send(creating) fails e and e.kind is :forbidden
    expect anonymous().send(creating) fails e and e.kind is :signed_out
  })
}

test "a colleague can read a study, an admin can change it, and a stranger can't find it" {
  play(() => {
    (scene, (quin, _)) = (drafted(), invited("quin", :producer))
    adding = Server.add_ons.add(scene.id, AddOnDetails { name: "Fox" })
    expect quin.send(Server.studies.get(scene.id)).part == :colleague
    expect quin.send(adding) fails e and e.message == "Only this study's producer can do that."
    _ = signed_in("admin").send(adding)
    expect joined("mal").send(Server.studies.get(scene.id)) fails e and e.kind is :not_found
  })
}

test "a closed study is copied without its panel or prices, and the copy is deleted"
    with test_tabs {
  play(() => {
    (scene, _) = answered()
    scene.close()
    tab = open_study(invited("quin", :producer).0, scene)
    choose_from_more(tab, "Copy to a new draft")
    expect tab.texts(css("h1")) == ["Launch (copy)"]
      and tab.texts(css(".pitch h3")) == ["Caves", "Cloaks"]
    tab.click("Panel")
    expect tab.is_visible("Nobody is on the panel yet.")
    choose_from_more(tab, "Delete")
    tab.click("Delete it")
    expect tab.address() == "/" and tab.texts(css(".study-card h3")) == ["Launch"]
  })
}

test "a study can't be deleted once it has prices, or copied by a tester" {
  play(() => {
    (scene, ann) = answered()
    deleting = Server.studies.delete(Seen.of(scene.summary()))
    expect scene.producer.send(deleting) fails e and e.message.contains("close it instead")
    expect ann.send(deleting) fails e and e.kind is :forbidden
    expect ann.send(Server.studies.duplicate(scene.id)) fails e and e.kind is :forbidden
  })
}

fn status_lines(person: TestClient) -> List<Text> {
  person.open_tab("/").texts(css(".study-card small"))
}

test "the first screen tells each person where a study stands" with test_tabs {
  play(() => {
    (scene, ann) = answered()
    _ = duplicated(scene)
    expect status_lines(scene.producer)
      == ["2 add-ons and 0 testers so far", "1 of 5 testers finished"]
    expect status_lines(signed_in("bo")) == ["You've priced 1 of 2"]
    expect status_lines(joined("mal")).is_empty()

    scene.close()
    expect status_lines(ann) == ["The results are in"]
    tab = ann.open_tab("/")
    tab.click("Launch")
    expect tab.address() == "/studies/{scene.id}/results"
  })
}

test "a link counts all of a study's add-ons, and its card lists the first three" with test_tabs {
  play(() => {
    scene = opened(more_add_ons: ["Maps", "Fox", "Sleds"])
    hals = joined("hal").open_tab("/join/{scene.id}/{new_code(scene)}")
    expect hals.has_text(css("main"), "pia would like to know what you'd pay for 5 add-ons.")
    expect testers(scene).is_empty()

    scene.close()
    _ = duplicated(scene)
    tab = scene.producer.open_tab("/")
    expect tab.texts(css("main h2, .study-card h3"))
      == ["Under way", "Launch (copy)", "Finished", "Launch"]
    listed: List<Text> = ["Caves", "Cloaks", "Maps", "and 2 more"]
    expect tab.texts(css(".study-card li")) == listed + listed
  })
}

test "a promoted tester's list doesn't move with the others' prices or the studio's picks"
    with test_tabs {
  play(() => {
    (scene, bo) = (launched(), signed_in("bo"))
    give_role("bo", each(:producer, :admin))
    before = bo.send(Server.studies.list())
    expect before.map(study => study.progress) == [Progress { done: 0, total: 2 }]

    _ = signed_in("ann").send(giving(scene, scene.cloaks, prices_of(1, 2, 3, 4)))
    scene.producer.send(Server.picks.set(scene.id, scene.caves, Seen.of(none), 4.99))
    expect scene.summary().progress == Progress { done: 1, total: 2 }
    expect bo.send(Server.studies.list()) == before
    expect status_lines(bo) == ["You've priced 0 of 2"]
  })
}

test "a visitor is shown an example with no prices, and no real study" with test_tabs {
  play(() => {
    tab = anonymous().open_tab("/studies/{drafted().id}")
    expect tab.has_text(css("body"), "Fewest rejections")
      and not tab.has_text(css("body"), "$")
      and not tab.has_text(css("body"), "Caves")
  })
}
