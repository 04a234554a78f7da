import test_tabs { css }
import server/scenarios { TestClient, anonymous }
import ../share/study_terms { AddOnDetails }
import ./account { joined }
import ./main { play }
import ./people { invited }

with scenarios

// Pia is a producer, `id` is her study's, and `caves` and `cloaks` are its two add-ons'.
pub data Scene { pia: TestClient, id: Text, caves: Text, cloaks: Text }

pub fn drafted() -> Scene {
  (pia, _) = invited("pia", :producer)
  id = pia.send(Server.studies.create(StudyDetails { game: "Lantern Vale", title: "Launch" }))
  caves = pia.send(Server.add_ons.add(id, AddOnDetails { name: "Caves" }))
  cloaks = pia.send(Server.add_ons.add(id, AddOnDetails { name: "Cloaks", kind: :costumes }))
  Scene { pia, id, caves, cloaks }
}

pub fn Scene.summary(self) -> StudySummary { @pia.send(Server.studies.get(@id)) }

test "a producer starts a study, which is a draft, and renames it" with test_tabs {
  play(() => {
    tab = invited("pia", :producer).0.open_tab("/")
    tab.click("New study")
    tab.type("Game", "Lantern Vale")
    tab.type("Name of the study", "Launch add-ons")
    tab.click("Start the study")
    expect tab.texts(css("h1")) == ["Launch add-ons"]
    tab.click("More")
    tab.click("Edit details")
    tab.type("Name of the study", "Spring add-ons")
    tab.click("Save")
    tab.click("Studies")
    expect tab.texts(css(".study-card h3")) == ["Spring add-ons"]
    expect tab.texts(css(".study-card .badge")) == ["Draft"]
  })
}

test "only the studio can start a study" {
  play(() => {
    creating = Server.studies.create(StudyDetails { game: "Mine", title: "Mine" })
    expect joined("ann").send(creating) fails e and e.kind is :forbidden
    expect anonymous().send(creating) fails e and e.kind is :signed_out
  })
}

test "a colleague can read a study, an admin can change it, and a stranger can't find it" {
  play(() => {
    (scene, (quin, _)) = (drafted(), invited("quin", :producer))
    adding = Server.add_ons.add(scene.id, AddOnDetails { name: "Fox" })
    expect quin.send(Server.studies.get(scene.id)).part == :colleague
    expect quin.send(adding) fails e and e.message == "Only this study's producer can do that."
    _ = account.signed_in("admin").send(adding)
    expect joined("mal").send(Server.studies.get(scene.id)) fails e and e.kind is :not_found
  })
}
