// The studies that tests start from. Each is Pia's, and is called Launch.
import calls { Edit, Seen }
import server/scenarios { TestClient }
import ../../share/prices { prices_of }
import ../../share/segment_terms { Segment }
import ../../share/study_terms { AddOnDetails, Currency, StudyDetails }
import ../add_ons
import ../picks
import ../studies
import ./accounts { invited, signed_in }
import ./steps { Scene, add_segment, giving, moving, new_code, opening, seated }

pub fn drafted() -> Scene {
  (pia, _) = invited("pia", :producer)
  id = pia.send(Server.studies.create(StudyDetails { game: "Lantern Vale", title: "Launch" }))
  caves = pia.send(Server.add_ons.add(id, AddOnDetails { name: "Caves" }))
  cloaks = pia.send(Server.add_ons.add(id, AddOnDetails { name: "Cloaks", kind: :costumes }))
  Scene { producer: pia, id, caves, cloaks }
}

pub fn opened() -> Scene {
  scene = drafted()
  scene.producer.send(opening(scene))
  scene
}

pub fn opened_in(currency: Currency) -> Scene {
  scene = drafted()
  details = scene.summary().details
  _ = scene.producer.send(Server.studies.update(scene.id, Edit.of(details, StudyDetails {
    ..details,
    currency,
  })))

  scene.producer.send(opening(scene))
  scene
}

pub const anns_prices = prices_of(2, 4, 6, 10)

// Pia's study is open. Ann and Bo are on its panel, and Ann has priced Caves.
pub fn launched() -> Scene {
  scene = opened()
  _ = seated(scene, "ann").send(giving(scene, scene.caves, anns_prices))
  _ = seated(scene, "bo")
  scene
}

// Four testers have priced Caves, only Ann has priced Cloaks, and Ed hasn't answered. Ann is
// returned too.
pub fn answered() -> (Scene, TestClient) {
  scene = opened()
  ann = seated(scene, "ann")
  _ = ann.send(giving(scene, scene.caves, prices_of(2, 4, 6, 10)))
  _ = ann.send(giving(scene, scene.cloaks, prices_of(0.50, 1, 1.50, 1.80)))
  _ = seated(scene, "bo").send(giving(scene, scene.caves, prices_of(1, 2, 5, 8)))
  _ = seated(scene, "cy").send(giving(scene, scene.caves, prices_of(4, 6, 9, 12)))
  _ = seated(scene, "di").send(giving(scene, scene.caves, prices_of(0, 1, 2, 2.01)))
  _ = seated(scene, "ed")
  (scene, ann)
}

// Ann, Bo and Gus are in Payers, Cy, Di and Ed are in Free, and Flo is in no segment. All but Gus
// have priced Caves, and only Cy has priced Cloaks. Payers and Free are returned too.
pub fn segmented() -> (Scene, Segment, Segment) { with_segments(opened()) }

pub fn with_segments(take scene: Scene) -> (Scene, Segment, Segment) {
  for (name, prices) in [
    ("ann", prices_of(4, 6, 9, 12)), ("bo", prices_of(5, 8, 10, 15)),
    ("cy", prices_of(0.50, 1, 2, 3)), ("di", prices_of(0, 1, 2, 4)),
    ("ed", prices_of(1, 2, 3, 5)), ("flo", prices_of(2, 3, 5, 8)),
  ] {
    _ = seated(scene, name).send(giving(scene, scene.caves, prices))
  }

  _ = seated(scene, "gus")
  _ = signed_in("cy").send(giving(scene, scene.cloaks, prices_of(0.50, 1, 2, 3)))
  (payers, free) = (add_segment(scene, "Payers"), add_segment(scene, "Free"))
  scene.producer.send(moving(scene, payers, ["ann", "bo", "gus"]))
  scene.producer.send(moving(scene, free, ["cy", "di", "ed"]))
  (scene, payers, free)
}

// This is `segmented`'s study with a third add-on, Maps, which nobody has priced.
pub fn with_maps() -> Scene {
  scene = drafted()
  _ = scene.producer.send(Server.add_ons.add(scene.id, AddOnDetails { name: "Maps" }))
  scene.producer.send(opening(scene))
  with_segments(scene).0
}

// Pia's study is open, its link is on, and she has picked $2.99 for Caves, which everyone has
// priced. They're sorted as in `first_panel`. Payers and Free are returned too.
pub fn first_round() -> (Scene, Segment, Segment) {
  scene = opened()
  for (name, prices) in [
    ("ann", prices_of(4, 6, 9, 12)), ("bo", prices_of(5, 8, 10, 15)),
    ("cy", prices_of(0.50, 1, 2, 3)), ("di", prices_of(0, 1, 2, 4)), ("flo", prices_of(2, 3, 5, 8)),
  ] {
    _ = seated(scene, name).send(giving(scene, scene.caves, prices))
  }

  (payers, free) = (add_segment(scene, "Payers"), add_segment(scene, "Free"))
  scene.producer.send(moving(scene, payers, ["ann", "bo"]))
  scene.producer.send(moving(scene, free, ["cy", "di"]))
  scene.producer.send(Server.picks.set(scene.id, scene.caves, Seen.of(none), 2.99))
  _ = new_code(scene)
  (scene, payers, free)
}
