// The studies that tests start from. Each is Pia's, and is called Launch.
import calls { Seen }
import server/scenarios { TestClient }
import ../../share/prices { prices_of }
import ../../share/segment_terms { Segment }
import ../../share/study_terms { AddOnDetails, Currency, StudyDetails }
import ../add_ons
import ../picks
import ../studies
import ./accounts { invited, signed_in }
import ./steps { Scene, add_segment, giving, moving, new_code, seated }

// It's in dollars, and has the add-ons Caves and Cloaks.
pub fn drafted() -> Scene {
  (pia, _) = invited("pia", :producer)
  id = pia.send(Server.studies.create(StudyDetails { game: "Lantern Vale", title: "Launch" }))
  caves = pia.send(Server.add_ons.add(id, AddOnDetails { name: "Caves" }))
  cloaks = pia.send(Server.add_ons.add(id, AddOnDetails { name: "Cloaks", kind: :costumes }))
  Scene { producer: pia, id, caves, cloaks }
}

pub fn opened(more_add_ons: [Str] = []) -> Scene {
  scene = drafted()
  for name in more_add_ons {
    _ = scene.producer.send(Server.add_ons.add(scene.id, AddOnDetails { name }))
  }

  scene.open()
  scene
}

pub fn opened_in(currency: Currency) -> Scene {
  scene = drafted()
  scene.set_details(StudyDetails { ..scene.summary().details, currency })
  scene.open()
  scene
}

pub const anns_prices = prices_of(2, 4, 6, 10)

// It's open. Ann and Bo are on its panel, and Ann has priced Caves.
pub fn launched() -> Scene {
  scene = opened()
  _ = seated(scene, "ann").send(giving(scene, scene.caves, anns_prices))
  _ = seated(scene, "bo")
  scene
}

// It's open. Four testers have priced Caves, only Ann has priced Cloaks, and Ed hasn't answered.
// Ann is returned too.
pub fn answered() -> (Scene, TestClient) {
  scene = opened()
  ann = seated(scene, "ann")
  _ = ann.send(giving(scene, scene.caves, prices_of(2, 4, 6, 10)))
  _ = ann.send(giving(scene, scene.cloaks, prices_of(0.50, 1, 1.50, 1.80)))
  _ = seated(scene, "bo").send(giving(scene, scene.caves, prices_of(1, 2, 5, 8)))
  _ = seated(scene, "cy").send(giving(scene, scene.caves, prices_of(4, 6, 9, 12)))
  _ = seated(scene, "di").send(giving(scene, scene.caves, prices_of(0, 1, 2, 2.01)))
  _ = seated(scene, "ed")
  (scene, ann)
}

// Ann and Bo are in Payers, Cy and Di are in Free, and Flo is in no segment. They've all priced
// Caves. Payers and Free are returned.
fn seat_five(scene: Scene) -> (Segment, Segment) {
  for (name, prices) in [
    ("ann", prices_of(4, 6, 9, 12)), ("bo", prices_of(5, 8, 10, 15)),
    ("cy", prices_of(0.50, 1, 2, 3)), ("di", prices_of(0, 1, 2, 4)), ("flo", prices_of(2, 3, 5, 8)),
  ] {
    _ = seated(scene, name).send(giving(scene, scene.caves, prices))
  }

  (payers, free) = (add_segment(scene, "Payers"), add_segment(scene, "Free"))
  scene.producer.send(moving(scene, payers, ["ann", "bo"]))
  scene.producer.send(moving(scene, free, ["cy", "di"]))
  (payers, free)
}

// It's open, with the panel from `seat_five`. Its link is on, and Pia has picked $2.99 for Caves.
// Payers and Free are returned too.
pub fn first_round() -> (Scene, Segment, Segment) {
  scene = opened()
  (payers, free) = seat_five(scene)
  scene.producer.send(Server.picks.set(scene.id, scene.caves, Seen.of(none), 2.99))
  _ = new_code(scene)
  (scene, payers, free)
}

// It's open. Ann, Bo and Gus are in Payers, Cy, Di and Ed are in Free, and Flo is in no segment.
// All but Gus have priced Caves, and only Cy has priced Cloaks. Payers and Free are returned too.
pub fn segmented(more_add_ons: [Str] = []) -> (Scene, Segment, Segment) {
  scene = opened(more_add_ons: more_add_ons)
  (payers, free) = seat_five(scene)
  _ = seated(scene, "ed").send(giving(scene, scene.caves, prices_of(1, 2, 3, 5)))
  _ = seated(scene, "gus")
  scene.producer.send(moving(scene, free, ["ed"]))
  scene.producer.send(moving(scene, payers, ["gus"]))
  _ = signed_in("cy").send(giving(scene, scene.cloaks, prices_of(0.50, 1, 2, 3)))
  (scene, payers, free)
}

// This is `segmented`'s study with a third add-on, Maps, which nobody has priced.
pub fn with_maps() -> Scene { segmented(more_add_ons: ["Maps"]).0 }
