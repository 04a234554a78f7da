import server/scenarios { TestClient }
import ../share/fairest { PriceRange }
import ../share/prices { prices_of }
import ./account { joined, signed_in }
import ./answers { giving }
import ./main { play }
import ./panel { seated }
import ./people { invited }
import ./stages { opened }
import ./studies { Scene }

with scenarios

// Four testers have priced Caves, only Ann has priced Cloaks, and Ed hasn't answered. Ann is
// returned too.
pub fn answered() -> (Scene, TestClient) {
  scene = opened()
  ann = seated(scene, "ann")
  _ = ann.send(giving(scene, scene.caves, prices_of(2, 4, 6, 10)))
  _ = ann.send(giving(scene, scene.cloaks, prices_of(0.50, 1, 1.50, 1.80)))
  _ = seated(scene, "bo").send(giving(scene, scene.caves, prices_of(1, 2, 5, 8)))
  _ = seated(scene, "cy").send(giving(scene, scene.caves, prices_of(4, 6, 9, 12)))
  _ = seated(scene, "di").send(giving(scene, scene.caves, prices_of(0, 1, 2, 2.01)))
  _ = seated(scene, "ed")
  (scene, ann)
}

test "the studio sees the results as they come in, with names" {
  play(() => {
    (scene, _) = answered()
    results = invited("quin", :producer).0.send(Server.results.get(scene.id, ""))
    expect results.findings.map(finding => finding.answer_count) == [4, 1]
    expect results.chosen?.fairest
      == Fairest { ranges: [PriceRange { low: 401, high: 799 }], rejections: 1 }
    expect results.answers.filter_map(answer => answer.name) == ["di", "bo", "ann", "cy"]
  })
}

test "a tester sees the results only once the study has closed, and without names" {
  play(() => {
    (scene, ann) = answered()
    asking = Server.results.get(scene.id, scene.caves)
    expect ann.send(asking) fails e
      and e.message == "The results are sealed until the producer closes this study."
    scene.pia.send(Server.stages.close(scene.id))
    shown = ann.send(asking).answers
    expect shown.map(answer => answer.is_mine) == [false, false, true, false]
    expect shown.all(answer => answer.name is none)
    expect joined("mal").send(asking) fails e and e.kind is :not_found
  })
}

test "a tester who is made an admin still can't look early, or leave the panel to do so" {
  play(() => {
    (scene, (ann, ann_id)) = (opened(), invited("ann"))
    scene.pia.send(Server.panel.add(scene.id, [ann_id]))
    signed_in("admin").send(Server.people.set_role(ann_id, :admin))
    expect ann.send(Server.results.get(scene.id, "")) fails e and e.kind is :forbidden
    expect ann.send(Server.panel.remove(scene.id, ann_id)) fails e and e.kind is :forbidden
    expect ann.send(Server.stages.close(scene.id)) fails e and e.kind is :forbidden
  })
}
