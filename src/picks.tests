import test_tabs { css }
import server/scenarios
import ./main { play }
import ./people { invited }
import ./results { answered, open_results }
import ./stages

with scenarios

test "a producer picks a price after the close, and clears it" with test_tabs {
  play(() => {
    (scene, ann) = answered()
    scene.pia.send(Server.stages.close(scene.id))
    tab = open_results(scene.pia, scene)
    tab.type("Try a price", "6.99")
    tab.click("Pick $6.99")
    expect tab.texts(css(".finding .badge")) == ["Picked $6.99"]
    expect ann.send(Server.results.get(scene.id, "")).findings.all(finding => finding.pick is none)
    tab.click("Clear the pick")
    expect tab.count(css(".finding .badge")) == 0
  })
}

test "only the study's producer picks, and not over a pick that they haven't seen" {
  play(() => {
    (scene, ann) = answered()
    picking = Server.picks.set(scene.id, scene.caves, Seen.of(none), 4.99)
    for other in [ann, invited("quin", :producer).0] {
      expect other.send(picking) fails e and e.kind is :forbidden
    }

    scene.pia.send(Server.picks.set(scene.id, scene.caves, Seen.of(none), 5.99))
    expect scene.pia.send(picking) fails e and e.code == "changed_elsewhere"
  })
}
