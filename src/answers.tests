import calls { ExportCall }
import tasks
import server/scenarios { TestClient, kill, start }
import ../share/prices { prices_of }
import ./account { joined }
import ./main { play }
import ./panel { seated, testers }
import ./stages { opened }
import ./studies { Scene, drafted }

with scenarios

pub fn giving(scene: Scene, add_on_id: Str, prices: Prices) -> ExportCall<Prices?> {
  Server.answers.give(scene.id, add_on_id, Edit.of(none, some(prices)))
}

pub fn own_prices(scene: Scene, tester: TestClient) -> List<Prices?> {
  tester.send(Server.answers.mine(scene.id)).map(question => question.answer)
}

const usual = prices_of(1, 2, 5, 8)

test "each tester gets back only their own prices, even after a restart" {
  play(() => {
    scene = opened()
    (ann, bo) = (seated(scene, "ann"), seated(scene, "bo"))
    _ = ann.send(giving(scene, scene.cloaks, usual))
    kill()
    start([])
    expect own_prices(scene, ann) == [none, some(usual)] and own_prices(scene, bo) == [none, none]
  })
}

fn post_prices(scene: Scene, tester: TestClient, typed: [Str]) -> Int {
  prices = "\{\"suspicious\":{typed[0]},\"bargain\":{typed[1]},\"expensive\":{typed[2]},\"out_of_question\":{typed[3]}}"
  ids = "\"study_id\":\"{scene.id}\",\"add_on_id\":\"{scene.caves}\""
  tester.post("/_calls/answers/give", "\{{ids},\"change\":\{\"was\":null,\"now\":{prices}}}")
    .status()
}

test "the server refuses prices that don't rise strictly, or aren't prices at all" {
  play(() => {
    scene = opened()
    ann = seated(scene, "ann")
    for typed in [
      "2 2 5 8", "1 5 5 8", "1 2 8 8", "8 5 2 1", "-1 2 5 8", "1 2 5 100000", "1.001 2 5 8",
    ] {
      expect post_prices(scene, ann, typed.split(' ').list()) == 400
    }

    expect post_prices(scene, ann, ["0", "0.01", "0.02", "99999.99"]) == 200
  })
}

test "prices come only from the panel, for the study's own add-ons" {
  play(() => {
    scene = opened()
    expect joined("mal").send(giving(scene, scene.caves, usual)) fails e and e.kind is :not_found
    expect scene.pia.send(giving(scene, scene.caves, usual)) fails e and e.kind is :forbidden
    expect seated(scene, "ann").send(giving(scene, "made-up", usual)) fails e
      and e.message == "That add-on isn't in this study."
  })
}

test "prices can't be given before a study opens, or changed after it closes" {
  play(() => {
    scene = drafted()
    ann = seated(scene, "ann")
    expect ann.send(giving(scene, scene.caves, usual)) fails e and e.kind is :not_found
    scene.pia.send(stages.opening(scene))
    _ = ann.send(giving(scene, scene.caves, usual))
    scene.pia.send(Server.stages.close(scene.id))
    expect ann.send(giving(scene, scene.cloaks, usual)) fails e and e.message.contains("has closed")
    expect ann.send(Server.answers.withdraw(scene.id, scene.caves, Seen.of(usual))) fails e
      and e.message.contains("has closed")
  })
}

test "a screen that's behind can't replace or withdraw newer prices" {
  play(() => {
    scene = opened()
    ann = seated(scene, "ann")
    _ = ann.send(giving(scene, scene.caves, prices_of(2, 3, 4, 5)))
    expect ann.send(giving(scene, scene.caves, usual)) fails e and e.code == "changed_elsewhere"
    expect ann.send(Server.answers.withdraw(scene.id, scene.caves, Seen.of(usual))) fails e
      and e.code == "changed_elsewhere"
  })
}

test "a tester who is removed takes their prices with them, and nobody else's" {
  play(() => {
    scene = opened()
    (ann, bo) = (seated(scene, "ann"), seated(scene, "bo"))
    for tester in [copy ann, copy bo] { _ = tester.send(giving(scene, scene.caves, usual)) }
    ann_id = (testers(scene).first_where(it => it.name == "ann") else never).id
    scene.pia.send(Server.panel.remove(scene.id, ann_id))
    expect ann.send(Server.answers.mine(scene.id)) fails e and e.kind is :not_found
    scene.pia.send(Server.panel.add(scene.id, [ann_id]))
    expect own_prices(scene, ann) == [none, none] and own_prices(scene, bo) == [some(usual), none]
  })
}

test "of the testers who race the close, just those who were told yes are counted" {
  play(() => {
    scene = opened()
    racers = ["ann", "bo", "cy"].map(name => seated(scene, name))
    replies = simulate(only: [], () => tasks.map_index(4, i => {
      if i == 3 { return scene.pia.post_call(Server.stages.close(scene.id)) }
      racers[i].post_call(giving(scene, scene.caves, usual))
    }))

    expect scene.summary().stage == :closed
    for i, racer in racers {
      is_saved = own_prices(scene, racer)[0] is not none
      expect if is_saved { replies[i].status() == 200 } else { replies[i].contains("has closed") }
    }
  })
}
