import calls
import tasks
import test_tabs { BrowserTab, css }
import server/scenarios { TestClient, kill, start, wait }
import ../share/prices { Opinion, prices_of }
import ./main { play }
import ./panel
import ./stages
import ./testing/accounts { joined }
import ./testing/scenes { drafted, opened }
import ./testing/steps { Scene, giving, own_prices, seated, testers }
import ./testing/tabs { open_panel, open_study }

with scenarios

const usual = prices_of(1, 2, 5, 8)

test "each tester gets back only their own prices, even after a restart" {
  play(() => {
    scene = opened()
    (ann, bo) = (seated(scene, "ann"), seated(scene, "bo"))
    _ = ann.send(giving(scene, scene.cloaks, usual))
    kill()
    start([])
    expect own_prices(scene, ann) == [none, some(usual)] and own_prices(scene, bo) == [none, none]
  })
}

fn post_prices(scene: Scene, tester: TestClient, typed: [Str]) -> Int {
  prices = "\{\"suspicious\":{typed[0]},\"bargain\":{typed[1]},\"expensive\":{typed[2]},\"out_of_question\":{typed[3]}}"
  ids = "\"study_id\":\"{scene.id}\",\"add_on_id\":\"{scene.caves}\""
  tester.post("/_calls/answers/give", "\{{ids},\"change\":\{\"was\":null,\"now\":{prices}}}")
    .status()
}

test "the server refuses prices that don't rise strictly, or aren't prices at all" {
  play(() => {
    scene = opened()
    ann = seated(scene, "ann")
    for typed in [
      "2 2 5 8", "1 5 5 8", "1 2 8 8", "8 5 2 1", "-1 2 5 8", "1 2 5 100000", "1.001 2 5 8",
    ] {
      expect post_prices(scene, ann, typed.split(' ').list()) == 400
    }

    expect post_prices(scene, ann, ["0", "0.01", "0.02", "99999.99"]) == 200
  })
}

test "prices come only from the panel, for the study's own add-ons" {
  play(() => {
    scene = opened()
    expect joined("mal").send(giving(scene, scene.caves, usual)) fails e and e.kind is :not_found
    expect scene.producer.send(giving(scene, scene.caves, usual)) fails e and e.kind is :forbidden
    expect seated(scene, "ann").send(giving(scene, "made-up", usual)) fails e
      and e.message == "That add-on isn't in this study."
  })
}

test "prices can't be given before a study opens, or changed after it closes" {
  play(() => {
    scene = drafted()
    ann = seated(scene, "ann")
    expect ann.send(giving(scene, scene.caves, usual)) fails e and e.kind is :not_found
    scene.open()
    _ = ann.send(giving(scene, scene.caves, usual))
    scene.close()
    expect ann.send(giving(scene, scene.cloaks, usual)) fails e and e.message.contains("has closed")
    expect ann.send(Server.answers.withdraw(scene.id, scene.caves, Seen.of(usual))) fails e
      and e.message.contains("has closed")
  })
}

test "a screen that's behind can't replace or withdraw newer prices" {
  play(() => {
    scene = opened()
    ann = seated(scene, "ann")
    _ = ann.send(giving(scene, scene.caves, prices_of(2, 3, 4, 5)))
    expect ann.send(giving(scene, scene.caves, usual)) fails e and e.code == "changed_elsewhere"
    expect ann.send(Server.answers.withdraw(scene.id, scene.caves, Seen.of(usual))) fails e
      and e.code == "changed_elsewhere"
  })
}

test "a tester who is removed takes their prices with them, and nobody else's" {
  play(() => {
    scene = opened()
    (ann, bo) = (seated(scene, "ann"), seated(scene, "bo"))
    for tester in [copy ann, copy bo] { _ = tester.send(giving(scene, scene.caves, usual)) }
    ann_id = (testers(scene).first_where(it => it.name == "ann") else never).id
    scene.producer.send(Server.panel.remove(scene.id, ann_id))
    expect ann.send(Server.answers.mine(scene.id)) fails e and e.kind is :not_found
    scene.producer.send(Server.panel.add(scene.id, [ann_id]))
    expect own_prices(scene, ann) == [none, none] and own_prices(scene, bo) == [some(usual), none]
  })
}

test "of the testers who race the close, just those who were told yes are counted" {
  play(() => {
    scene = opened()
    racers = ["ann", "bo", "cy"].map(name => seated(scene, name))
    replies = simulate(only: [], () => tasks.map_index(4, i => {
      if i == 3 {
        return scene.producer.post_call(Server.stages.close(scene.id))
      }

      racers[i].post_call(giving(scene, scene.caves, usual))
    }))

    expect scene.summary().stage == :closed
    for i, racer in racers {
      is_saved = own_prices(scene, racer)[0] is not none
      expect if is_saved { replies[i].status() == 200 } else { replies[i].contains("has closed") }
    }
  })
}

// ## Through the page

// Fills in the first add-on's form.
fn type_prices(tab: BrowserTab, typed: [Str]) {
  for i, opinion in Opinion.all {
    tab.type(css("[aria-label=Caves] .opinion-{opinion.name} input"), typed[i])
  }
}

test "a tester gives, changes and withdraws their prices, and is told of mistakes" with test_tabs {
  play(() => {
    scene = opened()
    ann = seated(scene, "ann")
    tab = open_study(ann, scene)
    type_prices(tab, ["0.99", "3", "3", "10"])
    expect tab.is_visible("Needs to be more than $3.00.")
    tab.click("Save prices for Caves")
    expect tab.has_text(
      css("[aria-label=Caves] .opinion-expensive"),
      "Each price has to be higher than the one before it.",
    )
    expect own_prices(scene, ann) == [none, none]

    type_prices(tab, ["0.99", "3", "5.5", "10"])
    tab.click("Save prices for Caves")
    expect tab.texts(css("dd")) == ["$0.99", "$3.00", "$5.50", "$10.00"]
    expect tab.is_visible("You've priced 1 of 2.")

    tab.click("Change your prices for Caves")
    type_prices(tab, ["1", "2", "5", "8"])
    tab.click("Save prices for Caves")
    expect own_prices(scene, ann) == [some(usual), none]

    tab.click("Withdraw your prices for Caves")
    tab.click("Withdraw them")
    expect tab.is_visible("You've priced 0 of 2.")
  })
}

test "prices are saved once, whatever the network does" with test_tabs {
  play(() => {
    scene = opened()
    tab = open_study(seated(scene, "ann"), scene)
    type_prices(tab, ["1", "2", "5", "8"])
    tab.set_network(each(:lost_request(1), :lost_reply(1), :repeat(5s)))
    tab.click("Save prices for Caves")
    wait(45s)
    expect tab.is_visible("Saved") and testers(scene)[0].answered == 1
  })
}

test "a tester whose prices arrive just after the close is told so" with test_tabs {
  play(() => {
    scene = opened()
    tab = open_study(seated(scene, "ann"), scene)
    type_prices(tab, ["1", "2", "5", "8"])
    tab.set_network(:late_request(2s))
    tab.click("Save prices for Caves")
    scene.close()
    wait(5s)
    expect tab.has_text(css("body"), "This study has closed") and not tab.is_visible("Saved")
  })
}

test "after the close, a tester sees what they priced and what they didn't, and can change neither"
    with test_tabs {
  play(() => {
    scene = opened()
    ann = seated(scene, "ann")
    _ = ann.send(giving(scene, scene.caves, prices_of(1, 2, 3, 4)))
    scene.close()
    tab = open_study(ann, scene)
    expect tab.texts(css("[aria-label=Caves] dd")) == ["$1.00", "$2.00", "$3.00", "$4.00"]
    expect tab.texts(css("[aria-label=Cloaks] > p")) == ["The study closed before you priced this."]
    expect tab.count(css(".question")) == 2 and tab.count(css(".question button")) == 0
  })
}

test "a tester's unsaved prices come back after a reload, and are quoted if the study closes"
    with test_tabs {
  play(() => {
    scene = opened()
    tab = open_study(seated(scene, "ann"), scene)
    type_prices(tab, ["1.25", "2", "5", "8"])
    tab.reload()
    expect tab.value(css("[aria-label=Caves] .opinion-suspicious input")) == "1.25"
    scene.close()
    wait(5s)
    expect tab.has_text(css("body"), "You had typed") and tab.has_text(css("body"), "1.25")
  })
}

test "the studio sees how far each tester has got" with test_tabs {
  play(() => {
    scene = opened()
    (ann, bo, _) = (seated(scene, "ann"), seated(scene, "bo"), seated(scene, "cy"))
    for tester in [ann, copy bo] { _ = tester.send(giving(scene, scene.caves, usual)) }
    _ = bo.send(giving(scene, scene.cloaks, usual))
    tab = open_panel(scene.producer, scene)
    expect tab.texts(css("tbody .status")) == ["1 of 2", "2 of 2", "0 of 2"]
    tab.click("Close the study")
    expect tab.has_text(css("dialog"), "1 of 3 testers finished")
  })
}
