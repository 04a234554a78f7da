import test_tabs { css }
import server/scenarios { anonymous, becomes_true }
import ./main { play }
import ./testing/accounts { joined }
import ./testing/scenes { drafted }
import ./testing/steps { one_pixel, seated }
import ./testing/tabs { open_study }

with scenarios

test "a producer drops a picture on an add-on, and removes it" with test_tabs {
  play(() => {
    scene = drafted()
    tab = open_study(scene.producer, scene)
    tab.add_file("a.png", "image/png", one_pixel().bytes)
    tab.drop_files(css("h3", text: "Caves"), ["a.png"])
    expect becomes_true(5s, () => tab.count(css(".pitch img")) == 1)
    expect scene.producer.get(tab.attribute(css(".pitch img"), "src") else "").status() == 200
    tab.click("Remove the picture of Caves")
    expect tab.count(css(".pitch img")) == 0
  })
}

test "a picture is only for those who may see its study, and is fixed once that opens" {
  play(() => {
    scene = drafted()
    ann = seated(scene, "ann")
    script = Upload { ..one_pixel(), bytes: concat(["<script></script>"]) }
    expect scene.producer.send(Server.pictures.set(scene.id, scene.caves, script)) fails e
      and e.message.contains("Choose a picture")
    scene.producer.send(Server.pictures.set(scene.id, scene.caves, one_pixel()))
    caves = scene.summary().add_ons[0]
    path: Text = "/pictures/{scene.id}/{caves.picture_id else never}"
    expect ann.get(path).status() == 404

    scene.open()
    expect [ann, joined("mal"), anonymous()].map(person => person.get(path).status())
      == [200, 404, 401]
    for call in [
      Server.pictures.set(scene.id, scene.caves, one_pixel()),
      Server.pictures.remove(scene.id, Seen.of(caves)),
    ] {
      expect scene.producer.send(call) fails e and e.message.contains("has been opened")
    }
  })
}
