import test_tabs { css }
import server/scenarios { anonymous, becomes_true, wait }
import ./copies
import ./main { play }
import ./studies
import ./testing/accounts { joined }
import ./testing/scenes { drafted }
import ./testing/steps { Scene, one_pixel, seated }
import ./testing/tabs { open_study }

with scenarios

test "a producer drops a picture on an add-on, and removes it" with test_tabs {
  play(() => {
    scene = drafted()
    tab = open_study(scene.producer, scene)
    tab.add_file("a.png", "image/png", one_pixel().bytes)
    tab.drop_files(css("h3", text: "Caves"), ["a.png"])
    expect becomes_true(5s, () => tab.count(css(".pitch img")) == 1)
    expect scene.producer.get(tab.attribute(css(".pitch img"), "src") else "").status() == 200
    tab.click("Remove the picture of Caves")
    expect tab.count(css(".pitch img")) == 0
  })
}

test "a picture is only for those who may see its study, and is fixed once that opens" {
  play(() => {
    scene = drafted()
    ann = seated(scene, "ann")
    script = Upload { ..one_pixel(), bytes: concat(["<script></script>"]) }
    expect scene.producer.send(Server.pictures.set(scene.id, scene.caves, script)) fails e
      and e.message.contains("Choose a picture")
    scene.producer.send(Server.pictures.set(scene.id, scene.caves, one_pixel()))
    caves = scene.summary().add_ons[0]
    path: Text = "/pictures/{scene.id}/{caves.picture_id else never}"
    expect ann.get(path).status() == 404

    scene.open()
    expect [ann, joined("mal"), anonymous()].map(person => person.get(path).status())
      == [200, 404, 401]
    for call in [
      Server.pictures.set(scene.id, scene.caves, one_pixel()),
      Server.pictures.remove(scene.id, Seen.of(caves)),
    ] {
      expect scene.producer.send(call) fails e and e.message.contains("has been opened")
    }
  })
}

test "a copy's picture outlasts the original study, and is only for the copy's panel"
    with test_tabs {
  play(() => {
    scene = drafted()
    (ann, hal) = (seated(scene, "ann"), joined("hal"))
    scene.producer.send(Server.pictures.set(scene.id, scene.caves, one_pixel()))
    second = Scene { ..scene, id: scene.producer.send(Server.copies.with_panel(scene.id)).study_id }
    scene.producer.send(Server.studies.delete(Seen.of(scene.summary())))
    wait(24h)
    second.open()

    path = open_study(ann, second).attribute(css("[aria-label=Caves] img"), "src") else ""
    expect path.starts_with("/pictures/{second.id}/")
    expect ann.get(path).status() == 200 and hal.get(path).status() == 404
  })
}
