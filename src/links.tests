import test_tabs
import server/scenarios { anonymous }
import ./main { play }
import ./panel
import ./testing/accounts { invited, join_by_form, joined, signed_in }
import ./testing/scenes { drafted, opened }
import ./testing/steps { new_code, seated, testers }
import ./testing/tabs { open_panel }

with scenarios

test "a newcomer follows the producer's link, makes an account and is on the panel" with test_tabs {
  play(() => {
    scene = opened()
    pia = open_panel(scene.producer, scene)
    pia.click("Make a link")
    path: Text = "/join/{scene.id}/{new_code(scene)}"
    expect pia.value("The link").ends_with(path)

    tab = test_tabs.open_tab(path, browser: "phone")
    join_by_form(tab, "ann")
    tab.click("Take part")
    expect tab.is_visible("You've priced 0 of 2.") and testers(scene)[0].name == "ann"
  })
}

test "a link works only while it's on and the study is open, and not for the studio" {
  play(() => {
    (scene, ann, bo) = (drafted(), joined("ann"), joined("bo"))
    expect ann.send(Server.links.join(scene.id, "")) fails e and e.kind is :not_found
    first = Server.links.join(scene.id, new_code(scene))
    expect ann.send(first) fails e and e.message.contains("hasn't opened yet")
    scene.open()
    scene.producer.send(Server.links.switch(scene.id, false))
    second = Server.links.join(scene.id, new_code(scene))
    expect ann.send(first) fails e and e.kind is :not_found
    expect anonymous().send(second) fails e and e.kind is :signed_out
    expect signed_in("admin").send(second) fails e and e.message.contains("can't be on a panel")
    ann.send(second)
    expect ann.send(Server.links.switch(scene.id, false)) fails e and e.kind is :forbidden

    scene.close()
    expect bo.send(second) fails e and e.message.contains("has closed")
    ann.send(second)
    expect testers(scene).size == 1
  })
}

test "someone who was removed can't come back by the link" {
  play(() => {
    (scene, ann) = (opened(), joined("ann"))
    joining = Server.links.join(scene.id, new_code(scene))
    ann.send(joining)
    scene.producer.send(Server.panel.remove(scene.id, testers(scene)[0].id))
    expect ann.send(joining) fails e and e.message.contains("You've been removed")
  })
}

test "only those who run a study are sent its link" with test_tabs {
  play(() => {
    scene = opened()
    (code, ann, (quin, _)) = (new_code(scene), seated(scene, "ann"), invited("quin", :producer))
    were_sent = [copy scene.producer, quin, ann].map(person => {
      tab = person.open_tab("/")
      for screen in ["", "/results", "/panel"] { tab.visit("/studies/{scene.id}{screen}") }
      tab.received_text().contains(code)
    })

    expect were_sent == [true, false, false]
  })
}
