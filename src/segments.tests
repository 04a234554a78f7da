import tasks
import test_tabs { BrowserTab, css }
import server/scenarios { TestClient, becomes_true }
import ./account { signed_in }
import ./main { play }
import ./panel { testers }
import ./people { invited }
import ./stages { opened }
import ./studies { Scene, drafted }

with scenarios

pub fn add_segment(scene: Scene, name: SegmentName) -> Segment {
  Segment { id: scene.pia.send(Server.segments.add(scene.id, name)), name }
}

fn names_in(reader: TestClient, study_id: Str) -> List<Text> {
  reader.send(Server.panel.get(study_id)).segments.map(segment => segment.name)
}

fn open_panel(person: TestClient, scene: Scene) -> BrowserTab {
  person.open_tab("/studies/{scene.id}/panel")
}

fn listed(tab: BrowserTab) -> List<Text> { tab.texts(css(".segments b")) }

test "a producer adds, renames and deletes segments, and a colleague watches" with test_tabs {
  play(() => {
    scene = drafted()
    (tab, quins) = (open_panel(scene.pia, scene), open_panel(invited("quin", :producer).0, scene))
    for name in ["  Payers ", "Free"] {
      tab.type("New segment", name)
      tab.click("Add the segment")
    }

    expect names_in(scene.pia, scene.id) == ["Payers", "Free"] and tab.value("New segment") == ""
    tab.click("Rename Payers")
    tab.type("Name", "free")
    tab.click("Save")
    expect tab.has_text(css("dialog"), "The name \"Free\" is already in use.")
    tab.type("Name", " Whales ")
    tab.click("Save")
    expect listed(tab) == ["Whales", "Free"] and tab.count(css("dialog form")) == 0

    tab.click("Delete Free")
    tab.click("Cancel")
    expect listed(tab) == ["Whales", "Free"]
    tab.click("Delete Free")
    tab.click("Delete it")
    expect listed(tab) == ["Whales"] and becomes_true(5s, () => listed(quins) == ["Whales"])
    expect quins.count(css(".segments button")) == 0 and not quins.is_visible("Add the segment")
  })
}

test "a name that's taken, blank or too long is refused, with the reason" with test_tabs {
  play(() => {
    scene = opened()
    _ = (add_segment(scene, "Payers"), add_segment(scene, "Élite"))
    tab = open_panel(scene.pia, scene)
    for (typed, reason) in [
      (" payers ", "The name \"Payers\" is already in use."),
      ("no segment", "The name \"No segment\" is already in use."),
      ("WHOLE PANEL", "The name \"Whole panel\" is already in use."),
      ("e\u{301}LITE\u{a0}", "The name \"Élite\" is already in use."),
      ("", "Enter a name of 1 to 40 characters."),
      (" \u{a0} ", "Enter a name of 1 to 40 characters."),
      ("x".repeat(41)[..], "Enter a name of 1 to 40 characters."),
    ] {
      tab.type("New segment", typed)
      tab.click("Add the segment")
      expect tab.texts(css(".field-error")) == [reason]
    }

    too_long = "\{\"study_id\":\"{scene.id}\",\"name\":\"{"x".repeat(41)}\"}"
    expect scene.pia.post("/_calls/segments/add", too_long).status() == 400
    _ = add_segment(scene, " {"é".repeat(40)} ")
    expect names_in(scene.pia, scene.id) == ["Payers", "Élite", "é".repeat(40)]
  })
}

test "a study has up to eight segments, and a copy has them in the same order" {
  play(() => {
    (scene, (quin, _)) = (opened(), invited("quin", :producer))
    payers = add_segment(scene, "Payers")
    _ = scene.pia.send(Server.segments.rename(scene.id, payers.id, Edit.of("Payers", "PAYERS")))
    for name in ["Free", "6", "5", "4", "3", "2", "1"] { _ = add_segment(scene, name) }
    expect add_segment(scene, "Ninth") fails e and e.message == "A study can have up to 8 segments."

    all_eight: List<Text> = ["PAYERS", "Free", "6", "5", "4", "3", "2", "1"]
    quins = quin.send(Server.studies.duplicate(scene.id))
    expect names_in(quin, quins) == all_eight

    // The copy's segments are its own.
    quin.send(Server.segments.delete(quins, Seen.of(Segment { ..payers, name: "PAYERS" })))
    quin.send(Server.studies.delete(Seen.of(quin.send(Server.studies.get(quins)))))
    expect names_in(quin, scene.id) == all_eight
  })
}

test "only its producer or an admin changes a study's segments, even after the close" {
  play(() => {
    (scene, (quin, _)) = (opened(), invited("quin", :producer))
    payers = add_segment(scene, "Payers")
    if each(false, true) { scene.pia.send(Server.stages.close(scene.id)) }
    adding = Server.segments.add(scene.id, "Free")
    renaming = Server.segments.rename(scene.id, payers.id, Edit.of("Payers", "Whales"))
    deleting = Server.segments.delete(scene.id, Seen.of(Segment { ..payers, name: "Whales" }))
    expect quin.send(adding) fails e and e.kind is :forbidden
    expect quin.send(renaming) fails e and e.kind is :forbidden
    expect quin.send(deleting) fails e and e.kind is :forbidden

    in_charge = signed_in(each("pia", "admin"))
    _ = (in_charge.send(adding), in_charge.send(renaming))
    in_charge.send(deleting)
    expect names_in(quin, scene.id) == ["Free"]
  })
}

test "a screen that's behind can't rename or delete a segment that has changed" {
  play(() => {
    scene = opened()
    payers = add_segment(scene, "Payers")
    _ = scene.pia.send(Server.segments.rename(scene.id, payers.id, Edit.of("Payers", "Whales")))
    renaming = Server.segments.rename(scene.id, payers.id, Edit.of("Payers", "Fans"))
    expect scene.pia.send(renaming) fails e and e.code == "changed_elsewhere"
    expect scene.pia.send(Server.segments.delete(scene.id, Seen.of(payers))) fails e
      and e.code == "changed_elsewhere"

    scene.pia.send(Server.segments.delete(scene.id, Seen.of(Segment { ..payers, name: "Whales" })))
    expect scene.pia.send(renaming) fails e and e.message == "That segment has been deleted."
  })
}
