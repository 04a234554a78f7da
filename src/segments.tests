import calls
import tasks
import test_tabs { BrowserTab, css }
import server/scenarios { TestClient, becomes_true, kill, start, wait }
import ./links
import ./main { play }
import ./panel
import ./people
import ./studies
import ./testing/accounts { id_of, invited, joined, signed_in }
import ./testing/scenes { drafted, opened, segmented }
import ./testing/steps {
  Scene, add_segment, duplicated, moving, new_code, seated, seated_invitee, testers, untidy_list,
}
import ./testing/tabs { open_panel }

with scenarios

fn names_in(reader: TestClient, study_id: Str) -> List<Text> {
  reader.send(Server.panel.get(study_id)).segments.map(segment => segment.name)
}

fn listed(tab: BrowserTab) -> List<Text> { tab.texts(css(".segments b")) }

test "a producer adds, renames and deletes segments, and a colleague watches" with test_tabs {
  play(() => {
    scene = drafted()
    (tab, quins) =
      (open_panel(scene.producer, scene), open_panel(invited("quin", :producer).0, scene))
    for name in ["  Payers ", "Free"] {
      tab.type("New segment", name)
      tab.click("Add the segment")
    }

    expect names_in(scene.producer, scene.id) == ["Payers", "Free"]
      and tab.value("New segment") == ""
    tab.click("Rename Payers")
    tab.type("Name", "free")
    tab.click("Save")
    expect tab.has_text(css("dialog"), "The name \"Free\" is already in use.")
    tab.type("Name", " Whales ")
    tab.click("Save")
    expect listed(tab) == ["Whales", "Free"] and tab.count(css("dialog form")) == 0

    tab.click("Delete Free")
    tab.click("Cancel")
    expect listed(tab) == ["Whales", "Free"]
    tab.click("Delete Free")
    tab.click("Delete it")
    expect listed(tab) == ["Whales"] and becomes_true(5s, () => listed(quins) == ["Whales"])
    expect quins.count(css(".segments button")) == 0 and not quins.is_visible("Add the segment")
  })
}

test "a name that's taken, blank or too long is refused, with the reason" with test_tabs {
  play(() => {
    scene = opened()
    _ = (add_segment(scene, "Payers"), add_segment(scene, "Élite"))
    tab = open_panel(scene.producer, scene)
    for (typed, reason) in [
      (" payers ", "The name \"Payers\" is already in use."),
      ("no segment", "The name \"No segment\" is already in use."),
      ("WHOLE PANEL", "The name \"Whole panel\" is already in use."),
      ("e\u{301}LITE\u{a0}", "The name \"Élite\" is already in use."),
      ("", "Enter a name of 1 to 40 characters."),
      (" \u{a0} ", "Enter a name of 1 to 40 characters."),
      ("x".repeat(41)[..], "Enter a name of 1 to 40 characters."),
    ] {
      tab.type("New segment", typed)
      tab.click("Add the segment")
      expect tab.texts(css(".field-error")) == [reason]
    }

    too_long = "\{\"study_id\":\"{scene.id}\",\"name\":\"{"x".repeat(41)}\"}"
    expect scene.producer.post("/_calls/segments/add", too_long).status() == 400
    _ = add_segment(scene, " {"é".repeat(40)} ")
    expect names_in(scene.producer, scene.id) == ["Payers", "Élite", "é".repeat(40)]
  })
}

test "a study has up to eight segments, and a copy has them in the same order" {
  play(() => {
    (scene, (quin, _)) = (opened(), invited("quin", :producer))
    payers = add_segment(scene, "Payers")
    _ = scene.producer.send(
      Server.segments.rename(scene.id, payers.id, Edit.of("Payers", "PAYERS"))
    )
    for name in ["Free", "6", "5", "4", "3", "2", "1"] { _ = add_segment(scene, name) }
    expect add_segment(scene, "Ninth") fails e and e.message == "A study can have up to 8 segments."

    all_eight: List<Text> = ["PAYERS", "Free", "6", "5", "4", "3", "2", "1"]
    quins = quin.send(Server.studies.duplicate(scene.id))
    expect names_in(quin, quins) == all_eight

    // The copy's segments are its own.
    quin.send(Server.segments.delete(quins, Seen.of(Segment { ..payers, name: "PAYERS" })))
    quin.send(Server.studies.delete(Seen.of(quin.send(Server.studies.get(quins)))))
    expect names_in(quin, scene.id) == all_eight
  })
}

test "only its producer or an admin changes a study's segments, even after the close" {
  play(() => {
    (scene, (quin, _)) = (opened(), invited("quin", :producer))
    payers = add_segment(scene, "Payers")
    if each(false, true) { scene.close() }
    adding = Server.segments.add(scene.id, "Free")
    renaming = Server.segments.rename(scene.id, payers.id, Edit.of("Payers", "Whales"))
    deleting = Server.segments.delete(scene.id, Seen.of(Segment { ..payers, name: "Whales" }))
    expect quin.send(adding) fails e and e.kind is :forbidden
    expect quin.send(renaming) fails e and e.kind is :forbidden
    expect quin.send(deleting) fails e and e.kind is :forbidden

    in_charge = signed_in(each("pia", "admin"))
    _ = (in_charge.send(adding), in_charge.send(renaming))
    in_charge.send(deleting)
    expect names_in(quin, scene.id) == ["Free"]
  })
}

test "a screen that's behind can't rename or delete a segment that has changed" {
  play(() => {
    scene = opened()
    payers = add_segment(scene, "Payers")
    _ = scene.producer.send(
      Server.segments.rename(scene.id, payers.id, Edit.of("Payers", "Whales"))
    )
    renaming = Server.segments.rename(scene.id, payers.id, Edit.of("Payers", "Fans"))
    expect scene.producer.send(renaming) fails e and e.code == "changed_elsewhere"
    expect scene.producer.send(Server.segments.delete(scene.id, Seen.of(payers))) fails e
      and e.code == "changed_elsewhere"

    scene.producer.send(Server.segments.delete(scene.id, Seen.of(Segment {
      ..payers,
      name: "Whales",
    })))

    expect scene.producer.send(renaming) fails e and e.message == "That segment has been deleted."
  })
}

// ## Sorting testers

fn members_of(scene: Scene, label: Str) -> List<Text> {
  testers(scene).filter(tester => tester.segment == label).map(tester => tester.name).sorted()
}

fn tick(tab: BrowserTab, names: [Str]) {
  for name in names { tab.click("Select {name}") }
}

fn move_to(tab: BrowserTab, label: Str) {
  tab.click("Move to…")
  tab.click(css("[role=menuitem]", text: label))
}

test "the panel's table shows each tester's segment, and is filtered by it" with test_tabs {
  play(() => {
    (scene, payers, _) = segmented()
    tab = open_panel(invited("quin", :producer).0, scene)
    expect tab.texts(css("tbody td:nth-child(2)"))
      == ["Payers", "Payers", "Free", "Free", "Free", "No segment", "Payers"]
    expect tab.texts(css(".segments small")) == ["3 testers", "3 testers"]
    expect tab.count(css("tbody input")) == 0 and not tab.is_visible("Move to…")

    tab.click("Filter by Segment")
    tab.click("Payers")
    expect tab.texts(css("tbody b")) == ["ann", "bo", "gus"]
    scene.producer.send(moving(scene, payers, ["flo"]))
    expect becomes_true(5s, () => tab.texts(css("tbody b")) == ["ann", "bo", "flo", "gus"])
  })
}

test "ticked testers move in one step, even after the close" with test_tabs {
  play(() => {
    (scene, _, _) = segmented()
    if each(false, true) { scene.close() }
    tab = open_panel(scene.producer, scene)
    expect tab.is_disabled("Move to…")
    tick(tab, ["ed", "flo"])
    move_to(tab, "Payers")
    expect tab.is_visible("Moved 2 testers to Payers.") and tab.is_disabled("Move to…")
    tick(tab, ["ann", "di"])
    move_to(tab, "No segment")
    kill()
    start([])
    expect members_of(scene, "Payers") == ["bo", "ed", "flo", "gus"]
    expect members_of(scene, "Free") == ["cy"] and members_of(scene, "No segment") == ["ann", "di"]
  })
}

test "nobody moves if one of them has left, whether or not the page has heard" with test_tabs {
  play(() => {
    (scene, _, _) = segmented()
    (tab, ed) = (open_panel(scene.producer, scene), id_of(scene.producer, "ed"))
    tick(tab, ["ann", "ed"])
    has_heard = each(false, true)
    if not has_heard {
      tab.set_network(:late_request(2s))
      move_to(tab, "No segment")
    }

    signed_in("admin").send(Server.panel.remove(scene.id, ed))
    wait(10s)
    tab.set_network(:ok)
    if has_heard { move_to(tab, "No segment") }
    expect tab.has_text(css("body"), "One of them has left the panel, so nobody was moved.")
    expect members_of(scene, "Payers") == ["ann", "bo", "gus"]

    // Ann is still ticked, and can be moved without him.
    move_to(tab, "Free")
    expect members_of(scene, "Free") == ["ann", "cy", "di"]

    scene.producer.send(Server.panel.add(scene.id, [ed]))
    expect testers(scene).any(it => it.id == ed and it.segment == "No segment" and it.answered == 0)
  })
}

test "nobody moves to a segment that has gone, whose testers are in no segment" with test_tabs {
  play(() => {
    (scene, _, free) = segmented()
    tab = open_panel(scene.producer, scene)
    tick(tab, ["ann"])
    tab.set_network(:late_request(2s))
    move_to(tab, "Free")
    signed_in("admin").send(Server.segments.delete(scene.id, Seen.of(free)))
    wait(10s)
    expect tab.has_text(css("body"), "That segment has been deleted, so nobody was moved.")
    expect members_of(scene, "Payers") == ["ann", "bo", "gus"]

    _ = add_segment(scene, "Free")
    expect members_of(scene, "No segment") == ["cy", "di", "ed", "flo"]
  })
}

test "a move is refused with its reason even if the last segment has gone" with test_tabs {
  play(() => {
    scene = opened()
    (_, payers) = (seated(scene, "ann"), add_segment(scene, "Payers"))
    tab = open_panel(scene.producer, scene)
    tick(tab, ["ann"])
    tab.set_network(:late_request(10s))
    move_to(tab, "Payers")
    tab.set_network(:ok)
    signed_in("admin").send(Server.segments.delete(scene.id, Seen.of(payers)))
    wait(30s)
    expect not tab.is_visible("Move to…")
    expect tab.has_text(css("body"), "That segment has been deleted, so nobody was moved.")
  })
}

test "a copy's segments are empty, and everyone starts in no segment" {
  play(() => {
    (scene, _, _) = segmented()
    second = duplicated(scene)
    expect testers(second).is_empty()
    scene.producer.send(Server.panel.add(second.id, [id_of(scene.producer, "ann")]))
    expect members_of(second, "No segment") == ["ann"]

    joined("hal").send(Server.links.join(scene.id, new_code(scene)))
    expect members_of(scene, "No segment") == ["flo", "hal"]
  })
}

test "an invitee in a segment can be withdrawn, and a study with segments can be deleted" {
  play(() => {
    scene = opened()
    _ = seated(scene, "ann")
    typo = seated_invitee(scene, "typo")
    scene.producer.send(moving(scene, add_segment(scene, "Payers"), ["ann", "typo"]))
    scene.producer.send(Server.people.withdraw(typo))
    expect members_of(scene, "Payers") == ["ann"]
    scene.producer.send(Server.studies.delete(Seen.of(scene.summary())))
  })
}

test "a move that races a removal and a deletion happens whole or not at all" {
  play(() => {
    (scene, admin) = (opened(), signed_in("admin"))
    _ = (seated(scene, "ann"), seated(scene, "ed"))
    (payers, free) = (add_segment(scene, "Payers"), add_segment(scene, "Free"))
    scene.producer.send(moving(scene, payers, ["ann"]))
    racing = [
      moving(scene, free, ["ann", "ed"]),
      Server.panel.remove(scene.id, id_of(admin, "ed")),
      Server.segments.delete(scene.id, Seen.of(free)),
    ]
    replies = simulate(only: [], () => tasks.map_index(3, i => {
      (if i == 0 { scene.producer } else { admin }).post_call(racing[i])
    }))

    is_refused = replies[0].contains("nobody was moved")
    expect testers(scene).map(tester => tester.segment)
      == [if is_refused { "Payers" } else { "No segment" }]
    expect names_in(admin, scene.id) == ["Payers"]
  })
}

// ## Pasting addresses

fn paste_into(tab: BrowserTab, label: Str, addresses: Str) {
  tab.type("Segment to move them to", label)
  tab.type("Email addresses", addresses)
  tab.click("Move them")
}

test "a paste moves those on the panel, and lists the other entries" with test_tabs {
  play(() => {
    ((scene, _, _), _) = (segmented(), joined("hal"))
    tab = open_panel(scene.producer, scene)
    paste_into(tab, "Payers", untidy_list)
    expect tab.texts(css(".matched")) == ["3 matched. 2 didn't match anyone on the panel:"]
    expect tab.texts(css(".unmatched li")) == ["hal@example.com", "oops"]
    expect members_of(scene, "Payers") == ["ann", "bo", "cy", "flo", "gus"]
    expect members_of(scene, "Free") == ["di", "ed"] and testers(scene).size == 7

    scene.close()
    paste_into(tab, "No segment", "bo@example.com")
    expect tab.texts(css(".matched")) == ["1 matched."] and tab.count(css(".unmatched")) == 0
    expect members_of(scene, "No segment") == ["bo"]
  })
}

test "a paste into a segment that has gone moves nobody, and keeps the list" with test_tabs {
  play(() => {
    (scene, _, free) = segmented()
    tab = open_panel(scene.producer, scene)
    tab.type("Segment to move them to", "Free")
    tab.type("Email addresses", "ann@example.com")
    signed_in("admin").send(Server.segments.delete(scene.id, Seen.of(free)))
    wait(5s)
    tab.click("Move them")
    expect tab.is_visible("That segment has been deleted, so nobody was moved.")
    expect members_of(scene, "Payers") == ["ann", "bo", "gus"]
    expect tab.value("Email addresses") == "ann@example.com"
  })
}

test "a deleted segment stays chosen for a paste until another is, and then isn't offered"
    with test_tabs {
  play(() => {
    scene = opened()
    _ = (seated(scene, "ann"), seated(scene, "bo"))
    (payers, free) = (add_segment(scene, "Payers"), add_segment(scene, "Free"))
    scene.producer.send(moving(scene, payers, ["ann", "bo"]))
    (tab, choices) = (open_panel(scene.producer, scene), "[aria-label='Segment to move them to']")
    tab.type("Email addresses", "ann@example.com")
    expect tab.is_disabled("Move them")
    tab.type("Segment to move them to", "Free")
    signed_in("admin").send(Server.segments.delete(scene.id, Seen.of(free)))
    wait(5s)
    expect tab.texts(css("{choices} option"))
      == ["Choose a segment", "Payers", "No segment", "A deleted segment"]
    expect tab.texts(css("{choices} option:checked")) == ["A deleted segment"]

    tab.type("Segment to move them to", "No segment")
    expect tab.texts(css("{choices} option")) == ["Choose a segment", "Payers", "No segment"]
    tab.click("Move them")
    expect tab.texts(css(".matched")) == ["1 matched."] and members_of(scene, "Payers") == ["bo"]

    tick(tab, ["bo"])
    tab.click("Move to…")
    expect tab.texts(css("[role=menuitem]")) == ["Payers", "No segment"]
  })
}

test "a list is split at commas, semicolons and any white space, and repeats don't count" {
  expect entries_in("\u{feff}A@x,,b@x;\tc@x\r\na@X\u{a0}Oops oops; ").values()
    == ["A@x", "b@x", "c@x", "Oops"]
  expect entries_in(" ,;\n").is_empty()
  expect entries_in("É@x é@x ß@x ss@x").values() == ["É@x", "ß@x", "ss@x"]
}

test "a paste can have 2,000 different addresses, and a longer one moves nobody" {
  play(() => {
    scene = opened()
    _ = seated(scene, "ann")
    payers = add_segment(scene, "Payers")
    full = "ann@example.com {List.filled_by(1_999, n => "t{n}@example.com").join(" ")}"
    expect scene.producer.send(
      Server.segments.paste(scene.id, payers.id, "{full} one-more")
    ) fails e and e.message == "That's more than 2,000 addresses, so nobody was moved."
    expect members_of(scene, "Payers").is_empty()

    matches = scene.producer.send(Server.segments.paste(scene.id, payers.id, "{full},{full}"))
    expect matches.count == 1 and matches.unmatched.size == 1_999
    expect members_of(scene, "Payers") == ["ann"]
  })
}

test "a paste finds an invitee and a disabled tester, and not a withdrawn invitation" {
  play(() => {
    (scene, (quin, _)) = (opened(), invited("quin", :producer))
    _ = (seated(scene, "ann"), seated_invitee(scene, "Bo"))
    typo = seated_invitee(scene, "typo")
    scene.producer.send(Server.people.set_disabled(id_of(scene.producer, "ann"), true))
    scene.close()
    scene.producer.send(Server.people.withdraw(typo))

    listed_addresses = "ann@example.com bo@example.com typo@example.com"
    pasting = Server.segments.paste(scene.id, add_segment(scene, "Payers").id, listed_addresses)
    expect quin.send(pasting) fails e and e.kind is :forbidden
    expect scene.producer.send(pasting) == Matches { count: 2, unmatched: ["typo@example.com"] }
    expect members_of(scene, "Payers") == ["Bo", "ann"]
  })
}
