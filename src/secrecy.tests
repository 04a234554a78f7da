// What a tester isn't told about their study. access.tests searches every route for the same leaks.
import calls { Edit, Seen }
import test_tabs { css }
import server/scenarios { TestClient }
import ../share/segment_terms { Segment }
import ./answers
import ./copies
import ./main { play }
import ./panel
import ./people
import ./results
import ./segments
import ./stages
import ./studies
import ./testing/accounts { give_role, invited, joined, signed_in }
import ./testing/scenes { answered, opened, segmented }
import ./testing/steps { Scene, moving }
import ./testing/tabs { csv_headings, downloaded }

with scenarios

test "a tester sees the results only once the study has closed, and without names" {
  play(() => {
    (scene, ann) = answered()
    asking = Server.results.get(scene.id, scene.caves)
    expect ann.send(asking) fails e
      and e.message == "The results are sealed until the producer closes this study."
    scene.close()
    shown = ann.send(asking).answers
    expect shown.map(answer => answer.is_mine) == [false, false, true, false]
    expect shown.all(answer => answer.name is none)
    expect joined("mal").send(asking) fails e and e.kind is :not_found
  })
}

test "a tester who is made an admin still can't look early, or leave the panel to do so" {
  play(() => {
    (scene, (ann, ann_id)) = (opened(), invited("ann"))
    scene.producer.send(Server.panel.add(scene.id, [ann_id]))
    signed_in("admin").send(Server.people.set_role(ann_id, :admin))
    expect ann.send(Server.results.get(scene.id, "")) fails e and e.kind is :forbidden
    expect ann.send(Server.panel.remove(scene.id, ann_id)) fails e and e.kind is :forbidden
    expect ann.send(Server.stages.close(scene.id)) fails e and e.kind is :forbidden
  })
}

// The replies to all that a tester might ask about the study, and about this segment.
fn told_about(scene: Scene, segment: Segment, tester: TestClient) -> List<(Int, Text)> {
  replies = [
    tester.post_call(Server.studies.list()),
    tester.post_call(Server.studies.get(scene.id)),
    tester.post_call(Server.studies.duplicate(scene.id)),
    tester.post_call(Server.copies.with_panel(scene.id)),
    tester.post_call(Server.panel.get(scene.id)),
    tester.post_call(Server.answers.mine(scene.id)),
    tester.post_call(Server.results.get(scene.id, scene.caves)),
    tester.post_call(Server.results.get(scene.id, scene.caves, segment.id)),
    tester.post_call(Server.results.get(scene.id, scene.caves, "none")),
    tester.post_call(Server.results.get(scene.id, scene.cloaks, "made-up")),
    tester.post_call(Server.segments.add(scene.id, segment.name)),
    tester.post_call(Server.segments.rename(scene.id, segment.id, Edit.of(segment.name, "Free"))),
    tester.post_call(Server.segments.delete(scene.id, Seen.of(segment))),
    tester.post_call(moving(scene, segment, ["cy"])),
    tester.post_call(Server.segments.paste(scene.id, segment.id, "cy@example.com")),
  ]

  replies.map(reply => (reply.status(), copy reply.body))
}

test "a tester is sent and shown what they would be with no segments, even if they're promoted"
    with test_tabs {
  play(() => {
    (scene, payers, free) = segmented()
    give_role("ann", :producer)
    tester = signed_in(each("ann", "bo"))
    is_closed = each(false, true)
    if is_closed { scene.close() }
    address = "/studies/{scene.id}/results?segment={payers.id}"
    (told, tab) = (told_about(scene, payers, tester), tester.open_tab(address))
    shown = tab.texts(css("main"))
    expect not tab.has_text(css("main"), "egment") and not tab.received_text().contains("Payers")
    if is_closed {
      expect downloaded(tab)[0] == csv_headings and downloaded(tab).size == 7
    }

    for segment in [copy payers, free] {
      scene.producer.send(Server.segments.delete(scene.id, Seen.of(segment)))
    }

    expect told_about(scene, payers, tester) == told
    expect tester.open_tab(address).texts(css("main")) == shown
  })
}

test "nothing that a tester is sent about their study has another's address, even if promoted"
    with test_tabs {
  play(() => {
    (scene, payers, _) = segmented()
    give_role("ann", each(:tester, :producer, :admin))
    if each(false, true) { scene.close() }
    ann = signed_in("ann")
    var sent = told_about(scene, payers, ann).map(reply => reply.1)
    sent.push(ann.post_call(Server.panel.candidates(scene.id)).body)
    for screen in ["", "/panel", "/results"] {
      sent.push(ann.open_tab("/studies/{scene.id}{screen}").received_text())
    }

    expect sent.any(text => text.contains("Launch"))
    expect not sent.any(text => text.contains("@example.com"))
  })
}
