import calls { Seen }
import tasks
import test_tabs { BrowserTab, css }
import server/scenarios { TestClient, becomes_true, checkpoint, kill, set_disk_fault, start, wait }
import ../share/fairest { Fairest, PriceRange, fairest_at }
import ../share/prices { prices_of }
import ../share/study_terms { StudyDetails }
import ./links
import ./main { play }
import ./panel { Panel }
import ./people
import ./results { Results }
import ./segments
import ./studies { StudySummary }
import ./testing/accounts { give_role, id_of, invited, joined, signed_in }
import ./testing/scenes { drafted, first_round, opened }
import ./testing/steps {
  Scene, add_segment, duplicated, giving, moving, new_code, own_prices, seated, seated_invitee,
  testers,
}
import ./testing/tabs { choose_from_more, open_study }

with scenarios

const first_panel: List<Text> = [
  "ann: Payers", "bo: Payers", "cy: Free", "di: Free", "flo: No segment",
]

fn seating(scene: Scene) -> List<Text> {
  testers(scene).map(tester => "{tester.name}: {tester.segment}").sorted()
}

fn copied_by(producer: TestClient, scene: Scene) -> (Scene, Copied) {
  copied = producer.send(Server.copies.with_panel(scene.id))
  (Scene { ..scene, producer, id: copied.study_id }, copied)
}

fn reasons(copied: Copied) -> List<Text> {
  copied.left_out.map(person => "{person.name else "?"}: {person.reason.name}").sorted()
}

fn caves_in(scene: Scene, scope_id: Str = "") -> Results {
  scene.producer.send(Server.results.get(scene.id, scene.caves, scope_id))
}

// All that the studio can read about a study.
fn everything_in(scene: Scene) -> (StudySummary, Panel, Results) {
  (scene.summary(), scene.producer.send(Server.panel.get(scene.id)), caves_in(scene))
}

fn titles(person: TestClient) -> List<Text> {
  person.send(Server.studies.list()).map(study => Text(study.details.title))
}

test "a closed study's testers join its copy now, in their segments, and nothing else comes" {
  play(() => {
    (scene, _, _) = first_round()
    scene.close()
    wait(24h)
    (before, since) = (everything_in(scene), checkpoint())
    (second, copied) = copied_by(scene.producer, scene)
    expect copied.count == 5 and copied.left_out.is_empty() and seating(second) == first_panel
    expect testers(second)
      .all(it => it.answered == 0 and since.at <= it.joined.ms() <= checkpoint().at)

    (study, roster, results) = everything_in(second)
    expect study.details == StudyDetails { ..before.0.details, title: "Launch (copy)" }
    expect study.stage == :draft and study.add_ons == before.0.add_ons and roster.join_code is none
    expect results.findings.map(finding => (finding.answer_count, finding.pick))
      == [(0, none), (0, none)]
    expect everything_in(scene) == before

    ann = signed_in("ann")
    expect titles(scene.producer) == ["Launch (copy)", "Launch"] and titles(ann) == ["Launch"]
    expect ann.send(Server.studies.get(second.id)) fails e and e.kind is :not_found
    wait(1m)
    expect since.outgoing_calls("MAIL").is_empty()
  })
}

test "a second round starts blank, and its prices count only there" {
  play(() => {
    ((scene, payers, _), ann, bo) = (first_round(), signed_in("ann"), signed_in("bo"))
    scene.close()
    (second, _) = copied_by(scene.producer, scene)
    second.open()
    expect own_prices(second, ann) == [none, none]
    _ = ann.send(giving(second, second.caves, prices_of(1, 2, 3, 4)))
    for scope_id in [payers.id[..], ""] {
      results = caves_in(second, scope_id)
      expect results.scope.id() == scope_id and results.answers.size == 1
      expect results.chosen?.fairest == fairest_at(101, 399, 0)
    }

    original = caves_in(scene)
    two_ranges = [PriceRange { low: 201, high: 299 }, PriceRange { low: 501, high: 799 }]
    expect original.chosen?.fairest == Fairest { ranges: two_ranges, rejections: 2 }
    expect original.answers.size == 5 and original.chosen?.pick == 2.99
    expect bo.send(Server.results.get(scene.id, scene.caves)).answers.size == 5
    expect bo.send(Server.results.get(second.id, second.caves)) fails e and e.kind is :forbidden
  })
}

test "a colleague runs his copy, and changing either study leaves the other alone" {
  play(() => {
    ((scene, payers, free), (quin, _)) = (first_round(), invited("quin", :producer))
    before = everything_in(scene)
    (quins, _) = copied_by(quin, scene)
    expect quins.summary().part == :producer and quins.summary().producer == "quin"
    expect scene.producer.send(Server.studies.get(quins.id)).part == :colleague
    expect scene.producer.send(moving(quins, payers, ["di"])) fails e and e.kind is :forbidden

    quin.send(moving(quins, payers, ["cy"]))
    quin.send(Server.panel.remove(quins.id, id_of(quin, "flo")))
    quin.send(Server.segments.delete(quins.id, Seen.of(free)))
    kill()
    start([])
    expect seating(quins) == ["ann: Payers", "bo: Payers", "cy: Payers", "di: No segment"]
    expect seating(scene) == first_panel and everything_in(scene) == before

    his = everything_in(quins)
    scene.producer.send(Server.panel.remove(scene.id, id_of(quin, "ann")))
    scene.producer.send(Server.segments.delete(scene.id, Seen.of(payers)))
    expect everything_in(quins) == his
  })
}

test "a tester can't copy their study, even if they're promoted" {
  play(() => {
    (scene, _, _) = first_round()
    give_role("bo", each(:tester, :admin))
    expect copied_by(signed_in("bo"), scene) fails e and e.kind is :forbidden
    expect copied_by(joined("mal"), scene) fails e and e.kind is :not_found
    expect titles(scene.producer) == ["Launch"]
  })
}

test "either kind of copy keeps the original's name if there's no room to add to it" {
  play(() => {
    (scene, (length, ending)) = (drafted(), each((73, " (copy)"), (74, "")))
    title = "é".repeat(length)
    scene.set_details(StudyDetails { ..scene.summary().details, title })
    for second in [duplicated(scene), copied_by(scene.producer, scene).0] {
      expect second.summary().details.title == "{title}{ending}"
    }
  })
}

test "a disabled tester is left out, and starts in no segment if she's added later" {
  play(() => {
    (scene, _, _) = first_round()
    di = id_of(scene.producer, "di")
    scene.producer.send(Server.people.set_disabled(di, true))
    (second, copied) = copied_by(scene.producer, scene)
    expect copied.count == 4 and reasons(copied) == ["di: disabled"]
    expect caves_in(scene).answers.any(answer => answer.name == "di")

    scene.producer.send(Server.people.set_disabled(di, false))
    expect seating(second) == ["ann: Payers", "bo: Payers", "cy: Free", "flo: No segment"]
    scene.producer.send(Server.panel.add(second.id, [di]))
    expect seating(second).has("di: No segment")
  })
}

test "an invitee comes too, and not someone who was removed or who joins afterwards" {
  play(() => {
    (scene, _, free) = first_round()
    _ = seated_invitee(scene, "ivy")
    scene.producer.send(moving(scene, free, ["ivy"]))
    scene.producer.send(Server.panel.remove(scene.id, id_of(scene.producer, "bo")))
    (second, copied) = copied_by(scene.producer, scene)
    joined("hal").send(Server.links.join(scene.id, new_code(scene)))
    expect copied.count == 5 and copied.left_out.is_empty()
    expect seating(second)
      == ["ann: Payers", "cy: Free", "di: Free", "flo: No segment", "ivy: Free"]
    expect seating(scene).has("hal: No segment")

    // Bo was only removed from the original.
    second.open()
    signed_in("bo").send(Server.links.join(second.id, new_code(second)))
  })
}

test "nobody in the studio is put on a copy's panel, and nor is a withdrawn invitee" {
  play(() => {
    ((scene, _, free), admin) = (first_round(), signed_in("admin"))
    typo = seated_invitee(scene, "typo")
    scene.producer.send(moving(scene, free, ["typo"]))
    scene.close()
    scene.producer.send(Server.people.withdraw(typo))
    for name in ["ann", "bo", "cy"] { give_role(name, :producer) }
    give_role("bo", :tester)
    give_role("flo", :admin)
    admin.send(Server.people.set_disabled(id_of(admin, "cy"), true))

    (second, copied) = copied_by(scene.producer, scene)
    expect copied.count == 2 and seating(second) == ["bo: Payers", "di: Free"]
    expect reasons(copied) == ["?: withdrawn", "ann: in_studio", "cy: disabled", "flo: in_studio"]

    // The copy is another study, so Ann reads it as the rest of the studio does.
    ann = signed_in("ann")
    expect ann.send(Server.panel.get(second.id)).testers == testers(second)
    expect ann.send(Server.panel.get(scene.id)) fails e and e.kind is :forbidden
  })
}

test "a copy that races a move and a promotion has the panel as it was at one moment" {
  play(() => {
    (scene, admin) = (opened(), signed_in("admin"))
    _ = (seated(scene, "ann"), seated(scene, "bo"), seated(scene, "cy"))
    racing = [
      moving(scene, add_segment(scene, "Payers"), ["ann", "bo"]),
      Server.people.set_role(id_of(admin, "cy"), :producer),
    ]
    replies = simulate(only: [], () => tasks.map_index(3, i => match i {
      2 => scene.producer.post_call(Server.copies.with_panel(scene.id))
      else => admin.post_call(racing[i])
    }))

    expect replies.all(reply => reply.status() == 200)
    seats = seating(Scene { ..scene, id: replies[2].text_at("study_id") })
    expect seats[..2] == ["ann: Payers", "bo: Payers"]
      or seats[..2] == ["ann: No segment", "bo: No segment"]
    expect seats.size == replies[2].int_at("count")
    expect seats.has("cy: No segment") != replies[2].contains("in_studio")
  })
}

// ## The page

fn copying_tab(scene: Scene) -> BrowserTab {
  tab = open_study(scene.producer, scene)
  choose_from_more(tab, "Copy with its panel")
  tab
}

fn report(tab: BrowserTab) -> List<Text> { tab.texts(css(".copy-report p, .copy-report li")) }

test "the page goes to the copy's Panel, and says how many testers were copied" with test_tabs {
  play(() => {
    (scene, _, _) = first_round()
    scene.close()
    wait(24h)
    tab = copying_tab(scene)
    expect tab.texts(css("h1")) == ["Launch (copy)"]
      and tab.texts(css(".byline .badge")) == ["Draft"]
    expect tab.address().ends_with("/panel") and report(tab) == ["5 testers were copied."]
    expect tab.texts(css("tbody b")) == ["ann", "bo", "cy", "di", "flo"]
    expect tab.texts(css("tbody td:nth-child(3)"))
      == ["Payers", "Payers", "Free", "Free", "No segment"]
    expect tab.texts(css("tbody .status")) == List.filled(5, Text("0 of 2"))
    expect tab.texts(css("tbody time")) == List.filled(5, Text("now"))
  })
}

test "who was left out stays in view until it's dismissed or the page is left" with test_tabs {
  play(() => {
    (scene, _, _) = first_round()
    scene.producer.send(Server.people.set_disabled(id_of(scene.producer, "di"), true))
    tab = copying_tab(scene)
    wait(1m)
    tab.click("Remove flo")
    tab.click(css("dialog button", text: "Remove"))
    expect tab.texts(css(".segments small")) == ["2 testers", "1 tester"]
    expect report(tab)
      == ["4 testers were copied.", "di was left out because their account is disabled."]

    address = tab.address()
    match each("Dismiss", "Results", "Studies") {
      "Dismiss" => tab.click("Dismiss")
      elsewhere => {
        tab.click(elsewhere)
        expect report(tab).is_empty()
        tab.back()
      }
    }

    expect tab.address() == address and tab.count(css("tbody b")) == 3 and report(tab).is_empty()
  })
}

test "the page gives each reason, even if that leaves one tester or none" with test_tabs {
  play(() => {
    scene = opened()
    _ = (seated(scene, "cy"), seated(scene, "ann"))
    typo = seated_invitee(scene, "typo")
    scene.close()
    scene.producer.send(Server.people.withdraw(typo))
    give_role("ann", :producer)
    expect report(copying_tab(scene)) == [
      "1 tester was copied.",
      "Someone was left out because their invitation was withdrawn.",
      "ann was left out because they're now in the studio, and so can't be put on a panel.",
    ]

    give_role("cy", :producer)
    told = report(copying_tab(scene))
    expect told[0] == "0 testers were copied." and told.size == 4
  })
}

test "a study with no panel is still copied, and the page says so" with test_tabs {
  play(() => {
    (scene, _, _) = first_round()
    tab = open_study(scene.producer, scene)
    for (item, title, told) in [
      ("Copy to a new draft", "Launch (copy)", ""),
      ("Copy with its panel", "Launch (copy) (copy)", "There were no testers to copy."),
      ("Copy with its panel", "Launch (copy) (copy) (copy)", "There were no testers to copy."),
    ] {
      choose_from_more(tab, item)
      if told == "" { tab.click("Panel") }
      expect tab.texts(css("h1")) == [title] and report(tab).join(" ") == told
      expect tab.texts(css(".segments b")) == ["Payers", "Free"]
      expect tab.texts(css(".segments small")) == ["0 testers", "0 testers"]
      expect tab.is_visible("Nobody is on the panel yet.")
    }
  })
}

test "a lost reply makes one copy, and its report still comes" with test_tabs {
  play(() => {
    (scene, _, _) = first_round()
    tab = open_study(scene.producer, scene)
    tab.set_network(:lost_reply(1))
    choose_from_more(tab, "Copy with its panel")
    expect becomes_true(30s, () => report(tab) == ["5 testers were copied."])
    expect titles(scene.producer) == ["Launch (copy)", "Launch"]
  })
}

test "a copy that can't be saved leaves no draft behind" {
  play(() => {
    (scene, _, _) = first_round()
    set_disk_fault(:full)
    expect scene.producer.post_call(Server.copies.with_panel(scene.id)).status() >= 500
    kill()
    set_disk_fault(:ok)
    start([])
    expect titles(scene.producer) == ["Launch"] and seating(scene) == first_panel
  })
}
