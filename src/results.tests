// The results as the server sends them.
import calls { Edit, Seen }
import server/scenarios { kill, start }
import ../share/fairest { PriceRange, fairest_at }
import ../share/prices { prices_of }
import ./answers
import ./main { play }
import ./panel
import ./people
import ./picks
import ./studies
import ./testing/accounts { id_of, invited, signed_in }
import ./testing/scenes { answered, segmented }
import ./testing/steps { moving }

with scenarios

test "the studio sees the results as they come in, with names" {
  play(() => {
    (scene, _) = answered()
    results = invited("quin", :producer).0.send(Server.results.get(scene.id, ""))
    expect results.findings.map(finding => finding.answer_count) == [4, 1]
    expect results.chosen?.fairest == fairest_at(401, 799, 1)
    expect results.answers.filter_map(answer => answer.name) == ["di", "bo", "ann", "cy"]
  })
}

test "a disabled tester's prices still count, before and after the close" {
  play(() => {
    (scene, ann) = answered()
    asking = Server.results.get(scene.id, scene.caves)
    before = scene.producer.send(asking)
    scene.producer.send(Server.people.set_disabled(id_of(scene.producer, "ann"), true))
    withdrawing = Server.answers.withdraw(scene.id, scene.caves, Seen.of(prices_of(2, 4, 6, 10)))
    expect ann.send(withdrawing) fails e and e.kind is :signed_out
    expect scene.producer.send(asking) == before
    expect scene.summary().progress == studies.Progress { done: 1, total: 5 }

    // Ed never answered, and is shown the results all the same.
    scene.close()
    shown = signed_in("ed").send(Server.results.get(scene.id, scene.cloaks))
    expect shown.findings.map(finding => finding.answer_count) == [4, 1]
    expect shown.answers
      == [Answer { name: none, is_mine: false, prices: prices_of(0.50, 1, 1.50, 1.80) }]
  })
}

test "changed prices count once, and withdrawn ones and a removed tester's don't count" {
  play(() => {
    (scene, ann) = answered()
    change = Edit.of(some(prices_of(2, 4, 6, 10)), some(prices_of(5, 6, 7, 9)))
    _ = ann.send(Server.answers.give(scene.id, scene.caves, change))
    signed_in("bo")
      .send(Server.answers.withdraw(scene.id, scene.caves, Seen.of(prices_of(1, 2, 5, 8))))
    scene.producer.send(Server.panel.remove(scene.id, id_of(scene.producer, "di")))
    results = scene.producer.send(Server.results.get(scene.id, scene.caves))
    expect results.answers.filter_map(answer => answer.name) == ["cy", "ann"]
    expect results.chosen?.fairest == fairest_at(501, 899, 0)
  })
}

// ## Segments

test "a segment's results count only its testers, for every add-on" {
  play(() => {
    (scene, payers, free) = segmented()
    results = scene.producer.send(Server.results.get(scene.id, scene.caves, payers.id))
    expect results.scope == :segment(payers)
    expect results.findings.map(finding => finding.fairest)
      == [some(fairest_at(501, 1_199, 0)), none]
    expect results.answers.filter_map(answer => answer.name) == ["ann", "bo"]
    expect results.comparison.map(row => (row.scope.label(), row.panel.size))
      == [("Payers", 2), ("Free", 3), ("No segment", 1), ("Whole panel", 6)]

    for (scope_id, counts) in [
      (free.id[..], [3, 1]),
      ("none", [1, 0]),
      ("", [6, 1]),
      ("gone", [6, 1]),
    ] {
      other = scene.producer.send(Server.results.get(scene.id, scene.caves, scope_id))
      expect other.findings.map(finding => finding.answer_count) == counts
      expect other.comparison == results.comparison
    }
  })
}

test "a move after the close changes the segments' figures alone, and lasts" {
  play(() => {
    ((scene, payers, free), (quin, _)) = (segmented(), invited("quin", :producer))
    scene.producer.send(Server.picks.set(scene.id, scene.caves, Seen.of(none), 4.99))
    asking = Server.results.get(scene.id, scene.caves)
    before = scene.producer.send(asking)
    scene.close()
    scene.producer.send(moving(scene, payers, ["ed"]))
    expect quin.send(moving(scene, free, ["ed"])) fails e and e.kind is :forbidden
    kill()
    start([])

    after = signed_in(each("pia", "quin")).send(asking)
    two_ranges = [PriceRange { low: 401, high: 499 }, PriceRange { low: 501, high: 1_199 }]
    expect after.comparison[0].fairest == Fairest { ranges: two_ranges, rejections: 1 }
    expect after.comparison[1].fairest == fairest_at(51, 299, 0)
    expect after.comparison.map(row => row.panel.size) == [3, 2, 1, 6]
    expect after.comparison[3] == before.comparison[3] and after.findings == before.findings
    expect quin.send(Server.results.get(scene.id, scene.caves, free.id)).chosen?.pick == 4.99
  })
}

test "a study with no segments has only the whole panel's results" {
  play(() => {
    (scene, _) = answered()
    results = scene.producer.send(Server.results.get(scene.id, "", each("", "none", "gone")))
    expect results.scope == :whole_panel and results.comparison.is_empty()
    expect results.answers.size == 4
  })
}
