import calls { Edit, Seen }
import test_tabs { BrowserTab, css }
import server/scenarios { TestClient, becomes_true, kill, start, wait }
import ../share/fairest { PriceRange, fairest_at }
import ../share/prices { Opinion, prices_of }
import ../share/study_terms { Currency, StudyDetails }
import ./account
import ./answers
import ./main { play }
import ./panel
import ./people
import ./picks
import ./segments
import ./stages
import ./studies
import ./testing/accounts { give_role, id_of, invited, joined, signed_in }
import ./testing/scenes { answered, opened, opened_in, segmented }
import ./testing/steps { add_segment, giving, moving, seated, told_about, untidy_list }
import ./testing/tabs { choose_add_on, downloaded, found_by, group_sizes, open_results, open_study }

with scenarios

test "the studio sees the results as they come in, with names" {
  play(() => {
    (scene, _) = answered()
    results = invited("quin", :producer).0.send(Server.results.get(scene.id, ""))
    expect results.findings.map(finding => finding.answer_count) == [4, 1]
    expect results.chosen?.fairest == fairest_at(401, 799, 1)
    expect results.answers.filter_map(answer => answer.name) == ["di", "bo", "ann", "cy"]
  })
}

test "a tester sees the results only once the study has closed, and without names" {
  play(() => {
    (scene, ann) = answered()
    asking = Server.results.get(scene.id, scene.caves)
    expect ann.send(asking) fails e
      and e.message == "The results are sealed until the producer closes this study."
    scene.close()
    shown = ann.send(asking).answers
    expect shown.map(answer => answer.is_mine) == [false, false, true, false]
    expect shown.all(answer => answer.name is none)
    expect joined("mal").send(asking) fails e and e.kind is :not_found
  })
}

test "a tester who is made an admin still can't look early, or leave the panel to do so" {
  play(() => {
    (scene, (ann, ann_id)) = (opened(), invited("ann"))
    scene.producer.send(Server.panel.add(scene.id, [ann_id]))
    signed_in("admin").send(Server.people.set_role(ann_id, :admin))
    expect ann.send(Server.results.get(scene.id, "")) fails e and e.kind is :forbidden
    expect ann.send(Server.panel.remove(scene.id, ann_id)) fails e and e.kind is :forbidden
    expect ann.send(Server.stages.close(scene.id)) fails e and e.kind is :forbidden
  })
}

test "a disabled tester's prices still count, before and after the close" {
  play(() => {
    (scene, ann) = answered()
    asking = Server.results.get(scene.id, scene.caves)
    before = scene.producer.send(asking)
    scene.producer.send(Server.people.set_disabled(id_of(scene.producer, "ann"), true))
    withdrawing = Server.answers.withdraw(scene.id, scene.caves, Seen.of(prices_of(2, 4, 6, 10)))
    expect ann.send(withdrawing) fails e and e.kind is :signed_out
    expect scene.producer.send(asking) == before
    expect scene.summary().progress == studies.Progress { done: 1, total: 5 }

    // Ed never answered, and is shown the results all the same.
    scene.close()
    shown = signed_in("ed").send(Server.results.get(scene.id, scene.cloaks))
    expect shown.findings.map(finding => finding.answer_count) == [4, 1]
    expect shown.answers
      == [Answer { name: none, is_mine: false, prices: prices_of(0.50, 1, 1.50, 1.80) }]
  })
}

test "changed prices count once, and withdrawn ones and a removed tester's don't count" {
  play(() => {
    (scene, ann) = answered()
    change = Edit.of(some(prices_of(2, 4, 6, 10)), some(prices_of(5, 6, 7, 9)))
    _ = ann.send(Server.answers.give(scene.id, scene.caves, change))
    signed_in("bo")
      .send(Server.answers.withdraw(scene.id, scene.caves, Seen.of(prices_of(1, 2, 5, 8))))
    scene.producer.send(Server.panel.remove(scene.id, id_of(scene.producer, "di")))
    results = scene.producer.send(Server.results.get(scene.id, scene.caves))
    expect results.answers.filter_map(answer => answer.name) == ["cy", "ann"]
    expect results.chosen?.fairest == fairest_at(501, 899, 0)
  })
}

// ## Through the page

test "each add-on has its fairest prices and a suggestion" with test_tabs {
  play(() => {
    (scene, _) = answered()
    tab = open_results(scene.producer, scene)
    expect tab.texts(css(".finding strong")) == ["$5.99", "$0.99"]
    expect tab.texts(css(".finding small")) == ["Acceptable to 3 of 4", "Acceptable to 1 of 1"]
    expect tab.texts(css(".headline h2")) == ["Caves: fairest at $4.01–$7.99"]
    expect tab.has_text(
      css(".headline p"),
      "Rejected by 1 of 4 testers, and no price does better. We suggest $5.99.",
    )
    choose_add_on(tab, "Cloaks")
    expect tab.texts(css(".headline h2")) == ["Cloaks: fairest at $0.51–$1.79"]
  })
}

test "the chart draws each opinion's count at each price, and shades the fairest" with test_tabs {
  play(() => {
    (scene, _) = answered()
    tab = open_results(scene.producer, scene)
    expect tab.texts(css(".tick")) == ["$0", "$5", "$10", "$15"]
    curves =
      Opinion.all.map(it => tab.attribute(css(".opinion-{it.name} polyline"), "points") else "")
    expect curves == [
      "0,4 1,3 100,3 101,2 200,2 201,1 400,1 401,0 1500,0",
      "0,4 100,4 101,3 200,3 201,2 400,2 401,1 600,1 601,0 1500,0",
      "0,0 199,0 200,1 499,1 500,2 599,2 600,3 899,3 900,4 1500,4",
      "0,0 200,0 201,1 799,1 800,2 999,2 1000,3 1199,3 1200,4 1500,4",
    ]
    expect tab.attribute(css(".plot svg"), "viewBox") == "0 0 1500 4"
    expect (tab.attribute(css(".marker"), "style") else "").contains("left: 39.93")
    band = tab.attribute(css(".band"), "style") else ""
    expect band.contains("left: 26.73%") and band.contains("right: 46.73%")
  })
}

test "the results start empty, follow new answers, and show a split panel's two ranges"
    with test_tabs {
  play(() => {
    scene = opened()
    tab = open_results(scene.producer, scene)
    expect tab.texts(css(".finding small")) == ["No prices", "No prices"]
    _ = seated(scene, "ann").send(giving(scene, scene.caves, prices_of(1, 2, 3, 4)))
    _ = seated(scene, "bo").send(giving(scene, scene.caves, prices_of(5, 6, 7, 8)))
    expect becomes_true(5s, () => tab.texts(css(".headline em")) == ["$1.01–$3.99 or $5.01–$7.99"])
  })
}

test "a tester's page offers the results when the study closes" with test_tabs {
  play(() => {
    (scene, ann) = answered()
    tab = open_study(ann, scene)
    expect not tab.is_visible("Results")
    expect open_results(ann, scene).has_text(css("body"), "The results are sealed")
    scene.close()
    wait(3s)
    tab.click("Results")
    expect tab.texts(css(".headline em")) == ["$4.01–$7.99"] and not tab.is_visible("Panel")
    tab.type("Try a price", "1.50")
    expect tab.is_visible("Yours is the ringed dot: too cheap.")
  })
}

test "other people's saves don't have a tester's final results worked out again" with test_tabs {
  play(() => {
    (scene, ann) = answered()
    scene.close()
    tab = open_results(ann, scene)
    wait(5s)
    before = tab.received_text()
    _ = joined("mal").send(Server.account.rename(Edit.of("mal", "Mallory")))
    wait(1m)
    expect tab.received_text().size == before.size
  })
}

// A page that follows changes hears from the server more than once a minute, even with no news.
fn is_following(tab: BrowserTab) -> Bool {
  wait(30s)  // One that has just stopped may still have a request waiting, for up to 25 seconds.
  before = tab.received_text().size
  wait(1m)
  tab.received_text().size > before
}

test "every screen follows changes, except a tester's of a closed study" with test_tabs {
  play(() => {
    (scene, ann) = answered()
    is_tester = each(true, false)
    tab = (if is_tester { ann } else { scene.producer }).open_tab(
      "/studies/{scene.id}{each("", "/results")}"
    )
    expect is_following(tab)
    scene.close()
    expect is_following(tab) != is_tester
    tab.click("Results")
    expect tab.texts(css(".headline em")) == ["$4.01–$7.99"]
    choose_add_on(tab, "Cloaks")
    expect tab.texts(css(".headline em")) == ["$0.51–$1.79"] and is_following(tab) != is_tester
    tab.click("What Feels Like Fair")
    expect is_following(tab)
    tab.back()
    expect is_following(tab) != is_tester
  })
}

test "a trial price divides the panel in three, to the cent" with test_tabs {
  play(() => {
    (scene, _) = answered()
    tab = open_results(scene.producer, scene)
    expect tab.value("Try a price") == "5.99" and group_sizes(tab) == ["0 of 4", "3 of 4", "1 of 4"]
    tab.type("Try a price", "4")
    expect group_sizes(tab) == ["1 of 4", "2 of 4", "1 of 4"]
    expect tab.texts(css(".groups strong")) == ["25%", "50%", "25%"]
    expect tab.attribute(css(".verdict-too_cheap i"), "data-tip") == "cy"
    expect tab.count(css(".verdict-acceptable i")) == 2 and tab.count(css(".dots i")) == 4
    tab.type("Trial price", "800")
    expect group_sizes(tab) == ["0 of 4", "2 of 4", "2 of 4"]
      and tab.texts(css(".marker")) == ["$8.00"]
    tab.type("Try a price", "500")
    expect group_sizes(tab) == ["0 of 4", "0 of 4", "4 of 4"] and tab.count(css(".marker")) == 0
    tab.type("Try a price", "0")
    expect group_sizes(tab) == ["4 of 4", "0 of 4", "0 of 4"]
  })
}

test "what isn't a price is turned down, and the last price stands" with test_tabs {
  play(() => {
    (scene, _) = answered()
    tab = open_results(scene.producer, scene)
    tab.type("Try a price", "4")
    tab.press("tab")
    for typed in ["abc", "", "-1", "100000", "1.001", "4,50", "$4", "NaN", "1e999"] {
      tab.type("Try a price", typed)
      expect tab.count(css(".trial-field input:invalid")) == 1
      expect group_sizes(tab) == ["1 of 4", "2 of 4", "1 of 4"]
      expect tab.texts(css(".marker")) == ["$4.00"] and tab.is_visible("Pick $4.00")

      tab.press("tab")
      expect tab.value("Try a price") == "4.00"
      expect tab.screen().contains("Try a price: This isn't valid.") == (typed != "")
      if typed != "" { tab.click("Dismiss") }
    }

    tab.type("Try a price", "99999.99")
    expect tab.count(css(".trial-field input:invalid")) == 0
    expect group_sizes(tab) == ["0 of 4", "0 of 4", "4 of 4"]
  })
}

test "the usual store prices say who accepts them, and a press on the chart tries that price"
    with test_tabs {
  play(() => {
    (scene, _) = answered()
    tab = open_results(scene.producer, scene)
    expect tab.texts(css(".store-prices b"))
      == ["$2.99", "$3.99", "$4.99", "$5.99", "$6.99", "$7.99"]
    expect tab.texts(css(".store-prices small"))[1..3] == ["50% accept", "75% accept"]
    tab.click("Try $2.99")
    expect tab.value("Try a price") == "2.99"
    tab.click(css(".plot"))
    expect tab.value("Try a price") == "7.50"
  })
}

test "a new answer moves the groups, and leaves the trial price alone" with test_tabs {
  play(() => {
    (scene, _) = answered()
    tab = open_results(scene.producer, scene)
    tab.type("Try a price", "4")
    _ = seated(scene, "flo").send(giving(scene, scene.caves, prices_of(5, 6, 7, 8)))
    expect becomes_true(5s, () => group_sizes(tab) == ["2 of 5", "2 of 5", "1 of 5"])
  })
}

test "the table has each tester's prices and verdict, and can be downloaded" with test_tabs {
  play(() => {
    (scene, ann) = answered()
    tab = open_results(scene.producer, scene)
    tab.type("Try a price", "4")
    expect tab.texts(css("tbody td"))[..6]
      == ["di", "$0.00", "$1.00", "$2.00", "$2.01", "Too expensive"]
    expect tab.texts(css("tbody .badge"))
      == ["Too expensive", "Acceptable", "Acceptable", "Too cheap"]
    lines = downloaded(tab)
    expect lines.size == 5 and lines[3] == "ann,2.00,4.00,6.00,10.00"

    scene.close()
    expect open_results(ann, scene).texts(css("tbody td:first-child"))
      == ["Tester 1", "Tester 2", "You", "Tester 4"]
  })
}

// Pia's "Every answer" for Caves, which Ann, Bo and Cy have priced.
fn open_answers(currency: Currency, panel: [Prices]) -> BrowserTab {
  scene = opened_in(currency)
  for i, name in ["ann", "bo", "cy"] {
    _ = seated(scene, name).send(giving(scene, scene.caves, panel[i]))
  }

  open_results(scene.producer, scene)
}

// With a badge, so that the row which says that nothing was found isn't one of them.
const name_cells = "tbody tr:has(.badge) td:first-child"

test "the table finds a price with its currency's sign, or without" with test_tabs {
  play(() => {
    (currency, sign) = each((Currency.usd, "$"), (Currency.gbp, "£"))
    tab = open_answers(currency, [
      prices_of(2, 4, 6, 10), prices_of(1, 2, 5, 8), prices_of(4, 6, 9, 12),
    ])
    expect found_by(tab, "4.00", name_cells) == ["ann", "cy"]
    expect found_by(tab, "{sign}4.00", name_cells) == ["ann", "cy"]
    expect found_by(tab, "{sign}8.00", name_cells) == ["bo"]
    expect found_by(tab, "{sign}7.00", name_cells).is_empty()
  })
}

test "in each currency, what a cell shows finds the rows that show it" with test_tabs {
  set_time_limit(2m)
  play(() => {
    // These have both ends of the range, thousands, and prices that end as others do.
    tab = open_answers(Currency.all[each(0..Currency.all.size)], [
      prices_of(0, 4, 14, 1_234.50),
      prices_of(0.40, 4, 234.50, 99_999.99),
      prices_of(0.04, 0.40, 10, 999.99),
    ])
    rows = tab.texts(css("tbody td")).chunks(6).map(cells => cells.list())
    expect rows.size == 3
    for cell in rows.flatten() {
      expect found_by(tab, cell, name_cells)
        == rows.filter(row => row.has(cell)).map(row => row[0]).sorted()
    }
  })
}

test "the table finds and sorts prices as plain numbers too" with test_tabs {
  play(() => {
    tab = open_answers(:usd, [
      prices_of(1, 2, 3, 1_234.50), prices_of(2, 3, 4, 10), prices_of(3, 4, 5, 9),
    ])
    tab.click("Out of the question")
    expect tab.texts(css("tbody td:first-child")) == ["cy", "bo", "ann"]
    expect found_by(tab, each("1234.50", "1,234.50", "1234.5", "ann 3.00"), name_cells) == ["ann"]
  })
}

test "prices are shown in the study's own currency" with test_tabs {
  play(() => {
    scene = opened_in(:eur)
    _ = seated(scene, "ann").send(giving(scene, scene.caves, prices_of(0.20, 0.50, 1, 1.40)))
    tab = open_results(scene.producer, scene)
    expect tab.texts(css(".headline em")) == ["€0.21–€1.39"]
    expect tab.texts(css(".tick")) == ["€0.00", "€0.50", "€1.00", "€1.50"]
  })
}

test "on a phone, the prices along the chart don't run into each other" with test_tabs {
  set_time_limit(2m)
  play(() => {
    scene = opened_in(:cad)

    // These give the widest labels that there are, on an axis with each number of them.
    prices = prices_of(0.10, 0.20, 0.30, each(2.99, 14_999, 19_999, 59_999, 99_999.99))
    _ = seated(scene, "ann").send(giving(scene, scene.caves, prices))
    tab = open_results(scene.producer, scene)
    tab.resize(360, 800)
    labels = tab.bounding_boxes(css(".tick"))
    expect labels.size >= 3
    for i in 1..labels.size { expect not labels[i].overlaps(labels[i - 1]) }
  })
}

// ## Segments

test "a segment's results count only its testers, for every add-on" {
  play(() => {
    (scene, payers, free) = segmented()
    results = scene.producer.send(Server.results.get(scene.id, scene.caves, payers.id))
    expect results.scope == :segment(payers)
    expect results.findings.map(finding => finding.fairest)
      == [some(fairest_at(501, 1_199, 0)), none]
    expect results.answers.filter_map(answer => answer.name) == ["ann", "bo"]
    expect results.comparison.map(row => (row.scope.label(), row.panel.size))
      == [("Payers", 2), ("Free", 3), ("No segment", 1), ("Whole panel", 6)]

    for (scope_id, counts) in [
      (free.id[..], [3, 1]),
      ("none", [1, 0]),
      ("", [6, 1]),
      ("gone", [6, 1]),
    ] {
      other = scene.producer.send(Server.results.get(scene.id, scene.caves, scope_id))
      expect other.findings.map(finding => finding.answer_count) == counts
      expect other.comparison == results.comparison
    }
  })
}

test "a move after the close changes the segments' figures alone, and lasts" {
  play(() => {
    ((scene, payers, free), (quin, _)) = (segmented(), invited("quin", :producer))
    scene.producer.send(Server.picks.set(scene.id, scene.caves, Seen.of(none), 4.99))
    asking = Server.results.get(scene.id, scene.caves)
    before = scene.producer.send(asking)
    scene.close()
    scene.producer.send(moving(scene, payers, ["ed"]))
    expect quin.send(moving(scene, free, ["ed"])) fails e and e.kind is :forbidden
    kill()
    start([])

    after = signed_in(each("pia", "quin")).send(asking)
    two_ranges = [PriceRange { low: 401, high: 499 }, PriceRange { low: 501, high: 1_199 }]
    expect after.comparison[0].fairest == Fairest { ranges: two_ranges, rejections: 1 }
    expect after.comparison[1].fairest == fairest_at(51, 299, 0)
    expect after.comparison.map(row => row.panel.size) == [3, 2, 1, 6]
    expect after.comparison[3] == before.comparison[3] and after.findings == before.findings
    expect quin.send(Server.results.get(scene.id, scene.caves, free.id)).chosen?.pick == 4.99
  })
}

test "a study with no segments has only the whole panel's results" {
  play(() => {
    (scene, _) = answered()
    results = scene.producer.send(Server.results.get(scene.id, "", each("", "none", "gone")))
    expect results.scope == :whole_panel and results.comparison.is_empty()
    expect results.answers.size == 4
  })
}

fn headline(tab: BrowserTab) -> List<Text> { tab.texts(css(".headline .eyebrow, .headline h2")) }

fn answer_cells(tab: BrowserTab, which: Str) -> List<Text> {
  tab.texts(css("table[aria-label='Every answer'] {which}"))
}

const csv_headings = "Tester,Suspiciously cheap (USD),A bargain (USD),Getting expensive (USD),Out of the question (USD)"

test "choosing a segment shows everything as if it were the panel, at the same trial price"
    with test_tabs {
  play(() => {
    (scene, _, _) = segmented()
    tab = open_results(scene.producer, scene)
    expect tab.texts(css("select option"))[..4] == ["Whole panel", "Payers", "Free", "No segment"]
    expect tab.is_visible("These are the results of the whole panel.")
    expect answer_cells(tab, "td:last-child")
      == ["Free", "Free", "Free", "No segment", "Payers", "Payers"]

    tab.type("Try a price", "5.00")
    tab.type("Results for", "Payers")
    expect tab.is_visible("These are the results of the testers in \"Payers\".")
    expect tab.value("Try a price") == "5.00" and group_sizes(tab) == ["1 of 2", "1 of 2", "0 of 2"]
    expect headline(tab) == ["Payers", "Caves: fairest at $5.01–$11.99"]
    expect tab.has_text(css(".headline"), "Rejected by 0 of 2 testers")
    expect tab.texts(css(".finding strong")) == ["$8.99"]
    expect tab.texts(css(".finding small")) == ["Acceptable to 2 of 2", "No prices"]
    expect tab.texts(css(".store-prices b")).has("$8.99")
    expect tab.texts(css(".store-prices small")).count(share => share == "100% accept") == 6
    expect (tab.attribute(css(".opinion-suspicious polyline"), "points") else "").starts_with(
      "0,2 400,2 401,1 500,1 501,0 "
    )
    expect answer_cells(tab, "td:first-child") == ["ann", "bo"]
    expect answer_cells(tab, "th").last() == "Segment"
    expect downloaded(tab) == [
      "{csv_headings},Segment",
      "ann,4.00,6.00,9.00,12.00,Payers",
      "bo,5.00,8.00,10.00,15.00,Payers",
    ]

    // The pick is the add-on's, and not the segment's.
    tab.click("Pick $5.00")
    tab.type("Results for", "No segment")
    expect headline(tab) == ["No segment", "Caves: fairest at $2.01–$7.99"]
    expect tab.texts(css(".finding .badge")) == ["Picked $5.00"]
    expect downloaded(tab)[1..] == ["flo,2.00,3.00,5.00,8.00,No segment"]
  })
}

test "the choice lasts, and so does the trial price through a segment with no answers"
    with test_tabs {
  play(() => {
    (scene, payers, _) = segmented()
    tab = open_results(scene.producer, scene)
    tab.type("Results for", "Payers")
    choose_add_on(tab, "Cloaks")
    tab.reload()
    expect tab.value("Results for") == payers.id and headline(tab).is_empty()
    expect tab.is_visible("None of the testers in \"Payers\" priced this add-on.")

    tab.type("Results for", "Free")
    expect headline(tab) == ["Free", "Cloaks: fairest at $0.51–$2.99"]
    tab.type("Try a price", "0.25")
    for label in ["Payers", "Whole panel"] { tab.type("Results for", label) }
    expect tab.value("Try a price") == "0.25" and group_sizes(tab) == ["1 of 1", "0 of 1", "0 of 1"]
  })
}

test "the results follow a segment's changes, and are the whole panel's once it's deleted"
    with test_tabs {
  play(() => {
    (scene, payers, free) = segmented()
    tab = open_results(invited("quin", :producer).0, scene)
    tab.type("Results for", "Free")
    scene.producer.send(Server.panel.remove(scene.id, id_of(scene.producer, "ed")))
    _ = scene.producer.send(Server.segments.rename(scene.id, free.id, Edit.of("Free", "3-4")))
    expect becomes_true(5s, () => headline(tab) == ["3-4", "Caves: fairest at $0.51–$2.99"])
    expect downloaded(tab)[1] == "di,0.00,1.00,2.00,4.00,'3-4"

    scene.producer.send(Server.segments.delete(scene.id, Seen.of(Segment { ..free, name: "3-4" })))
    expect becomes_true(5s, () => tab.is_visible("These are the results of the whole panel."))
    expect tab.value("Results for") == "" and answer_cells(tab, "td:first-child").size == 5
    tab.type("Results for", "No segment")
    expect answer_cells(tab, "td:first-child") == ["di", "cy", "flo"]
    expect headline(tab) == ["No segment", "Caves: fairest at $2.01–$2.99"]
    expect tab.has_text(css(".headline"), "Rejected by 0 of 3 testers")

    // With the last segment goes every sign of them.
    scene.producer.send(Server.segments.delete(scene.id, Seen.of(payers)))
    expect becomes_true(5s, () => answer_cells(tab, "td:first-child").size == 5)
    expect not tab.has_text(css("main"), "egment") and not tab.is_visible("Results for")
    expect downloaded(tab)[..2] == [csv_headings, "di,0.00,1.00,2.00,4.00"]
  })
}

// Each row's cells, with a bar between them.
fn compared(tab: BrowserTab) -> List<Text> {
  tab.texts(css(".comparison td")).chunks(7).map(cells => cells.join("|"))
}

test "the comparison has every segment's figures at the trial price, whichever is chosen"
    with test_tabs {
  play(() => {
    (scene, _, _) = segmented()
    tab = open_results(scene.producer, scene)
    expect tab.value("Try a price") == "2.99"
    expect tab.texts(css(".comparison th"))
      == ["Segment", "Answered", "Fairest", "Suggested", "Too cheap", "Acceptable", "Too expensive"]
    expect compared(tab) == [
      "Payers|2|$5.01–$11.99|$8.99|2|0|0",
      "Free|3|$1.01–$2.99|$1.99|0|3|0",
      "No segment|1|$2.01–$7.99|$4.99|0|1|0",
      "Whole panel|6|$2.01–$2.99|$2.99|2|4|0",
    ]

    tab.type("Try a price", "5")
    for label in ["Whole panel", "Payers", "No segment"] {
      tab.type("Results for", label)
      expect tab.has_text(css(".comparison hgroup"), "How many find $5.00")
      expect compared(tab) == [
        "Payers|2|$5.01–$11.99|$8.99|1|1|0",
        "Free|3|$1.01–$2.99|$1.99|0|0|3",
        "No segment|1|$2.01–$7.99|$4.99|0|1|0",
        "Whole panel|6|$2.01–$2.99|$2.99|1|2|3",
      ]
    }
  })
}

test "the comparison is there when the chosen segment, or everyone, has no prices" with test_tabs {
  play(() => {
    (scene, _, _) = segmented()
    tab = open_results(scene.producer, scene)
    tab.type("Results for", "Payers")
    choose_add_on(tab, "Cloaks")
    tab.reload()
    expect compared(tab) == [
      "Payers|0|No prices||||",
      "Free|1|$0.51–$2.99|$1.99|0|1|0",
      "No segment|0|No prices||||",
      "Whole panel|1|$0.51–$2.99|$1.99|0|1|0",
    ]
    tab.type("Try a price", "3")
    expect compared(tab)[1] == "Free|1|$0.51–$2.99|$1.99|0|0|1"

    scene.producer.send(Server.panel.remove(scene.id, id_of(scene.producer, "cy")))
    wait(5s)
    expect compared(tab).count(row => row.ends_with("|0|No prices||||")) == 4
  })
}

test "the comparison follows moves and pastes, even after the close" with test_tabs {
  play(() => {
    (scene, payers, _) = segmented()
    scene.close()
    tab = open_results(invited("quin", :producer).0, scene)
    scene.producer.send(moving(scene, payers, ["ed"]))
    wait(5s)
    expect compared(tab)[..2]
      == ["Payers|3|$4.01–$4.99 or $5.01–$11.99|$8.99|2|1|0", "Free|2|$0.51–$2.99|$1.99|0|2|0"]

    _ = scene.producer.send(Server.segments.paste(scene.id, payers.id, untidy_list))
    wait(5s)
    expect compared(tab)[2..]
      == ["No segment|0|No prices||||", "Whole panel|6|$2.01–$2.99|$2.99|2|4|0"]
  })
}

test "on a phone, the comparison fits the screen, with a row's three groups side by side"
    with test_tabs {
  set_time_limit(2m)
  play(() => {
    scene = opened_in(:cad)
    prices = prices_of(10_000, 20_000, 30_000, 99_999.99)
    _ = seated(scene, "ann").send(giving(scene, scene.caves, prices))
    scene.producer.send(moving(scene, add_segment(scene, "W".repeat(40)), ["ann"]))
    tab = open_results(scene.producer, scene)
    tab.resize(360, 800)
    expect not tab.overflows_horizontally(css("html"))

    cells = tab.bounding_boxes(css(".comparison tbody tr:first-child td"))
    expect cells.size == 7 and cells[4].y == cells[5].y and cells[5].y == cells[6].y
    for i, cell in cells {
      expect cell.x + cell.width <= 360.0 and not cells[..i].any(other => other.overlaps(cell))
      expect not tab.overflows_horizontally(css(".comparison tr:first-child td:nth-child({i + 1})"))
    }
  })
}

test "a tester is sent and shown what they would be with no segments, even if they're promoted"
    with test_tabs {
  play(() => {
    (scene, payers, free) = segmented()
    give_role("ann", :producer)
    tester = signed_in(each("ann", "bo"))
    is_closed = each(false, true)
    if is_closed { scene.close() }
    address = "/studies/{scene.id}/results?segment={payers.id}"
    (told, tab) = (told_about(scene, payers, tester), tester.open_tab(address))
    shown = tab.texts(css("main"))
    expect not tab.has_text(css("main"), "egment") and not tab.received_text().contains("Payers")
    if is_closed {
      expect downloaded(tab)[0] == csv_headings and downloaded(tab).size == 7
    }

    for segment in [copy payers, free] {
      scene.producer.send(Server.segments.delete(scene.id, Seen.of(segment)))
    }

    expect told_about(scene, payers, tester) == told
    expect tester.open_tab(address).texts(css("main")) == shown
  })
}
