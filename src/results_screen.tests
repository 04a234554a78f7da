// What Results says about each add-on, for the whole panel or for one segment.
import calls { Edit, Seen }
import test_tabs { BrowserTab, css }
import server/scenarios { becomes_true, wait }
import ../share/prices { prices_of }
import ../share/segment_terms { Segment }
import ./account
import ./main { play }
import ./panel
import ./segments
import ./testing/accounts { id_of, invited, joined }
import ./testing/scenes { answered, opened, opened_in, segmented }
import ./testing/steps { giving, seated }
import ./testing/tabs {
  choose_add_on, csv_headings, downloaded, group_sizes, open_results, open_study,
}

with scenarios, test_tabs

test "each add-on has its fairest prices and a suggestion" {
  play(() => {
    (scene, _) = answered()
    tab = open_results(scene.producer, scene)
    expect tab.texts(css(".finding strong")) == ["$5.99", "$0.99"]
    expect tab.texts(css(".finding small")) == ["Acceptable to 3 of 4", "Acceptable to 1 of 1"]
    expect tab.texts(css(".headline h2")) == ["Caves: fairest at $4.01–$7.99"]
    expect tab.has_text(
      css(".headline p"),
      "Rejected by 1 of 4 testers, and no price does better. We suggest $5.99.",
    )
    choose_add_on(tab, "Cloaks")
    expect tab.texts(css(".headline h2")) == ["Cloaks: fairest at $0.51–$1.79"]
  })
}

test "the suggestion is only a hint until ten testers have answered" {
  play(() => {
    (scene, hint) = (opened(), "With so few answers, take it as a hint.")
    for number in 1..=9 {
      _ = seated(scene, "t{number}").send(giving(scene, scene.caves, prices_of(1, 2, 3, 4)))
    }

    tab = open_results(scene.producer, scene)
    expect tab.texts(css(".headline h2, .headline p")) == [
      "Caves: fairest at $1.01–$3.99",
      "Rejected by 0 of 9 testers, and no price does better. We suggest $2.99. {hint}",
    ]

    _ = seated(scene, "t10").send(giving(scene, scene.caves, prices_of(5, 6, 7, 8)))
    wait(5s)
    expect tab.texts(css(".headline h2, .headline p")) == [
      "Caves: fairest at $1.01–$3.99",
      "Rejected by 1 of 10 testers, and no price does better. We suggest $2.99.",
    ]
  })
}

test "prices are shown in the study's own currency" {
  play(() => {
    scene = opened_in(:eur)
    _ = seated(scene, "ann").send(giving(scene, scene.caves, prices_of(0.20, 0.50, 1, 1.40)))
    tab = open_results(scene.producer, scene)
    expect tab.texts(css(".headline em")) == ["€0.21–€1.39"]
    expect tab.texts(css(".tick")) == ["€0.00", "€0.50", "€1.00", "€1.50"]
  })
}

test "the results start empty, follow new answers, and show a split panel's two ranges" {
  play(() => {
    scene = opened()
    tab = open_results(scene.producer, scene)
    expect tab.texts(css(".finding small")) == ["No prices", "No prices"]
    _ = seated(scene, "ann").send(giving(scene, scene.caves, prices_of(1, 2, 3, 4)))
    _ = seated(scene, "bo").send(giving(scene, scene.caves, prices_of(5, 6, 7, 8)))
    expect becomes_true(5s, () => tab.texts(css(".headline em")) == ["$1.01–$3.99 or $5.01–$7.99"])
  })
}

test "a tester's page offers the results when the study closes" {
  play(() => {
    (scene, ann) = answered()
    tab = open_study(ann, scene)
    expect not tab.is_visible("Results")
    expect open_results(ann, scene).has_text(css("body"), "The results are sealed")
    scene.close()
    wait(3s)
    tab.click("Results")
    expect tab.texts(css(".headline em")) == ["$4.01–$7.99"] and not tab.is_visible("Panel")
    tab.type("Try a price", "1.50")
    expect tab.is_visible("Yours is the ringed dot: too cheap.")
  })
}

test "other people's saves don't have a tester's final results worked out again" {
  play(() => {
    (scene, ann) = answered()
    scene.close()
    tab = open_results(ann, scene)
    wait(5s)
    before = tab.received_text()
    _ = joined("mal").send(Server.account.rename(Edit.of("mal", "Mallory")))
    wait(1m)
    expect tab.received_text().size == before.size
  })
}

// A page that follows changes hears from the server more than once a minute, even with no news.
fn is_following(tab: BrowserTab) -> Bool {
  wait(30s)  // One that has just stopped may still have a request waiting, for up to 25 seconds.
  before = tab.received_text().size
  wait(1m)
  tab.received_text().size > before
}

test "every screen follows changes, except a tester's of a closed study" {
  play(() => {
    (scene, ann) = answered()
    is_tester = each(true, false)
    tab = (if is_tester { ann } else { scene.producer }).open_tab(
      "/studies/{scene.id}{each("", "/results")}"
    )
    expect is_following(tab)
    scene.close()
    expect is_following(tab) != is_tester
    tab.click("Results")
    expect tab.texts(css(".headline em")) == ["$4.01–$7.99"]
    choose_add_on(tab, "Cloaks")
    expect tab.texts(css(".headline em")) == ["$0.51–$1.79"] and is_following(tab) != is_tester
    tab.click("What Feels Like Fair")
    expect is_following(tab)
    tab.back()
    expect is_following(tab) != is_tester
  })
}

// ## Choosing a segment

fn headline(tab: BrowserTab) -> List<Text> { tab.texts(css(".headline .eyebrow, .headline h2")) }

fn answer_cells(tab: BrowserTab, which: Str) -> List<Text> {
  tab.texts(css("table[aria-label='Every answer'] {which}"))
}

test "choosing a segment shows everything as if it were the panel, at the same trial price" {
  play(() => {
    (scene, _, _) = segmented()
    tab = open_results(scene.producer, scene)
    expect tab.texts(css("select option"))[..4] == ["Whole panel", "Payers", "Free", "No segment"]
    expect tab.is_visible("These are the results of the whole panel.")
    expect answer_cells(tab, "td:last-child")
      == ["Free", "Free", "Free", "No segment", "Payers", "Payers"]

    tab.type("Try a price", "5.00")
    tab.type("Results for", "Payers")
    expect tab.is_visible("These are the results of the testers in \"Payers\".")
    expect tab.value("Try a price") == "5.00" and group_sizes(tab) == ["1 of 2", "1 of 2", "0 of 2"]
    expect headline(tab) == ["Payers", "Caves: fairest at $5.01–$11.99"]
    expect tab.has_text(css(".headline"), "Rejected by 0 of 2 testers")
    expect tab.texts(css(".finding strong")) == ["$8.99"]
    expect tab.texts(css(".finding small")) == ["Acceptable to 2 of 2", "No prices"]
    expect tab.texts(css(".store-prices b")).has("$8.99")
    expect tab.texts(css(".store-prices small")).count(share => share == "100% accept") == 6
    expect (tab.attribute(css(".opinion-suspicious polyline"), "points") else "").starts_with(
      "0,2 400,2 401,1 500,1 501,0 "
    )
    expect answer_cells(tab, "td:first-child") == ["ann", "bo"]
    expect answer_cells(tab, "th").last() == "Segment"
    expect downloaded(tab) == [
      "{csv_headings},Segment",
      "ann,4.00,6.00,9.00,12.00,Payers",
      "bo,5.00,8.00,10.00,15.00,Payers",
    ]

    // The pick is the add-on's, and not the segment's.
    tab.click("Pick $5.00")
    tab.type("Results for", "No segment")
    expect headline(tab) == ["No segment", "Caves: fairest at $2.01–$7.99"]
    expect tab.texts(css(".finding .badge")) == ["Picked $5.00"]
    expect downloaded(tab)[1..] == ["flo,2.00,3.00,5.00,8.00,No segment"]
  })
}

test "the choice lasts, and so does the trial price through a segment with no answers" {
  play(() => {
    (scene, payers, _) = segmented()
    tab = open_results(scene.producer, scene)
    tab.type("Results for", "Payers")
    choose_add_on(tab, "Cloaks")
    tab.reload()
    expect tab.value("Results for") == payers.id and headline(tab).is_empty()
    expect tab.is_visible("None of the testers in \"Payers\" priced this add-on.")

    tab.type("Results for", "Free")
    expect headline(tab) == ["Free", "Cloaks: fairest at $0.51–$2.99"]
    tab.type("Try a price", "0.25")
    for label in ["Payers", "Whole panel"] { tab.type("Results for", label) }
    expect tab.value("Try a price") == "0.25" and group_sizes(tab) == ["1 of 1", "0 of 1", "0 of 1"]
  })
}

test "the results follow a segment's changes, and are the whole panel's once it's deleted" {
  play(() => {
    (scene, payers, free) = segmented()
    tab = open_results(invited("quin", :producer).0, scene)
    tab.type("Results for", "Free")
    scene.producer.send(Server.panel.remove(scene.id, id_of(scene.producer, "ed")))
    _ = scene.producer.send(Server.segments.rename(scene.id, free.id, Edit.of("Free", "3-4")))
    expect becomes_true(5s, () => headline(tab) == ["3-4", "Caves: fairest at $0.51–$2.99"])
    expect downloaded(tab)[1] == "di,0.00,1.00,2.00,4.00,'3-4"

    scene.producer.send(Server.segments.delete(scene.id, Seen.of(Segment { ..free, name: "3-4" })))
    expect becomes_true(5s, () => tab.is_visible("These are the results of the whole panel."))
    expect tab.value("Results for") == "" and answer_cells(tab, "td:first-child").size == 5
    tab.type("Results for", "No segment")
    expect answer_cells(tab, "td:first-child") == ["di", "cy", "flo"]
    expect headline(tab) == ["No segment", "Caves: fairest at $2.01–$2.99"]
    expect tab.has_text(css(".headline"), "Rejected by 0 of 3 testers")

    // With the last segment goes every sign of them.
    scene.producer.send(Server.segments.delete(scene.id, Seen.of(payers)))
    expect becomes_true(5s, () => answer_cells(tab, "td:first-child").size == 5)
    expect not tab.has_text(css("main"), "egment") and not tab.is_visible("Results for")
    expect downloaded(tab)[..2] == [csv_headings, "di,0.00,1.00,2.00,4.00"]
  })
}
