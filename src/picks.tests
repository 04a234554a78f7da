import test_tabs { BrowserTab, css }
import server/scenarios { wait }
import ../share/prices { prices_of }
import ../share/study_terms { Stage }
import ./answers
import ./main { play }
import ./panel
import ./results
import ./testing/accounts { id_of, invited, signed_in }
import ./testing/scenes { answered, drafted, opened, with_maps }
import ./testing/steps { add_segment, giving, moving, seated }
import ./testing/tabs { choose_add_on, choose_from_more, compared, open_results }

with scenarios

test "a producer picks a price after the close, and clears it" with test_tabs {
  play(() => {
    (scene, ann) = answered()
    scene.close()
    tab = open_results(scene.producer, scene)
    tab.type("Try a price", "6.99")
    tab.click("Pick $6.99")
    expect tab.texts(css(".finding .badge")) == ["Picked $6.99"]
    expect ann.send(Server.results.get(scene.id, "")).findings.all(finding => finding.pick is none)
    tab.click("Clear the pick")
    expect tab.count(css(".finding .badge")) == 0
  })
}

test "only the study's producer picks, and not over a pick that they haven't seen" {
  play(() => {
    (scene, ann) = answered()
    picking = Server.picks.set(scene.id, scene.caves, Seen.of(none), 4.99)
    for other in [ann, invited("quin", :producer).0] {
      expect other.send(picking) fails e and e.kind is :forbidden
    }

    scene.producer.send(Server.picks.set(scene.id, scene.caves, Seen.of(none), 5.99))
    expect scene.producer.send(picking) fails e and e.code == "changed_elsewhere"
  })
}

// ## With few prices, or none

// What the chosen add-on's card says under its name.
fn card(tab: BrowserTab) -> List<Text> {
  tab.texts(css(".finding[aria-pressed=true] :is(strong, small, .badge)"))
}

test "a pick can be changed and cleared once its add-on's last prices have gone" with test_tabs {
  play(() => {
    (scene, (quin, _)) = (with_maps(), invited("quin", :producer))
    tab = open_results(scene.producer, scene)
    choose_add_on(tab, "Cloaks")
    tab.click("Pick $1.99")
    signed_in("cy")
      .send(Server.answers.withdraw(scene.id, scene.cloaks, Seen.of(prices_of(0.50, 1, 2, 3))))
    scene.close()
    wait(5s)
    expect tab.is_visible("Nobody priced this add-on.")
    expect tab.value("Try a price") == "1.99" and tab.is_visible("Clear the pick")

    tab.type("Try a price", "2.49")
    tab.click("Pick $2.49")
    tab.reload()
    expect card(tab) == ["No prices", "Picked $2.49"] and tab.value("Try a price") == "2.49"
    for (other, is_told) in [(quin, true), (signed_in("ann"), false)] {
      theirs = other.open_tab(tab.address())
      expect card(theirs)[0] == "No prices" and card(theirs).has("Picked $2.49") == is_told
      expect theirs.received_text().contains("2.49") == is_told
      expect not theirs.is_visible("Try a price") and not theirs.is_visible("Clear the pick")
    }

    tab.click("Clear the pick")
    expect card(tab) == ["No prices"]
  })
}

test "an add-on that nobody priced can be picked for, and so can one that a segment didn't"
    with test_tabs {
  play(() => {
    scene = with_maps()
    tab = open_results(scene.producer, scene)
    choose_add_on(tab, "Maps")
    expect tab.is_visible("A price for Maps")
    expect tab.value("Try a price") == "" and tab.is_disabled("Pick")
    for typed in ["abc", "", "100000", "1.001"] {
      tab.type("Try a price", "5")
      tab.type("Try a price", typed)
      expect tab.is_disabled("Pick")
    }

    tab.type("Try a price", "0.99")
    expect not tab.has_text(css("main"), "%") and not tab.has_text(css("main"), "We suggest")
    tab.click("Pick $0.99")
    expect card(tab) == ["No prices", "Picked $0.99"]

    tab.type("Results for", "Payers")
    choose_add_on(tab, "Cloaks")
    expect tab.value("Try a price") == "1.99"
    tab.click("Pick $1.99")
    expect scene.producer.send(Server.results.get(scene.id, "")).findings
        .map(finding => finding.pick)
      == [none, some(1.99), some(0.99)]
  })
}

test "a draft's pick keeps its number in a new currency, and its copy has none" with test_tabs {
  play(() => {
    scene = drafted()
    tab = open_results(scene.producer, scene)
    tab.type("Try a price", "1.99")
    tab.click("Pick $1.99")
    choose_from_more(tab, "Edit details")
    tab.type("Currency", "eur")
    tab.click("Save")
    expect card(tab) == ["No prices", "Picked €1.99"]
    expect tab.value("Try a price") == "1.99" and tab.is_visible("Clear the pick")

    choose_from_more(tab, "Copy to a new draft")
    tab.click("Results")
    expect tab.texts(css("h1")) == ["Launch (copy)"] and tab.is_visible("A price for Caves")
    expect card(tab) == ["No prices"] and tab.value("Try a price") == ""
    expect tab.texts(css(".trial-field .muted")) == ["EUR"]
  })
}

test "a colleague can try a price that a segment didn't give, but not one that nobody did"
    with test_tabs {
  play(() => {
    (scene, (quin, _)) = (with_maps(), invited("quin", :producer))
    tab = open_results(quin, scene)
    tab.type("Results for", "Payers")
    choose_add_on(tab, "Cloaks")
    expect tab.is_visible("A price for Cloaks") and tab.value("Try a price") == "1.99"
    expect tab.count(css(".lone-trial button")) == 0
    tab.type("Try a price", "3")
    expect compared(tab)[1] == "Free|1|$0.51–$2.99|$1.99|0|0|1"

    choose_add_on(tab, "Maps")
    expect not tab.is_visible("Try a price") and not tab.is_visible("A price for Maps")
  })
}

test "the field follows an add-on's first prices, and starts at its pick when its last ones go"
    with test_tabs {
  play(() => {
    scene = opened()
    (ann, tab) = (seated(scene, "ann"), open_results(scene.producer, scene))
    tab.type("Try a price", "7")
    tab.click("Pick $7.00")
    _ = ann.send(giving(scene, scene.caves, prices_of(1, 2, 3, 4)))
    wait(5s)
    expect tab.value("Try a price") == "2.99" and tab.is_visible("Pick $2.99")

    scene.producer.send(Server.panel.remove(scene.id, id_of(scene.producer, "ann")))
    wait(5s)
    expect tab.value("Try a price") == "7.00" and tab.is_visible("Clear the pick")

    // Blanking the field clears nothing, and the next add-on doesn't get this one's price.
    tab.type("Try a price", "")
    expect tab.is_disabled("Pick") and not tab.is_visible("Clear the pick")
    tab.type("Try a price", "7")
    choose_add_on(tab, "Cloaks")
    expect tab.value("Try a price") == ""
  })
}

test "whoever may pick can set, change and clear a pick on Results, whoever has priced it"
    with test_tabs {
  set_time_limit(2m)
  play(() => {
    // Ann is the only tester, and is in Payers if there are segments.
    (scene, stage) = (drafted(), Stage.all[each(0..3)])
    (ann, scope) =
      (seated(scene, "ann"), each("no segments", "Whole panel", "Payers", "No segment"))
    if scope != "no segments" {
      scene.producer.send(moving(scene, add_segment(scene, "Payers"), ["ann"]))
    }

    if stage != :draft { scene.open() }
    if stage != :draft and each(false, true) {
      _ = ann.send(giving(scene, scene.cloaks, prices_of(1, 2, 3, 4)))
    }

    if stage == :closed { scene.close() }
    _ = invited("quin", :producer)
    for (name, may_pick) in [("pia", true), ("admin", true), ("quin", false)] {
      tab = open_results(signed_in(name), scene)
      if scope != "no segments" { tab.type("Results for", scope) }
      choose_add_on(tab, "Cloaks")
      expect (tab.count(css("button[data-tip^='Only the studio']")) == 1) == may_pick
      if not may_pick { continue }
      for (typed, button, pick) in [
        ("0", "Pick $0.00", some(Price(0))),
        ("7.50", "Pick $7.50", some(Price(7.50))),
        ("7.5", "Clear the pick", none),
      ] {
        tab.type("Try a price", typed)
        tab.click(button)
        wait(1s)
        expect scene.producer.send(Server.results.get(scene.id, "")).findings.map(it => it.pick)
          == [none, pick]
      }
    }
  })
}
