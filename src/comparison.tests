// "Compare segments" on Results.
import calls
import test_tabs { css }
import server/scenarios { wait }
import ../share/prices { prices_of }
import ./main { play }
import ./panel
import ./segments
import ./testing/accounts { id_of, invited }
import ./testing/scenes { opened_in, segmented }
import ./testing/steps { add_segment, giving, moving, seated, untidy_list }
import ./testing/tabs { choose_add_on, compared, open_results }

with scenarios, test_tabs

test "the comparison has every segment's figures at the trial price, whichever is chosen" {
  play(() => {
    (scene, _, _) = segmented()
    tab = open_results(scene.producer, scene)
    expect tab.value("Try a price") == "2.99"
    expect tab.texts(css(".comparison th"))
      == ["Segment", "Answered", "Fairest", "Suggested", "Too cheap", "Acceptable", "Too expensive"]
    expect compared(tab) == [
      "Payers|2|$5.01–$11.99|$8.99|2|0|0",
      "Free|3|$1.01–$2.99|$1.99|0|3|0",
      "No segment|1|$2.01–$7.99|$4.99|0|1|0",
      "Whole panel|6|$2.01–$2.99|$2.99|2|4|0",
    ]

    tab.type("Try a price", "5")
    for label in ["Whole panel", "Payers", "No segment"] {
      tab.type("Results for", label)
      expect tab.has_text(css(".comparison hgroup"), "How many find $5.00")
      expect compared(tab) == [
        "Payers|2|$5.01–$11.99|$8.99|1|1|0",
        "Free|3|$1.01–$2.99|$1.99|0|0|3",
        "No segment|1|$2.01–$7.99|$4.99|0|1|0",
        "Whole panel|6|$2.01–$2.99|$2.99|1|2|3",
      ]
    }
  })
}

test "the comparison is there when the chosen segment, or everyone, has no prices" {
  play(() => {
    (scene, _, _) = segmented()
    tab = open_results(scene.producer, scene)
    tab.type("Results for", "Payers")
    choose_add_on(tab, "Cloaks")
    tab.reload()
    expect compared(tab) == [
      "Payers|0|No prices||||",
      "Free|1|$0.51–$2.99|$1.99|0|1|0",
      "No segment|0|No prices||||",
      "Whole panel|1|$0.51–$2.99|$1.99|0|1|0",
    ]
    tab.type("Try a price", "3")
    expect compared(tab)[1] == "Free|1|$0.51–$2.99|$1.99|0|0|1"

    scene.producer.send(Server.panel.remove(scene.id, id_of(scene.producer, "cy")))
    wait(5s)
    expect compared(tab).count(row => row.ends_with("|0|No prices||||")) == 4
  })
}

test "the comparison follows moves and pastes, even after the close" {
  play(() => {
    (scene, payers, _) = segmented()
    scene.close()
    tab = open_results(invited("quin", :producer).0, scene)
    scene.producer.send(moving(scene, payers, ["ed"]))
    wait(5s)
    expect compared(tab)[..2]
      == ["Payers|3|$4.01–$4.99 or $5.01–$11.99|$8.99|2|1|0", "Free|2|$0.51–$2.99|$1.99|0|2|0"]

    _ = scene.producer.send(Server.segments.paste(scene.id, payers.id, untidy_list))
    wait(5s)
    expect compared(tab)[2..]
      == ["No segment|0|No prices||||", "Whole panel|6|$2.01–$2.99|$2.99|2|4|0"]
  })
}

test "on a phone, the comparison fits the screen, with a row's three groups side by side" {
  set_time_limit(2m)
  play(() => {
    scene = opened_in(:cad)
    prices = prices_of(10_000, 20_000, 30_000, 99_999.99)
    _ = seated(scene, "ann").send(giving(scene, scene.caves, prices))
    scene.producer.send(moving(scene, add_segment(scene, "W".repeat(40)), ["ann"]))
    tab = open_results(scene.producer, scene)
    tab.resize(360, 800)
    expect not tab.overflows_horizontally(css("html"))

    cells = tab.bounding_boxes(css(".comparison tbody tr:first-child td"))
    expect cells.size == 7 and cells[4].y == cells[5].y and cells[5].y == cells[6].y
    for i, cell in cells {
      expect cell.x + cell.width <= 360.0 and not cells[..i].any(other => other.overlaps(cell))
      expect not tab.overflows_horizontally(css(".comparison tr:first-child td:nth-child({i + 1})"))
    }
  })
}
