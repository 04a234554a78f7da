// "Every answer" on Results: its rows, its search and its CSV.
import test_tabs { BrowserTab, css }
import server/scenarios
import ../share/prices { Prices, prices_of }
import ../share/study_terms { Currency }
import ./main { play }
import ./testing/scenes { answered, opened_in }
import ./testing/steps { giving, seated }
import ./testing/tabs { downloaded, found_by, open_results }

with scenarios, test_tabs

test "the table has each tester's prices and verdict, and can be downloaded" {
  play(() => {
    (scene, ann) = answered()
    tab = open_results(scene.producer, scene)
    tab.type("Try a price", "4")
    expect tab.texts(css("tbody td"))[..6]
      == ["di", "$0.00", "$1.00", "$2.00", "$2.01", "Too expensive"]
    expect tab.texts(css("tbody .badge"))
      == ["Too expensive", "Acceptable", "Acceptable", "Too cheap"]
    lines = downloaded(tab)
    expect lines.size == 5 and lines[3] == "ann,2.00,4.00,6.00,10.00"

    scene.close()
    expect open_results(ann, scene).texts(css("tbody td:first-child"))
      == ["Tester 1", "Tester 2", "You", "Tester 4"]
  })
}

// Pia's "Every answer" for Caves, which Ann, Bo and Cy have priced.
fn open_answers(currency: Currency, panel: [Prices]) -> BrowserTab {
  scene = opened_in(currency)
  for i, name in ["ann", "bo", "cy"] {
    _ = seated(scene, name).send(giving(scene, scene.caves, panel[i]))
  }

  open_results(scene.producer, scene)
}

// With a badge, so that the row which says that nothing was found isn't one of them.
const name_cells = "tbody tr:has(.badge) td:first-child"

test "the table finds a price with its currency's sign, or without" {
  play(() => {
    (currency, sign) = each((Currency.usd, "$"), (Currency.gbp, "£"))
    tab = open_answers(currency, [
      prices_of(2, 4, 6, 10), prices_of(1, 2, 5, 8), prices_of(4, 6, 9, 12),
    ])
    expect found_by(tab, "4.00", name_cells) == ["ann", "cy"]
    expect found_by(tab, "{sign}4.00", name_cells) == ["ann", "cy"]
    expect found_by(tab, "{sign}8.00", name_cells) == ["bo"]
    expect found_by(tab, "{sign}7.00", name_cells).is_empty()
  })
}

test "in each currency, what a cell shows finds the rows that show it" {
  set_time_limit(2m)
  play(() => {
    // These have both ends of the range, thousands, and prices that end as others do.
    tab = open_answers(Currency.all[each(0..Currency.all.size)], [
      prices_of(0, 4, 14, 1_234.50),
      prices_of(0.40, 4, 234.50, 99_999.99),
      prices_of(0.04, 0.40, 10, 999.99),
    ])
    rows = tab.texts(css("tbody td")).chunks(6).map(cells => cells.list())
    expect rows.size == 3
    for cell in rows.flatten() {
      expect found_by(tab, cell, name_cells)
        == rows.filter(row => row.has(cell)).map(row => row[0]).sorted()
    }
  })
}

test "the table finds and sorts prices as plain numbers too" {
  play(() => {
    tab = open_answers(:usd, [
      prices_of(1, 2, 3, 1_234.50), prices_of(2, 3, 4, 10), prices_of(3, 4, 5, 9),
    ])
    tab.click("Out of the question")
    expect tab.texts(css("tbody td:first-child")) == ["cy", "bo", "ann"]
    expect found_by(tab, each("1234.50", "1,234.50", "1234.5", "ann 3.00"), name_cells) == ["ann"]
  })
}
