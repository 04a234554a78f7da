// What changes the trial price on Results, and what leaves it alone.
import test_tabs { BrowserTab, css }
import server/scenarios { TestClient, becomes_true, wait }
import ../share/prices { prices_of }
import ./main { play }
import ./panel
import ./testing/accounts { id_of, signed_in }
import ./testing/scenes { answered, segmented, with_maps }
import ./testing/steps { Scene, giving, seated }
import ./testing/tabs { choose_add_on, group_sizes, open_results }

with scenarios, test_tabs

// Pia while the study is open, or else Ann once it has closed.
fn reader(scene: Scene, is_tester: Bool) -> TestClient {
  if is_tester { scene.close() }
  signed_in(if is_tester { "ann" } else { "pia" })
}

test "a trial price divides the panel in three, to the cent" {
  play(() => {
    (scene, _) = answered()
    tab = open_results(scene.producer, scene)
    expect tab.value("Try a price") == "5.99" and group_sizes(tab) == ["0 of 4", "3 of 4", "1 of 4"]
    tab.type("Try a price", "4")
    expect group_sizes(tab) == ["1 of 4", "2 of 4", "1 of 4"]
    expect tab.texts(css(".groups strong")) == ["25%", "50%", "25%"]
    expect tab.attribute(css(".verdict-too_cheap i"), "data-tip") == "cy"
    expect tab.count(css(".verdict-acceptable i")) == 2 and tab.count(css(".dots i")) == 4
    tab.type("Trial price", "800")
    expect group_sizes(tab) == ["0 of 4", "2 of 4", "2 of 4"]
      and tab.texts(css(".marker")) == ["$8.00"]
    tab.type("Try a price", "500")
    expect group_sizes(tab) == ["0 of 4", "0 of 4", "4 of 4"] and tab.count(css(".marker")) == 0
    tab.type("Try a price", "0")
    expect group_sizes(tab) == ["4 of 4", "0 of 4", "0 of 4"]
  })
}

test "what isn't a price is turned down, and the last price stands" {
  play(() => {
    (scene, _) = answered()
    tab = open_results(scene.producer, scene)
    tab.type("Try a price", "4")
    tab.press("tab")
    for typed in ["abc", "", "-1", "100000", "1.001", "4,50", "$4", "NaN", "1e999"] {
      tab.type("Try a price", typed)
      expect tab.count(css(".trial-field input:invalid")) == 1
      expect group_sizes(tab) == ["1 of 4", "2 of 4", "1 of 4"]
      expect tab.texts(css(".marker")) == ["$4.00"] and tab.is_visible("Pick $4.00")

      tab.press("tab")
      expect tab.value("Try a price") == "4.00"
      expect tab.screen().contains("Try a price: This isn't valid.") == (typed != "")
      if typed != "" { tab.click("Dismiss") }
    }

    tab.type("Try a price", "99999.99")
    expect tab.count(css(".trial-field input:invalid")) == 0
    expect group_sizes(tab) == ["0 of 4", "0 of 4", "4 of 4"]
  })
}

test "the usual store prices say who accepts them, and a press on the chart tries that price" {
  play(() => {
    (scene, _) = answered()
    tab = open_results(scene.producer, scene)
    expect tab.texts(css(".store-prices b"))
      == ["$2.99", "$3.99", "$4.99", "$5.99", "$6.99", "$7.99"]
    expect tab.texts(css(".store-prices small"))[1..3] == ["50% accept", "75% accept"]
    tab.click("Try $2.99")
    expect tab.value("Try a price") == "2.99"
    tab.click(css(".plot"))
    expect tab.value("Try a price") == "7.50"
  })
}

test "a new answer moves the groups, and leaves the trial price alone" {
  play(() => {
    (scene, _) = answered()
    tab = open_results(scene.producer, scene)
    tab.type("Try a price", "4")
    _ = seated(scene, "flo").send(giving(scene, scene.caves, prices_of(5, 6, 7, 8)))
    expect becomes_true(5s, () => group_sizes(tab) == ["2 of 5", "2 of 5", "1 of 5"])
  })
}

// ## Touch

const plot = ".plot"

// Caves' results, whose axis ends at $20.
fn on_phone(person: TestClient, scene: Scene) -> BrowserTab {
  tab = open_results(person, scene)
  tab.resize(390, 800)
  tab
}

// How many pixels along the chart a price is.
fn x_of(tab: BrowserTab, dollars: F64) -> F64 { tab.bounding_box(css(plot)).width * dollars / 20.0 }

fn price_and_groups(tab: BrowserTab) -> (Text, List<Text>) {
  (tab.value("Try a price"), group_sizes(tab))
}

// Leaves a finger room to move both ways, and returns where the chart's top now is.
fn center_chart(tab: BrowserTab) -> F64 {
  tab.hover(css(plot))
  tab.scroll_by(css(plot), 0.0, tab.bounding_box(css(plot)).y - 300.0)
  wait(1s)
  tab.bounding_box(css(plot)).y
}

fn swipe_up(tab: BrowserTab) {
  (x, top) = (x_of(tab, 16.0), center_chart(tab))
  tab.finger_down(css(plot), x, 100.0)
  tab.finger_move(css(plot), x, -20.0)
  tab.finger_up()
  wait(1s)
  expect tab.bounding_box(css(plot)).y < top
}

test "a swipe up the chart only scrolls, and a tap or a sideways drag chooses a price" {
  set_time_limit(2m)
  play(() => {
    (scene, _, _) = segmented()
    tab = on_phone(reader(scene, each(false, true)), scene)
    swipe_up(tab)
    expect price_and_groups(tab) == ("2.99", ["2 of 6", "4 of 6", "0 of 6"])
    tab.type("Try a price", "2.50")
    swipe_up(tab)
    expect tab.value("Try a price") == "2.50" and tab.texts(css(".marker")) == ["$2.50"]

    tab.finger_down(css(plot), x_of(tab, 10.0), 100.0)
    tab.finger_up()
    expect price_and_groups(tab) == ("10.00", ["0 of 6", "2 of 6", "4 of 6"])
    tab.finger_down(css(plot), x_of(tab, 10.0), 100.0)
    tab.finger_move(css(plot), x_of(tab, 5.0), 100.0)
    expect price_and_groups(tab) == ("5.00", ["1 of 6", "2 of 6", "3 of 6"])
    tab.finger_up()
    expect price_and_groups(tab) == ("5.00", ["1 of 6", "2 of 6", "3 of 6"])
  })
}

test "a drag that the browser takes over puts the price back" {
  set_time_limit(2m)
  play(() => {
    (scene, _, _) = segmented()
    tab = on_phone(scene.producer, scene)
    tab.finger_down(css(plot), x_of(tab, 10.0), 100.0)
    tab.finger_move(css(plot), x_of(tab, 5.0), 100.0)
    expect tab.value("Try a price") == "5.00"
    tab.cancel_touch()
    expect tab.value("Try a price") == "2.99"
  })
}

test "a mouse chooses a price as it's pressed, and drags it until it's let go" {
  set_time_limit(2m)
  play(() => {
    (scene, _, _) = segmented()
    tab = on_phone(scene.producer, scene)
    tab.point_at(css(plot), x_of(tab, 16.0), 100.0)
    tab.pointer_down()
    expect tab.value("Try a price") == "16.00"
    tab.point_at(css(plot), x_of(tab, 15.5), 20.0)
    tab.pointer_up()
    tab.point_at(css(plot), x_of(tab, 5.0), 100.0)
    expect tab.value("Try a price") == "15.50"
    tab.press_in("Trial price", "right")
    expect tab.value("Try a price") == "15.51"
  })
}

type Dollars = Int where 1 <= it <= 19
type Wobble = Int where -6 <= it <= 6
type Slant = Int where -5 <= it <= 5  // in dollars along the axis

// A finger lands on a price, and wobbles sideways by some pixels. Then it does one of these.
type Stroke = lift | drag_to(Dollars) | swipe(is_up: Bool, Slant) | be_interrupted
type Touches = List<(Dollars, Wobble, Stroke)> where 1 <= it.size <= 2

test "a touch either scrolls the page or chooses the price where it ends, and never both" (
  touches: Touches,
) {
  set_time_limit(5m)
  play(() => {
    (scene, _, _) = segmented()
    tab = on_phone(scene.producer, scene)
    for (dollars, wobble, stroke) in touches {
      (before, x, top) = (price_and_groups(tab), x_of(tab, F64(dollars)), center_chart(tab))
      tab.finger_down(css(plot), x - F64(wobble), 100.0)
      tab.finger_move(css(plot), x, 100.0)
      expect price_and_groups(tab) == before  // Nobody can tell yet what this touch is for.

      (end, y) = match stroke {
        :lift | :be_interrupted => (dollars, 100.0)
        :drag_to(end) => (end, 100.0)
        :swipe(is_up, slant) => ((dollars + slant).clamp(0, 20), if is_up { 0.0 } else { 200.0 })
      }

      tab.finger_move(css(plot), x_of(tab, F64(end)), y)
      if stroke is :be_interrupted { tab.cancel_touch() } else { tab.finger_up() }
      wait(1s)

      // It's for the browser to say whether a swipe that's well off the vertical is a scroll.
      has_scrolled = tab.bounding_box(css(plot)).y != top
      if stroke is :swipe(_, slant) {
        expect has_scrolled or slant.abs() > 2
      } else {
        expect not has_scrolled
      }

      if has_scrolled or stroke is :be_interrupted {
        expect price_and_groups(tab) == before
      } else {
        expect tab.value("Try a price") == "{end}.00"
      }
    }
  })
}

// ## Typing that isn't meant to be saved

fn is_warned(tab: BrowserTab) -> Bool { tab.has_text(css("body"), "You had typed") }

test "after trying a price, another add-on shows at its own price, with no warning" {
  set_time_limit(2m)
  play(() => {
    scene = with_maps()
    (is_tester, first, next, price) = each(
      (false, "Caves", "Cloaks", "1.99"),
      (true, "Caves", "Cloaks", "1.99"),
      (false, "Maps", "Caves", "2.99"),
    )

    tab = on_phone(reader(scene, is_tester), scene)
    _ = tab.bounding_box(css(plot))  // This moves the test to a real browser.
    choose_add_on(tab, first)
    tab.type("Try a price", "2.50")
    choose_add_on(tab, next)
    expect tab.value("Try a price") == price and not is_warned(tab)
    wait(20s)
    expect tab.value("Try a price") == price and not is_warned(tab)
  })
}

// Each field on Results that takes typing. Only Cy has priced Cloaks, and he isn't in Payers.
table Spot       | add_on: Str | scope: Str {
  beside_chart   | "Cloaks"    | "Whole panel"
  empty_segment  | "Cloaks"    | "Payers"
  unpriced       | "Maps"      | "Whole panel"
  answers_search | "Cloaks"    | "Whole panel"
}

// Each thing that can take such a field away.
type Exit = other_add_on | other_segment | other_tab | reload | prices_go | prices_come

test "nothing that's typed on Results is said to be unsaved, however its field goes" {
  set_time_limit(2m)
  (spot, exit) = (Spot.all[each(0..Spot.all.size)], Exit.all[each(0..Exit.all.size)])
  play(() => {
    scene = with_maps()
    tab = open_results(scene.producer, scene)
    choose_add_on(tab, spot.add_on)
    tab.type("Results for", spot.scope)
    tab.type(
      if spot == :answers_search { css("input[type=search]") } else { "Try a price" },
      "2.50",
    )
    match exit {
      :other_add_on => choose_add_on(tab, "Caves")
      :other_segment =>
        tab.type("Results for", if spot.scope == "Payers" { "Free" } else { "Payers" })
      :other_tab => {
        tab.click("Panel")
        tab.back()
      }
      :reload => tab.reload()
      :prices_go => scene.producer.send(Server.panel.remove(scene.id, id_of(scene.producer, "cy")))
      :prices_come => for add_on in scene.summary().add_ons[1..] {
        _ = signed_in("ann").send(giving(scene, add_on.id, prices_of(1, 2, 3, 4)))
      }
    }

    wait(3s)
    expect not is_warned(tab)
  })
}

test "what was typed for one add-on doesn't come back for another" {
  play(() => {
    scene = with_maps()
    tab = open_results(scene.producer, scene)
    tab.type(css("input[type=search]"), "ann")
    tab.type("Try a price", "2.50")
    choose_add_on(tab, "Cloaks")
    expect tab.value(css("input[type=search]")) == ""
    if each(false, true) { tab.reload() }
    expect tab.value("Try a price") == "1.99" and tab.texts(css(".marker")) == ["$1.99"]
    choose_add_on(tab, "Caves")
    expect tab.value("Try a price") == "2.99" and not is_warned(tab)
  })
}
