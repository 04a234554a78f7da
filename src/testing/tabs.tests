// Opening a study's screens, using them, and reading them back.
import test_tabs { BrowserTab, css }
import server/scenarios { TestClient, wait }
import ./steps { Scene }

pub fn open_study(person: TestClient, scene: Scene) -> BrowserTab {
  person.open_tab("/studies/{scene.id}")
}

pub fn open_panel(person: TestClient, scene: Scene) -> BrowserTab {
  person.open_tab("/studies/{scene.id}/panel")
}

pub fn open_results(person: TestClient, scene: Scene) -> BrowserTab {
  person.open_tab("/studies/{scene.id}/results")
}

// From the menu at the top of a study's screens.
pub fn choose_from_more(tab: BrowserTab, item: Str) {
  tab.click("More")
  tab.click(item)
}

// Searches the screen's table, and returns the texts of the `cells` that are left, sorted.
pub fn found_by(tab: BrowserTab, typed: Str, cells: Str) -> List<Text> {
  tab.type(css("input[type=search]"), typed)
  wait(1s)
  tab.texts(css(cells)).sorted()
}

// ## On Results

pub fn choose_add_on(tab: BrowserTab, name: Str) { tab.click(css(".finding b", text: name)) }

// Each row of "Compare segments", with a bar between its cells.
pub fn compared(tab: BrowserTab) -> List<Text> {
  tab.texts(css(".comparison td")).chunks(7).map(cells => cells.join("|"))
}

pub fn group_sizes(tab: BrowserTab) -> List<Text> { tab.texts(css(".groups small")) }

pub const csv_headings = "Tester,Suspiciously cheap (USD),A bargain (USD),Getting expensive (USD),Out of the question (USD)"

// The lines of the CSV, without the byte order mark or any quotes.
pub fn downloaded(tab: BrowserTab) -> List<Text> {
  tab.click("Download CSV")
  file = tab.downloads().last() else panic("nothing was downloaded")
  file.text().replace("\u{feff}", "").replace("\"", "").lines().map(line => Text(line))
}
