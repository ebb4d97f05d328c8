// Ways for the page's tests to choose a line, and to read the outline back.
import test_tabs { BrowserTab, css, open_tab }

// Each sentence in the margin beside one scene.
pub fn notes_beside(tab: BrowserTab, id: Int) -> List<Text> {
  tab.texts(css("#line-{id} .untold, #line-{id} .supplier span"))
}

pub fn titles(tab: BrowserTab, level: Str = "scene") -> List<Text> {
  tab.texts(css(".is-{level} .title"))
}

pub fn starts(tab: BrowserTab, level: Str = "scene") -> List<Text> {
  tab.texts(css(".is-{level} .start"))
}

// What's beside each of these lines.
pub fn lengths(tab: BrowserTab, ids: [Int]) -> List<Text> {
  ids.flat_map(id => tab.texts(css("#line-{id} .length")))
}

pub fn end_time(tab: BrowserTab) -> Text { tab.texts(css(".finis .time")).join("") }

pub fn says_dropped(tab: BrowserTab) -> Bool {
  tab.is_visible("Another tab changed the film, so that wasn’t done.")
}

pub fn choose(tab: BrowserTab, id: Int) { tab.click(css("#entry-{id}")) }

pub fn keep(tab: BrowserTab, name: Str) {
  tab.click("Keep this cut")
  tab.type("Name", name)
  tab.press("enter")
}

// The sample as it first opens, kept as "Screened".
pub fn open_screened() -> BrowserTab {
  tab = open_tab("/")
  keep(tab, "Screened")
  tab
}

pub fn kept_cuts(tab: BrowserTab) -> List<Text> {
  List.filled_by(tab.count(css(".kept-cut")), at => {
    tab.texts(css(".kept-cut:nth-child({at + 1}) :is(.cut-name, .time, .standing > *)")).join(", ")
  })
}

pub fn delete_scene(tab: BrowserTab, id: Int) {
  choose(tab, id)
  for button in ["Delete", "Delete the scene"] { tab.click(button) }
}

pub fn ask_for_another(tab: BrowserTab) {
  tab.click("Menu")
  tab.click("Start or open another film…")
}

pub fn drop_file(tab: BrowserTab, contents: [u8]) {
  ask_for_another(tab)
  tab.add_file("film.json", "application/json", contents)
  tab.drop_files(css(".drop-zone"), ["film.json"])
}

pub fn set_length(tab: BrowserTab, id: Int, length: Str) {
  choose(tab, id)
  tab.type("Length", length)
  tab.click("Close")
}

pub fn add_scene_after(tab: BrowserTab, id: Int, title: Str) {
  choose(tab, id)
  tab.click("Add a scene after")
  tab.type("Title", title)
  tab.click("Close")
}

pub fn take_out_twelve_minutes(tab: BrowserTab) {
  for button in [
    "Lift Nia does the books",
    "Lift A short history of bronze",
    "Lift The bank says no",
    "Lift The bell goes through town",
    "Restore A name painted out",
  ] {
    tab.click(button)
  }

  set_length(tab, 212, "3:00")
  set_length(tab, 322, "2:35")
  tab.click("Bring it here: The hearing test")
}

pub fn change_list(tab: BrowserTab) -> List<Text> { tab.texts(css("#changes li")) }

// The four figures in the bar.
pub fn tally(tab: BrowserTab) -> List<Text> { tab.texts(css(".tally p")) }

// What's written under a scene's title.
pub fn facts_of(tab: BrowserTab, id: Int) -> List<Text> {
  tab.texts(css("#line-{id} .gloss > span"))
}
