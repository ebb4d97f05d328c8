// Ways for the page's tests to choose a line, and to read the outline back.
import test_tabs { BrowserTab, css, open_tab }

// Each sentence in the margin beside one scene.
pub fn notes_beside(tab: BrowserTab, id: Int) -> List<Text> {
  tab.texts(css("#line-{id} .untold, #line-{id} .supplier span"))
}

pub fn titles(tab: BrowserTab, level: Str = "scene") -> List<Text> {
  tab.texts(css(".is-{level} .title"))
}

pub fn starts(tab: BrowserTab, level: Str = "scene") -> List<Text> {
  tab.texts(css(".is-{level} .start"))
}

pub fn end_time(tab: BrowserTab) -> Text { tab.texts(css(".finis .time")).join("") }

pub fn says_dropped(tab: BrowserTab) -> Bool {
  tab.is_visible("Another tab changed the film, so that wasn’t done.")
}

pub fn choose(tab: BrowserTab, id: Int) { tab.click(css("#entry-{id}")) }

pub fn keep(tab: BrowserTab, name: Str) {
  tab.click("Keep this cut")
  tab.type("Name", name)
  tab.press("enter")
}

// The sample as it first opens, kept as "Screened".
pub fn open_screened() -> BrowserTab {
  tab = open_tab("/")
  keep(tab, "Screened")
  tab
}

pub fn kept_cuts(tab: BrowserTab) -> List<Text> {
  List.filled_by(tab.count(css(".kept-cut")), at => {
    tab.texts(css(".kept-cut:nth-child({at + 1}) :is(.cut-name, .time, .standing > *)")).join(", ")
  })
}

pub fn delete_scene(tab: BrowserTab, id: Int) {
  choose(tab, id)
  for button in ["Delete", "Delete the scene"] { tab.click(button) }
}
