// Ways for the page's tests to read back what it shows. None of these presses or types anything.
import test_tabs { BrowserTab, css }

// Each sentence in the margin beside one scene.
pub fn notes_beside(tab: BrowserTab, id: Int) -> List<Text> {
  tab.texts(css("#line-{id} .untold, #line-{id} .supplier span"))
}

pub fn titles(tab: BrowserTab, level: Str = "scene") -> List<Text> {
  tab.texts(css(".is-{level} .title"))
}

pub fn starts(tab: BrowserTab, level: Str = "scene") -> List<Text> {
  tab.texts(css(".is-{level} .start"))
}

// What's beside each of these lines.
pub fn lengths(tab: BrowserTab, ids: [Int]) -> List<Text> {
  ids.flat_map(id => tab.texts(css("#line-{id} .length")))
}

pub fn end_time(tab: BrowserTab) -> Text { tab.texts(css(".finis .time")).join("") }

pub fn says_dropped(tab: BrowserTab) -> Bool {
  tab.is_visible("Another tab changed the film, so that wasn’t done.")
}

pub fn kept_cuts(tab: BrowserTab) -> List<Text> {
  List.filled_by(tab.count(css(".kept-cut")), at => {
    tab.texts(css(".kept-cut:nth-child({at + 1}) :is(.cut-name, .time, .standing > *)")).join(", ")
  })
}

pub fn change_list(tab: BrowserTab) -> List<Text> { tab.texts(css("#changes li")) }

// The four figures in the bar.
pub fn tally(tab: BrowserTab) -> List<Text> { tab.texts(css(".tally p")) }

// What's written under a scene's title.
pub fn facts_of(tab: BrowserTab, id: Int) -> List<Text> {
  tab.texts(css("#line-{id} .gloss > span"))
}

// The facts that the open card has under Relies on.
pub fn chips(tab: BrowserTab) -> List<Text> {
  tab.texts(css(".fact-field:has(#relies-on) .chip i"))
}
