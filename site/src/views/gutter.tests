import test_tabs { BrowserTab, css, open_tab }
import ../testing/acting { choose }
import ../testing/reading { titles }

with test_tabs

// The scenes that are level with the top and the bottom of each thread.
fn ends(tab: BrowserTab, selector: Str) -> List<Text> {
  tab.bounding_boxes(css(selector))
    .map(box => "{scene_at(tab, box.y)} / {scene_at(tab, box.y + box.height)}")
}

fn scene_at(tab: BrowserTab, y: F64) -> Text {
  at = tab.bounding_boxes(css(".is-scene .title")).find_where(box => box.y < y < box.y + box.height)
  titles(tab)[at else return "nothing"]
}

test "threads join the scenes that tell facts to those that rely on them" {
  tab = open_tab("/")
  expect ends(tab, ".thread") == [
    "A name painted out / Two Christmas dinners",
    "Two Christmas dinners / Col’s side of it",
    "Martin calls it perfect / The hearing test",
  ]
  expect ends(tab, ".thread.broken.upward") == ends(tab, ".thread")[1..]
  choose(tab, 233)
  expect ends(tab, ".thread:not(.broken)") == ["The first strike / Martin calls it perfect"]
  choose(tab, 311)
  expect ends(tab, ".thread:not(.broken)")
    == ["Col’s side of it / A shoebox of receipts", "A shoebox of receipts / Nia tells Col"]
}

// Chromium misplaces them once the contents are split into sheets, which a test's page never is.
test "a printout has no threads, whichever line is chosen, and the screen keeps them" {
  set_time_limit(120s)
  tab = open_tab("/")
  if each(none, some(200), some(230), some(311)) is some(id) { choose(tab, id) }
  (on_screen, read) = (ends(tab, ".thread"), tab.texts(css(".heading, .untold, .supplier span")))
  tab.set_printing(true)
  expect not tab.is_visible(css("#contents > :not(.line)"))
  expect tab.texts(css(".heading, .untold, .supplier span")) == read
  tab.set_printing(false)
  expect ends(tab, ".thread") == on_screen
}
