// Two tabs, after one of them has failed to save.
import test_tabs { BrowserTab, css, open_tab }
import ./reading { choose, drop_file, end_time, titles }

with test_tabs

const warning = "Another tab saved the film, so this tab’s unsaved changes were dropped."
const offer = "Download the film it had"

test "the saved film wins, and the tab that couldn't save offers its own as a download" {
  set_time_limit(120s)
  tab = open_tab("/")
  tab.set_storage_full(true)
  tab.click("Add a scene to Easter")
  tab.set_storage_full(false)
  other = open_tab("/")
  choose(other, 222)
  other.type("Title", "Theirs")
  tab.click("Lift Nia tells Col")
  expect titles(tab).has("Theirs") and titles(other).has("Theirs")
  expect tab.is_visible(warning) and not other.is_visible(warning)

  tab.click(offer)
  elsewhere = open_tab("/", browser: "other")
  drop_file(elsewhere, tab.downloads()[0].body)
  expect end_time(elsewhere) == "1:05:00"
  choose(elsewhere, 330)
  elsewhere.click("Delete")
  expect elsewhere.has_text(css("dialog"), "“Easter” with its 4 scenes")

  for each_tab in [tab, other] {
    each_tab.reload()
    expect titles(each_tab).has("Theirs")
  }
}
