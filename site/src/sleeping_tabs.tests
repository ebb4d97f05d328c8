// A tab that slept through another's save, and is then asked to do something.
import test_tabs { css, open_tab }
import ./rules/edits
import ./sample
import ./testing/acting { choose, enter }
import ./testing/opening { open_screened }
import ./testing/reading { end_time, kept_cuts, lengths, says_dropped, titles }
import ./testing/storing {
  empty_film, has_saved, miss_a_change, sample_titled, save_text_elsewhere, saved_text,
}

with test_tabs

test "a tab that slept through another's change doesn't write over it" {
  tab = open_tab("/")
  tab.click("Lift The parish votes")
  newer = empty_film("Newer")
  miss_a_change(tab, newer)
  tab.click(each("Undo", "Lift The hearing test"))
  expect tab.texts(css("h1")) == ["Newer"]
  expect has_saved(tab, newer)
  expect tab.is_disabled("Undo")
}

test "whichever button a tab that slept is given, nothing is done and it says so" {
  set_time_limit(120s)
  buttons: List<Text> = each(
    ["Undo"],
    ["Redo"],
    ["Lift The hearing test"],
    ["Restore A name painted out"],
    ["Bring it here: The hearing test"],
    ["Move later"],
    ["Add an act"],
    ["Remove: the new bell must ring by Easter"],
    ["Close"],
    ["Delete", "Delete the scene"],
    ["Menu", "Start or open another film…", "Start a blank outline"],
  )
  tab = open_tab("/")
  for button in ["Lift The parish votes", "Lift The bank says no", "Undo"] { tab.click(button) }
  choose(tab, 221)
  tab.type("Reveals", "bronze rings")
  tab.press("tab")
  newer = sample_titled("Newer")
  miss_a_change(tab, newer)
  for button in buttons { tab.click(button) }
  expect says_dropped(tab) and has_saved(tab, newer)
}

test "the same goes for whichever field is typed in" {
  set_time_limit(120s)
  field = each("Title", "Slot", "Length", "Reveals", "Wording")
  tab = open_tab("/")
  if field != "Slot" { choose(tab, 221) }
  if field == "Wording" { tab.click("Reword: Martin is going deaf") }
  newer = sample_titled("Newer")
  miss_a_change(tab, newer)
  enter(tab, field, "7")
  expect says_dropped(tab) and has_saved(tab, newer)
}

test "a tab that slept doesn't offer another tab's part as the one that it has just added" {
  tab = open_tab("/")
  miss_a_change(tab, sample.blank())
  tab.click("Add an act")
  expect titles(tab) == ["Untitled scene"]
  expect tab.count(css(".entry[aria-pressed=true]")) == 0 and not tab.is_focused("Title")
}

test "a tab that slept through another's change drops the length, and says so" {
  set_time_limit(120s)
  tab = open_tab("/")
  choose(tab, 230)
  var newer = sample.harrow_and_sons()
  edits.set_detail(edit newer, 232, :length(120))
  miss_a_change(tab, newer)
  enter(tab, "Length", "8:00")
  expect says_dropped(tab) and has_saved(tab, newer)
  expect lengths(tab, [230]) == ["10:05"] and tab.value("Length") == "10:05"
}

test "a tab that slept doesn't go back, keep, rename or remove, and says so" {
  set_time_limit(120s)
  button = each("Go back to it: Screened", "Keep this cut", "Rename Screened", "Remove Screened")
  screened = "Screened, 1:04:00, 2 margin notes"
  tab = open_screened()
  tab.click("Lift The parish votes")

  // The second tab is in another browser, so that the first can be kept from hearing of its save.
  other = open_tab("/", browser: "other")
  save_text_elsewhere(other, saved_text(tab))
  expect kept_cuts(other) == [screened]
  other.click("Lift A short history of bronze")
  save_text_elsewhere(tab, saved_text(other), is_heard: false)

  tab.click(button)
  if tab.is_visible("Name") { enter(tab, "Name", "Tuesday") }

  expect says_dropped(tab) and end_time(tab) == "57:45" and kept_cuts(tab) == [screened]
}
