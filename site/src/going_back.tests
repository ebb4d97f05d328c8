// Going back to a kept cut on the page.
import test_tabs { css, open_tab }
import ./testing/acting {
  add_scene_after, delete_scene, download_film, drop_file, enter, take_out_twelve_minutes,
}
import ./testing/opening { open_screened }
import ./testing/reading { end_time, kept_cuts, titles }

with test_tabs

const screened = "Screened, 1:04:00, 2 margin notes"

test "going back is one step, and both cuts outlast a reload and travel in a file" {
  set_time_limit(120s)
  tab = open_screened()
  sample = tab.texts(css(".line"))
  take_out_twelve_minutes(tab)
  tab.reload()
  tab.click("Go back to it: Screened")
  expect tab.texts(css(".line")) == sample
  before = "Before going back, 52:00, 0 margin notes"
  expect kept_cuts(tab) == ["{screened}, on the paper", before]
  tab.click("Undo")
  expect end_time(tab) == "52:00" and kept_cuts(tab) == [screened]

  tab.click("Redo")
  download_film(tab)
  other = open_tab("/", browser: "other")
  drop_file(other, tab.downloads()[0].body)
  other.click("Go back to it: Before going back")
  expect end_time(other) == "52:00" and kept_cuts(other) == [screened, "{before}, on the paper"]
}

test "going back brings a deleted scene with its facts reworded, and lifts a new one" {
  set_time_limit(120s)
  tab = open_screened()
  add_scene_after(tab, 221, "Mixing the loam")
  delete_scene(tab, 234)
  tab.click("Reword: Martin is going deaf")
  enter(tab, "Wording", "Martin is deaf")
  tab.click("Go back to it: Screened")
  expect tab.texts(css(".tally b")) == ["1:04:00", "12:00", "2:50", "2"]
  expect tab.texts(css("#line-234 :is(.title, .start, .gloss)"))
    == ["The hearing test", "42:30", "reveals Martin is deaf"]
  expect titles(tab)[12..14] == ["The bank says no", "Mixing the loam"]
  expect tab.texts(css(".lifted .title")) == ["A name painted out", "Mixing the loam"]
  expect kept_cuts(tab)
    == ["{screened}, on the paper", "Before going back, 1:02:10, 3 margin notes"]
}

test "going back to the cut that's on the paper leaves no step to undo" {
  tab = open_screened()
  for button in ["Restore A name painted out", "Lift A name painted out"] { tab.click(button) }
  tab.click("Go back to it: Screened")
  expect kept_cuts(tab) == ["{screened}, on the paper"]
  tab.click("Undo")
  expect end_time(tab) == "1:05:50"
}
