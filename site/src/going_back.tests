// Going back to a kept cut on the page, and how kept cuts are saved.
import test_tabs { css, open_tab }
import ./testing/acting {
  add_scene_after, ask_for_another, delete_scene, download_film, drop_file, enter,
  take_out_twelve_minutes,
}
import ./testing/opening { open_screened }
import ./testing/reading { end_time, kept_cuts, says_dropped, titles }
import ./testing/storing { save_text_elsewhere, saved_text }

with test_tabs

const screened = "Screened, 1:04:00, 2 margin notes"

test "going back is one step, and both cuts outlast a reload and travel in a file" {
  set_time_limit(120s)
  tab = open_screened()
  sample = tab.texts(css(".line"))
  take_out_twelve_minutes(tab)
  tab.reload()
  tab.click("Go back to it: Screened")
  expect tab.texts(css(".line")) == sample
  before = "Before going back, 52:00, 0 margin notes"
  expect kept_cuts(tab) == ["{screened}, on the paper", before]
  tab.click("Undo")
  expect end_time(tab) == "52:00" and kept_cuts(tab) == [screened]

  tab.click("Redo")
  download_film(tab)
  other = open_tab("/", browser: "other")
  drop_file(other, tab.downloads()[0].body)
  other.click("Go back to it: Before going back")
  expect end_time(other) == "52:00" and kept_cuts(other) == [screened, "{before}, on the paper"]
}

test "going back brings a deleted scene with its facts reworded, and lifts a new one" {
  set_time_limit(120s)
  tab = open_screened()
  add_scene_after(tab, 221, "Mixing the loam")
  delete_scene(tab, 234)
  tab.click("Reword: Martin is going deaf")
  enter(tab, "Wording", "Martin is deaf")
  tab.click("Go back to it: Screened")
  expect tab.texts(css(".tally b")) == ["1:04:00", "12:00", "2:50", "2"]
  expect tab.texts(css("#line-234 :is(.title, .start, .gloss)"))
    == ["The hearing test", "42:30", "reveals Martin is deaf"]
  expect titles(tab)[12..14] == ["The bank says no", "Mixing the loam"]
  expect tab.texts(css(".lifted .title")) == ["A name painted out", "Mixing the loam"]
  expect kept_cuts(tab)
    == ["{screened}, on the paper", "Before going back, 1:02:10, 3 margin notes"]
}

test "going back to the cut that's on the paper leaves no step to undo" {
  tab = open_screened()
  for button in ["Restore A name painted out", "Lift A name painted out"] { tab.click(button) }
  tab.click("Go back to it: Screened")
  expect kept_cuts(tab) == ["{screened}, on the paper"]
  tab.click("Undo")
  expect end_time(tab) == "1:05:50"
}

test "a tab that slept doesn't go back, keep, rename or remove, and says so" {
  set_time_limit(120s)
  button = each("Go back to it: Screened", "Keep this cut", "Rename Screened", "Remove Screened")
  tab = open_screened()
  tab.click("Lift The parish votes")

  // The second tab is in another browser, so that the first can be kept from hearing of its save.
  other = open_tab("/", browser: "other")
  save_text_elsewhere(other, saved_text(tab))
  expect kept_cuts(other) == [screened]
  other.click("Lift A short history of bronze")
  save_text_elsewhere(tab, saved_text(other), is_heard: false)

  tab.click(button)
  if tab.is_visible("Name") { enter(tab, "Name", "Tuesday") }

  expect says_dropped(tab) and end_time(tab) == "57:45" and kept_cuts(tab) == [screened]
}

test "another film takes the place of the kept cuts too, until Undo" {
  tab = open_screened()
  ask_for_another(tab)
  expect tab.has_text(css("dialog"), "“Harrow & Sons” and its kept cuts. To keep that")
  tab.click("Cancel")
  drop_file(tab, `{"title":"Older","slot":600,"acts":[{"id":1}]}`)
  expect tab.texts(css("h1")) == ["Older"] and kept_cuts(tab) == []
  tab.click("Undo")
  expect kept_cuts(tab).size == 1
}

test "a file with a kept cut that can't be read changes nothing" {
  tab = open_screened()
  cuts = `[{"id":1,"name":"Torn","acts":[{"id":9,"sequences":[]}]}]`
  drop_file(tab, `{"title":"Other","slot":600,"acts":[{"id":1}],"cuts":` + cuts + `}`)
  expect tab.has_text(css(".refusal"), "film.json couldn’t be read")
  tab.click("Cancel")
  expect kept_cuts(tab) == ["{screened}, on the paper"]
}
