import test_tabs { css, open_tab, wait }
import ./testing/acting {
  add_scene_after, choose, delete_scene, enter, keep, set_length, take_out_twelve_minutes,
}
import ./testing/opening { open_screened }
import ./testing/reading { change_list, kept_cuts }

with test_tabs

test "twelve minutes' changes are listed as they're made, and downloaded" {
  set_time_limit(120s)
  tab = open_screened()
  tab.click("Compare: Screened")
  expect change_list(tab) == ["No changes"]
  take_out_twelve_minutes(tab)
  expect tab.is_visible("52:00 running time") and tab.is_visible("0 margin notes")
  expected: List<Text> = [
    "Out: “Nia does the books”, was at 12:50, −2:55",
    "Out: “A short history of bronze”, was at 28:55, −3:30",
    "Out: “The bank says no”, was at 32:25, −2:15",
    "Out: “The bell goes through town”, was at 57:45, −2:10",
    "In: “A name painted out”, at 10:30, +1:50",
    "Length: “Col’s side of it”, 4:10 to 3:00, −1:10",
    "Moved: “The hearing test”, from 42:30 to 33:05",
    "Length: “Tuning through the night”, 4:25 to 2:35, −1:50",
    "Total: 1:04:00 to 52:00, −12:00",
  ]
  expect change_list(tab) == expected
  tab.click("Download the list")
  expect tab.downloads().map(file => (file.name, file.body.utf8_lossy()))
    == [("Changes since Screened.txt", "Changes since Screened\n{expected.join("\n")}\n")]
}

test "a scene isn't moved just because its heading or its start changed" {
  set_time_limit(120s)
  tab = open_screened()
  tab.click("Compare: Screened")
  choose(tab, 124)
  for button in ["Move later", "Close"] { tab.click(button) }
  expect change_list(tab) == ["No changes"]
  expect kept_cuts(tab) == ["Screened, 1:04:00, 2 margin notes"]
  tab.click("Undo")
  choose(tab, 210)
  for _ in 0..2 { tab.click("Move later") }
  set_length(tab, 213, "2:30")
  expect change_list(tab) == [
    "Moved: “Col tunes a school piano”, from 15:45 to 35:50",
    "Moved: “Col’s side of it”, from 19:00 to 39:05",
    "Moved: “The long way home”, from 23:10 to 43:15",
    "Length: “The long way home”, 2:05 to 2:30, +0:25",
    "Total: 1:04:00 to 1:04:25, +0:25",
  ]
}

test "a new scene isn't taken for the deleted one whose place it has" {
  set_time_limit(120s)
  tab = open_screened()
  add_scene_after(tab, 221, "Mixing the loam")
  keep(tab, "With loam")
  delete_scene(tab, 1)
  tab.reload()
  add_scene_after(tab, 221, "Lighting the furnace")
  tab.click("Compare: With loam")
  expect change_list(tab) == [
    "Out: “Mixing the loam”, was at 28:55, −1:00",
    "In: “Lighting the furnace”, at 28:55, +1:00",
    "Total: 1:05:00 to 1:05:00, 0:00",
  ]
}

test "the list follows its cut through a renaming, and ends when it's stopped or the cut goes" {
  (tab, other) = (open_screened(), open_tab("/"))
  tab.click("Compare: Screened")
  expect tab.is_focused(css("#changes"))
  other.click("Rename Screened")
  enter(other, "Name", "Tuesday")
  expect tab.texts(css(".change-list h2")) == ["Changes since Tuesday"]
  expect change_list(other) == []
  tab.click("Stop comparing")
  expect change_list(tab) == [] and tab.is_focused("Compare: Tuesday")
  for button in ["Compare: Tuesday", "Remove Tuesday"] { tab.click(button) }
  keep(tab, "Wednesday")
  expect change_list(tab) == []
}

test "each changed scene has a mark, which isn't a margin note and goes when comparing stops" {
  set_time_limit(120s)
  tab = open_screened()
  for button in ["Lift A short history of bronze", "Restore A name painted out"] {
    tab.click(button)
  }

  tab.click("Bring it here: The hearing test")
  set_length(tab, 234, "1:00")
  expect tab.count(css(".changed")) == 0
  tab.click("Compare: Screened")
  expect tab.texts(css(".line:has(.changed) :is(.title, .changed)")) == [
    "A name painted out",
    "In",
    "A short history of bronze",
    "Out",
    "The hearing test",
    "Moved, Length",
  ]
  expect tab.count(css(".note, .noted")) == 0 and tab.is_visible("0 margin notes")
  tab.click("Stop comparing")
  expect tab.count(css(".changed")) == 0
}

test "the list and the marks follow a drag, in sight on a desk and on a phone" {
  set_time_limit(120s)
  tab = open_screened()
  tab.click("Compare: Screened")
  tab.resize(each(1280, 360), 800)
  tab.point_at(css("#line-111 .entry"), 100.0, 10.0)
  tab.pointer_down()
  tab.point_at(css("#line-112 .entry"), 100.0, 10.0)
  wait(50ms)
  expect change_list(tab) == [
    "Moved: “Up the ladder with the verger”, from 2:10 to 0:00",
    "Total: 1:04:00 to 1:04:00, 0:00",
  ]
  expect tab.texts(css("#line-112 .changed")) == ["Moved"]
  expect kept_cuts(tab) == ["Screened, 1:04:00, 2 margin notes"]
  box = tab.bounding_box(css(".change-list"))
  expect box.y >= 0.0 and box.y + box.height <= 800.0
  tab.press("escape")
  tab.pointer_up()
  expect change_list(tab) == ["No changes"]
}

test "on a phone the list makes way for a line's card, and is below the paper" {
  set_time_limit(120s)
  tab = open_screened()
  tab.click("Compare: Screened")
  tab.resize(360, 740)
  choose(tab, 111)
  paper = tab.bounding_box(css(".paper"))
  expect tab.bounding_box(css(".change-list")).y >= paper.y + paper.height
  tab.type("Length", "2:00")
  tab.click("Close")
  expect change_list(tab)[0] == "Length: “Sunday, and no bell”, 2:10 to 2:00, −0:10"
  expect tab.bounding_box(css(".change-list")).y < 740.0
}
