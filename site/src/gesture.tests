import test_tabs { BrowserTab, css, open_tab, wait }
import ./testing/acting { choose, enter, hold, hold_by_finger }
import ./testing/opening { open_touch_screen }
import ./testing/reading { end_time, notes_beside, says_dropped, starts, titles }

with test_tabs

test "notes and start times follow a scene while it's still being dragged" {
  tab = open_tab("/")
  hold(tab, 111, 50.0)
  note: List<Text> = [
    "Not yet told: the town’s bell is cracked",
    "“Sunday, and no bell” comes later, at 3:05.",
  ]
  expect notes_beside(tab, 112) == note
  expect starts(tab)[..3] == ["0:00", "3:05", "5:15"]
  tab.pointer_up()
  expect titles(tab)[..2] == ["Up the ladder with the verger", "Sunday, and no bell"]
  expect notes_beside(tab, 112) == note
  expect tab.count(css(".held, .entry[aria-pressed=true]")) == 0
}

test "a dragged sequence brings all its scenes, and the running time stays the same" {
  tab = open_tab("/")
  hold(tab, 120, -180.0)
  expect tab.texts(css(".slip")) == ["“The Foundry” with its 4 scenes"]
  expect tab.count(css(".held")) == 5
  tab.pointer_up()
  expect titles(tab, level: "sequence")[..2] == ["The Foundry", "A Silent Tower"]
  expect titles(tab)[..5] == [
    "Martin opens the yard",
    "A name painted out",
    "Two Christmas dinners",
    "Nia does the books",
    "Sunday, and no bell",
  ]
  expect starts(tab)[..5] == ["0:00", "lifted", "2:30", "4:50", "7:45"]
  expect end_time(tab) == "1:04:00"
}

test "Escape puts a dragged scene back" {
  tab = open_tab("/")
  before = titles(tab)
  hold(tab, 111, 200.0)
  expect titles(tab) != before
  tab.press("escape")
  tab.pointer_up()
  expect titles(tab) == before
}

test "a scene held at the bottom of the window is scrolled to the end of the film" {
  tab = open_tab("/")
  hold(tab, 111, 785.0 - tab.bounding_box(css("#line-111")).y)
  wait(5s)
  tab.pointer_up()
  expect titles(tab).last() == "Sunday, and no bell"
}

test "a finger drags by the grip, and a touch that's interrupted moves nothing" {
  is_interrupted = each(false, true)
  tab = open_touch_screen()
  hold_by_finger(tab, 111, 50.0)
  expect titles(tab)[1] == "Sunday, and no bell"
  if is_interrupted { tab.cancel_touch() } else { tab.finger_up() }
  expect titles(tab)[if is_interrupted { 0 } else { 1 }] == "Sunday, and no bell"
}

test "a scene that's dragged slowly never bounces back, though notes push the lines about" {
  set_time_limit(120s)
  tab = open_tab("/")
  tab.resize(390, 1200)
  hold(tab, 111, 8.0)
  start = tab.bounding_box(css("#line-111")).y - tab.bounding_box(css("#contents")).y
  var positions = List<Int>()
  for down in 20..150 by 10 {
    tab.point_at(css("#contents"), 150.0, start + F64(down))
    positions.push(titles(tab).find("Sunday, and no bell") else panic("the scene has gone"))
  }

  expect positions.is_sorted() and positions.last() != 0
}

// The first scene has its card open, and is held where the second one is in the saved film.
fn open_in_mid_drag() -> BrowserTab {
  tab = open_tab("/")
  choose(tab, 111)
  hold(tab, 111, 50.0)
  expect titles(tab)[1] == "Sunday, and no bell"
  tab
}

test "a title that's typed during a drag goes to the chosen scene" {
  tab = open_in_mid_drag()
  tab.press_in("Title", "end")
  tab.press("s")
  tab.pointer_up()
  expect titles(tab)[..2] == ["Sunday, and no bells", "Up the ladder with the verger"]
}

test "a lift during a drag takes the scene whose scissors were pressed" {
  tab = open_in_mid_drag()
  tab.press_in("Lift Sunday, and no bell", "enter")
  tab.pointer_up()
  expect tab.texts(css(".lifted .title")) == ["Sunday, and no bell", "A name painted out"]
  expect not says_dropped(tab)
}

test "a fact that's taken off during a drag comes off the chosen scene" {
  tab = open_in_mid_drag()
  neighbor = tab.texts(css("#line-112 .gloss"))
  tab.press_in(css(".chip-remove"), "enter")
  tab.pointer_up()
  expect notes_beside(tab, 112)[1] == "No scene reveals it."
  expect tab.texts(css("#line-112 .gloss")) == neighbor
}

test "a scene that's added during a drag comes after the chosen one" {
  tab = open_in_mid_drag()
  tab.press_in("Add a scene after", "enter")
  tab.pointer_up()
  expect titles(tab)[..2] == ["Sunday, and no bell", "Untitled scene"]
}

test "answering a note that only the drag has caused doesn't make it real" {
  tab = open_in_mid_drag()
  tab.press_in("Bring it here: Sunday, and no bell", "enter")
  tab.press("escape")
  tab.pointer_up()
  expect titles(tab)[0] == "Sunday, and no bell" and notes_beside(tab, 112) == []
}

test "a heading shows the length that's entered while one of its scenes is held elsewhere" {
  set_time_limit(120s)
  length = each("7:00", "8:00", "5:15")
  tab = open_tab("/")
  before = titles(tab)
  choose(tab, 110)
  hold(tab, 113, 150.0)
  expect tab.value("Length") == "5:15"
  enter(tab, "Length", length)
  expect tab.texts(css("#line-110 .length")) == [length]
  tab.pointer_up()
  expect tab.texts(css("#line-110 .length")) == [length]

  // The text that the field already had is no edit, so the drag goes on to its drop.
  expect (titles(tab) == before) == (length != "5:15")
}
