import test_tabs { css, open_tab }
import ../testing/acting { choose, enter, hold_by_finger }
import ../testing/opening { open_touch_screen }
import ../testing/reading { end_time, lengths, says_dropped, titles }
import ../testing/storing { saved_text }

with test_tabs

// Keys after which the editor isn't in the middle of typing, in a field that began at 8:00.
const finished: List<Text> = [
  "ctrl+a 8 : 0 0 enter",
  "ctrl+a 8 enter",
  "ctrl+a 7 enter ctrl+a 7 enter",
  "ctrl+a 7 enter ctrl+a 7 : 0 0 enter",
  "end 5 backspace enter",
  "end 5 backspace",
  "end 5 enter backspace enter",
  "end 5 enter ctrl+z",
]

test "unless it's being typed in, the field follows its heading, and leaving it changes nothing" {
  set_time_limit(120s)
  (keys, is_dragged) = (each(finished), each(false, true))
  tab = if is_dragged { open_touch_screen() } else { open_tab("/") }
  tab.press_in(css("#entry-110"), "enter")
  for key in keys.words() { tab.press_in("Length", key) }
  entered = tab.value("Length")

  // Neither of these takes the focus from the field.
  if is_dragged {
    hold_by_finger(tab, 113, 90.0)
    tab.finger_up()
  } else {
    open_tab("/").click("Lift The parish votes")
  }

  expect tab.is_focused("Length") and tab.value("Length") != entered
  expect lengths(tab, [110]) == [tab.value("Length")] and tab.count(css(".refusal")) == 0
  saved = saved_text(tab)
  tab.press("escape")
  expect saved_text(tab) == saved and not says_dropped(tab)
}

test "a slot that's refused doesn't pass to a scene's Length, or come back with its card" {
  set_time_limit(120s)
  tab = open_tab("/")
  enter(tab, "Slot", "4:5")
  expect tab.texts(css(".refusal")) == ["Write it like 3:20. It’s still 52:00."]
  choose(tab, 111)
  expect tab.value("Length") == "2:10" and tab.count(css(".refusal")) == 0
  tab.click("Close")
  expect tab.value("Slot") == "52:00" and tab.count(css(".refusal, .toast")) == 0
  expect tab.is_disabled("Undo")
}

test "a length that can't be read changes nothing, and says so" {
  tab = open_tab("/")
  choose(tab, 111)
  enter(tab, "Length", "2:75")
  expect tab.has_text(css(".refusal"), "still 2:10") and end_time(tab) == "1:04:00"
  enter(tab, "Length", "3")
  expect tab.count(css(".refusal")) == 0
  expect tab.value("Length") == "3:00" and end_time(tab) == "1:04:50"
}

test "Escape closes the card with the length that was typed, as it does with the title" {
  tab = open_tab("/")
  choose(tab, 111)
  tab.type("Title", "Silence")
  tab.type("Length", "3:10")
  tab.press("escape")
  expect titles(tab)[0] == "Silence" and end_time(tab) == "1:05:00"
}

test "the length on the card follows Undo, though a slip was typed and rubbed out" {
  tab = open_tab("/")
  choose(tab, 111)
  tab.type("Length", "3:00")
  for key in ["enter", "5", "backspace"] { tab.press(key) }
  tab.click("Undo")
  expect tab.value("Length") == "2:10"
}

test "a time is taken however its field is left, and the field then follows the film" {
  set_time_limit(120s)
  (field, way_out, has_slip) =
    (each("Length", "Slot"), each("enter", "tab", "shift+tab", "escape"), each(false, true))
  tab = open_tab("/")
  if field == "Length" { tab.press_in(css("#entry-111"), "enter") }
  before = tab.value(field)
  tab.type(field, "7")
  tab.press(way_out)
  expect tab.is_visible(if field == "Length" { "16:50 to come out" } else { "57:00 to come out" })

  if not tab.is_visible(field) { tab.press_in(css("#entry-111"), "enter") }
  expect tab.value(field) == "7:00"
  if has_slip {
    for key in ["end", "5", "backspace"] { tab.press_in(field, key) }
  }

  tab.click("Undo")
  expect tab.value(field) == before and tab.is_visible("12:00 to come out")
}
