import test_tabs { css, open_blank_tab, open_tab }
import ../reading { choose, lengths, says_dropped }

with test_tabs

// Keys after which the editor isn't in the middle of typing, in a field that began at 8:00.
const finished: List<Text> = [
  "ctrl+a 8 : 0 0 enter",
  "ctrl+a 8 enter",
  "ctrl+a 7 enter ctrl+a 7 enter",
  "ctrl+a 7 enter ctrl+a 7 : 0 0 enter",
  "end 5 backspace enter",
  "end 5 backspace",
  "end 5 enter backspace enter",
  "end 5 enter ctrl+z",
]

test "unless it's being typed in, the field follows its heading, and leaving it changes nothing" {
  set_time_limit(120s)
  (keys, is_dragged) = (each(finished), each(false, true))
  tab = open_blank_tab()
  if is_dragged { tab.add_touch_screen() }
  tab.visit("/")
  tab.press_in(css("#entry-110"), "enter")
  for key in keys.words() { tab.press_in("Length", key) }
  entered = tab.value("Length")

  // Neither of these takes the focus from the field.
  if is_dragged {
    tab.finger_down(css("#line-113 .grip"), 10.0, 10.0)
    tab.finger_move(css("#line-113 .grip"), 10.0, 100.0)
    tab.finger_up()
  } else {
    open_tab("/").click("Lift The parish votes")
  }

  expect tab.is_focused("Length") and tab.value("Length") != entered
  expect lengths(tab, [110]) == [tab.value("Length")] and tab.count(css(".refusal")) == 0
  saved = tab.stored(:unsent, "film")
  tab.press("escape")
  expect tab.stored(:unsent, "film") == saved and not says_dropped(tab)
}

test "a slot that's refused doesn't pass to a scene's Length, or come back with its card" {
  set_time_limit(120s)
  tab = open_tab("/")
  tab.type("Slot", "4:5")
  tab.press("enter")
  expect tab.texts(css(".refusal")) == ["Write it like 3:20. It’s still 52:00."]
  choose(tab, 111)
  expect tab.value("Length") == "2:10" and tab.count(css(".refusal")) == 0
  tab.click("Close")
  expect tab.value("Slot") == "52:00" and tab.count(css(".refusal, .toast")) == 0
  expect tab.is_disabled("Undo")
}
