import test_tabs { css, open_tab }
import ./testing/acting { choose, enter }
import ./testing/reading { end_time, notes_beside, starts, titles }

with test_tabs

test "a new length moves every later start, even if the field is only left" {
  tab = open_tab("/")
  choose(tab, 111)
  tab.type("Length", "1:05")
  choose(tab, 112)
  expect starts(tab)[..3] == ["0:00", "1:05", "4:10"]
  expect tab.value("Length") == "3:05" and tab.is_visible("The scene at 1:05")
}

test "a length that can't be read changes nothing, and says so" {
  tab = open_tab("/")
  choose(tab, 111)
  enter(tab, "Length", "2:75")
  expect tab.has_text(css(".refusal"), "still 2:10") and end_time(tab) == "1:04:00"
  enter(tab, "Length", "3")
  expect tab.count(css(".refusal")) == 0
  expect tab.value("Length") == "3:00" and end_time(tab) == "1:04:50"
}

test "typing a title is one step to undo" {
  tab = open_tab("/")
  choose(tab, 110)
  tab.type("Title", "Silence")
  choose(tab, 120)
  tab.type("Title", "")
  expect titles(tab, level: "sequence")[..2] == ["Silence", "Untitled sequence"]
  tab.click("Undo")
  tab.type("Title", "The Yard")
  tab.click("Undo")
  expect titles(tab, level: "sequence")[..2] == ["Silence", "The Foundry"]
  tab.click("Undo")
  expect tab.is_disabled("Undo")
}

test "the buttons move a whole act, and stop at the top" {
  tab = open_tab("/")
  choose(tab, 200)
  tab.click("Move earlier")
  expect titles(tab, level: "act") == ["The Mold", "The Crack", "The Note"]
  expect starts(tab, level: "act") == ["0:00", "29:35", "45:20"]
  expect notes_beside(tab, 123) == []
  expect notes_beside(tab, 223)[1] == "“Nia does the books” comes later, at 42:25."
  expect tab.is_disabled("Move earlier")
}

test "the film's title and slot can be changed" {
  tab = open_tab("/")
  tab.type("Title", "The Bell")
  enter(tab, "Slot", "60")
  expect tab.texts(css("h1")) == ["The Bell"] and tab.is_visible("4:00 to come out")
}

test "Undo brings back a title that was typed over on a later visit" {
  tab = open_tab("/")
  choose(tab, 111)
  tab.type("Title", "Silence")
  choose(tab, 112)
  choose(tab, 111)
  tab.type("Title", "l")
  tab.click("Undo")
  expect titles(tab)[0] == "Silence"
}

test "each visit to a title is a step to undo, whoever's it is and however it was left" {
  (id, way_out) = (each(none, some(100), some(110), some(111)), each("tab", "shift+tab", "escape"))
  tab = open_tab("/")
  for title in ["One", "Two"] {
    if id is some(chosen) and tab.count(css(".selection")) == 0 {
      tab.press_in(css("#entry-{chosen}"), "enter")
    }

    tab.type("Title", title)
    tab.press(way_out)
    tab.focus("Add an act")
  }

  tab.click("Undo")
  expect tab.texts(css("h1, .title")).filter(title => title is "One" | "Two") == ["One"]
}

test "Escape closes the card with the length that was typed, as it does with the title" {
  tab = open_tab("/")
  choose(tab, 111)
  tab.type("Title", "Silence")
  tab.type("Length", "3:10")
  tab.press("escape")
  expect titles(tab)[0] == "Silence" and end_time(tab) == "1:05:00"
}

test "the length on the card follows Undo, though a slip was typed and rubbed out" {
  tab = open_tab("/")
  choose(tab, 111)
  tab.type("Length", "3:00")
  for key in ["enter", "5", "backspace"] { tab.press(key) }
  tab.click("Undo")
  expect tab.value("Length") == "2:10"
}

test "a time is taken however its field is left, and the field then follows the film" {
  set_time_limit(120s)
  (field, way_out, has_slip) =
    (each("Length", "Slot"), each("enter", "tab", "shift+tab", "escape"), each(false, true))
  tab = open_tab("/")
  if field == "Length" { tab.press_in(css("#entry-111"), "enter") }
  before = tab.value(field)
  tab.type(field, "7")
  tab.press(way_out)
  expect tab.is_visible(if field == "Length" { "16:50 to come out" } else { "57:00 to come out" })

  if not tab.is_visible(field) { tab.press_in(css("#entry-111"), "enter") }
  expect tab.value(field) == "7:00"
  if has_slip {
    for key in ["end", "5", "backspace"] { tab.press_in(field, key) }
  }

  tab.click("Undo")
  expect tab.value(field) == before and tab.is_visible("12:00 to come out")
}
