import test_tabs { css, open_tab }
import ./testing/acting { choose, enter }
import ./testing/reading { notes_beside, starts, titles }

with test_tabs

test "a new length moves every later start, even if the field is only left" {
  tab = open_tab("/")
  choose(tab, 111)
  tab.type("Length", "1:05")
  choose(tab, 112)
  expect starts(tab)[..3] == ["0:00", "1:05", "4:10"]
  expect tab.value("Length") == "3:05" and tab.is_visible("The scene at 1:05")
}

test "the buttons move a whole act, and stop at the top" {
  tab = open_tab("/")
  choose(tab, 200)
  tab.click("Move earlier")
  expect titles(tab, level: "act") == ["The Mold", "The Crack", "The Note"]
  expect starts(tab, level: "act") == ["0:00", "29:35", "45:20"]
  expect notes_beside(tab, 123) == []
  expect notes_beside(tab, 223)[1] == "“Nia does the books” comes later, at 42:25."
  expect tab.is_disabled("Move earlier")
}

test "the film's title and slot can be changed" {
  tab = open_tab("/")
  tab.type("Title", "The Bell")
  enter(tab, "Slot", "60")
  expect tab.texts(css("h1")) == ["The Bell"] and tab.is_visible("4:00 to come out")
}
