import test_tabs { css, open_tab }
import ./testing/acting { choose }
import ./testing/reading { end_time, notes_beside, titles }

with test_tabs

test "the keys alone can find a note, answer it, and undo that" {
  tab = open_tab("/")
  for title in ["Two Christmas dinners", "Martin calls it perfect"].repeat(2) {
    tab.press("n")
    expect tab.value("Title") == title
  }

  tab.press("alt+down")
  expect notes_beside(tab, 233) == [] and tab.is_focused(css("#entry-233"))
  tab.press("up")
  tab.press("l")
  expect notes_beside(tab, 233)[1] == "“The hearing test” is lifted."
  tab.press("ctrl+z")
  expect end_time(tab) == "1:04:00"
  tab.press("ctrl+shift+z")
  expect end_time(tab) == "1:01:10"
}

test "letters typed on the card aren't commands" {
  tab = open_tab("/")
  choose(tab, 111)
  tab.press("e")
  expect tab.is_focused("Title")
  tab.type("Title", "silence?")
  expect titles(tab)[0] == "silence?" and end_time(tab) == "1:04:00"
}

test "Escape gives up a search first, and then closes the card" {
  tab = open_tab("/")
  choose(tab, 111)
  tab.type("Reveals", "bell")
  tab.press("escape")
  expect tab.value("Reveals") == ""
  tab.press_in("Title", "escape")
  expect tab.value("Title") == "Harrow & Sons" and tab.is_focused(css("#entry-111"))
}

test "the question mark lists the keys" {
  tab = open_tab("/")
  tab.press("?")
  expect tab.is_visible("Lift or restore it")
}
