// Undo and Redo, and what counts as one step.
import test_tabs { css, open_tab }
import ./testing/acting { choose, enter }
import ./testing/opening { open_film }
import ./testing/reading { end_time, titles }

with test_tabs

test "changes can be undone and redone, and outlast a reload" {
  tab = open_tab("/")
  expect tab.is_disabled("Undo")
  tab.click("Lift The parish votes")
  tab.click("Lift A short history of bronze")
  tab.click("Undo")
  expect end_time(tab) == "1:01:15"
  tab.click("Redo")
  expect tab.is_disabled("Redo")
  tab.reload()
  expect end_time(tab) == "57:45"
}

test "Undo goes back 200 steps, and no further" {
  set_time_limit(120s)
  tab = open_film([])
  for minutes in 1..=201 { enter(tab, "Slot", "{minutes}") }

  for _ in 0..200 { tab.click("Undo") }
  expect tab.value("Slot") == "1:00" and tab.is_disabled("Undo")
}

test "typing a title is one step to undo" {
  tab = open_tab("/")
  choose(tab, 110)
  tab.type("Title", "Silence")
  choose(tab, 120)
  tab.type("Title", "")
  expect titles(tab, level: "sequence")[..2] == ["Silence", "Untitled sequence"]
  tab.click("Undo")
  tab.type("Title", "The Yard")
  tab.click("Undo")
  expect titles(tab, level: "sequence")[..2] == ["Silence", "The Foundry"]
  tab.click("Undo")
  expect tab.is_disabled("Undo")
}

test "Undo brings back a title that was typed over on a later visit" {
  tab = open_tab("/")
  choose(tab, 111)
  tab.type("Title", "Silence")
  choose(tab, 112)
  choose(tab, 111)
  tab.type("Title", "l")
  tab.click("Undo")
  expect titles(tab)[0] == "Silence"
}

test "each visit to a title is a step to undo, whoever's it is and however it was left" {
  (id, way_out) = (each(none, some(100), some(110), some(111)), each("tab", "shift+tab", "escape"))
  tab = open_tab("/")
  for title in ["One", "Two"] {
    if id is some(chosen) and tab.count(css(".selection")) == 0 {
      tab.press_in(css("#entry-{chosen}"), "enter")
    }

    tab.type("Title", title)
    tab.press(way_out)
    tab.focus("Add an act")
  }

  tab.click("Undo")
  expect tab.texts(css("h1, .title")).filter(title => title is "One" | "Two") == ["One"]
}
