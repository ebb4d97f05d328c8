import test_tabs { css, open_tab }
import ./testing/acting { choose }
import ./testing/reading { end_time, notes_beside, starts, titles }

with test_tabs

test "an act, a sequence and a scene can be added, each ready for its title" {
  tab = open_tab("/")
  tab.click("Add an act")
  expect tab.is_focused("Title")
  tab.type("Title", "Afterward")
  tab.click("Add a sequence to Afterward")
  tab.type("Title", "A Year On")
  tab.click("Add a scene to A Year On")
  expect tab.is_focused("Title")
  expect titles(tab).last() == "Untitled scene" and starts(tab).last() == "1:04:00"
  expect end_time(tab) == "1:05:00"
}

test "a scene is added after the selected one, and Undo takes its card away too" {
  tab = open_tab("/")
  choose(tab, 111)
  tab.click("Add a scene after")
  expect titles(tab)[..2] == ["Sunday, and no bell", "Untitled scene"]
  tab.click("Undo")
  expect titles(tab).size == 24 and tab.value("Title") == "Harrow & Sons"
}

test "deleting asks first, takes what's inside, and can be undone" {
  tab = open_tab("/")
  choose(tab, 120)
  tab.click("Delete")
  expect tab.has_text(css("dialog"), "4 scenes")
  tab.click("Keep it")
  expect titles(tab).size == 24
  tab.click("Delete")
  tab.click("Delete the sequence")
  expect titles(tab).size == 20 and end_time(tab) == "56:15"
  expect notes_beside(tab, 223)[1] == "No scene reveals it."
  tab.click("Undo")
  expect titles(tab).size == 24
}

test "after a delete, the focus is on the line above, or on the contents if there's none" {
  (id, focused) = each((113, "#entry-112"), (120, "#entry-113"), (100, "#contents"))
  tab = open_tab("/")
  tab.press_in(css("#entry-{id}"), "enter")
  tab.press_in("Delete", "enter")
  tab.press_in(css("dialog .danger"), "enter")
  expect tab.is_focused(css(focused))
}

test "acts are numbered in words up to nine, and an empty heading has no length to give or lift" {
  set_time_limit(120s)
  tab = open_tab("/")
  for _ in 0..7 { tab.click("Add an act") }
  expect tab.texts(css(".is-act .numeral"))[8..] == ["Act Nine", "Act 10"]
  expect starts(tab, level: "act")[3..] == List<Text>.filled(7, "1:04:00")
  tab.click(css(".line:nth-child({tab.count(css(".line"))}) .tool"))
  expect tab.texts(css(".is-sequence .numeral")).last() == "9"
  expect tab.is_visible("The sequence at 1:04:00")
  expect not tab.is_visible("Length") and tab.count(css(".cost")) == 0
}
