// What becomes of a change that meets another tab's. See also sleeping_tabs.tests,
// failed_saves.tests and half_typed.tests.
import test_tabs { css, open_tab }
import ./testing/acting { choose, enter, hold, keep, start_blank }
import ./testing/opening { open_screened }
import ./testing/reading { end_time, kept_cuts, says_dropped, titles }

with test_tabs

test "two tabs share the film, and neither can undo the other's work" {
  (first, second) = (open_tab("/"), open_tab("/"))
  first.click("Lift The parish votes")
  second.click("Lift A short history of bronze")
  expect end_time(first) == "57:45" and end_time(second) == "57:45"
  expect first.is_disabled("Undo")
}

test "Undo and Redo say so if another tab took their steps, but not if they had none" {
  key = each("ctrl+z", "ctrl+shift+z")
  had_step = each(false, true)
  (tab, other) = (open_tab("/"), open_tab("/"))
  if had_step {
    for button in ["Lift The parish votes", "Lift The bank says no", "Undo"] { tab.click(button) }
  }

  for button in ["Lift The hearing test", "Undo"] { other.click(button) }
  expect not says_dropped(tab)
  tab.press(key)
  expect says_dropped(tab) == had_step
}

test "the right scene is deleted, though another tab moves it while the question is open" {
  (tab, other) = (open_tab("/"), open_tab("/"))
  choose(tab, 111)
  tab.click("Delete")
  choose(other, 111)
  other.click("Move later")
  tab.click("Delete the scene")
  expect titles(tab)[..2] == ["Up the ladder with the verger", "The parish votes"]
}

test "a sequence is kept if another tab puts a scene in it while the question is open" {
  (tab, other) = (open_tab("/"), open_tab("/"))
  choose(tab, 120)
  tab.click("Delete")
  choose(other, 113)
  other.click("Move later")
  tab.click("Delete the sequence")
  expect titles(tab).size == 24 and tab.value("Title") == "The Foundry"
}

test "a yes to deleting one part never deletes a newer one that has taken its id" {
  (tab, other) = (open_tab("/"), open_tab("/"))
  tab.click("Add a scene to The Pour")
  tab.click("Delete")
  start_blank(other)
  tab.click("Delete the scene")
  expect titles(tab, level: "act") == ["Untitled act"]
}

test "a drag is given up if another tab changes the film" {
  (tab, other) = (open_tab("/"), open_tab("/"))
  before = titles(tab)
  hold(tab, 111, 200.0)
  other.click("Lift The parish votes")
  tab.pointer_up()
  expect titles(tab) == before and end_time(tab) == "1:01:15" and says_dropped(tab)
}

test "a rewording is reported if another tab has taken its fact away, and is otherwise made" {
  taken = each("Martin is going deaf", "Col has come back")
  (tab, other) = (open_tab("/"), open_tab("/"))
  tab.click("Reword: Martin is going deaf")
  tab.type("Wording", "Martin is deaf")
  other.click("Reword: {taken}")
  enter(other, "Wording", "something else")
  expect not says_dropped(tab)
  tab.press("enter")
  expect says_dropped(tab) == (taken == "Martin is going deaf")
  expect tab.is_visible("Reword: Martin is deaf") != says_dropped(tab)
}

test "a name that another tab takes while it's being typed is refused" {
  (tab, other) = (open_tab("/"), open_tab("/"))
  tab.click("Keep this cut")
  tab.type("Name", "screened")
  keep(other, "Screened")
  tab.press("enter")
  expect tab.has_text(css("dialog .refusal"), "already") and kept_cuts(other).size == 1
}

test "a renaming is reported if another tab has removed its cut, and renames no other" {
  (tab, other) = (open_screened(), open_tab("/"))
  tab.click("Rename Screened")
  tab.type("Name", "Tuesday")
  for button in ["Remove Screened", "Lift The parish votes"] { other.click(button) }
  keep(other, "Wednesday")
  expect not says_dropped(tab)
  tab.press("enter")
  expect says_dropped(tab) and tab.texts(css(".cut-name")) == ["Wednesday"]
}
