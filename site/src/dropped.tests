import test_tabs { css, open_tab, wait }
import ./testing/acting { choose, delete_scene, enter }
import ./testing/reading { end_time, says_dropped, titles }
import ./testing/storing { has_saved, miss_a_change, sample_titled }

with test_tabs

test "a delete that's dropped is reported in that tab alone, until its next change" {
  set_time_limit(120s)
  (tab, other) = (open_tab("/"), open_tab("/"))
  choose(tab, 120)
  tab.click("Delete")
  other.click("Lift Nia does the books")
  expect not says_dropped(tab) and not says_dropped(other)
  tab.click("Delete the sequence")
  expect titles(tab, level: "sequence").has("The Foundry") and end_time(tab) == "1:01:05"
  expect says_dropped(tab) and not says_dropped(other)
  tab.click("Lift A short history of bronze")
  expect end_time(tab) == "57:35" and not says_dropped(tab)
}

test "whichever button a tab that slept is given, nothing is done and it says so" {
  set_time_limit(120s)
  buttons: List<Text> = each(
    ["Undo"],
    ["Redo"],
    ["Lift The hearing test"],
    ["Restore A name painted out"],
    ["Bring it here: The hearing test"],
    ["Move later"],
    ["Add an act"],
    ["Remove: the new bell must ring by Easter"],
    ["Close"],
    ["Delete", "Delete the scene"],
    ["Menu", "Start or open another film…", "Start a blank outline"],
  )
  tab = open_tab("/")
  for button in ["Lift The parish votes", "Lift The bank says no", "Undo"] { tab.click(button) }
  choose(tab, 221)
  tab.type("Reveals", "bronze rings")
  tab.press("tab")
  newer = sample_titled("Newer")
  miss_a_change(tab, newer)
  for button in buttons { tab.click(button) }
  expect says_dropped(tab) and has_saved(tab, newer)
}

test "the same goes for whichever field is typed in" {
  set_time_limit(120s)
  field = each("Title", "Slot", "Length", "Reveals", "Wording")
  tab = open_tab("/")
  if field != "Slot" { choose(tab, 221) }
  if field == "Wording" { tab.click("Reword: Martin is going deaf") }
  newer = sample_titled("Newer")
  miss_a_change(tab, newer)
  enter(tab, field, "7")
  expect says_dropped(tab) and has_saved(tab, newer)
}

test "the press that drops a length doesn't take the message away by a second change" {
  by_click = each(false, true)
  tab = open_tab("/")
  choose(tab, 222)
  tab.type("Reveals", "bronze rings")
  tab.type("Length", "7")
  newer = sample_titled("Newer")
  miss_a_change(tab, newer)
  if by_click { tab.click("Lift this scene") } else { tab.press("escape") }

  // Escape closes the card, but its words were typed before the other tab's change.
  expect says_dropped(tab) and has_saved(tab, newer) != by_click
  if by_click { tab.press("ctrl+z") } else { tab.click("Lift The hearing test") }
  expect not says_dropped(tab)
}

test "a change that comes with no press takes the message away too" {
  tab = open_tab("/")
  miss_a_change(tab, sample_titled("Newer"))
  tab.click("Lift The hearing test")
  expect says_dropped(tab)
  tab.paste("Title", "Dictated")
  expect not says_dropped(tab)
}

test "Undo and Redo say so if another tab took their steps, but not if they had none" {
  key = each("ctrl+z", "ctrl+shift+z")
  had_step = each(false, true)
  (tab, other) = (open_tab("/"), open_tab("/"))
  if had_step {
    for button in ["Lift The parish votes", "Lift The bank says no", "Undo"] { tab.click(button) }
  }

  for button in ["Lift The hearing test", "Undo"] { other.click(button) }
  expect not says_dropped(tab)
  tab.press(key)
  expect says_dropped(tab) == had_step
}

test "a rewording is reported if another tab has taken its fact away, and is otherwise made" {
  taken = each("Martin is going deaf", "Col has come back")
  (tab, other) = (open_tab("/"), open_tab("/"))
  tab.click("Reword: Martin is going deaf")
  tab.type("Wording", "Martin is deaf")
  other.click("Reword: {taken}")
  enter(other, "Wording", "something else")
  expect not says_dropped(tab)
  tab.press("enter")
  expect says_dropped(tab) == (taken == "Martin is going deaf")
  expect tab.is_visible("Reword: Martin is deaf") != says_dropped(tab)
}

test "a card that another tab takes away is reported only if it had words to note" {
  set_time_limit(120s)
  has_words = each(false, true)
  (tab, other) = (open_tab("/"), open_tab("/"))
  choose(tab, 222)
  if has_words { tab.type("Reveals", "bronze rings") }
  delete_scene(other, 222)
  expect tab.count(css(".selection")) == 0 and says_dropped(tab) == has_words
}

test "what the editor's own change cuts short isn't blamed on another tab" {
  set_time_limit(120s)
  (tab, other) = (open_tab("/"), open_tab("/"))
  other.click("Lift The parish votes")
  tab.click("Add a scene to The Pour")
  tab.type("Reveals", "bronze rings")
  tab.click("Undo")
  expect not says_dropped(tab)
}

test "there's one message, which stays in sight until it's dismissed" {
  set_time_limit(120s)
  (width, button) = each((1280, "OK"), (360, "Dismiss"))
  tab = open_tab("/")
  tab.resize(width, 800)
  for title in ["Newer", "Newest"] {
    miss_a_change(tab, sample_titled(title))
    tab.click("Lift A hand on the bronze")
  }

  tab.hover("Menu")
  wait(10m)
  box = tab.bounding_box(css(".toast"))
  expect box.x >= 0.0 and box.x + box.width <= F64(width)
  expect box.y >= 0.0 and box.y + box.height <= 800.0
  tab.click(button)
  expect not says_dropped(tab)
}
