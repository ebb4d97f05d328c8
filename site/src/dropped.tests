// When the message about another tab comes and goes.
import test_tabs { css, open_tab, wait }
import ./testing/acting { choose }
import ./testing/reading { end_time, says_dropped, titles }
import ./testing/storing { has_saved, miss_a_change, sample_titled }

with test_tabs

test "a delete that's dropped is reported in that tab alone, until its next change" {
  set_time_limit(120s)
  (tab, other) = (open_tab("/"), open_tab("/"))
  choose(tab, 120)
  tab.click("Delete")
  other.click("Lift Nia does the books")
  expect not says_dropped(tab) and not says_dropped(other)
  tab.click("Delete the sequence")
  expect titles(tab, level: "sequence").has("The Foundry") and end_time(tab) == "1:01:05"
  expect says_dropped(tab) and not says_dropped(other)
  tab.click("Lift A short history of bronze")
  expect end_time(tab) == "57:35" and not says_dropped(tab)
}

test "the press that drops a length doesn't take the message away by a second change" {
  by_click = each(false, true)
  tab = open_tab("/")
  choose(tab, 222)
  tab.type("Reveals", "bronze rings")
  tab.type("Length", "7")
  newer = sample_titled("Newer")
  miss_a_change(tab, newer)
  if by_click { tab.click("Lift this scene") } else { tab.press("escape") }

  // Escape closes the card, but its words were typed before the other tab's change.
  expect says_dropped(tab) and has_saved(tab, newer) != by_click
  if by_click { tab.press("ctrl+z") } else { tab.click("Lift The hearing test") }
  expect not says_dropped(tab)
}

test "a change that comes with no press takes the message away too" {
  tab = open_tab("/")
  miss_a_change(tab, sample_titled("Newer"))
  tab.click("Lift The hearing test")
  expect says_dropped(tab)
  tab.paste("Title", "Dictated")
  expect not says_dropped(tab)
}

test "there's one message, which stays in sight until it's dismissed" {
  set_time_limit(120s)
  (width, button) = each((1280, "OK"), (360, "Dismiss"))
  tab = open_tab("/")
  tab.resize(width, 800)
  for title in ["Newer", "Newest"] {
    miss_a_change(tab, sample_titled(title))
    tab.click("Lift A hand on the bronze")
  }

  tab.hover("Menu")
  wait(10m)
  box = tab.bounding_box(css(".toast"))
  expect box.x >= 0.0 and box.x + box.width <= F64(width)
  expect box.y >= 0.0 and box.y + box.height <= 800.0
  tab.click(button)
  expect not says_dropped(tab)
}
