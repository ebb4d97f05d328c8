import test_tabs { BrowserTab, css, open_tab }
import ../testing/acting { enter }
import ../testing/opening { open_small_film }
import ../testing/reading { notes_beside }
import ../testing/viewer { choose_row }

with test_tabs

fn reword_by_keys(tab: BrowserTab, from: Str, to: Str) {
  tab.press_in("Reword: {from}", "enter")
  enter(tab, "Wording", to)
}

test "the focus stays on a fact that's reworded, and then follows it into a merge" {
  tab = open_tab("/")
  reword_by_keys(tab, "Martin is going deaf", "Martin is deaf")
  expect tab.is_focused("Reword: Martin is deaf")
  reword_by_keys(tab, "Martin is deaf", "the new bell is out of tune")
  expect tab.is_focused("Reword: the new bell is out of tune")
}

// Viewers know two of the facts at the second scene, so a merge can take its other list away.
test "from any list, the focus goes to whatever fact a rewording leaves" {
  set_time_limit(120s)
  (chosen, from) = (each(none, some(2), some(3)), each("fact 1", "fact 4"))
  tab = open_small_film(reveals: [3, 4])
  if chosen is some(row) { choose_row(tab, row) }
  for to in ["fact 1", "fact 2", "fact 4", "a new fact"] {
    reword_by_keys(tab, from, to)
    expect tab.is_focused("Reword: {to}")
    for key in ["enter", "x", "escape"] { tab.press(key) }
    expect tab.is_focused("Reword: {to}")
    tab.press("ctrl+z")
  }
}

test "a fact is reworded in every scene at once, but never to nothing" {
  tab = open_tab("/")
  tab.click("Reword: Martin is going deaf")
  enter(tab, "Wording", " ")
  expect tab.is_disabled(css("dialog .primary"))
  enter(tab, "Wording", "Martin can’t hear")
  expect notes_beside(tab, 233)
    == ["Not yet told: Martin can’t hear", "“The hearing test” comes later, at 42:30."]
  expect tab.count(css(".note")) == 2 and tab.count(css("dialog")) == 0
}

test "rewording a fact as another merges the two" {
  tab = open_tab("/")
  tab.click("Reword: Martin is going deaf")
  tab.type("Wording", "The new bell is out of tune")
  tab.click("Merge")
  expect tab.texts(css("#line-233 .gloss")) == ["relies on the new bell is out of tune"]
  expect notes_beside(tab, 233) == [] and tab.count(css(".index li")) == 11
}
