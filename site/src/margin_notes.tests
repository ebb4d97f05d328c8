import test_tabs { css, open_tab }
import ./testing/acting { choose, enter }
import ./testing/reading { end_time, notes_beside, starts, titles }

with test_tabs

test "a note names the lifted and the later scenes that would supply its fact" {
  tab = open_tab("/")
  expect tab.count(css(".note")) == 2
  expect notes_beside(tab, 123) == [
    "Not yet told: the brothers no longer speak",
    "“A name painted out” is lifted.",
    "“Col’s side of it” comes later, at 19:00.",
  ]
  expect notes_beside(tab, 233)
    == ["Not yet told: Martin is going deaf", "“The hearing test” comes later, at 42:30."]
  tab.click("Lift The hearing test")
  expect notes_beside(tab, 233)[1] == "“The hearing test” is lifted, and comes later."
  expect notes_beside(tab, 332)[1] == "“The hearing test” is lifted."
}

test "a note goes when its own scene is lifted" {
  tab = open_tab("/")
  tab.click("Lift Two Christmas dinners")
  expect tab.texts(css(".untold")) == ["Not yet told: Martin is going deaf"]
}

test "a note can be answered by restoring the scene that it names" {
  tab = open_tab("/")
  order = titles(tab)
  tab.click("Restore it: A name painted out")
  expect notes_beside(tab, 123) == []
  expect titles(tab) == order and end_time(tab) == "1:05:50"
}

test "a note can be answered by bringing a later scene forward, even a lifted one" {
  is_lifted = each(false, true)
  tab = open_tab("/")
  if is_lifted { tab.click("Lift Col’s side of it") }
  tab.click(css("#line-123 [aria-label='Bring it here: Col’s side of it']"))
  expect notes_beside(tab, 123) == []
  expect titles(tab)[5..7] == ["Col’s side of it", "Two Christmas dinners"]
  expect starts(tab)[5..7] == ["10:30", "14:40"]
}

test "a link warns while the scene that it would restore lacks a fact, and that isn't a note" {
  tab = open_tab("/")
  expect tab.count(css(".caveat")) == 0
  tab.click("Lift Sunday, and no bell")
  tab.click("Lift The parish votes")
  expect tab.is_visible("6 margin notes")
  expect tab.texts(css("#line-221 .remedy, #line-221 .caveat"))
    == ["Restore it", "It would itself lack: the town’s bell is cracked"]
  tab.click("Restore Sunday, and no bell")
  expect tab.texts(css("#line-221 .supplier")) == ["“The parish votes” is lifted. Restore it"]
}

test "a link's warning names just the notes that its scene then has" {
  tab = open_tab("/")
  for (id, field) in [(322, "Reveals"), (232, "Relies on")] {
    choose(tab, id)
    enter(tab, field, "the bell rings true")
  }

  expect tab.texts(css("#line-232 .supplier > *")) == [
    "“Tuning through the night” comes later, at 53:20.",
    "Bring it here",
    "It would itself lack: Col has come back; the new bell is out of tune",
  ]
  tab.click("Bring it here: Tuning through the night")
  expect tab.texts(css("#line-322 .start")) == ["38:30"]
  expect tab.texts(css("#line-322 .untold b"))
    == ["Col has come back", "the new bell is out of tune"]
}

test "a warning includes what the scene lacks already, and like its link it isn't printed" {
  tab = open_tab("/")
  choose(tab, 234)
  enter(tab, "Relies on", "Martin hates doctors")
  expect tab.texts(css("#line-233 .caveat")) == ["It would itself lack: Martin hates doctors"]
  tab.set_printing(true)
  expect not tab.is_visible(css(".caveat"))
}
