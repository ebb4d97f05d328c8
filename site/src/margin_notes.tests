import test_tabs { css, open_tab }
import ./reading { end_time, notes_beside, starts, titles }

with test_tabs

test "a note names the lifted and the later scenes that would supply its fact" {
  tab = open_tab("/")
  expect tab.count(css(".note")) == 2
  expect notes_beside(tab, 123) == [
    "Not yet told: the brothers no longer speak",
    "“A name painted out” is lifted.",
    "“Col’s side of it” comes later, at 19:00.",
  ]
  expect notes_beside(tab, 233)
    == ["Not yet told: Martin is going deaf", "“The hearing test” comes later, at 42:30."]
  tab.click("Lift The hearing test")
  expect notes_beside(tab, 233)[1] == "“The hearing test” is lifted, and comes later."
  expect notes_beside(tab, 332)[1] == "“The hearing test” is lifted."
}

test "a lifted scene stays in place, and restoring it brings everything back" {
  tab = open_tab("/")
  (order, before) = (titles(tab), tab.texts(css(".line")))
  tab.click("Lift The parish votes")
  expect titles(tab) == order
  expect starts(tab)[..4] == ["0:00", "2:10", "lifted", "5:15"]
  expect end_time(tab) == "1:01:15"
  expect tab.count(css(".note", showing: "must ring by Easter")) == 3
  tab.click("Restore The parish votes")
  expect tab.texts(css(".line")) == before
}

test "a note goes when its own scene is lifted" {
  tab = open_tab("/")
  tab.click("Lift Two Christmas dinners")
  expect tab.texts(css(".untold")) == ["Not yet told: Martin is going deaf"]
}
