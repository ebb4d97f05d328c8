// Lifting and restoring on the page, and what a card says they would cost.
import test_tabs { css, open_tab }
import ./testing/acting { choose, enter }
import ./testing/reading { end_time, starts, titles }

with test_tabs

test "a lifted scene stays in place, and restoring it brings everything back" {
  tab = open_tab("/")
  (order, before) = (titles(tab), tab.texts(css(".line")))
  tab.click("Lift The parish votes")
  expect titles(tab) == order
  expect starts(tab)[..4] == ["0:00", "2:10", "lifted", "5:15"]
  expect end_time(tab) == "1:01:15"
  expect tab.count(css(".note", showing: "must ring by Easter")) == 3
  tab.click("Restore The parish votes")
  expect tab.texts(css(".line")) == before
}

test "a whole sequence can be lifted and restored" {
  tab = open_tab("/")
  choose(tab, 220)
  tab.click("Lift all its scenes")
  expect starts(tab, level: "sequence")[3..5] == ["lifted", "25:15"]
  expect tab.texts(css(".cost p")) == ["Restoring it adds 9:25."]
  tab.click("Restore all its scenes")
  expect end_time(tab) == "1:04:00"
}

test "trying the film without a sequence doesn't bring back a scene that was already out" {
  tab = open_tab("/")
  before = tab.texts(css(".line"))
  choose(tab, 120)
  tab.click("Lift all its scenes")
  tab.reload()
  choose(tab, 120)
  tab.press("l")
  expect end_time(tab) == "1:04:00" and tab.texts(css(".line")) == before
}

test "the card says what restoring brings back, and can go on to an earlier lift" {
  tab = open_tab("/")
  choose(tab, 120)
  tab.click("Lift all its scenes")
  expect tab.texts(css(".cost p")) == ["Restoring it adds 7:45."]
  tab.click("Restore Nia does the books")
  tab.click("Restore 2 of its scenes")
  expect end_time(tab) == "1:04:00"
  tab.click("Restore 1 of its scenes")
  expect end_time(tab) == "1:05:50" and tab.texts(css(".cost button")) == ["Lift all its scenes"]
}

test "the card says beforehand what lifting a scene would cost" {
  tab = open_tab("/")
  choose(tab, 124)
  expect tab.texts(css(".cost p"))
    == ["Lifting it saves 2:55, but adds a note to “The bank says no”."]
  tab.click("Lift The bank says no")
  expect tab.texts(css(".cost p")) == ["Lifting it saves 2:55, and adds no notes."]

  // “Martin calls it perfect” has its note already, so it isn't named.
  choose(tab, 234)
  expect tab.texts(css(".cost p"))
    == ["Lifting it saves 2:50, but adds a note to “A hand on the bronze”."]
}

test "the cost of lifting a sequence counts all its scenes, and names only those outside it" {
  tab = open_tab("/")
  choose(tab, 230)
  expect tab.count(css(".clip.chosen")) == 4
  expect tab.texts(css(".cost b")) == ["10:40"]
  expect tab.texts(css(".harmful"))
    == ["adds a note to “Tuning through the night” and “A hand on the bronze”."]
}

test "a card names all that a lift would strand, and follows a lifted scene's new length" {
  set_time_limit(120s)
  tab = open_tab("/")
  choose(tab, 113)
  expect tab.is_visible("The scene at 5:15")
  stranded = "“Building the core”, “Eleven hundred degrees” and “The bell goes through town”"
  expect tab.texts(css(".cost p")) == ["Lifting it saves 2:45, but adds a note to {stranded}."]
  choose(tab, 122)
  expect tab.is_visible("Lifted scene")
  enter(tab, "Length", "2:30")
  expect tab.texts(css(".cost p")) == ["Restoring it adds 2:30."]
  expect end_time(tab) == "1:04:00" and tab.is_visible("2:30 lifted")
}
