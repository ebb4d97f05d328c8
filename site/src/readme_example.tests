// The example in README.md, step by step.
import test_tabs { css, open_tab }
import ./testing/acting { choose, enter }
import ./testing/reading { end_time, lengths, notes_beside, tally }

with test_tabs

test "the sample comes down to its slot, with no notes left" {
  set_time_limit(120s)
  tab = open_tab("/")
  expect tally(tab)
    == ["1:04:00 running time", "12:00 to come out", "1:50 lifted", "2 margin notes"]

  tab.click(css("#line-123 .remedy", text: "Restore it"))
  tab.click(css("#line-233 .remedy", text: "Bring it here"))
  expect end_time(tab) == "1:05:50" and tab.count(css(".note")) == 0

  tab.click("Lift Nia does the books")
  expect end_time(tab) == "1:02:55"
  expect notes_beside(tab, 223)[0] == "Not yet told: the foundry is in debt"

  for title in ["The bank says no", "A short history of bronze"] { tab.click("Lift {title}") }
  expect tally(tab)[..2] == ["57:10 running time", "5:10 to come out"]

  choose(tab, 300)
  enter(tab, "Length", "13:30")
  expect lengths(tab, [311, 312, 321, 322, 331, 332, 333])
    == ["2:10", "2:25", "1:12", "3:12", "1:34", "2:03", "0:54"]
  expect tally(tab) == ["52:00 running time", "0:00 to spare", "8:40 lifted", "0 margin notes"]
}
