import test_tabs { css, open_tab, role }
import ../testing/acting { choose }

with test_tabs

test "viewers know only what earlier scenes in the cut have told them" {
  tab = open_tab("/")
  choose(tab, 124)
  expect tab.is_visible("At 12:50, they know")
  expect tab.texts(css(".known i")) == [
    "the town’s bell is cracked",
    "their father cast the old bell",
    "the new bell must ring by Easter",
  ]
  expect tab.texts(css(".unknown i"))[..3]
    == ["the foundry is in debt", "Col has their father’s ear", "the brothers no longer speak"]
  choose(tab, 111)
  expect tab.is_visible("Nothing yet.") and tab.count(css(".unknown li")) == 12
}

test "the index lists facts as they're told, with the untold last, and leads to their scenes" {
  tab = open_tab("/")
  tab.click("Lift Sunday, and no bell")
  expect tab.texts(css(".index .time")).join(" ")
    == "0:00 3:05 10:40 13:35 16:50 16:50 21:00 36:20 40:20 43:10 49:30 never"
  expect tab.texts(css(".index i")).last() == "the town’s bell is cracked"
  tab.click(role(:button, "40:20"))
  expect tab.value("Title") == "The hearing test"
}
