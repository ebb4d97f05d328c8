import test_tabs { BrowserTab, open_tab }

with test_tabs

fn reword_by_keys(tab: BrowserTab, from: Str, to: Str) {
  tab.press_in("Reword: {from}", "enter")
  tab.type("Wording", to)
  tab.press("enter")
}

test "the focus stays on a fact that's reworded, and then follows it into a merge" {
  tab = open_tab("/")
  reword_by_keys(tab, "Martin is going deaf", "Martin is deaf")
  expect tab.is_focused("Reword: Martin is deaf")
  reword_by_keys(tab, "Martin is deaf", "the new bell is out of tune")
  expect tab.is_focused("Reword: the new bell is out of tune")
}
