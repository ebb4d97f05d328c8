import test_tabs { css, open_tab }
import ./testing/opening { open_older_save }
import ./testing/reading { end_time }

with test_tabs

// A page test can't kill its browser, so this takes away what a crash can.
test "a change outlasts a crash, which loses the latest writes to the local area" {
  tab = open_tab("/")
  tab.click("Lift The parish votes")
  for name in tab.stored_keys(:local) { tab.store(:local, name, none, is_heard: false) }
  tab.reload()
  expect end_time(tab) == "1:01:15"
}

test "a film that an earlier version saved is carried on" {
  scenes = `[{"id":3,"title":"Dawn","length":90,"is_lifted":true},{"id":4,"length":60}]`
  acts = `[{"id":1,"sequences":[{"id":2,"scenes":` + scenes + `}]}]`
  tab = open_older_save(`{"title":"Older","slot":600,"acts":` + acts + `}`)
  expect end_time(tab) == "1:00" and tab.count(css(".alert")) == 0
  tab.click("Restore Dawn")
  tab.reload()
  expect tab.texts(css("h1")) == ["Older"] and end_time(tab) == "2:30"
}
