import test_tabs { css, open_tab }
import ./testing/acting { enter }
import ./testing/opening { open_film, open_older_save }
import ./testing/reading { end_time }
import ./testing/storing { empty_film, has_saved, miss_a_change, save_text_elsewhere }

with test_tabs

test "changes can be undone and redone, and outlast a reload" {
  tab = open_tab("/")
  expect tab.is_disabled("Undo")
  tab.click("Lift The parish votes")
  tab.click("Lift A short history of bronze")
  tab.click("Undo")
  expect end_time(tab) == "1:01:15"
  tab.click("Redo")
  expect tab.is_disabled("Redo")
  tab.reload()
  expect end_time(tab) == "57:45"
}

test "two tabs share the film, and neither can undo the other's work" {
  (first, second) = (open_tab("/"), open_tab("/"))
  first.click("Lift The parish votes")
  second.click("Lift A short history of bronze")
  expect end_time(first) == "57:45" and end_time(second) == "57:45"
  expect first.is_disabled("Undo")
}

test "a tab that slept through another's change doesn't write over it" {
  tab = open_tab("/")
  tab.click("Lift The parish votes")
  newer = empty_film("Newer")
  miss_a_change(tab, newer)
  tab.click(each("Undo", "Lift The hearing test"))
  expect tab.texts(css("h1")) == ["Newer"]
  expect has_saved(tab, newer)
  expect tab.is_disabled("Undo")
}

test "a saved film that can't be read is reported, and kept aside" {
  tab = open_tab("/")
  save_text_elsewhere(tab, "torn")
  tab.reload()
  expect tab.has_text(css(".alert"), "couldn’t be read")
  tab.click("Lift The parish votes")
  expect tab.stored(:unsent, "film.unread") == "torn"
}

test "work goes on while the storage is full, and is saved once there's room" {
  tab = open_tab("/")
  tab.set_storage_full(true)
  tab.click("Lift The parish votes")
  tab.click("Lift A short history of bronze")
  expect end_time(tab) == "57:45"
  tab.set_storage_full(false)
  tab.click("Lift The bank says no")
  tab.reload()
  expect end_time(tab) == "55:30"
}

test "Undo goes back 200 steps, and no further" {
  set_time_limit(120s)
  tab = open_film([])
  for minutes in 1..=201 { enter(tab, "Slot", "{minutes}") }

  for _ in 0..200 { tab.click("Undo") }
  expect tab.value("Slot") == "1:00" and tab.is_disabled("Undo")
}

// A page test can't kill its browser, so this takes away what a crash can.
test "a change outlasts a crash, which loses the latest writes to the local area" {
  tab = open_tab("/")
  tab.click("Lift The parish votes")
  for key in tab.stored_keys(:local) { tab.store(:local, key, none, is_heard: false) }
  tab.reload()
  expect end_time(tab) == "1:01:15"
}

test "a film that an earlier version saved is carried on" {
  scenes = `[{"id":3,"title":"Dawn","length":90,"is_lifted":true},{"id":4,"length":60}]`
  acts = `[{"id":1,"sequences":[{"id":2,"scenes":` + scenes + `}]}]`
  tab = open_older_save(`{"title":"Older","slot":600,"acts":` + acts + `}`)
  expect end_time(tab) == "1:00" and tab.count(css(".alert")) == 0
  tab.click("Restore Dawn")
  tab.reload()
  expect tab.texts(css("h1")) == ["Older"] and end_time(tab) == "2:30"
}

test "an earlier version's film that can't be read is reported, and left where it is" {
  tab = open_older_save("torn")
  expect tab.has_text(css(".alert"), "couldn’t be read")
  tab.click("Lift The parish votes")
  expect tab.stored(:local, "film") == "torn" and tab.count(css(".alert")) == 0
}
