import test_tabs { css, open_tab }
import ./testing/acting { choose, enter, hold_by_finger, set_length }
import ./testing/opening { open_screened, open_touch_screen }
import ./testing/reading { change_list, end_time, kept_cuts, lengths, starts }

with test_tabs

test "a sequence is trimmed in proportion, as one step to undo" {
  set_time_limit(120s)
  tab = open_tab("/")
  choose(tab, 230)
  expect tab.value("Length") == "10:40"
  enter(tab, "Length", "8:00")
  expect lengths(tab, [230, 231, 232, 233, 234]) == ["8:00", "2:53", "1:56", "1:04", "2:07"]
  expect starts(tab, level: "act")[2] == "42:40" and end_time(tab) == "1:01:20"
  expect tab.is_visible("2 margin notes")
  tab.click("Undo")
  expect lengths(tab, [231, 232, 233, 234]) == ["3:50", "2:35", "1:25", "2:50"]
  expect tab.value("Length") == "10:40" and tab.is_disabled("Undo")
}

test "an act's length goes straight to its scenes, and outlasts a reload" {
  set_time_limit(120s)
  tab = open_tab("/")
  choose(tab, 300)
  enter(tab, "Length", "15")
  expect lengths(tab, [311, 312, 321, 322, 331, 332, 333])
    == ["2:25", "2:41", "1:20", "3:33", "1:44", "2:17", "1:00"]
  expect lengths(tab, [300, 310, 320, 330]) == ["15:00", "5:06", "4:53", "5:01"]
  expect tab.value("Length") == "15:00" and end_time(tab) == "1:00:20"
  tab.reload()
  expect end_time(tab) == "1:00:20"
}

test "a heading's length is taken however its card is closed" {
  set_time_limit(120s)
  tab = open_tab("/")
  choose(tab, 320)
  tab.type("Length", "7:00")
  match each("button", "escape", "its line", "another line") {
    "button" => tab.click("Close")
    "escape" => tab.press("escape")
    "its line" => choose(tab, 320)
    else => choose(tab, 330)
  }

  expect lengths(tab, [321, 322]) == ["1:55", "5:05"] and end_time(tab) == "1:04:55"
}

test "of equal scenes the earlier get the seconds left over, and one at 0:00 stays there" {
  set_time_limit(120s)
  tab = open_tab("/")
  for id in [331, 332, 333] { set_length(tab, id, "1:00") }
  set_length(tab, 330, "2:02")
  expect lengths(tab, [331, 332, 333]) == ["0:41", "0:41", "0:40"]
  set_length(tab, 321, "0:00")
  set_length(tab, 320, "3:00")
  expect lengths(tab, [321, 322]) == ["0:00", "3:00"]
}

test "0:00 and a slip are refused, and the same length leaves nothing to undo" {
  set_time_limit(120s)
  tab = open_tab("/")
  choose(tab, 230)
  for (typed, refusal) in [
    ("0:00", "To take it all out, lift it."),
    ("8:5", "Write it like 3:20. It’s still 10:40."),
    ("0", "To take it all out, lift it."),
    ("100:00:00", "Write it like 3:20. It’s still 10:40."),
  ] {
    enter(tab, "Length", typed)
    expect tab.texts(css(".refusal")) == [refusal]
    expect tab.attribute("Length", "aria-invalid") == "true"
  }

  enter(tab, "Length", "10:40")
  expect tab.count(css(".refusal")) == 0
  expect end_time(tab) == "1:04:00" and tab.is_disabled("Undo")
}

test "a heading has no Length field while it's empty, lifted or all at 0:00" {
  set_time_limit(120s)
  tab = open_tab("/")
  tab.click("Add a sequence to The Note")
  expect tab.is_visible("Title") and not tab.is_visible("Length")

  choose(tab, 100)
  enter(tab, "Length", "0:00")
  tab.click("Lift all its scenes")
  expect not tab.is_visible("Length")
  tab.click(css(".cost .restore"))
  expect tab.value("Length") == "15:45" and tab.count(css(".refusal")) == 0

  for id in [321, 322] { set_length(tab, id, "0") }
  choose(tab, 320)
  expect not tab.is_visible("Length")
}

test "a lifted scene has no share, and comes back as long as it was" {
  set_time_limit(120s)
  tab = open_tab("/")
  choose(tab, 120)
  expect tab.value("Length") == "7:45"
  enter(tab, "Length", "6:00")
  expect lengths(tab, [120, 121, 122, 123, 124]) == ["6:00", "1:56", "1:50", "1:48", "2:16"]
  tab.click("Restore A name painted out")
  expect tab.value("Length") == "7:50"
}

test "a heading that's longer than can be typed shows its length, and can be trimmed" {
  set_time_limit(120s)
  tab = open_tab("/")
  for id in [321, 322] { set_length(tab, id, "99:59:59") }
  choose(tab, 320)
  expect tab.value("Length") == "199:59:58"
  enter(tab, "Length", "99:59:59")
  expect lengths(tab, [320, 321, 322]) == ["99:59:59", "50:00:00", "49:59:59"]
}

test "a kept cut keeps its lengths, and the change list has each scene's" {
  set_time_limit(120s)
  tab = open_screened()
  tab.click("Compare: Screened")
  set_length(tab, 220, "7:00")
  expect kept_cuts(tab) == ["Screened, 1:04:00, 2 margin notes"]
  expect change_list(tab) == [
    "Length: “Building the core”, 3:40 to 2:44, −0:56",
    "Length: “A short history of bronze”, 3:30 to 2:36, −0:54",
    "Length: “The bank says no”, 2:15 to 1:40, −0:35",
    "Total: 1:04:00 to 1:01:35, −2:25",
  ]
}

test "a heading's length can be given by keys alone" {
  set_time_limit(120s)
  tab = open_tab("/")
  tab.press_in(css("#entry-230"), "enter")
  for key in ["e", "tab"] { tab.press(key) }
  expect tab.is_focused("Length")
  for key in ["ctrl+a", "8", "enter"] { tab.press(key) }
  expect tab.is_focused("Length") and tab.value("Length") == "8:00"
  tab.press("escape")
  expect tab.is_focused(css("#entry-230")) and end_time(tab) == "1:01:20"
  tab.press("ctrl+z")
  expect end_time(tab) == "1:04:00"
}

test "on a phone the field and its refusal are in sight, and a tap on Close takes the length" {
  set_time_limit(120s)
  tab = open_touch_screen(size: (360, 740))
  tab.tap(css("#entry-100"))
  below = tab.bounding_box(css(".cost")).y
  enter(tab, "Length", "0:00")
  for box in [tab.bounding_box("Length"), tab.bounding_box(css(".refusal"))] {
    expect box.x >= 0.0 and box.x + box.width <= 360.0
    expect box.y >= 0.0 and box.y + box.height <= 740.0
  }

  expect tab.bounding_box(css(".cost")).y == below
  tab.type("Length", "12")
  tab.tap("Close")
  expect lengths(tab, [100]) == ["12:00"]
}

test "on a phone, entering the same length doesn't stretch or trim the scenes after a drag" {
  set_time_limit(120s)
  (dragged, down, length) = each((113, 90.0, "5:15"), (121, -60.0, "10:30"))
  tab = open_touch_screen(size: (390, 1200))
  tab.tap(css("#entry-110"))
  enter(tab, "Length", "8:00")
  hold_by_finger(tab, dragged, down)
  tab.finger_up()
  expect lengths(tab, [110]) == [length] and tab.value("Length") == length
  tab.tap("Close")
  expect lengths(tab, [110, 111, 112]) == [length, "2:10", "3:05"] and end_time(tab) == "1:04:00"
}
