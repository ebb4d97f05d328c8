// Ctrl+Z in a card's fields.
import test_tabs { BrowserTab, css, open_tab }
import ./testing/acting { choose, enter }
import ./testing/opening { open_after_twin, open_screened, twin }
import ./testing/reading { change_list, lengths }
import ./testing/storing { has_saved, save_elsewhere }

with test_tabs

// The film's card, and then those of an act, a sequence and a scene.
const cards: List<Int?> = [none, some(300), some(230), some(231)]

fn open_card(id: Int?) -> BrowserTab {
  tab = open_tab("/")
  if id is some(chosen) { choose(tab, chosen) }
  tab
}

// They're found on the page, so one that's added later is tried too.
fn fields(tab: BrowserTab) -> List<Text> {
  tab.texts(css("aside :is(label.small-caps, label > .small-caps)"))
}

fn time_field(card: Int?) -> Text {
  if card is none { "Slot" } else { "Length" }
}

// The paper, the tally, and what's in each field.
fn in_sight(tab: BrowserTab) -> List<Text> {
  tab.texts(css("h1, .entry, .tally")) + fields(tab).map(field => tab.value(field))
}

// Takes something from each field, and leaves words in a scene's last.
fn fill_in(tab: BrowserTab) {
  for field in fields(tab) { enter(tab, field, "7:00") }

  if tab.is_visible("Relies on") { tab.type("Relies on", "half a") }
  tab.focus("Add an act")
}

test "once a time is taken, the keys undo and redo just that, from any field of its card" {
  set_time_limit(120s)
  (card, way_out) = (each(cards), each("enter", "tab"))
  tab = open_card(card)
  expect fields(tab).has(time_field(card))
  fill_in(tab)
  for field in fields(tab) {
    before = in_sight(tab)
    tab.type(time_field(card), "0:30")
    tab.press(way_out)
    after = in_sight(tab)
    expect after != before
    for (key, expected) in [("ctrl+z", before), ("ctrl+shift+z", after), ("meta+z", before)] {
      tab.press_in(field, key)
      expect in_sight(tab) == expected
    }

    tab.focus("Add an act")
    expect in_sight(tab) == before and tab.is_enabled("Redo")
  }
}

test "while typing, Ctrl+Z takes back that typing and no more, however often it's pressed" {
  set_time_limit(120s)
  (card, keys) = (each(cards), each("ctrl+a 9", "end 5 backspace", "ctrl+a 9 backspace"))
  tab = open_card(card)
  fill_in(tab)
  before = in_sight(tab)
  for field in fields(tab) {
    for key in keys.words() { tab.press_in(field, key) }
    typed = tab.value(field)
    for _ in 0..6 { tab.press("ctrl+z") }
    expect in_sight(tab) == before and tab.is_focused(field)
    for _ in 0..6 { tab.press("ctrl+shift+z") }
    expect tab.value(field) == typed
    for _ in 0..6 { tab.press("ctrl+z") }
    tab.focus("Add an act")
    expect in_sight(tab) == before
  }
}

test "Ctrl+Z takes back a heading's length at once and exactly, however the card is then left" {
  set_time_limit(120s)
  (field, way_out) = (each("Length", "Title"), each("escape", "tab", "Close"))
  tab = open_tab("/")
  choose(tab, 230)
  enter(tab, "Length", "8:00")
  tab.press_in(field, "ctrl+z")
  as_it_was: List<Text> = ["10:40", "3:50", "2:35", "1:25", "2:50"]
  expect lengths(tab, [230, 231, 232, 233, 234]) == as_it_was and tab.value("Length") == "10:40"
  if way_out == "Close" { tab.click("Close") } else { tab.press(way_out) }
  expect lengths(tab, [230, 231, 232, 233, 234]) == as_it_was and tab.is_disabled("Undo")
  tab.click("Redo")
  expect lengths(tab, [231, 232, 233, 234]) == ["2:53", "1:56", "1:04", "2:07"]
}

test "an act's length that Ctrl+Z took back leaves nothing in the change list" {
  set_time_limit(120s)
  tab = open_screened()
  tab.click("Compare: Screened")
  choose(tab, 300)
  enter(tab, "Length", "15:00")
  tab.press("ctrl+z")
  tab.click("Close")
  expect lengths(tab, [311, 312, 321, 322, 331, 332, 333])
    == ["3:00", "3:20", "1:40", "4:25", "2:10", "2:50", "1:15"]
  expect change_list(tab) == ["No changes"]
}

test "Ctrl+Z doesn't carry a field's old text over to the film that replaces its own" {
  set_time_limit(120s)
  field = each("Title", "Length", "Reveals")
  tab = open_after_twin(3)
  tab.type(field, "5:0")
  tab.press("tab")
  tab.press_in(field, "x")
  save_elsewhere(tab, twin())
  for key in ["ctrl+z", "escape"] { tab.press(key) }
  expect has_saved(tab, twin())
}
