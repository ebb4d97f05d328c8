// Ctrl+Z in a card's fields. They're found on the page, so one that's added later is tried too.
import test_tabs { BrowserTab, css, open_tab }
import ./testing/acting { choose, enter }

with test_tabs

// The film's card, and then those of an act, a sequence and a scene.
const cards: List<Int?> = [none, some(300), some(230), some(231)]

fn open_card(id: Int?) -> BrowserTab {
  tab = open_tab("/")
  if id is some(chosen) { choose(tab, chosen) }
  tab
}

fn fields(tab: BrowserTab) -> List<Text> {
  tab.texts(css("aside :is(label.small-caps, label > .small-caps)"))
}

fn time_field(card: Int?) -> Text {
  if card is none { "Slot" } else { "Length" }
}

// The paper, the tally, and what's in each field.
fn in_sight(tab: BrowserTab) -> List<Text> {
  tab.texts(css("h1, .entry, .tally")) + fields(tab).map(field => tab.value(field))
}

// Takes something from each field, and leaves words in a scene's last.
fn fill_in(tab: BrowserTab) {
  for field in fields(tab) { enter(tab, field, "7:00") }

  if tab.is_visible("Relies on") { tab.type("Relies on", "half a") }
  tab.focus("Add an act")
}

test "once a time is taken, the keys undo and redo just that, from any field of its card" {
  set_time_limit(120s)
  (card, way_out) = (each(cards), each("enter", "tab"))
  tab = open_card(card)
  expect fields(tab).has(time_field(card))
  fill_in(tab)
  for field in fields(tab) {
    before = in_sight(tab)
    tab.type(time_field(card), "0:30")
    tab.press(way_out)
    after = in_sight(tab)
    expect after != before
    for (key, expected) in [("ctrl+z", before), ("ctrl+shift+z", after), ("meta+z", before)] {
      tab.press_in(field, key)
      expect in_sight(tab) == expected
    }

    tab.focus("Add an act")
    expect in_sight(tab) == before and tab.is_enabled("Redo")
  }
}

test "while typing, Ctrl+Z takes back that typing and no more, however often it's pressed" {
  set_time_limit(120s)
  (card, keys) = (each(cards), each("ctrl+a 9", "end 5 backspace", "ctrl+a 9 backspace"))
  tab = open_card(card)
  fill_in(tab)
  before = in_sight(tab)
  for field in fields(tab) {
    for key in keys.words() { tab.press_in(field, key) }
    typed = tab.value(field)
    for _ in 0..6 { tab.press("ctrl+z") }
    expect in_sight(tab) == before and tab.is_focused(field)
    for _ in 0..6 { tab.press("ctrl+shift+z") }
    expect tab.value(field) == typed
    for _ in 0..6 { tab.press("ctrl+z") }
    tab.focus("Add an act")
    expect in_sight(tab) == before
  }
}
