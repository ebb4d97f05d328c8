import test_tabs { BrowserTab, css, open_tab, role }
import ../testing/acting { choose }
import ../testing/opening { open_small_film }
import ../testing/reading { chips }
import ../testing/viewer { choose_row }

with test_tabs

type Stroke = letter | backspace | click | down | up | enter | escape | leave_and_return

// What the editor has typed and chosen in Relies on.
type Editor { tab: BrowserTab, words: Text = "", has_arrowed: Bool = false, noted: List<Text> = [] }

fn Editor.open_card(self) {
  choose_row(@tab, 2)
  @tab.focus("Relies on")
}

fn Editor.retype(edit self, words: Text) { (@words, @has_arrowed) = (words, false) }

fn Editor.make(edit self, stroke: Stroke) {
  match stroke {
    :letter => {
      @tab.press("f")
      @retype("{@words}f")
    }
    :backspace => {
      @tab.press("backspace")
      if @words.is_empty() { _ = @noted.pop() } else { @retype("f".repeat(@words.size - 1)) }
    }
    :click => @tab.click("Relies on")
    :down | :up => {
      @tab.press(stroke.name)
      @has_arrowed = true
    }
    :enter => {
      meant = if @has_arrowed { highlighted(@tab) } else { copy @words }
      @tab.press("enter")
      if not meant.is_empty() and not @noted.has(meant) {
        @noted.push(meant)
        @retype("")
      }
    }
    :escape => {
      closes_card = @words.is_empty() and @tab.count(role(:option)) == 0
      @tab.press("escape")
      expect @tab.is_visible("Relies on") != closes_card
      if closes_card { @open_card() }
      @retype("")
    }
    :leave_and_return => {
      @tab.press("tab")
      @tab.click("Relies on")
      @has_arrowed = false
    }
  }

  expect (chips(@tab), @tab.value("Relies on")) == (@noted, @words)
}

fn highlighted(tab: BrowserTab) -> Text {
  tab.texts(css("[aria-selected=true]")).join("").replace("New fact: ", "")
}

test "after any three strokes and Enter, the scene has just the facts that were typed or picked" {
  set_time_limit(5m)
  first = each(Stroke.all)
  var editor = Editor { tab: open_small_film(reveals: [7]) }
  editor.open_card()
  for second in Stroke.all {
    for third in Stroke.all {
      for stroke in [first, second, third, :enter] { editor.make(stroke) }
      while not (editor.words.is_empty() and editor.noted.is_empty()) { editor.make(:backspace) }
    }
  }
}

test "the keys reach a noted fact and take it off, and a screen reader is told" {
  way = each("backspace", "delete", "enter")
  tab = open_tab("/")
  choose(tab, 322)
  tab.focus("Relies on")
  for key in ["left", "right"] { tab.press(key) }
  expect tab.is_focused("Relies on")
  for key in ["left", "home", "left"] { tab.press(key) }
  expect tab.is_focused("Remove: Col has come back")
  tab.press("end")
  expect tab.is_focused("Relies on")
  for key in ["left", "left", way] { tab.press(key) }
  expect chips(tab) == ["Col has come back", "the new bell is out of tune"]
  expect tab.is_focused("Relies on") and tab.is_visible("Removed: Col has their father’s ear")
  for key in ["down", "enter"] { tab.press(key) }
  expect tab.is_visible("Added: the town’s bell is cracked")
}

test "a held Backspace takes just one fact, and Left stays in a field that has words" {
  tab = open_tab("/")
  choose(tab, 322)
  tab.focus("Relies on")
  tab.key_down("backspace")
  tab.key_repeat("backspace")
  tab.key_up("backspace")
  expect chips(tab) == ["Col has come back", "Col has their father’s ear"]
  for key in ["x", "left", "left"] { tab.press(key) }
  expect tab.is_focused("Relies on")
}
