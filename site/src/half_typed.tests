// Words and times that are still in their fields, when their card closes or their part goes.
import test_tabs { BrowserTab, css, open_tab, role }
import ./rules/film { Film }
import ./sample
import ./testing/acting { choose, delete_scene, download_film, drop_file, enter, start_blank }
import ./testing/opening { open_after_twin, twin }
import ./testing/reading { facts_of, lengths, notes_beside, says_dropped, titles }
import ./testing/storing {
  has_saved, miss_a_change, save_elsewhere, save_text_elsewhere, saved_text,
}

with test_tabs

// Its one scene is left open on its card.
fn start_blank_with(tab: BrowserTab, scene_title: Str) {
  start_blank(tab)
  choose(tab, 3)
  if not scene_title.is_empty() { tab.type("Title", scene_title) }
}

fn close_any_card(tab: BrowserTab) {
  if tab.is_visible("Close") { tab.click("Close") }
}

test "what's left on a card doesn't go to a scene of the film that another tab opens" {
  set_time_limit(120s)
  (field, text) = each(("Reveals", "the dog is dead"), ("Length", "5:00"))
  tab = open_tab("/")
  start_blank_with(tab, "Harbour")
  download_film(tab)
  start_blank_with(tab, "Kennel")
  tab.type(field, text)
  drop_file(open_tab("/"), tab.downloads()[0].body)
  close_any_card(tab)
  expect titles(tab) == ["Harbour"] and lengths(tab, [3]) == ["1:00"]
  expect tab.count(css(".gloss > span")) == 0 and says_dropped(tab)
}

test "nor to a scene of the film that Undo brings back, and Redo still works" {
  set_time_limit(120s)
  tab = open_tab("/")
  start_blank_with(tab, "Harbour")
  start_blank_with(tab, "")
  tab.type("Reveals", "the dog is dead")
  tab.click("Undo")
  close_any_card(tab)
  expect titles(tab) == ["Harbour"] and tab.count(css(".gloss > span")) == 0
  expect not says_dropped(tab)
  tab.click("Redo")
  expect titles(tab) == ["Untitled scene"] and tab.count(css(".gloss > span")) == 0
}

test "nor to a scene that another tab added, in place of a new one, while this tab slept" {
  set_time_limit(120s)
  is_heard = each(false, true)
  tab = open_tab("/")
  tab.click("Add a scene to Easter")
  tab.type("Reveals", "the dog is dead")
  var theirs = sample.harrow_and_sons()
  id = edits.unused_id(theirs)
  edits.add_blank(edit theirs, :scene(2, 1, 2), id)
  edits.retitle(edit theirs, id, "Theirs")
  save_elsewhere(tab, theirs, is_heard: is_heard)
  close_any_card(tab)
  expect has_saved(tab, theirs) and says_dropped(tab)
}

// Each field that holds its text back, on the card of the film, an act, a sequence and a scene. A
// time that's refused stays in its field even when that's left.
const half_typed_texts: List<(Int?, Text, Text)> = [
  (none, "Slot", "5:00"),
  (some(1), "Length", "5:00"),
  (some(2), "Length", "5:0"),
  (some(3), "Length", "5:00"),
  (some(3), "Reveals", "the dog is dead"),
  (some(3), "Relies on", "the dog is dead"),
]

type Upset = replaced | emptied | replaced_unheard | undone

test "whatever takes a part away, nothing that was typed for it is taken by another" {
  set_time_limit(120s)
  ((card, field, text), upset) = (each(half_typed_texts), each(Upset.all))
  way_out = each("enter", "escape", "tab")
  tab = open_after_twin(card)
  tab.type(field, text)
  next = if upset == :emptied { Film { ..twin(), acts: [] } } else { twin() }
  if upset == :undone {
    tab.fire_event("Undo", "click")  // A finger on a button may leave the focus in the field.
  } else {
    save_elsewhere(tab, next, is_heard: upset != :replaced_unheard)
  }

  if upset != :replaced_unheard { expect not tab.is_visible(field) or tab.value(field) != text }
  tab.press(way_out)
  tab.press_in("Menu", "k")
  expect has_saved(tab, next)

  // A tab that's asleep isn't asked to take a time that's refused, or words that Escape rubs out.
  is_asked = text == "5:00" or (text != "5:0" and way_out != "escape")
  expect says_dropped(tab) == if upset == :replaced_unheard { is_asked } else { upset != :undone }
  expect tab.is_enabled("Redo") == (upset == :undone)
}

test "an Undo or a Redo that leaves a part in its film leaves what was typed for it too" {
  set_time_limit(120s)
  ((card, field, text), buttons) = (each(half_typed_texts), each("Undo", "Undo Redo"))
  tab = open_after_twin(card)
  tab.type("Title", "Kennel")
  tab.type(field, text)
  for button in buttons.words() { tab.fire_event(button, "click") }
  expect tab.value(field) == text and not says_dropped(tab)
}

test "words are dropped even if another tab replaces their scene with one that's just like it" {
  set_time_limit(120s)
  tab = open_tab("/")
  tab.click("Add a scene to Easter")
  tab.type("Reveals", "the dog is dead")

  // A tab that wakes hears of both saves at once, and finds the same film.
  same = saved_text(tab)
  miss_a_change(tab, sample.harrow_and_sons())
  save_text_elsewhere(tab, same)
  close_any_card(tab)
  expect saved_text(tab) == same and says_dropped(tab)
}

test "a length that's taken by turning to another tab is reported if that tab does away with it" {
  set_time_limit(120s)
  (card, way_out) = (each(2, 3), each("away", "away and back", "tab"))
  (next, is_lost) = each((twin(), true), (Film { ..twin(), acts: [] }, true), (lengthened(), false))
  tab = open_after_twin(card)
  tab.type("Length", "5:00")

  // The browser tells the field that it's been left, though it's still the page's active element.
  if way_out == "tab" { tab.press("tab") } else { tab.fire_event("Length", "blur") }
  expect lengths(tab, [3]) == ["5:00"]
  if way_out == "away and back" { tab.press("end") }
  save_elsewhere(tab, next)
  expect says_dropped(tab) == (is_lost and way_out == "away")
}

// Another tab has retitled the film, and left its scene at 5:00.
fn lengthened() -> Film {
  var longer = twin()
  edits.set_detail(edit longer, 3, :length(300))
  longer
}

test "another tab's change to another scene drops the words, which can then be typed again" {
  set_time_limit(120s)
  (tab, other) = (open_tab("/"), open_tab("/"))
  choose(tab, 222)
  tab.type("Reveals", "bronze rings")
  other.click("Lift The parish votes")
  expect tab.value("Title") == "A short history of bronze" and tab.value("Reveals") == ""
  expect says_dropped(tab) and other.count(css(".toast")) == 0
  enter(tab, "Reveals", "bronze rings")
  expect not says_dropped(tab)
  for either in [tab, other] { expect facts_of(either, 222) == ["reveals bronze rings"] }
}

test "one new fact that's left in both fields is noted in one spelling, as one step to undo" {
  set_time_limit(120s)
  tab = open_tab("/")
  choose(tab, 222)
  tab.type("Reveals", "Bronze rings.")
  tab.type("Relies on", "bronze RINGS")
  tab.click("Close")
  expect facts_of(tab, 222) == ["reveals Bronze rings", "relies on Bronze rings"]
  expect notes_beside(tab, 222)[1] == "Only this scene itself reveals it."
  expect tab.is_visible("3 margin notes")
  tab.click("Undo")
  expect facts_of(tab, 222) == [] and tab.is_disabled("Undo")
}

test "a card that another tab takes away is reported only if it had words to note" {
  set_time_limit(120s)
  has_words = each(false, true)
  (tab, other) = (open_tab("/"), open_tab("/"))
  choose(tab, 222)
  if has_words { tab.type("Reveals", "bronze rings") }
  delete_scene(other, 222)
  expect tab.count(css(".selection")) == 0 and says_dropped(tab) == has_words
}

test "what the editor's own change cuts short isn't blamed on another tab" {
  set_time_limit(120s)
  (tab, other) = (open_tab("/"), open_tab("/"))
  other.click("Lift The parish votes")
  tab.click("Add a scene to The Pour")
  tab.type("Reveals", "bronze rings")
  tab.click("Undo")
  expect not says_dropped(tab)
}

test "words that were left on a scene that has gone don't pass to a new one with its id" {
  tab = open_tab("/")
  tab.click("Add a scene to The Pour")
  tab.type("Reveals", "bronze rings")
  tab.click("Undo")
  tab.click("Add a scene to The Pour")
  tab.click("Close")
  expect tab.count(css(".index li")) == 12
}

test "half a fact doesn't follow the editor to another scene" {
  tab = open_tab("/")
  choose(tab, 111)
  tab.type("Reveals", "the verger")
  choose(tab, 112)
  expect tab.value("Reveals") == ""
}

test "a fact that's left in its field isn't lost when the editor goes on to the next scene" {
  tab = open_tab("/")
  choose(tab, 221)
  tab.type("Relies on", "Col has come back")
  tab.press("tab")
  choose(tab, 222)
  expect notes_beside(tab, 221).first() == "Not yet told: Col has come back"
}

type WayOut = close | escape | another_line | next_note | add_a_scene

test "however a card closes, its scene gets what was left in each field, and no other does" {
  set_time_limit(120s)
  way_out = each(WayOut.close, :escape, :another_line, :next_note, :add_a_scene)
  tab = open_tab("/")
  others = css(".line:not(#line-222) .gloss > span")
  before = tab.texts(others)
  choose(tab, 222)
  tab.type("Reveals", "bronze rings.")
  tab.type("Relies on", "COL has come back")
  match way_out {
    :close => tab.click("Close")
    :escape => tab.press_in("Title", "escape")
    :another_line => choose(tab, 223)
    :next_note => tab.press_in("Delete", "n")
    :add_a_scene => tab.press_in("Add a scene after", "enter")
  }

  choose(tab, 221)
  expect facts_of(tab, 222) == ["reveals bronze rings", "relies on Col has come back"]
  expect tab.texts(others) == before
}

test "words that only served to find a fact, or were rubbed out, aren't noted" {
  tab = open_tab("/")
  choose(tab, 222)
  tab.type("Reveals", "x")
  tab.press("backspace")
  tab.type("Relies on", "debt")
  tab.click(role(:option, "the foundry is in debt"))
  choose(tab, 221)
  expect facts_of(tab, 222) == ["relies on the foundry is in debt"]
}

test "Escape gives up a search, and leaves the card open with what's in its other field" {
  closes_by_escape = each(false, true)
  tab = open_tab("/")
  choose(tab, 222)
  tab.type("Reveals", "bronze rings")
  tab.type("Relies on", "debt")
  tab.press("escape")
  expect (tab.value("Reveals"), tab.value("Relies on")) == ("bronze rings", "")
  if closes_by_escape { tab.press("escape") } else { tab.click("Close") }
  expect facts_of(tab, 222) == ["reveals bronze rings"]
  expect tab.is_visible("2 margin notes") and tab.count(css(".selection")) == 0
}
