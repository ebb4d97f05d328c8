// Words and times that are still in their fields when their part goes.
import test_tabs { BrowserTab, css, open_tab }
import ./reading { ask_for_another, choose, drop_file, lengths, says_dropped, titles }
import ./rules/edits
import ./rules/saving
import ./sample

with test_tabs

// Its one scene is left open on its card.
fn start_blank(tab: BrowserTab, scene_title: Str) {
  ask_for_another(tab)
  tab.click("Start a blank outline")
  choose(tab, 3)
  if not scene_title.is_empty() { tab.type("Title", scene_title) }
}

fn close_any_card(tab: BrowserTab) {
  if tab.is_visible("Close") { tab.click("Close") }
}

test "what's left on a card doesn't go to a scene of the film that another tab opens" {
  set_time_limit(120s)
  (field, text) = each(("Reveals", "the dog is dead"), ("Length", "5:00"))
  tab = open_tab("/")
  start_blank(tab, "Harbour")
  for button in ["Menu", "Download this film"] { tab.click(button) }
  start_blank(tab, "Kennel")
  tab.type(field, text)
  drop_file(open_tab("/"), tab.downloads()[0].body)
  close_any_card(tab)
  expect titles(tab) == ["Harbour"] and lengths(tab, [3]) == ["1:00"]
  expect tab.count(css(".gloss > span")) == 0 and says_dropped(tab)
}

test "nor to a scene of the film that Undo brings back, and Redo still works" {
  set_time_limit(120s)
  tab = open_tab("/")
  start_blank(tab, "Harbour")
  start_blank(tab, "")
  tab.type("Reveals", "the dog is dead")
  tab.click("Undo")
  close_any_card(tab)
  expect titles(tab) == ["Harbour"] and tab.count(css(".gloss > span")) == 0
  expect not says_dropped(tab)
  tab.click("Redo")
  expect titles(tab) == ["Untitled scene"] and tab.count(css(".gloss > span")) == 0
}

test "nor to a scene that another tab added, in place of a new one, while this tab slept" {
  set_time_limit(120s)
  is_heard = each(false, true)
  tab = open_tab("/")
  tab.click("Add a scene to Easter")
  tab.type("Reveals", "the dog is dead")
  var theirs = sample.harrow_and_sons()
  id = edits.unused_id(theirs)
  edits.add_blank(edit theirs, :scene(2, 1, 2), id)
  edits.retitle(edit theirs, id, "Theirs")
  tab.store(:unsent, "film", saving.write(theirs), is_heard: is_heard)
  close_any_card(tab)
  expect tab.stored(:unsent, "film") == saving.write(theirs) and says_dropped(tab)
}
