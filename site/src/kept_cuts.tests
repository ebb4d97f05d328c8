// Keeping, renaming and removing cuts on the page.
import test_tabs { css, open_tab }
import ./testing/acting { choose, delete_scene, enter, keep }
import ./testing/opening { open_screened }
import ./testing/reading { change_list, kept_cuts }

with test_tabs

test "a kept cut is listed, a blank or taken name is refused, and Undo takes the cut away" {
  tab = open_screened()
  expect kept_cuts(tab) == ["Screened, 1:04:00, 2 margin notes, on the paper"]
  (name, why) = each(
    (" screened ", "There’s already a cut called “Screened”."),
    ("", "A kept cut needs a name."),
  )
  keep(tab, name)
  expect tab.texts(css("dialog .refusal")) == [why] and tab.is_focused("Name")
  tab.click("Cancel")
  expect kept_cuts(tab).size == 1
  tab.click("Undo")
  expect kept_cuts(tab) == [] and tab.is_disabled("Undo")
}

test "cuts are listed oldest first, and renaming and removing are each one step to undo" {
  tab = open_screened()
  tab.click("Lift Two Christmas dinners")
  keep(tab, "A shorter one")
  expect tab.is_focused("Keep this cut")
  both = kept_cuts(tab)
  expect both[1] == "A shorter one, 1:01:40, 1 margin note, on the paper"

  tab.press_in("Rename Screened", "enter")
  expect tab.value("Name") == "Screened"
  for name in ["a SHORTER one", "Tuesday"] { enter(tab, "Name", name) }

  expect tab.texts(css(".cut-name")) == ["Tuesday", "A shorter one"]
  expect tab.is_focused("Rename Tuesday")
  tab.press_in("Remove Tuesday", "enter")
  expect kept_cuts(tab) == both[1..] and tab.is_focused("Keep this cut")
  for _ in 0..2 { tab.click("Undo") }
  tab.reload()
  expect kept_cuts(tab) == both
}

test "a title and a fact are the film's, so they show in a kept cut" {
  set_time_limit(120s)
  tab = open_screened()
  choose(tab, 121)
  tab.type("Title", "The yard at dawn")
  tab.type("Reveals", "the brothers no longer speak")
  tab.click("Close")
  expect kept_cuts(tab) == ["Screened, 1:04:00, 1 margin note, on the paper"]
  tab.click("Compare: Screened")
  expect change_list(tab) == ["No changes"]
}

test "a fact that only deleted scenes have is still the film's, in whatever case it's typed" {
  set_time_limit(120s)
  tab = open_screened()
  for id in [124, 223] { delete_scene(tab, id) }
  expect not tab.texts(css(".index i")).has("the foundry is in debt")
  match each(0..3) {
    0 => {
      tab.click("Reword: Col has come back")
      tab.type("Wording", "The Foundry is in debt")
      tab.click("Merge")
    }
    way => {
      choose(tab, 222)
      tab.type("Reveals", "The Foundry is in debt")
      if way == 1 { tab.press("enter") }
      tab.click("Close")
    }
  }

  expect tab.texts(css(".index i")).has("the foundry is in debt")
}

test "the keys alone can keep a cut, compare with it and go back to it" {
  tab = open_tab("/")
  for key in ["n", "k", "enter", "a", "enter", "n", "l", "k"] { tab.press(key) }
  for key in ["shift+tab", "shift+tab", "shift+tab", "enter"] { tab.press(key) }
  expect change_list(tab)[0] == "Out: “Two Christmas dinners”, was at 10:30, −2:20"
  for key in ["k", "shift+tab", "shift+tab", "shift+tab", "shift+tab", "enter"] { tab.press(key) }
  expect change_list(tab) == ["No changes"] and tab.is_focused("Go back to it: a")
}

test "on a phone the menu leads to the kept cuts, which fit even with a long name" {
  set_time_limit(120s)
  name = "A001_C012_0412XY_screening_for_the_commissioner_final_v2"
  tab = open_tab("/")
  tab.resize(360, 700)
  keep(tab, name)
  tab.click("Compare: {name}")
  choose(tab, 111)
  for button in ["Menu", "Go to the kept cuts"] { tab.click(button) }
  (button, list) = (tab.bounding_box(css("#keep")), tab.bounding_box(css(".change-list")))
  expect tab.is_focused("Keep this cut") and 0.0 < button.y < list.y - button.height
  expect not tab.overflows_horizontally(css("html, aside, .change-list"))
}
