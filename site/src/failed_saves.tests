// What happens when the storage is full, in one tab and in several.
import random
import test_tabs { BrowserTab, css, open_tab, wait }
import ./rules/saving
import ./testing/acting { choose, drop_file }
import ./testing/opening { open_film }
import ./testing/reading { end_time, facts_of, says_dropped, titles }
import ./testing/storing {
  click_unsaved, empty_film, has_saved, miss_a_change, save_text_elsewhere, saved_text,
}

with test_tabs

const warning = "Another tab saved the film, so this tab’s unsaved changes were dropped. "
  + "The film that it had can be downloaded."

const offer = "Download"

test "the saved film wins, and the tab that couldn't save offers its own as a download" {
  set_time_limit(120s)
  tab = open_tab("/")
  click_unsaved(tab, "Add a scene to Easter")
  other = open_tab("/")
  choose(other, 222)
  other.type("Title", "Theirs")
  tab.click("Lift Nia tells Col")
  expect titles(tab).has("Theirs") and titles(other).has("Theirs")
  expect tab.is_visible(warning) and not other.is_visible(warning)

  tab.click(offer)
  elsewhere = open_tab("/", browser: "other")
  drop_file(elsewhere, tab.downloads()[0].body)
  expect end_time(elsewhere) == "1:05:00"
  choose(elsewhere, 330)
  elsewhere.click("Delete")
  expect elsewhere.has_text(css("dialog"), "“Easter” with its 4 scenes")

  for each_tab in [tab, other] {
    each_tab.reload()
    expect titles(each_tab).has("Theirs")
  }
}

// Otherwise a title's first letter would bring in their film, and the rest would go to their scene.
test "a tab that's awake shows the other's film before anything more is typed" {
  tab = open_tab("/")
  click_unsaved(tab, "Add a scene to Easter")
  other = open_tab("/")
  other.click("Add a scene to Holy Week")
  other.type("Title", "Theirs")
  expect titles(tab) == titles(other) and tab.value("Title") == "Theirs"
  expect tab.is_visible(warning) and not says_dropped(tab)
}

test "one that slept through the save gives way at its next change, or at Undo" {
  tab = open_tab("/")
  click_unsaved(tab, "Add a scene to Easter")
  theirs = empty_film("Theirs")
  miss_a_change(tab, theirs)
  tab.click(each("Lift Nia tells Col", "Undo"))
  expect shown(tab) == "Theirs" and has_saved(tab, theirs) and says_dropped(tab)
  expect rescued(tab) == "Harrow & Sons"
}

test "words that are half typed go with the unsaved film, and aren't in its download" {
  set_time_limit(120s)
  tab = open_tab("/")
  tab.set_storage_full(true)
  tab.click("Lift The parish votes")
  choose(tab, 222)
  tab.type("Relies on", "Col has come back")
  tab.set_storage_full(false)
  open_tab("/").click("Lift The bank says no")
  expect end_time(tab) == "1:01:45" and tab.value("Relies on") == "" and tab.is_disabled("Undo")
  expect says_dropped(tab) and tab.is_visible(warning)

  tab.click(offer)
  elsewhere = open_tab("/", browser: "other")
  drop_file(elsewhere, tab.downloads()[0].body)
  expect end_time(elsewhere) == "1:01:15" and facts_of(elsewhere, 222) == []
  expect titles(elsewhere).has("A short history of bronze")
}

test "the offer stays in sight on a phone, through later changes and a download" {
  set_time_limit(120s)
  (tab, other) = (open_tab("/"), open_tab("/"))
  tab.resize(360, 740)
  click_unsaved(tab, "Lift The parish votes")
  other.click("Lift The bank says no")
  tab.press_in("Lift Nia tells Col", "enter")
  expect end_time(tab) == "58:25" and end_time(other) == "58:25" and not says_dropped(tab)
  tab.click(offer)
  tab.hover("Menu")
  wait(10m)
  box = tab.bounding_box(offer)
  expect box.x >= 0.0 and box.x + box.width <= 360.0 and box.y + box.height <= 740.0
}

test "work goes on if the save has been cleared, or can't be read and so is set aside" {
  text: Text? = each(none, some("torn"))
  tab = open_tab("/")
  tab.click("Lift The parish votes")
  click_unsaved(tab, "Lift A short history of bronze")
  save_text_elsewhere(tab, text)
  tab.click("Lift The bank says no")
  expect not tab.is_visible(warning) and tab.stored(:unsent, "film.unread") == text
  tab.reload()
  expect end_time(tab) == "55:30"
}

// Here a film is known by its title.
fn shown(tab: BrowserTab) -> Text { tab.value("Title") }

fn saved(tab: BrowserTab) -> Text {
  saving.parse(saved_text(tab) else return "Rushes")?.title else "unreadable"
}

// Takes the download that's offered, if there is one.
fn rescued(tab: BrowserTab) -> Text? {
  if not tab.is_visible(warning) { return none }
  tab.click(offer)
  if says_dropped(tab) { tab.click("OK") }
  tab.click(css(".toast [aria-label=Dismiss]"))
  saving.parse(try tab.downloads().last()?.text())?.title
}

type Step = retitle | undo | redo | fill_storage | make_room | unheard_save

test "no tab writes over a save that it hasn't shown, or drops unsaved work without offering it" {
  set_time_limit(120s)
  var dice = random.new(each(0..8)), is_full = false
  tabs = [open_film([]), open_tab("/"), open_tab("/")]
  var last_save_shown = tabs.map(shown)
  for number in 0..60 {
    at = dice.below(tabs.size)
    (tab, title) = (tabs[at], "Cut {number}")
    (was_saved, was_shown) = (saved(tab), tabs.map(shown))
    step = if dice.below(3) == 0 { Step.retitle } else { Step.all[dice.below(Step.all.size)] }
    match step {
      :retitle => {
        tab.press_in("Title", "ctrl+a")
        tab.paste("Title", title)
      }
      :undo => tab.press_in("Menu", "ctrl+z")
      :redo => tab.press_in("Menu", "ctrl+shift+z")
      :fill_storage | :make_room => {
        is_full = step == :fill_storage
        for any_tab in tabs { any_tab.set_storage_full(is_full) }
      }
      :unheard_save if is_full => {}
      :unheard_save => miss_a_change(tab, empty_film(title))
    }

    is_request = step is :retitle | :undo | :redo
    is_behind = last_save_shown[at] != was_saved
    if is_request and is_behind {
      expect saved(tab) == was_saved and shown(tab) == was_saved
    } else if step == :retitle {
      expect shown(tab) == title and (is_full or saved(tab) == title)
    }

    for each_at, each_tab in tabs {
      is_own_change = each_at == at and is_request and not is_behind
      had = was_shown[each_at]
      is_dropped = had != last_save_shown[each_at] and shown(each_tab) != had and not is_own_change
      expect rescued(each_tab) == if is_dropped { had } else { none }
      if shown(each_tab) == saved(tab) { last_save_shown[each_at] = saved(tab) }
    }
  }
}

test "work goes on while the storage is full, and is saved once there's room" {
  tab = open_tab("/")
  tab.set_storage_full(true)
  tab.click("Lift The parish votes")
  tab.click("Lift A short history of bronze")
  expect end_time(tab) == "57:45"
  tab.set_storage_full(false)
  tab.click("Lift The bank says no")
  tab.reload()
  expect end_time(tab) == "55:30"
}
