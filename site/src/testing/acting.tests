// Things that the editor does, for the page's tests.
import test_tabs { BrowserTab, css, wait }

pub fn choose(tab: BrowserTab, id: Int) { tab.click(css("#entry-{id}")) }

pub fn enter(tab: BrowserTab, field: Str, words: Str) {
  tab.type(field, words)
  tab.press("enter")
}

// Takes hold of a line, and moves it this many pixels down without letting go.
pub fn hold(tab: BrowserTab, id: Int, down: F64) {
  tab.point_at(css("#line-{id} .entry"), 100.0, 10.0)
  tab.pointer_down()
  tab.point_at(css("#line-{id} .entry"), 100.0, 10.0 + down)
  wait(50ms)
}

// The same, by its grip on a touch screen.
pub fn hold_by_finger(tab: BrowserTab, id: Int, down: F64) {
  tab.finger_down(css("#line-{id} .grip"), 10.0, 10.0)
  tab.finger_move(css("#line-{id} .grip"), 10.0, 10.0 + down)
}

pub fn set_length(tab: BrowserTab, id: Int, length: Str) {
  choose(tab, id)
  tab.type("Length", length)
  tab.click("Close")
}

pub fn add_scene_after(tab: BrowserTab, id: Int, title: Str) {
  choose(tab, id)
  tab.click("Add a scene after")
  tab.type("Title", title)
  tab.click("Close")
}

pub fn delete_scene(tab: BrowserTab, id: Int) {
  choose(tab, id)
  for button in ["Delete", "Delete the scene"] { tab.click(button) }
}

pub fn take_out_twelve_minutes(tab: BrowserTab) {
  for button in [
    "Lift Nia does the books",
    "Lift A short history of bronze",
    "Lift The bank says no",
    "Lift The bell goes through town",
    "Restore A name painted out",
  ] {
    tab.click(button)
  }

  set_length(tab, 212, "3:00")
  set_length(tab, 322, "2:35")
  tab.click("Bring it here: The hearing test")
}

pub fn keep(tab: BrowserTab, name: Str) {
  tab.click("Keep this cut")
  enter(tab, "Name", name)
}

pub fn ask_for_another(tab: BrowserTab) {
  tab.click("Menu")
  tab.click("Start or open another film…")
}

pub fn start_blank(tab: BrowserTab) {
  ask_for_another(tab)
  tab.click("Start a blank outline")
}

pub fn drop_file(tab: BrowserTab, contents: [u8]) {
  ask_for_another(tab)
  tab.add_file("film.json", "application/json", contents)
  tab.drop_files(css(".drop-zone"), ["film.json"])
}

pub fn download_film(tab: BrowserTab) {
  for button in ["Menu", "Download this film"] { tab.click(button) }
}
