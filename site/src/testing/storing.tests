// The browser's storage, as the page's tests read it and as they have another tab write it.
import test_tabs { BrowserTab }
import ../rules/film { Film }
import ../rules/saving
import ../sample

// This doesn't come from saves.stet, so that a change of key there would be noticed.
const key = "film"

pub fn saved_text(tab: BrowserTab) -> Text? { tab.stored(:unsent, key) }

pub fn has_saved(tab: BrowserTab, expected: Film) -> Bool {
  saved_text(tab) == saving.write(expected)
}

// Another tab saves this text, which needn't be a film.
pub fn save_text_elsewhere(tab: BrowserTab, text: Str?, is_heard: Bool = true) {
  tab.store(:unsent, key, text, is_heard: is_heard)
}

pub fn save_elsewhere(tab: BrowserTab, theirs: Film, is_heard: Bool = true) {
  save_text_elsewhere(tab, saving.write(theirs), is_heard: is_heard)
}

// Another tab saves a film while this one is asleep.
pub fn miss_a_change(tab: BrowserTab, theirs: Film) { save_elsewhere(tab, theirs, is_heard: false) }

pub fn sample_titled(title: Str) -> Film { Film { ..sample.harrow_and_sons(), title } }
pub fn empty_film(title: Str) -> Film { Film { title, slot: 60, acts: [] } }

// The storage is full for just this click.
pub fn click_unsaved(tab: BrowserTab, button: Str) {
  tab.set_storage_full(true)
  tab.click(button)
  tab.set_storage_full(false)
}
