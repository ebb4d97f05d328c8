// Tabs for the page's tests to start from.
import test_tabs { BrowserTab, css, open_blank_tab, open_tab }
import ../rules/film { Film }
import ../rules/saving
import ../sample
import ./acting { keep, start_blank }
import ./rushes { FactBits, RoughScene, assembled, rows_of }
import ./storing { save_elsewhere }
import ./viewer { Row }

// The sample as it first opens, kept as "Screened".
pub fn open_screened() -> BrowserTab {
  tab = open_tab("/")
  keep(tab, "Screened")
  tab
}

pub fn open_touch_screen(size: (Int, Int)? = none) -> BrowserTab {
  tab = open_blank_tab()
  tab.add_touch_screen()
  if size is some((width, height)) { tab.resize(width, height) }
  tab.visit("/")
  tab
}

// The browser has this text where an earlier version of the page saved its film.
pub fn open_older_save(text: Str) -> BrowserTab {
  tab = open_blank_tab()
  tab.store(:local, "film", text)
  tab.visit("/")
  tab
}

// A test can't write to :unsent before the page opens, so the film comes as an earlier version's.
pub fn open_film(rows: [Row]) -> BrowserTab { open_older_save(saving.write(assembled(rows))) }

// One sequence, with a scene of 1:00 for each item, which says what that scene reveals.
pub fn open_small_film(reveals: [FactBits]) -> BrowserTab {
  open_film(rows_of(reveals.map(bits => RoughScene {
    opens: :nothing,
    length: 60,
    is_lifted: false,
    reveals: bits,
    relies_on: 0,
  })))
}

// A film whose parts have the ids of a blank outline's.
pub fn twin() -> Film { Film { ..sample.blank(), title: "Twin" } }

// A blank outline that has taken the place of its twin, with a card open.
pub fn open_after_twin(card: Int?) -> BrowserTab {
  tab = open_film([])
  save_elsewhere(tab, twin())
  start_blank(tab)
  if card is some(id) { tab.press_in(css("#entry-{id}"), "enter") }
  tab
}
