import test_tabs { BrowserTab, css, open_blank_tab, open_tab, role }
import ./sample
import ./testing/opening { open_older_save }
import ./testing/reading { end_time }
import ./testing/storing { save_text_elsewhere }

with test_tabs

const offer = "Download the unreadable save"

fn last_download(tab: BrowserTab) -> Text? { tab.downloads().last()?.body.utf8() }

fn from_warning(tab: BrowserTab) -> Text? {
  tab.click(css(".alert button", text: offer))
  last_download(tab)
}

// This is none if the menu doesn't offer one.
fn from_menu(tab: BrowserTab) -> Text? {
  tab.click("Menu")
  if not tab.is_visible(role(:menuitem, offer)) {
    tab.press("escape")
    return none
  }

  earlier = tab.downloads().size
  tab.click(role(:menuitem, offer))
  expect tab.downloads().size == earlier + 1
  last_download(tab)
}

test "a save that can't be read is given exactly, by its warning and then by the menu" {
  text = each("torn", "", "\u{feff} \{\"title\":  \"Café’s\"}\r\n")
  tab = open_tab("/")
  expect from_menu(tab) is none
  save_text_elsewhere(tab, text)
  tab.reload()
  expect from_warning(tab) == text and from_menu(tab) == text
  tab.click("Lift The parish votes")
  expect tab.count(css(".alert")) == 0 and from_menu(tab) == text
  tab.reload()
  expect end_time(tab) == "1:01:15" and from_menu(tab) == text
}

test "of several, the newest is given, starting with an earlier version's" {
  set_time_limit(120s)
  tab = open_blank_tab()
  tab.store(:local, "film.unread", "oldest")
  tab.store(:local, "film", "torn 0")
  tab.visit("/")
  for number in 0..=10 {
    expect from_warning(tab) == "torn {number}"
    tab.click("Lift The parish votes")
    expect from_menu(tab) == "torn {number}"
    save_text_elsewhere(tab, "torn {number + 1}")
    tab.reload()
  }
}

test "what an earlier version set aside is offered for just as long as the browser has it" {
  tab = open_blank_tab()
  tab.store(:local, "film", saving.write(sample.blank()))
  tab.store(:local, "film.unread", "torn")
  tab.visit("/")
  expect tab.count(css(".alert")) == 0 and from_menu(tab) == "torn"
  tab.store(:local, "film.unread", none, is_heard: false)
  expect from_menu(tab) is none
}

test "an open menu follows what another tab does to the text" {
  tab = open_tab("/")
  tab.click("Menu")
  tab.store(:unsent, "film.unread", "torn")
  expect tab.is_visible(offer)
  tab.store(:unsent, "film.unread", none)
  expect not tab.is_visible(offer)
}

test "a saved film that can't be read is reported, and kept aside" {
  tab = open_tab("/")
  save_text_elsewhere(tab, "torn")
  tab.reload()
  expect tab.has_text(css(".alert"), "couldn’t be read")
  tab.click("Lift The parish votes")
  expect tab.stored(:unsent, "film.unread") == "torn"
}

test "an earlier version's film that can't be read is reported, and left where it is" {
  tab = open_older_save("torn")
  expect tab.has_text(css(".alert"), "couldn’t be read")
  tab.click("Lift The parish votes")
  expect tab.stored(:local, "film") == "torn" and tab.count(css(".alert")) == 0
}
