import test_tabs { css, open_tab }
import ../testing/acting { ask_for_another, download_film, drop_file, enter, start_blank }
import ../testing/opening { open_screened }
import ../testing/reading { end_time, kept_cuts, tally, titles }

with test_tabs

test "a downloaded film opens the same in another browser" {
  set_time_limit(120s)
  tab = open_tab("/")
  tab.click("Lift The parish votes")
  download_film(tab)
  expect tab.downloads().map(file => file.name) == ["Harrow & Sons.json"]
  other = open_tab("/", browser: "other")
  drop_file(other, tab.downloads()[0].body)
  expect other.texts(css(".line")) == tab.texts(css(".line"))
}

test "a file that isn't an outline changes nothing" {
  tab = open_tab("/")
  drop_file(tab, "[1, 2]")
  expect tab.has_text(css(".refusal"), "film.json couldn’t be read")
  tab.click("Cancel")
  expect tab.is_disabled("Undo")
}

test "a blank outline can be emptied altogether, and the sample brought back" {
  tab = open_tab("/")
  start_blank(tab)
  expect titles(tab) == ["Untitled scene"]
  expect tab.has_text(css("aside"), "There are no facts yet.")
  tab.click(css(".is-act .entry"))
  tab.click("Delete")
  tab.click("Delete the act")
  expect end_time(tab) == "0:00" and tab.is_visible("52:00 to spare")
  ask_for_another(tab)
  tab.click("Start over with the sample")
  expect end_time(tab) == "1:04:00"
}

// These are the highest number that there is, and the highest that opens as it's written.
test "lifting works in a file whose lift has a huge number" {
  number = each("72057594037927936", "36028797018963968")
  lifted = `{"id":3,"title":"A","length":90,"is_lifted":true,"lift_number":` + number + `}`
  sequence = `{"id":2,"scenes":[` + lifted + `,{"id":4,"title":"B","length":60}]}`
  tab = open_tab("/")
  drop_file(tab, `{"title":"Two","slot":600,"acts":[{"id":1,"sequences":[` + sequence + `]}]}`)
  for button in ["Lift B", "Undo", "Redo"] { tab.click(button) }
  expect end_time(tab) == "0:00"
  tab.reload()
  tab.click("Restore B")
  expect end_time(tab) == "1:00"
}

test "a file's two spellings of a fact stay apart, until they're merged in the index" {
  scenes = `[{"id":3,"reveals":["The bell rings."]},{"id":4,"relies_on":["the bell rings"]}]`
  acts = `[{"id":1,"sequences":[{"id":2,"scenes":` + scenes + `}]}]`
  tab = open_tab("/")
  drop_file(tab, `{"title":"Two","slot":600,"acts":` + acts + `}`)
  expect tab.texts(css(".index i")) == ["The bell rings.", "the bell rings"]
  expect tab.is_visible("1 margin note")
  tab.click("Reword: The bell rings.")
  tab.click("Merge")
  expect tab.texts(css(".index i")) == ["the bell rings"] and tab.is_visible("0 margin notes")
}

test "a blank outline can come down to a slot of 0:00, and is downloaded with no title" {
  set_time_limit(120s)
  tab = open_tab("/")
  start_blank(tab)
  enter(tab, "Slot", "0")
  expect tally(tab)[1] == "1:00 to come out" and tab.count(css(".clip")) == 1
  tab.click("Lift Untitled scene")
  expect tally(tab)[..3] == ["0:00 running time", "0:00 to spare", "1:00 lifted"]
  expect tab.count(css(".clip")) == 0 and tab.texts(css(".reel .slot")) == ["0:00 slot"]
  download_film(tab)
  expect tab.downloads().map(file => file.name) == ["Untitled film.json"]
}

test "another film takes the place of the kept cuts too, until Undo" {
  tab = open_screened()
  ask_for_another(tab)
  expect tab.has_text(css("dialog"), "“Harrow & Sons” and its kept cuts. To keep that")
  tab.click("Cancel")
  drop_file(tab, `{"title":"Older","slot":600,"acts":[{"id":1}]}`)
  expect tab.texts(css("h1")) == ["Older"] and kept_cuts(tab) == []
  tab.click("Undo")
  expect kept_cuts(tab).size == 1
}

test "a file with a kept cut that can't be read changes nothing" {
  tab = open_screened()
  cuts = `[{"id":1,"name":"Torn","acts":[{"id":9,"sequences":[]}]}]`
  drop_file(tab, `{"title":"Other","slot":600,"acts":[{"id":1}],"cuts":` + cuts + `}`)
  expect tab.has_text(css(".refusal"), "film.json couldn’t be read")
  tab.click("Cancel")
  expect kept_cuts(tab) == ["Screened, 1:04:00, 2 margin notes, on the paper"]
}
