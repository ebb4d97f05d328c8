import test_tabs { css, open_tab }
import ./testing/reading { tally }

with test_tabs

test "the sample reads like a book's contents, with start times for page numbers" {
  tab = open_tab("/")
  expect tab.texts(css(".is-act .title")) == ["The Crack", "The Mold", "The Note"]
  expect tab.texts(css(".is-act .start")) == ["0:00", "15:45", "45:20"]
  expect tab.texts(css(".is-act .length")) == ["15:45", "29:35", "18:40"]
  expect tab.texts(css(".is-sequence .start"))
    == ["0:00", "8:00", "15:45", "25:15", "34:40", "45:20", "51:40", "57:45"]
  expect tab.texts(css(".is-scene .start"))[..7]
    == ["0:00", "2:10", "5:15", "8:00", "lifted", "10:30", "12:50"]
  expect tab.texts(css(".lifted .length")) == ["1:50"]
  expect tab.texts(css(".finis .time")) == ["1:04:00"]
  expect tab.texts(css("#line-213 .gloss"))
    == ["reveals Nia visits her uncle in secret relies on the brothers no longer speak"]
}

test "the tally follows the cut down to its slot" {
  tab = open_tab("/")
  expect tally(tab)
    == ["1:04:00 running time", "12:00 to come out", "1:50 lifted", "2 margin notes"]
  for title in ["Two Christmas dinners", "A short history of bronze", "The bank says no"] {
    tab.click("Lift {title}")
  }

  expect tally(tab) == ["55:55 running time", "3:55 to come out", "9:55 lifted", "1 margin note"]
  for title in ["Nia does the books", "Martin calls it perfect"] { tab.click("Lift {title}") }
  expect tally(tab) == ["51:35 running time", "0:25 to spare", "14:15 lifted", "0 margin notes"]
}

test "a scene that lacks two facts counts for two notes" {
  tab = open_tab("/")
  tab.click("Lift The first strike")
  expect tab.count(css(".note")) == 4 and tab.is_visible("4 margin notes")
}

test "the reel draws the scenes in the cut to scale, and leads to them" {
  tab = open_tab("/")
  expect tab.count(css(".clip")) == 23
  reel = tab.bounding_box(css(".reel"))
  second = reel.width / 3840.0
  noted = tab.bounding_boxes(css(".clip.noted"))
  expect noted.map(box => ((box.x - reel.x) / second).round()) == [630.0, 2465.0]
  expect noted.map(box => (box.width / second).round()) == [140.0, 85.0]
  expect (tab.bounding_box(css(".slot")).width / second).round() == 3120.0
  expect (tab.bounding_box(css(".overrun")).width / second).round() == 720.0
  tab.click(css(".clip[data-tip='The hearing test, at 42:30']"))
  expect tab.texts(css(".entry[aria-pressed=true] .title")) == ["The hearing test"]
}

test "the page fits a phone and a tablet, even with a long title" {
  set_time_limit(120s)
  tab = open_tab("/")
  tab.resize(each(360, 800), 800)
  tab.click(css("#entry-122"))
  tab.type("Title", "A001_C012_0412XY_interview_take_three_final_v2")
  expect not tab.overflows_horizontally(css("html, aside"))
}

test "a printout has the notes, and none of the controls" {
  tab = open_tab("/")
  expect tab.is_visible(css(".tool"))
  tab.set_printing(true)
  expect tab.is_visible(css(".note")) and not tab.is_visible(css(".tool"))
}
