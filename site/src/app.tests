import test_tabs { css, open_tab }

with test_tabs

test "the sample reads like a book's contents, with start times for page numbers" {
  tab = open_tab("/")
  expect tab.texts(css(".is-act .title")) == ["The Crack", "The Mold", "The Note"]
  expect tab.texts(css(".is-act .start")) == ["0:00", "15:45", "45:20"]
  expect tab.texts(css(".is-act .length")) == ["15:45", "29:35", "18:40"]
  expect tab.texts(css(".is-sequence .start"))
    == ["0:00", "8:00", "15:45", "25:15", "34:40", "45:20", "51:40", "57:45"]
  expect tab.texts(css(".is-scene .start"))[..7]
    == ["0:00", "2:10", "5:15", "8:00", "lifted", "10:30", "12:50"]
  expect tab.texts(css(".lifted .length")) == ["1:50"]
  expect tab.texts(css(".finis .time")) == ["1:04:00"]
  expect tab.texts(css("#line-213 .gloss"))
    == ["reveals Nia visits her uncle in secret relies on the brothers no longer speak"]
}
