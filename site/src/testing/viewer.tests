// A plain model of someone who simply watches the film from the start, and what the page should
// show for her. It calls none of the rules.
import test_tabs { BrowserTab, css }

pub type Depth = act | sequence | scene

// The outline is a list of these. A heading owns the deeper rows that follow it.
pub data Row {
  depth: Depth,
  title: Text,
  length: Int = 0,
  is_lifted: Bool = false,
  // Rows that went out together have the same turn.
  turn: Int = 0,
  reveals: List<Text> = [],
  relies_on: List<Text> = [],
}

pub fn end_of(rows: [Row], at: Int) -> Int {
  var end = at + 1
  while end < rows.size and Int(rows[end].depth) > Int(rows[at].depth) { end += 1 }
  end
}

pub fn looks_lifted(rows: [Row], at: Int) -> Bool {
  scenes = rows[at..end_of(rows, at)].filter(row => row.depth == :scene)
  not scenes.is_empty() and scenes.all(row => row.is_lifted)
}

fn watched(rows: [Row]) -> List<Row> { rows.filter(row => not row.is_lifted) }
pub fn time_to_watch(rows: [Row]) -> Int { watched(rows).sum(row => row.length) }
fn learned(rows: [Row]) -> List<Text> { watched(rows).flat_map(row => row.reveals) }

pub fn puzzles(rows: [Row], at: Int) -> List<Text> {
  if rows[at].is_lifted { return [] }
  rows[at].relies_on.filter(fact => not learned(rows[..at]).has(fact))
}

pub fn rows_where(rows: [Row], is_wanted: fn(Int) -> Bool) -> List<Int> {
  List.filled_by(rows.size, at => Int(at)).filter(is_wanted)
}

pub fn other_tellers(rows: [Row], at: Int, fact: Str) -> List<Int> {
  rows_where(rows, other => other != at and rows[other].reveals.has(fact))
}

pub fn clock(seconds: Int) -> Text {
  (hours, minutes, rest) = (seconds / 3600, seconds / 60 % 60, (seconds % 60).zero_pad(2))
  if hours == 0 { "{minutes}:{rest}" } else { "{hours}:{minutes.zero_pad(2)}:{rest}" }
}

// A link's warning is found by using the link, and watching the film again.
fn puzzles_once_fetched(rows: [Row], teller: Int, at: Int) -> List<Text> {
  var after = rows.list()
  after[teller].is_lifted = false
  if teller < at { return puzzles(after, teller) }
  fetched = after.remove(teller)
  after.insert(at, fetched)
  puzzles(after, at)
}

fn margin(rows: [Row], at: Int) -> List<Text> {
  var said = List<Text>()
  for fact in puzzles(rows, at) {
    said.push("Not yet told: {fact}")
    tellers = other_tellers(rows, at, fact)
    for teller in tellers {
      whereabouts = match (rows[teller].is_lifted, teller > at) {
        (true, false) => "is lifted"
        (true, true) => "is lifted, and comes later"
        (false, _) => "comes later, at {clock(time_to_watch(rows[..teller]))}"
      }

      said.push("“{rows[teller].title}” {whereabouts}.")
      lacking = puzzles_once_fetched(rows, teller, at)
      if not lacking.is_empty() { said.push("It would itself lack: {lacking.join("; ")}") }
    }

    if tellers.is_empty() {
      is_own = rows[at].reveals.has(fact)
      said.push(if is_own { "Only this scene itself reveals it." } else { "No scene reveals it." })
    }
  }

  said
}

fn line(rows: [Row], at: Int) -> List<Text> {
  row = rows[at]
  length = if row.depth == :scene { row.length } else { time_to_watch(rows[at..end_of(rows, at)]) }
  start = if looks_lifted(rows, at) { "lifted" } else { clock(time_to_watch(rows[..at])) }
  var said: List<Text> = [row.title, clock(length), start]
  if not row.reveals.is_empty() { said.push("reveals {row.reveals.join("; ")}") }
  if not row.relies_on.is_empty() { said.push("relies on {row.relies_on.join("; ")}") }
  said + margin(rows, at)
}

fn titles_where(rows: [Row], is_wanted: fn(Int) -> Bool) -> List<Text> {
  rows_where(rows, is_wanted).map(at => rows[at].title)
}

pub fn check_paper(tab: BrowserTab, rows: [Row]) {
  pieces = ".title, .length, .start, .gloss > span, .untold, .supplier span, .caveat"
  expect tab.texts(css(pieces)) == List.filled_by(rows.size, at => line(rows, at)).flatten()
  expect tab.texts(css(".lifted .title")) == titles_where(rows, at => looks_lifted(rows, at))
  for depth in Depth.all {
    expect tab.texts(css(".is-{depth.name} .title"))
      == titles_where(rows, at => rows[at].depth == depth)
  }

  running = clock(time_to_watch(rows))
  lifted = clock(rows.filter(row => row.is_lifted).sum(row => row.length))
  note_count = List.filled_by(rows.size, at => puzzles(rows, at)).flatten().size
  expect tab.texts(css(".finis .time")) == [running]
  tally = tab.texts(css(".tally b"))
  expect (tally[0], tally[2], tally[3]) == (running, lifted, "{note_count}")
}

pub fn marked(take rows: List<Row>, at: Int, is_lifted: Bool) -> List<Row> {
  next_turn = 1 + rows.sum(row => row.turn)
  last_turn = rows[at..end_of(rows, at)].map(row => row.turn).max()
  for inside in at..end_of(rows, at) {
    edit row = rows[inside]
    if row.depth != :scene or row.is_lifted == is_lifted { continue }
    if is_lifted {
      (row.is_lifted, row.turn) = (true, next_turn)
    } else if row.turn == last_turn {
      (row.is_lifted, row.turn) = (false, 0)
    }
  }

  rows
}

// A scene's share of `total`, as it's worked out on a calculator. It gets a second that's left over
// if there are more of those than scenes with a better claim.
pub fn share(lengths: [Int], at: Int, total: Int) -> Int {
  whole = lengths.sum()
  left_over = total - lengths.sum(length => length * total / whole)
  claims = List.filled_by(lengths.size, other => (lengths[other] * total % whole, -Int(other)))
  lengths[at] * total / whole + Int(claims.count(other => other > claims[at]) < left_over)
}

pub fn entry(at: Int) -> Text { css(".line:nth-child({at + 1}) .entry") }

// This uses a key, since a click on a line would need Chromium.
pub fn choose_row(tab: BrowserTab, at: Int) {
  if tab.attribute(entry(at), "aria-pressed") != "true" { tab.press_in(entry(at), "enter") }
}

// The cost of a lift is found by making it, and watching the film again.
pub fn check_cards(tab: BrowserTab, rows: [Row], chosen: Int) {
  has_length = rows[chosen].depth == :scene or time_to_watch(rows[chosen..end_of(rows, chosen)]) > 0
  expect tab.is_visible("Length") == has_length
  if has_length { expect tab.value("Length") == line(rows, chosen)[1] }

  expect Set.of(tab.texts(css(".known i"))) == Set.of(learned(rows[..chosen]))

  // Even a lifted scene's card marks what it would lack.
  expect tab.count(css(".not-told")) == puzzles(marked(rows.list(), chosen, false), chosen).size

  after = marked(rows.list(), chosen, not looks_lifted(rows, chosen))
  difference = clock((time_to_watch(rows) - time_to_watch(after)).abs())
  expect tab.texts(css(".cost b")).join("") == if after == rows { "" } else { difference }

  warning = tab.texts(css(".harmful")).join("")
  expect titles_where(rows, at => warning.contains("“{rows[at].title}”")) == titles_where(
    rows,
    at => not looks_lifted(rows, chosen) and puzzles(after, at).size > puzzles(rows, at).size,
  )
}
