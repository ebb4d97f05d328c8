// Recuts a film on the page and in a plain list of rows, and has the viewer watch after each step.
import random
import test_tabs { BrowserTab, css, wait }
import ./testing/acting { enter }
import ./testing/opening { open_film }
import ./testing/rushes { Opening, RoughScene, rows_of }
import ./testing/viewer { Row, check_cards, check_paper, choose_row, end_of, entry, rows_where }

with test_tabs

type Step =
  | move_earlier
  | move_later
  | lift
  | restore
  | answer
  | retitle
  | retime
  | retime_heading
  | reveal_fact
  | rely_on_fact
  | drop_fact
  | reword
  | add
  | delete
  | undo
  | redo

const facts: List<Text> = ["fact 1", "fact 2", "fact 4", "fact 8"]

// The rows that are left without the part at `at`, and then with it put back at `to`.
fn moved(rows: [Row], at: Int, to: Int) -> List<Row> {
  rest = rows[..at] + rows[end_of(rows, at)..]
  rest[..to] + rows[at..end_of(rows, at)] + rest[to..]
}

// A part can go wherever it has a heading to be under, and takes no rows from another part.
fn landings(rows: [Row], at: Int) -> List<Int> {
  size = end_of(rows, at) - at
  rows_where(rows, to => {
    if to + size > rows.size { return false }
    after = moved(rows, at, to)
    above = if to == 0 { -1 } else { Int(after[to - 1].depth) }
    above >= Int(rows[at].depth) - 1 and end_of(after, to) == to + size
  })
}

fn reworded(was: [Text], from: Str, to: Str) -> List<Text> {
  var now = List<Text>()
  for fact in was {
    now.push_unique(if fact == from { to } else { fact })
  }

  now
}

fn suppliers(rows: [Row], at: Int) -> List<Int> {
  viewer.puzzles(rows, at).flat_map(fact => viewer.other_tellers(rows, at, fact))
}

fn can_take(step: Step, rows: [Row], at: Int) -> Bool {
  row = rows[at]
  match step {
    :move_earlier => landings(rows, at).any(to => to < at)
    :move_later => landings(rows, at).any(to => to > at)
    :lift => rows[at..end_of(rows, at)].any(inside => inside.depth == :scene)
    :restore => rows[at..end_of(rows, at)].any(inside => inside.is_lifted)
    :answer => not suppliers(rows, at).is_empty()
    :retime => row.depth == :scene
    :retime_heading => row.depth != :scene and viewer.time_to_watch(rows[at..end_of(rows, at)]) > 0
    :reveal_fact => row.depth == :scene and row.reveals.size < facts.size
    :rely_on_fact => row.depth == :scene and row.relies_on.size < facts.size
    :drop_fact | :reword => not (row.reveals + row.relies_on).is_empty()
    else => true
  }
}

// Takes the step on the page, whose row `at` is chosen, and returns the rows that should result.
fn recut(
  tab: BrowserTab,
  take rows: List<Row>,
  step: Step,
  at: Int,
  pick: Int,
  title: Str,
) -> List<Row> {
  end = end_of(rows, at)
  match step {
    :move_earlier | :move_later => {
      tab.press_in(entry(at), if step == :move_later { "alt+down" } else { "alt+up" })
      places = landings(rows, at)
      own = places.find(at) else panic("a part can stay where it is")
      rows = moved(rows, at, places[if step == :move_later { own + 1 } else { own - 1 }])
    }
    :lift => {
      tab.click(css(".cost button:first-of-type"))
      rows = viewer.marked(rows, at, not viewer.looks_lifted(rows, at))
    }
    :restore => {
      tab.click(css(".cost .restore"))
      rows = viewer.marked(rows, at, false)
    }
    :answer => {
      named = suppliers(rows, at)
      supplier = named[pick % named.size]
      note = viewer.puzzles(rows, at).find_where(fact => rows[supplier].reveals.has(fact))
        else panic("a note names it")
      tab.click(
        css(
          ".line:nth-child({at + 1}) .note:nth-child({note + 1}) [aria-label$=': {rows[supplier].title}']"
        )
      )
      rows[supplier].is_lifted = false
      if supplier > at { rows = moved(rows, supplier, at) }
    }
    :retitle => {
      tab.type("Title", title)
      rows[at].title = title
    }
    :retime => {
      rows[at].length += 1 + pick
      enter(tab, "Length", viewer.clock(rows[at].length))
    }
    :retime_heading => {
      total = 1 + pick % (2 * viewer.time_to_watch(rows[at..end]))
      enter(tab, "Length", viewer.clock(total))
      sharers = rows_where(
        rows,
        it => at < it < end and rows[it].depth == :scene and not rows[it].is_lifted,
      )
      lengths = sharers.map(it => rows[it].length)
      for number, sharer in sharers { rows[sharer].length = viewer.share(lengths, number, total) }
    }
    :reveal_fact | :rely_on_fact => {
      edit noted = if step == :rely_on_fact { rows[at].relies_on } else { rows[at].reveals }
      others = facts.filter(fact => not noted.has(fact))
      noted.push(others[pick % others.size])
      enter(
        tab,
        if step == :rely_on_fact { "Relies on" } else { "Reveals" },
        others[pick % others.size],
      )
    }
    :drop_fact => {
      is_relied_on =
        rows[at].reveals.is_empty() or (pick % 2 == 0 and not rows[at].relies_on.is_empty())
      edit noted = if is_relied_on { rows[at].relies_on } else { rows[at].reveals }
      fact = noted.remove(pick / 2 % noted.size)
      field = if is_relied_on { "relies-on" } else { "reveals" }
      tab.click(css(".fact-field:has(#{field}) .chip-remove[aria-label*='{fact}']"))
    }
    :reword => {
      (from, to) = ((rows[at].reveals + rows[at].relies_on)[0], facts[pick % facts.size])
      tab.click("Reword: {from}")
      enter(tab, "Wording", to)
      for edit row in rows {
        row.reveals = reworded(row.reveals, from, to)
        row.relies_on = reworded(row.relies_on, from, to)
      }
    }
    :add => {
      depth = rows[at].depth
      tab.click(css("footer button", showing: "after"))
      rows.insert(end, Row {
        depth,
        title: "Untitled {depth.name}",
        length: if depth == :scene { 60 } else { 0 },
      })
    }
    :delete => {
      tab.click("Delete")
      tab.click("Delete the {rows[at].depth.name}")
      rows.remove_range(at, end)
    }
    :undo | :redo => panic("these go by the session's history")
  }

  rows
}

// `versions[now]` is the outline as it stands. `typing_at` is the row that was retitled last.
type Session {
  tab: BrowserTab,
  versions: List<List<Row>>,
  now: Int = 0,
  typing_at: Int? = none,
  titles_given: Int = 0,
}

fn Session.change(edit self, step: Step, at: Int, pick: Int) {
  choose_row(@tab, at)
  check_cards(@tab, @versions[@now], at)
  @titles_given += 1
  rows = recut(@tab, @versions[@now], step, at, pick, "T{@titles_given}")

  // Typing in a title is a single step to undo, until the field is left.
  is_same_visit = step == :retitle and @typing_at == at
  @typing_at = if step == :retitle { at } else { none }

  // Rewording a fact as itself leaves nothing to undo.
  if rows == @versions[@now] { return }
  if not is_same_visit { @now += 1 }
  @versions.truncate(@now)
  @versions.push(rows)
}

fn Session.run(edit self, step: Step, pick: Int) {
  rows = copy @versions[@now]
  if step is :undo | :redo {
    (button, next) = if step == :undo { ("Undo", @now - 1) } else { ("Redo", @now + 1) }
    expect @tab.is_enabled(button) == (0 <= next < @versions.size)
    if @tab.is_disabled(button) { return }
    @tab.click(button)
    (@now, @typing_at) = (next, none)
  } else {
    choices = rows_where(rows, row => can_take(step, rows, row))
    if choices.is_empty() { return }
    at = choices[pick % choices.size]
    @change(step, at, pick / choices.size)

    // The viewer tells rows apart by their titles.
    if step == :add { @change(:retitle, end_of(rows, at), 0) }
  }

  check_paper(@tab, @versions[@now])
}

fn rushes_from(seed: Int) -> List<Row> {
  var dice = random.new(seed)
  openings: List<Opening> = [:nothing, :nothing, :nothing, :sequence, :act]
  rows_of(List.filled_by(8, _ => RoughScene {
    opens: openings[dice.below(openings.size)],
    length: u8(dice.below(256)),
    is_lifted: dice.below(4) == 0,
    reveals: dice.below(8) & dice.below(8),
    relies_on: dice.below(8),
  }))
}

// Generated lists of steps are mostly short, so each session takes every kind twice, shuffled.
test "the page agrees with the viewer after every move, lift, edit and undo" {
  set_time_limit(120s)
  seed = each(0..12)
  var dice = random.new(seed), steps = Step.all.repeat(2)
  dice.shuffle(edit steps)

  rows = rushes_from(seed)
  var session = Session { tab: open_film(rows), versions: [rows] }
  for step in steps { session.run(step, dice.below(10_000)) }

  session.tab.reload()
  check_paper(session.tab, session.versions[session.now])
}

test "the page agrees with the viewer during a drag, after the drop and after undoing it" {
  set_time_limit(120s)
  (depth, is_downward) = (each(viewer.Depth.act, :sequence, :scene), each(false, true))
  rows = rushes_from(3)
  parts = rows_where(rows, row => rows[row].depth == depth)
  at = parts[if is_downward { 0 } else { parts.size - 1 }]
  tab = open_film(rows)
  tab.resize(1280, 3000)
  top = tab.bounding_box(entry(at)).y - tab.bounding_box(css("#contents")).y
  goal = if is_downward { tab.bounding_box(css("#contents")).height + 600.0 } else { -20.0 }
  tab.point_at(entry(at), 100.0, 10.0)
  tab.pointer_down()

  var to = at
  for quarter in 1..=4 {
    tab.point_at(css("#contents"), 150.0, top + (goal - top) * F64(quarter) / 4.0)
    wait(50ms)
    to = tab.texts(css(".title")).find(rows[at].title) else panic("the part has gone")
    expect landings(rows, at).has(to)
    check_paper(tab, moved(rows, at, to))
  }

  tab.pointer_up()
  expect to != at
    and to == if is_downward { landings(rows, at).max() } else { landings(rows, at).min() }
  check_paper(tab, moved(rows, at, to))
  tab.click("Undo")
  check_paper(tab, rows)
}
