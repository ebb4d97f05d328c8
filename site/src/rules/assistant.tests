// Recuts a film at random, beside a plain model of an assistant who photocopies each kept cut and
// writes out the change list by hand. The model calls none of the rules.
import random
import ./changes
import ./edits
import ./facts
import ./film { Film }
import ./fitting
import ./going_back
import ./keeping
import ./lifting
import ./moves
import ./outlines { sketched }
import ./saving
import ./scene { running_time }
import ./sharing
import ../testing/viewer { clock, share }

// A line of the paper. `lift` is none while a scene plays, and for a heading.
data Row { id: Int, under: Int?, length: Int? = none, lift: Int? = none }
data Card { title: Text, reveals: List<Text> = [] }
data Photocopy { name: Text, rows: List<Row> }

fn read_off(outline: Film) -> List<(Row, Card)> {
  var found = List<(Row, Card)>()
  for act in outline.acts {
    found.push((Row { id: act.id, under: none }, Card { title: act.title }))
    for sequence in act.sequences {
      found.push((Row { id: sequence.id, under: act.id }, Card { title: sequence.title }))
      for scene in sequence.scenes {
        lift: Int? = if scene.is_lifted { scene.lift_number } else { none }
        row = Row { id: scene.id, under: sequence.id, length: scene.length, lift }
        found.push((row, Card { title: scene.title, reveals: scene.reveals }))
      }
    }
  }

  found
}

fn rows_in(outline: Film) -> List<Row> { read_off(outline).map(line => line.0) }
fn has(rows: [Row], id: Int) -> Bool { rows.any(row => row.id == id) }

fn gone_back(paper: [Row], kept: [Row], under: Int? = none) -> List<Row> {
  others = paper.filter(row => not has(kept, row.id)).map(row => {
    if row.length is none { row } else { Row { ..row, lift: 1000 + (row.lift else 1000) } }
  })

  inside = (kept + others).filter(row => row.under == under)
  inside.flat_map(row => [row] + gone_back(paper, kept, under: row.id))
}

// The rows with each lift's number replaced by how many of the `counted` scenes went before it.
fn in_lift_order(rows: [Row], counted: [Row]) -> List<Row> {
  lifts = rows.filter(row => has(counted, row.id)).filter_map(row => row.lift)
  rows.map(row => Row {
    ..row,
    lift: row.lift.map(own => if has(counted, row.id) { lifts.count(it => it < own) } else { 0 }),
  })
}

fn is_on_paper(paper: [Row], kept: [Row]) -> Bool {
  in_lift_order(gone_back(paper, kept), kept) == in_lift_order(paper, kept)
}

fn retimed(rows: [Row], heading: Int, total: Int) -> List<Row> {
  unders = rows.filter(row => row.id == heading or row.under == heading).map(row => some(row.id))
  sharers = showings(rows.filter(row => unders.has(row.under)))
  lengths = sharers.map(it => it.length)
  if lengths.sum() == 0 { return rows.list() }
  rows.map(row => {
    at = sharers.find_where(it => it.id == row.id) else return row
    Row { ..row, length: share(lengths, at, total) }
  })
}

data Showing { id: Int, start: Int, length: Int }

fn showings(rows: [Row]) -> List<Showing> {
  var shown = List<Showing>()
  for row in rows {
    if row.length is some(length) and row.lift is none {
      shown.push(Showing { id: row.id, start: shown.sum(it => it.length), length })
    }
  }

  shown
}

// Tries every choice of scenes to leave unmoved.
fn unmoved(was: [Showing], now: [Showing]) -> List<Int> {
  var choices: List<List<Int>> = [[]]
  for at, _ in was {
    choices += choices.map(choice => choice + [Int(at)]).filter(choice => {
      ids = choice.map(chosen => was[chosen].id)
      now.map(it => it.id).filter(id => ids.has(id)) == ids
    })
  }

  choices.sorted_by(choice => (-choice.size, copy choice))[0].map(at => was[at].id)
}

fn signed(seconds: Int) -> Text {
  if seconds == 0 {
    "0:00"
  } else if seconds < 0 {
    "−{clock(-seconds)}"
  } else {
    "+{clock(seconds)}"
  }
}

fn written_out(was: [Showing], now: [Showing], cards: Map<Int, Card>) -> List<Text> {
  if was == now { return ["No changes"] }
  var lines = was.filter(it => not now.any(other => other.id == it.id)).map(it => {
    "Out: “{cards[it.id].title}”, was at {clock(it.start)}, {signed(-it.length)}"
  })

  staying = unmoved(was, now)
  for shown in now {
    (name, start, length) = ("“{cards[shown.id].title}”", clock(shown.start), shown.length)
    earlier = was.first_where(it => it.id == shown.id) else {
      lines.push("In: {name}, at {start}, {signed(length)}")
      continue
    }

    if not staying.has(shown.id) {
      lines.push("Moved: {name}, from {clock(earlier.start)} to {start}")
    }

    if earlier.length != length {
      amount = signed(length - earlier.length)
      lines.push("Length: {name}, {clock(earlier.length)} to {clock(length)}, {amount}")
    }
  }

  (before, after) = (was.sum(it => it.length), now.sum(it => it.length))
  lines + ["Total: {clock(before)} to {clock(after)}, {signed(after - before)}"]
}

type Step =
  | move
  | lift
  | restore
  | retitle
  | retime
  | retime_heading
  | tell
  | reword
  | add
  | delete
  | keep
  | remove
  | go_back

type Session { outline: Film, copies: List<Photocopy> = [], cards: Map<Int, Card> = Map() }

fn Session.recut(edit self, step: Step, pick: Int, words: Text) {
  rows = rows_in(@outline)
  id = rows[pick % rows.size].id
  place = @outline.place_of(id) else panic("it was just read")
  (fact, other) = ("fact {pick / 100 % 3}", "fact {pick / 300 % 3}")
  match step {
    :move => {
      places = moves.destinations(@outline, place)
      moves.move(edit @outline, place, places[pick / 100 % places.size])
    }
    :lift => lifting.lift(edit @outline, id)
    :restore => lifting.restore(edit @outline, id)
    :retitle => edits.retitle(edit @outline, id, words)
    :retime => edits.set_detail(edit @outline, id, :length(pick / 100 % 3 * 60))
    :retime_heading => {
      total = 1 + pick / 100 % 600
      fitting.set_length(edit @outline, id, total)
      expect rows_in(@outline) == retimed(rows, id, total)
    }
    :tell => edits.set_detail(edit @outline, id, :reveals([fact]))
    :reword => {
      facts.reword(edit @outline, fact, other)
      for _, edit card in @cards {
        if card.reveals == [fact] { card.reveals = [other] }
      }
    }
    :add => {
      added = edits.unused_id(@outline)
      expect not @copies.any(kept => has(kept.rows, added))
      edits.add_blank(edit @outline, place, added)
      edits.retitle(edit @outline, added, words)
    }
    :delete => if place is not :act(_) or @outline.acts.size > 1 {
      edits.delete(edit @outline, @outline.part_at(place))
    }
    :keep => {
      keeping.keep(edit @outline, words)
      @copies.push(Photocopy { name: words, rows })
    }
    :remove => if @copies.size > 1 {
      keeping.remove(edit @outline, copy @outline.cuts[pick % @copies.size])
      _ = @copies.remove(pick % @copies.size)
    }
    :go_back => @go_back(pick % @copies.size)
  }
}

fn Session.go_back(edit self, at: Int) {
  (paper, kept) = (rows_in(@outline), copy @copies[at].rows)
  if not @copies.any(it => is_on_paper(paper, it.rows)) {
    names = ["Before going back"] + List.filled_by(99, count => "Before going back {count + 2}")
    name = names.filter(free => not @copies.any(it => it.name == free))[0]
    @copies.push(Photocopy { name, rows: paper })
  }

  going_back.go_back(edit @outline, copy @outline.cuts[at])
  expected = if is_on_paper(paper, kept) { paper } else { gone_back(paper, kept) }
  expect in_lift_order(rows_in(@outline), expected) == in_lift_order(expected, expected)
  for (row, card) in read_off(@outline) { expect card == @cards[row.id] }
}

fn Session.check(edit self) {
  for (row, card) in read_off(@outline) { @cards[row.id] = card }
  expect saving.parse(saving.write(@outline)) == @outline
  expect @outline.cuts.map(kept => kept.name) == @copies.map(kept => kept.name)

  (paper, now) = (rows_in(@outline), changes.playing(@outline.scenes()))
  for at, kept in @outline.cuts {
    (rows, laid) = (@copies[at].rows, sharing.outline_of(@outline, kept))
    expect read_off(laid) == rows.map(row => (row, @cards[row.id]))
    expect going_back.is_on_paper(@outline, kept) == is_on_paper(paper, rows)
    was = changes.playing(laid.scenes())
    expect changes.lines(changes.between(was, now), running_time(was), running_time(now))
      == written_out(showings(rows), showings(paper), @cards)
  }
}

test "every kept cut, its mark and its change list agree with the assistant after each step" {
  set_time_limit(120s)
  var dice = random.new(each(0..100))
  var steps = (Step.all[..] + [Step.move, :move, :restore, :add]).repeat(3)
  dice.shuffle(edit steps)

  var session = Session { outline: sketched("aBc,de|f,,gh") }
  for count, step in [Step.keep] + steps {
    session.recut(step, dice.below(1_000_000), "Words {count}")
    session.check()
  }
}
