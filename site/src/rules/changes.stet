// The change list, which says how what plays on the paper differs from what plays in a kept cut.
import ./differences {
  are_distinct, is_due, is_due_on_paper, is_due_out, length_in, sharing_one_more, time_shared,
  total,
}
import ./film { Level }
import ./reordering
import ./scene { Scene, start_time }
import ./timecode { Seconds }

pub type Difference =
  | taken_out(was_at: Int, length: Seconds)
  | put_in(at: Int, length: Seconds)
  | moved(from: Int, to: Int)
  | retimed(from: Seconds, to: Seconds)

pub data Change { id: Int, title: Text, difference: Difference }

// What it adds to the running time.
pub fn Difference.amount(self) -> Int {
  match self {
    :taken_out(_, length) => -length
    :put_in(_, length) => length
    :moved(_, _) => 0
    :retimed(from, to) => to - from
  }
}

pub fn Difference.label(self) -> Text {
  match self {
    :taken_out(_, _) => "Out"
    :put_in(_, _) => "In"
    :moved(_, _) => "Moved"
    :retimed(_, _) => "Length"
  }
}

pub fn playing(scenes: [Scene]) -> List<Scene> { scenes.filter(scene => not scene.is_lifted) }

fn position_of(scenes: [Scene], id: Int) -> Size? {
  claim match result {
    some(at) => at < scenes.size and scenes[at].id == id
    none => every scene in scenes { scene.id != id }
  }

  scenes.find_where(scene => scene.id == id)
}

// Where each of the kept cut's scenes is on the paper.
pub fn places(was: [Scene], now: [Scene]) -> List<Size?> {
  was.map(scene => position_of(now, scene.id))
}

// `was` and `now` are the scenes that play in the kept cut and on the paper.
pub fn between(was: [Scene], now: [Scene]) -> List<Change> {
  // It names every difference and no other.
  claim if are_distinct(was) and reordering.unmoved(places(was, now)) returns unmoved {
    every change: Change { result.has(change) == is_due(was, now, unmoved, change) }
  }

  // Its amounts add up to the difference in length.
  claim if are_distinct(was) and are_distinct(now) {
    total(result) == now.sum(scene => scene.length) - was.sum(scene => scene.length)
  }

  // It's empty just when there's nothing to do in the edit.
  claim if are_distinct(was) and are_distinct(now) {
    result.is_empty() == differences.are_alike(was, now)
  }

  spec placed = places(was, now)
  unmoved = reordering.unmoved(places(was, now))
  var changes = List<Change>()
  for from, scene in was {
    invariant every change: Change {
      changes.has(change) == any done in 0..from { is_due_out(was, now, done, change) }
    }

    invariant changes.is_empty() == every done in 0..from { placed[done] is not none }
    invariant total(changes) == time_shared(was[..from], now) - was[..from].sum(it => it.length)

    if position_of(now, scene.id) is none {
      changes.push(change_to(scene, :taken_out(start_time(was, from), scene.length)))
    }
  }

  for to, scene in now {
    invariant if are_distinct(was) {
      every change: Change {
        changes.has(change)
          == ((any from in 0..was.size { is_due_out(was, now, from, change) })
            or any done in 0..to { is_due_on_paper(was, now, unmoved, done, change) })
      }
    }

    invariant if are_distinct(was) and are_distinct(now) {
      total(changes)
        == time_shared(was, now)
          - was.sum(it => it.length)
          + now[..to].sum(it => it.length)
          - time_shared(was, now[..to])
    }

    invariant if are_distinct(was) {
      changes.is_empty()
        == ((every from in 0..was.size { placed[from] is not none })
          and every done in 0..to { differences.is_unchanged(was, now, unmoved, done) })
    }

    proof sharing_one_more(was, now, to)
    changes += changes_on_paper(was, now, unmoved, to)
  }

  prove if are_distinct(was) and are_distinct(now) and changes.is_empty() {
    differences.are_alike(was, now)
  } by {
    differences.unchanged_cuts_are_alike(was, now, placed, unmoved)
  }

  prove if are_distinct(was) and are_distinct(now) and differences.are_alike(was, now) {
    changes.is_empty()
  } by {
    differences.alike_cuts_can_stay(was, now, placed, unmoved)
  }

  changes
}

fn changes_on_paper(was: [Scene], now: [Scene], unmoved: [Size], to: Size) -> List<Change> {
  require to < now.size
  claim if are_distinct(was) {
    every change: Change {
      result.has(change) == is_due_on_paper(was, now, unmoved, to, change)
    }
  }

  claim if are_distinct(was) {
    result.is_empty() == differences.is_unchanged(was, now, unmoved, to)
  }

  claim total(result) == now[to].length - length_in(was, now[to].id)

  scene = now[to]
  from = position_of(was, scene.id)
    else return [change_to(scene, :put_in(start_time(now, to), scene.length))]
  var changes = List<Change>()
  if not unmoved.has(from) {
    changes.push(change_to(scene, :moved(start_time(was, from), start_time(now, to))))
  }

  if was[from].length != scene.length {
    changes.push(change_to(scene, :retimed(was[from].length, scene.length)))
  }

  changes
}

fn change_to(scene: Scene, difference: Difference) -> Change {
  Change { id: scene.id, title: scene.title, difference }
}

// The list in words, for a kept cut and a paper that run for these times.
pub fn lines(changes: [Change], was: Int, now: Int) -> List<Text> {
  if changes.is_empty() { return ["No changes"] }
  changes.map(line) + ["Total: {from_to(was, now)}, {signed(now - was)}"]
}

fn line(change: Change) -> Text {
  name = Level.scene.name_for(change.title)
  amount = signed(change.difference.amount())
  details = match change.difference {
    :taken_out(was_at, _) => "was at {timecode.write(was_at)}, {amount}"
    :put_in(at, _) => "at {timecode.write(at)}, {amount}"
    :moved(from, to) => "from {from_to(from, to)}"
    :retimed(from, to) => "{from_to(from, to)}, {amount}"
  }

  "{change.difference.label()}: “{name}”, {details}"
}

fn from_to(from: Int, to: Int) -> Text { "{timecode.write(from)} to {timecode.write(to)}" }

fn signed(seconds: Int) -> Text {
  sign = if seconds > 0 { "+" } else if seconds < 0 { "−" } else { "" }
  "{sign}{timecode.write(seconds.abs())}"
}
