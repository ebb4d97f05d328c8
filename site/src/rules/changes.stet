// The change list, which says how what plays on the paper differs from what plays in a kept cut.
import ./reordering
import ./scene { Scene, running_time, start_time }
import ./timecode { Seconds }

pub type Difference =
  | taken_out(was_at: Int, length: Seconds)
  | put_in(at: Int, length: Seconds)
  | moved(from: Int, to: Int)
  | retimed(from: Seconds, to: Seconds)

pub data Change { id: Int, title: Text, difference: Difference }

// What it adds to the running time.
pub fn Difference.amount(self) -> Int {
  match self {
    :taken_out(_, length) => -length
    :put_in(_, length) => length
    :moved(_, _) => 0
    :retimed(from, to) => to - from
  }
}

pub fn Difference.label(self) -> Text {
  match self {
    :taken_out(_, _) => "Out"
    :put_in(_, _) => "In"
    :moved(_, _) => "Moved"
    :retimed(_, _) => "Length"
  }
}

pub fn playing(scenes: [Scene]) -> List<Scene> { scenes.filter(scene => not scene.is_lifted) }

fn position_of(scenes: [Scene], id: Int) -> Size? { scenes.find_where(scene => scene.id == id) }

// `was` and `now` are the scenes that play in the kept cut and on the paper.
pub fn between(was: [Scene], now: [Scene]) -> List<Change> {
  places = was.map(scene => position_of(now, scene.id))
  unmoved = reordering.unmoved(places)
  var changes = List<Change>()
  for from, scene in was {
    if places[from] is none {
      changes.push(change_to(scene, :taken_out(start_time(was, from), scene.length)))
    }
  }

  for to, scene in now {
    if position_of(was, scene.id) is some(from) {
      if not unmoved.has(from) {
        changes.push(change_to(scene, :moved(start_time(was, from), start_time(now, to))))
      }

      if was[from].length != scene.length {
        changes.push(change_to(scene, :retimed(was[from].length, scene.length)))
      }
    } else {
      changes.push(change_to(scene, :put_in(start_time(now, to), scene.length)))
    }
  }

  changes
}

fn change_to(scene: Scene, difference: Difference) -> Change {
  Change { id: scene.id, title: scene.title, difference }
}

// The list in words, for a kept cut and a paper that run for these times.
pub fn lines(changes: [Change], was: Int, now: Int) -> List<Text> {
  if changes.is_empty() { return ["No changes"] }
  changes.map(line) + ["Total: {from_to(was, now)}, {signed(now - was)}"]
}

fn line(change: Change) -> Text {
  name = if change.title.is_blank() { "Untitled scene" } else { change.title }
  amount = signed(change.difference.amount())
  details = match change.difference {
    :taken_out(was_at, _) => "was at {timecode.write(was_at)}, {amount}"
    :put_in(at, _) => "at {timecode.write(at)}, {amount}"
    :moved(from, to) => "from {from_to(from, to)}"
    :retimed(from, to) => "{from_to(from, to)}, {amount}"
  }

  "{change.difference.label()}: “{name}”, {details}"
}

fn from_to(from: Int, to: Int) -> Text { "{timecode.write(from)} to {timecode.write(to)}" }

fn signed(seconds: Int) -> Text {
  sign = if seconds > 0 { "+" } else if seconds < 0 { "−" } else { "" }
  "{sign}{timecode.write(seconds.abs())}"
}
