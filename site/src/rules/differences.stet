// What each line of the change list means. This is only for claims and proofs. `was` and `now` are
// the scenes that play in the kept cut and on the paper.
import ./changes { Change }
import ./reordering { can_stay }
import ./scene { Scene, time_in_cut }

pub spec fn are_distinct(scenes: [Scene]) -> Bool { scenes.all_distinct(scene => scene.id) }

spec fn plays_in(scenes: [Scene], id: Int) -> Bool {
  any scene in scenes { scene.id == id }
}

// `unmoved` has positions in the kept cut.
pub spec fn is_due(was: [Scene], now: [Scene], unmoved: [Size], change: Change) -> Bool {
  (any from in 0..was.size { is_due_out(was, now, from, change) })
    or any to in 0..now.size { is_due_on_paper(was, now, unmoved, to, change) }
}

// The change is an Out line that's due for the kept cut's scene at `from`.
pub spec fn is_due_out(was: [Scene], now: [Scene], from: Int, change: Change) -> Bool {
  change.id == was[from].id
    and change.title == was[from].title
    and not plays_in(now, change.id)
    and change.difference is :taken_out(was_at, length)
    and was_at == time_in_cut(was[..from])
    and length == was[from].length
}

// The change is a line that's due for the paper's scene at `to`.
pub spec fn is_due_on_paper(
  was: [Scene],
  now: [Scene],
  unmoved: [Size],
  to: Int,
  change: Change,
) -> Bool {
  change.id == now[to].id and change.title == now[to].title and match change.difference {
    :taken_out(_, _) => false
    :put_in(at, length) =>
      not plays_in(was, change.id) and at == time_in_cut(now[..to]) and length == now[to].length
    :moved(was_at, at) => at == time_in_cut(now[..to]) and any from, kept in was {
      kept.id == change.id and not unmoved.has(from) and was_at == time_in_cut(was[..from])
    }
    :retimed(earlier, length) => length == now[to].length and any kept in was {
      kept.id == change.id and earlier == kept.length and earlier != length
    }
  }
}

// The sum of the amounts that the lines show.
pub spec fn total(lines: [Change]) -> Int { lines.sum(change => change.difference.amount()) }

pub spec fn length_in(scenes: [Scene], id: Int) -> Int {
  scenes.first_where(scene => scene.id == id)?.length else 0
}

// How long the scenes that play in both lasted in the kept cut.
pub spec fn time_shared(was: [Scene], now: [Scene]) -> Int {
  was.sum(scene => if plays_in(now, scene.id) { scene.length } else { 0 })
}

pub proof fn sharing_one_more(was: [Scene], now: [Scene], to: Size) {
  require to < now.size
  claim if are_distinct(was) and are_distinct(now) {
    time_shared(was, now[..to + 1]) == time_shared(was, now[..to]) + length_in(was, now[to].id)
  }

  if not was.is_empty() { sharing_one_more(was[..was.size - 1], now, to) }
}

// The same scenes play, in the same order and at the same lengths.
pub spec fn are_alike(was: [Scene], now: [Scene]) -> Bool {
  was.size == now.size
    and every at, scene in was { scene.id == now[at].id and scene.length == now[at].length }
}

pub spec fn are_places(was: [Scene], now: [Scene], places: [Size?]) -> Bool {
  places.size == was.size and every from, scene in was {
    match places[from] {
      some(to) => to < now.size and now[to].id == scene.id
      none => not plays_in(now, scene.id)
    }
  }
}

// No line is due for the paper's scene at `to`.
pub spec fn is_unchanged(was: [Scene], now: [Scene], unmoved: [Size], to: Int) -> Bool {
  any from, kept in was {
    kept.id == now[to].id and kept.length == now[to].length and unmoved.has(from)
  }
}

pub proof fn unchanged_cuts_are_alike(
  was: [Scene],
  now: [Scene],
  places: [Size?],
  unmoved: [Size],
) {
  require are_distinct(was) and are_distinct(now) and are_places(was, now, places)
  require can_stay(places, unmoved)
  require every from in 0..was.size { places[from] is not none }
  require every to in 0..now.size { is_unchanged(was, now, unmoved, to) }
  claim are_alike(was, now)

  spec order = places.map(place => place else 0)
  rising_is_counting(order, now.size)
}

pub proof fn alike_cuts_can_stay(was: [Scene], now: [Scene], places: [Size?], unmoved: [Size]) {
  require are_distinct(was) and are_distinct(now) and are_places(was, now, places)
  require are_alike(was, now) and can_stay(places, unmoved)
  require every other: List<Size> {
    if can_stay(places, other) { other.size <= unmoved.size }
  }

  claim every from in 0..was.size { unmoved.has(from) }

  spec all: List<Size> = range_list(0, was.size)
  prove every from in 0..was.size { places[from] == from }
  prove can_stay(places, all)
  prove every k in 0..unmoved.size { unmoved[k] >= k }
  prove every k in 0..unmoved.size { unmoved[unmoved.size - 1 - k] <= was.size - 1 - k }
  prove every k in 0..was.size { unmoved[k] == k }
}

proof fn rising_is_counting(numbers: [Size], count: Int) {
  require count >= 0 and every k in 1..numbers.size { numbers[k - 1] < numbers[k] }
  require (every number in numbers { number < count })
    and every number in 0..count { numbers.has(number) }
  claim numbers.size == count and every k, number in numbers { number == k }

  if count > 0 { rising_is_counting(numbers[..numbers.size - 1], count - 1) }
}
