// Telling which items of a list were moved, from their new order alone. Item i of the old list is
// now at `places[i]`, which is none if it has gone.

// These two items both remain, and the one is before the other in both lists.
pub fn stays_before(places: [Size?], one: Int, other: Int) -> Bool {
  0 <= one < other < places.size
    and places[one] is some(first)
    and places[other] is some(second)
    and first < second
}

// The chosen items all remain and keep their order, so moving the rest explains the new list.
pub spec fn can_stay(places: [Size?], chosen: [Size]) -> Bool {
  (every at in chosen { at < places.size and places[at] is not none })
    and every k in 1..chosen.size { stays_before(places, chosen[k - 1], chosen[k]) }
}

// As many items as can stay. Of equal choices, it's those that come first in the old list.
pub fn unmoved(places: [Size?]) -> List<Size> {
  claim can_stay(places, result)
  claim every other: List<Size> {
    if can_stay(places, other) {
      other.size < result.size
        or (other.size == result.size and every k, at in result { at <= other[k] })
    }
  }

  runs = longest_runs(places)
  most = runs.max() else 0

  // The first item whose run is as long as is still wanted can always follow the last one chosen.
  var chosen = List<Size>()
  for at, run in runs {
    if run > 0 and run == most - chosen.size { chosen.push(at) }
  }

  chosen
}

// For each item, how many can stay if it's the first that does.
fn longest_runs(places: [Size?]) -> List<Int> {
  var runs = List.filled(places.size, 0)
  for at in reverse 0..places.size {
    if places[at] is none { continue }
    var longest = 0
    for later in at + 1..places.size {
      if runs[later] > longest and stays_before(places, at, later) { longest = runs[later] }
    }

    runs[at] = longest + 1
  }

  runs
}
