// Telling which items of a list were moved, from their new order alone. Item i of the old list is
// now at `places[i]`, which is none if it has gone.

// These two items both remain, and the one is before the other in both lists.
pub fn stays_before(places: [Size?], one: Int, other: Int) -> Bool {
  0 <= one < other < places.size
    and places[one] is some(first)
    and places[other] is some(second)
    and first < second
}

// The chosen items all remain and keep their order, so moving the rest explains the new list.
pub spec fn can_stay(places: [Size?], chosen: [Size]) -> Bool {
  (every at in chosen { at < places.size and places[at] is not none })
    and every k in 1..chosen.size { stays_before(places, chosen[k - 1], chosen[k]) }
}

// As many items as can stay. Of equal choices, it's those that come first in the old list.
pub fn unmoved(places: [Size?]) -> List<Size> {
  claim can_stay(places, result)
  claim every other: List<Size> {
    if can_stay(places, other) {
      other.size < result.size
        or (other.size == result.size and every k, at in result { at <= other[k] })
    }
  }

  runs = longest_runs(places)
  most = runs.max() else 0

  // The first item whose run is as long as is still wanted can always follow the last one chosen.
  var chosen = List<Size>()
  for at, run in runs {
    invariant every k, picked in chosen { picked < at and runs[picked] == most - k }
    invariant every k, picked in chosen {
      every passed in start_after(chosen[..k])..picked { runs[passed] != most - k }
    }

    invariant chosen.size == most
      or every passed in start_after(chosen)..at { runs[passed] != most - chosen.size }

    if run > 0 and run == most - chosen.size { chosen.push(at) }
  }

  prove chosen.size == most
  prove every other: List<Size> {
    if can_stay(places, other) {
      other.size < most or (other.size == most and every k, at in chosen { at <= other[k] })
    }
  } by {
    runs_fall(places, runs, other)
    if other.size == most {
      prove every k, at in other { runs[at] == most - k }
      prove every k in 0..most { chosen[k] <= other[k] }
    }
  }

  chosen
}

spec fn start_after(chosen: [Size]) -> Int {
  if chosen.last() is some(last) { last + 1 } else { 0 }
}

// The run from this item is one longer than the longest that can follow it.
spec fn is_longest_run(places: [Size?], runs: [Int], at: Int) -> Bool {
  if places[at] is none { return runs[at] == 0 }
  runs[at] >= 1
    and (every later in 0..places.size {
      if stays_before(places, at, later) { runs[later] < runs[at] }
    })
    and (runs[at] == 1 or any later in 0..places.size {
      stays_before(places, at, later) and runs[later] == runs[at] - 1
    })
}

// For each item, how many can stay if it's the first that does.
fn longest_runs(places: [Size?]) -> List<Int> {
  claim result.size == places.size
  claim every at in 0..places.size { is_longest_run(places, result, at) }

  var runs = List.filled(places.size, 0)
  for at in reverse 0..places.size {
    if places[at] is none { continue }
    var longest = 0
    for later in at + 1..places.size {
      invariant every seen in 0..later {
        if stays_before(places, at, seen) { runs[seen] <= longest }
      }

      invariant longest == 0
        or any seen in 0..later { stays_before(places, at, seen) and runs[seen] == longest }

      if runs[later] > longest and stays_before(places, at, later) { longest = runs[later] }
    }

    runs[at] = longest + 1
  }

  runs
}

// Along any items that can stay, each run is shorter than the one before.
proof fn runs_fall(places: [Size?], runs: [Int], chosen: [Size]) {
  require runs.size == places.size and can_stay(places, chosen)
  require every at in 0..places.size { is_longest_run(places, runs, at) }
  claim every k, at in chosen { chosen.size - k <= runs[at] <= runs[chosen[0]] - k }

  if chosen.size > 1 { runs_fall(places, runs, chosen[1..]) }
}
