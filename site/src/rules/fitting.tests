import ./outlines { sketched }
import ../testing/viewer { share }

fn lengths_after(sketch: Str, id: Int, length: Seconds) -> List<Int> {
  var outline = sketched(sketch)
  set_length(edit outline, id, length)
  outline.scenes().map(it => Int(it.length))
}

test "a sequence's scenes are trimmed or stretched in proportion, and no others are" {
  expect lengths_after("a,bd,c|e", 102, 90) == [60, 30, 60, 180, 300]
  expect lengths_after("a,bd,c|e", 102, 720) == [60, 240, 480, 180, 300]
}

test "the seconds left over go to those that lost most, and of equals to the earlier" {
  expect shared_out(480, [230, 155, 85, 170]) == [173, 116, 64, 127]
  expect shared_out(122, [60, 60, 60]) == [41, 41, 40]
  expect shared_out(1, [0, 60, 120, 120]) == [0, 0, 1, 0]
}

test "an act shares straight among its scenes" {
  // By way of its sequences it would be 1, 0, 1, 0.
  expect lengths_after("e|aa,,aa", 200, 2) == [300, 1, 1, 0, 0]
}

test "a lifted scene keeps its length, and gets no second that's left over" {
  expect lengths_after("Ca,aB", 100, 61) == [180, 31, 30, 120]
}

test "nothing changes for the same length, a heading that runs 0:00, a scene or an unknown id" {
  (id, length) = each((101, 240), (100, 240), (102, 30), (103, 30), (200, 30), (1, 30), (999, 30))
  var outline = sketched("aBc,D,|E")
  set_length(edit outline, id, length)
  expect outline == sketched("aBc,D,|E")
}

test "the longest times are shared exactly" {
  expect shared_out(359_999, [359_999, 359_999, 1]) == [179_999, 179_999, 1]
  expect shared_out(359_999, [1]) == [359_999]
  expect shared_out(359_999, List.filled(1000, 359_999)) == List.filled(999, 360) + [359]
}

test "the shares are those that a calculator gives" (lengths: List<Seconds>, total: Seconds) {
  // A small spread makes for many ties.
  spread = each(360_000, 4)
  weights = lengths.map(length => length % spread) + [1]
  expect shared_out(total, weights) == List.filled_by(weights.size, at => share(weights, at, total))
}
