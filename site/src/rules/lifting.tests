import ./moves
import ./outlines { sketch_of, sketched }

test "a lifted scene is restored among its neighbors, wherever they have gone" {
  var outline = sketched("abc|d")
  lift(edit outline, 2)
  expect sketch_of(outline) == "aBc|d"
  moves.move(edit outline, :sequence(0, 0), :sequence(1, 1))
  restore(edit outline, 2)
  expect sketch_of(outline) == "|d,abc"
}

test "each restoring takes back one lift, in whichever order they're made" {
  var outline = sketched("aB,c|d")
  for id in [101, 100] { lift(edit outline, id) }
  (first, between, second) = each((100, "AB,c|d", 101), (101, "aB,C|d", 100))
  restore(edit outline, first)
  expect sketch_of(outline) == between
  restore(edit outline, second)
  expect sketch_of(outline) == "aB,c|d"
}

test "an act or a sequence is lifted whole, and lifts that were saved with no numbers end together" {
  expect sketch_of(after_lift(sketched("aB,c|d"), 100)) == "AB,C|d"
  expect sketch_of(after_restore(sketched("AB,C|d"), 101)) == "ab,C|d"
}
