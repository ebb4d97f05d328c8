import ./moves
import ./outlines { sketch_of, sketched }

test "a lifted scene is restored among its neighbors, wherever they have gone" {
  var outline = sketched("abc|d")
  set_lifted(edit outline, :scene(0, 0, 1), true)
  expect sketch_of(outline) == "aBc|d"
  moves.move(edit outline, :sequence(0, 0), :sequence(1, 1))
  set_lifted(edit outline, :scene(1, 1, 1), false)
  expect sketch_of(outline) == "|d,abc"
}
