import ./moves
import ./outlines { sketch_of, sketched }

test "a lifted scene is restored among its neighbors, wherever they have gone" {
  var outline = sketched("abc|d")
  set_lifted(edit outline, 2, true)
  expect sketch_of(outline) == "aBc|d"
  moves.move(edit outline, :sequence(0, 0), :sequence(1, 1))
  set_lifted(edit outline, 2, false)
  expect sketch_of(outline) == "|d,abc"
}

fn after_marking(sketch: Str, id: Int, is_lifted: Bool) -> Text {
  var outline = sketched(sketch)
  set_lifted(edit outline, id, is_lifted)
  sketch_of(outline)
}

test "an act or a sequence is lifted whole, and restored with any scene that was lifted earlier" {
  expect after_marking("aB,c|d", 100, true) == "AB,C|d"
  expect after_marking("AB,C|d", 101, false) == "ab,C|d"
}
