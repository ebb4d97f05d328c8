import ./outlines { sketch_of, sketched }

fn after_move(sketch: Str, from: Place, to: Place) -> Text? {
  var outline = sketched(sketch)
  if move(edit outline, from, to) { sketch_of(outline) } else { none }
}

test "a scene moves within its sequence, or to another act" {
  expect after_move("abc|d", :scene(0, 0, 0), :scene(0, 0, 2)) == "bca|d"
  expect after_move("abc|d", :scene(1, 0, 0), :scene(0, 0, 1)) == "adbc|"
}

test "a sequence or an act takes all its scenes, lifted ones too" {
  expect after_move("aBc,d|e", :sequence(0, 0), :sequence(1, 1)) == "d|e,aBc"
  expect after_move("aBc,d|e", :act(0), :act(1)) == "e|aBc,d"
}

test "a move from nowhere, to nowhere or to another level is refused" {
  expect after_move("ab", :scene(0, 0, 2), :scene(0, 0, 0)) is none
  expect after_move("ab", :scene(0, 0, 0), :scene(0, 0, 2)) is none
  expect after_move("ab", :scene(0, 0, 0), :sequence(0, 0)) is none
}

test "a step crosses into the next sequence, even an empty one, and stops at the ends" {
  outline = sketched("a,|b")
  expect step(outline, :scene(0, 0, 0), :later) == Place.scene(0, 1, 0)
  expect step(outline, :sequence(1, 0), :earlier) == Place.sequence(0, 2)
  expect step(outline, :scene(0, 0, 0), :earlier) is none
  expect step(outline, :act(1), :later) is none
}
