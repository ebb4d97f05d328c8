import ./outlines { sketch_of, sketched }

test "a new scene goes after a scene, or at the end of a sequence" {
  outline = sketched("ab,c")
  expect place_for(outline, :scene, 1) == Place.scene(0, 0, 1)
  expect place_for(outline, :scene, 101) == Place.scene(0, 0, 2)
  expect place_for(outline, :scene, 100) is none
}

test "a new sequence goes after a sequence, or at the end of an act" {
  outline = sketched("ab,c")
  expect place_for(outline, :sequence, 101) == Place.sequence(0, 1)
  expect place_for(outline, :sequence, 100) == Place.sequence(0, 2)
}

test "a new part's id is its own, whatever ids the film came with" (outline: Film) {
  id = unused_id(outline)
  var added = copy outline
  add_blank(edit added, :act(0), id)
  expect contents.lines(added).count(line => line.id == id) == 1
}
