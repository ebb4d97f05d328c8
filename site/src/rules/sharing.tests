import ./edits
import ./facts
import ./keeping
import ./outlines { sketch_of, sketched }

fn kept_twice(sketch: Str) -> Film {
  var outline = sketched(sketch)
  for name in ["One", "Two"] { keeping.keep(edit outline, name) }
  outline
}

fn delete(edit outline: Film, id: Int) {
  edits.delete(edit outline, outline.part_at(outline.place_of(id) else panic("no such part")))
}

test "a title or a fact shows in every cut, and a length only on the paper" {
  var outline = kept_twice("aB,c")
  edits.retitle(edit outline, each(1, 100, 102), "New")
  edits.set_detail(edit outline, 2, :reveals(["x"]))
  edits.set_detail(edit outline, 3, :relies_on(["x"]))
  before = copy outline.acts
  edits.set_detail(edit outline, 3, :length(1))
  for kept in outline.cuts { expect outline_of(outline, kept).acts == before }
}

test "a deleted part stays in the cuts that had it, with its last title and facts" {
  var outline = kept_twice("aB,c|d")
  for id in [2, 100, 101] { edits.retitle(edit outline, id, "Last {id}") }
  edits.set_detail(edit outline, 2, :reveals(["x"]))
  before = copy outline.acts
  for id in each<List<Int>>([2], [101], [100], [2, 101, 200, 100]) { delete(edit outline, id) }
  expect outline.acts != before
  for kept in outline.cuts { expect outline_of(outline, kept).acts == before }
}

test "a rewording or a merge reaches a deleted scene" {
  var outline = kept_twice("ab")
  edits.set_detail(edit outline, 2, :reveals(["x", "y"]))
  edits.set_detail(edit outline, 2, :relies_on(["x"]))
  delete(edit outline, 2)
  facts.reword(edit outline, "x", "y")
  gone = outline_of(outline, outline.cuts[0]).scenes()[1]
  expect gone.reveals == ["y"] and gone.relies_on == ["y"]
}

test "a deleted part's id stays its own, until the last cut that has it is removed" {
  var outline = kept_twice("ab")
  delete(edit outline, 1)
  keeping.keep(edit outline, "Without it")
  for kept in copy outline.cuts[..2] {
    expect edits.unused_id(outline) == 3 and sketch_of(outline_of(outline, kept)) == "ab"
    keeping.remove(edit outline, kept)
  }

  expect outline.deleted == [] and edits.unused_id(outline) == 1
}
