import ./lifting
import ./outlines { sketched }

fn with_cuts(names: [Text]) -> Film {
  var outline = sketched("aB,c")
  for name in names { keep(edit outline, name) }
  outline
}

fn names_in(outline: Film) -> List<Text> { outline.cuts.map(kept => kept.name) }

test "cuts are kept oldest first, without their names' outer spaces" {
  expect names_in(with_cuts([" Rough  cut ", "Fine", "Rough cut"]))
    == ["Rough  cut", "Fine", "Rough cut"]
}

test "a name that's blank or taken is refused, whatever its case and outer spaces" {
  outline = with_cuts(["Été"])
  (name, why) = each(
    ("", Refusal.blank),
    (" \t\u{a0}", Refusal.blank),
    ("Été", Refusal.taken("Été")),
    ("\u{a0}éTÉ ", Refusal.taken("Été")),
  )
  expect refusal(outline.cuts, name) == why
  expect with_cuts(["Été", name]) == outline
}

test "a cut can take its own name in another case, but not another's" {
  var outline = with_cuts(["One", "Two"])
  second = copy outline.cuts[1]
  for name in [" TWO ", "one", " "] {
    rename(edit outline, second, name)
    expect names_in(outline) == ["One", "TWO"]
  }
}

test "a cut that has gone isn't confused with the one that got its id" {
  var outline = with_cuts(["One", "Two"])
  first = copy outline.cuts[0]
  remove(edit outline, first)
  lifting.lift(edit outline, 1)
  keep(edit outline, "Three")
  rename(edit outline, first, "Four")
  remove(edit outline, first)
  expect names_in(outline) == ["Two", "Three"]
}
