import ./outlines { sketched }

const known: List<Fact> = ["Col’s back is bad", "Col’s back", "the bell is flat"]

test "a fact that's spelled a little differently isn't a new one" {
  expect suggestions(known, "  col's   BACK. ") == ["Col’s back", "Col’s back is bad"]
}

test "a fact is found however it's spaced, quoted or closed, and no other is" {
  space = each(" ", "  ", "\t", "\u{a0}", "\u{2009}", "\u{202f}", "\u{3000}")
  apostrophe = each("'", "’", "‘", "ʼ")
  (open, close) = each(("\"", "\""), ("“", "”"))
  ending = each("", ".", "...", "…", " … .")
  typed = "{space}col{apostrophe}s{space}bell is {open}flat{close}{ending}{space}"
  (fact, other) = ("Col’s bell is “flat”", "Col’s bell isn’t “flat”")
  expect spelled([other, fact], typed) == fact
  expect spelled([other, tidy(typed)], fact) == tidy(typed)
}

test "a fact that trails off is found again" {
  expect suggestions([tidy("he waits...")], "He waits...") == ["he waits"]
  expect suggestions(["he waits.."], "He waits...") == ["he waits.."]
}

test "typing the same thing again always finds the fact that it made" (typed: Text) {
  expect spelled([tidy(typed)], typed) == tidy(typed)
}

test "what was typed comes first, and then the facts that have those words in any order" {
  expect suggestions(known, "flat  bell ") == ["flat bell", "the bell is flat"]
}

test "an empty field offers every fact, and a blank offers none" {
  expect suggestions(known, "") == known
  expect suggestions(known, each("  ", " . ")) == []
}

test "a merge keeps a scene's facts in their order, and reaches a lifted scene too" {
  var outline = sketched("a|B")
  outline.acts[0].sequences[0].scenes[0].reveals = ["old", "other", "new"]
  outline.acts[1].sequences[0].scenes[0].relies_on = ["other", "old", "last"]
  reword(edit outline, "old", "new")
  expect outline.scenes()[0].reveals == ["new", "other"]
  expect outline.scenes()[1].relies_on == ["other", "new", "last"]
}
