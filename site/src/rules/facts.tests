const known: List<Fact> = ["Col’s back is bad", "Col’s back", "the bell is flat"]

test "a fact that's spelled a little differently isn't a new one" {
  expect suggestions(known, "  col's   BACK. ") == ["Col’s back", "Col’s back is bad"]
}

test "what was typed comes first, and then the facts that have those words in any order" {
  expect suggestions(known, "flat  bell ") == ["flat bell", "the bell is flat"]
}

test "a blank is never offered" { expect suggestions(known, each("", "  ", " . ")) == known }
