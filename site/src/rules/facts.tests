const known: List<Fact> = ["Col’s back is bad", "Col’s back", "the bell is flat"]

test "a fact that's spelled a little differently isn't a new one" {
  expect suggestions(known, "  col's   BACK. ") == ["Col’s back", "Col’s back is bad"]
}

test "a few words in any order find a fact, or make a new one" {
  expect suggestions(known, "flat  bell ") == ["the bell is flat", "flat bell"]
}

test "a blank is never offered" { expect suggestions(known, each("", "  ", " . ")) == known }
