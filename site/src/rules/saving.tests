import ./outlines { sketched }
import ./scene { once_each }

test "a film reads back as it was written" {
  var outline = sketched("aB,|c")
  outline.acts[0].sequences[0].scenes[1].reveals = ["“quoted”, and \"quoted\""]
  expect parse(write(outline)) == outline
}

test "text that isn't a sound film is refused" {
  var twice = sketched("a")
  twice.acts[0].sequences[0].scenes[0].relies_on = ["x", "x"]
  expect parse(write(twice)) is none
  expect parse(write(sketched("a|a"))) is none
  expect parse(write(sketched("a")).replace(":60", ":-60")) is none
  expect parse(each("", `{}`, `{"title": "Shopping"}`)) is none
}

test "any film that repeats no id or fact reads back whole" (drawn: Film) {
  var outline = copy drawn, id = 0
  for edit act in outline.acts {
    act.id = replace(edit id, id + 1)
    for edit sequence in act.sequences {
      sequence.id = replace(edit id, id + 1)
      for edit shot in sequence.scenes {
        shot.id = replace(edit id, id + 1)
        shot.reveals = once_each(shot.reveals)
        shot.relies_on = once_each(shot.relies_on)
      }
    }
  }

  expect parse(write(outline)) == outline
  expect parse(json.pretty(write(outline))) == outline
}
