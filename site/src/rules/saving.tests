import ./outlines { sketch_of, sketched }
import ./scene { once_each }

test "a film reads back as it was written" {
  var outline = sketched("aB,|c")
  outline.acts[0].sequences[0].scenes[1].reveals = ["“quoted”, and \"quoted\""]
  expect parse(write(outline)) == outline
}

test "text that isn't a sound film is refused" {
  var twice = sketched("a")
  twice.acts[0].sequences[0].scenes[0].relies_on = ["x", "x"]
  expect parse(write(twice)) is none
  expect parse(write(sketched("a|a"))) is none
  expect parse(write(sketched("a")).replace(":60", ":-60")) is none
  expect parse(each("", `{}`, `{"title": "Shopping"}`)) is none
}

test "any film that repeats no id or fact reads back whole" (drawn: Film) {
  var outline = copy drawn, id = 0
  for edit act in outline.acts {
    act.id = replace(edit id, id + 1)
    for edit sequence in act.sequences {
      sequence.id = replace(edit id, id + 1)
      for edit shot in sequence.scenes {
        shot.id = replace(edit id, id + 1)
        shot.reveals = once_each(shot.reveals)
        shot.relies_on = once_each(shot.relies_on)
      }
    }
  }

  opened = try parse(write(outline))
  expect parse(json.pretty(write(outline))) == opened
  if outline.scenes().all(shot => shot.lift_number <= 1 << 55) {
    expect opened == outline
  } else {
    expect without_lift_numbers(opened) == without_lift_numbers(outline)
    expect order_of_lifts(opened) == order_of_lifts(outline)
  }
}

fn without_lift_numbers(take outline: Film) -> Film {
  for edit act in outline.acts {
    for edit sequence in act.sequences {
      for edit shot in sequence.scenes { shot.lift_number = 0 }
    }
  }

  outline
}

// For each pair of scenes, whether the first went out before the second.
fn order_of_lifts(outline: Film) -> List<Bool> {
  shots = outline.scenes()
  shots.flat_map(one => shots.map(other => one.lift_number < other.lift_number))
}

test "whatever its lifts' numbers, a film opens, takes more lifts and restores them all in order" {
  number = each(2, (1 << 55) - 1, 1 << 55, (1 << 55) + 1, (1 << 56) - 1, 1 << 56)
  is_reloaded = each(false, true)
  var written = sketched("ABCDef")
  for at, earlier in [0, 1, 0, number] {
    written.acts[0].sequences[0].scenes[at].lift_number = number - earlier
  }

  var outline = try parse(write(written))
  for id in [6, 5] {
    lifting.lift(edit outline, id)
    if is_reloaded { outline = try parse(write(outline)) }
  }

  for expected in ["ABCDeF", "ABCDef", "aBcDef", "abcDef", "abcdef"] {
    lifting.restore(edit outline, 100)
    expect sketch_of(outline) == expected
  }
}
