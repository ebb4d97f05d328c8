import ./edits
import ./keeping
import ./outlines { sketch_of, sketched }
import ./scene { once_each }

test "a film reads back as it was written" {
  var outline = sketched("aB,|c")
  outline.acts[0].sequences[0].scenes[1].reveals = ["“quoted”, and \"quoted\""]
  expect parse(write(outline)) == outline
}

test "text that isn't a sound film is refused" {
  var twice = sketched("a")
  twice.acts[0].sequences[0].scenes[0].relies_on = ["x", "x"]
  expect parse(write(twice)) is none
  expect parse(write(sketched("a|a"))) is none
  expect parse(write(sketched("a")).replace(":60", ":-60")) is none
  expect parse(each("", `{}`, `{"title": "Shopping"}`)) is none
}

// Scene b is only in the two kept cuts.
fn with_cuts() -> Film {
  var outline = sketched("aB,|c")
  edits.set_detail(edit outline, 2, :reveals(["x"]))
  for name in ["One", "Two"] { keeping.keep(edit outline, name) }
  edits.delete(edit outline, outline.part_at(:scene(0, 0, 1)))
  outline
}

test "kept cuts read back, with their deleted parts" {
  expect parse(write(with_cuts())) == with_cuts()
}

test "a film with a kept cut that can't be read is refused whole" {
  var outline = with_cuts()
  edit last = outline.cuts[1]
  match each(0..10) {
    0 => last.name = " "
    1 => last.name = " ONE"
    2 => last.id = 1
    3 => last.acts[1].sequences[0].scenes[0].id = 1  // It's in the cut twice.
    4 => last.acts[1].sequences[0].scenes[0].id = 9  // There's no such scene.
    5 => (last.acts[0].id, last.acts[0].sequences[0].id) = (101, 100)
    6 => outline.deleted = []
    7 => outline.deleted = outline.deleted.repeat(2)
    8 => outline.deleted[0].reveals = ["x", "x"]
    else => outline.deleted[0].relies_on = ["x", "x"]
  }

  expect parse(write(outline)) is none
}

test "so is one whose cut has a field that's missing or out of range" {
  (sound, damaged) = each(
    (`"name":"Two",`, ""),
    (`"name":"Two","acts"`, `"name":"Two","arts"`),
    (`{"id":3,"length":180,`, `{"id":3,`),
    (`{"id":3,"length":180,`, `{"id":3,"length":-1,`),
  )
  expect parse(write(with_cuts()).replace(sound, damaged)) is none
}

test "a file whose cuts were taken out by hand opens without their deleted parts" {
  expect parse(write(Film { ..with_cuts(), cuts: [] }))?.deleted == []
}

test "any film that repeats no id or fact reads back whole" (drawn: Film) {
  // Drawn cuts would name parts that the film doesn't have, so one is kept below.
  var outline = Film { ..drawn, cuts: [], deleted: [] }, id = 0
  for edit act in outline.acts {
    act.id = replace(edit id, id + 1)
    for edit sequence in act.sequences {
      sequence.id = replace(edit id, id + 1)
      for edit scene in sequence.scenes {
        scene.id = replace(edit id, id + 1)
        scene.reveals = once_each(scene.reveals)
        scene.relies_on = once_each(scene.relies_on)
      }
    }
  }

  keeping.keep(edit outline, "Kept")
  opened = try parse(write(outline))
  expect parse(json.pretty(write(outline))) == opened
  if outline.scenes().all(scene => scene.lift_number <= 1 << 55) {
    expect opened == outline
  } else {
    expect without_lift_numbers(opened) == without_lift_numbers(outline)
    expect order_of_lifts(opened) == order_of_lifts(outline)
  }
}

fn without_lift_numbers(take outline: Film) -> Film {
  for edit act in outline.acts {
    for edit sequence in act.sequences {
      for edit scene in sequence.scenes { scene.lift_number = 0 }
    }
  }

  outline
}

// For each pair of scenes, whether the first went out before the second.
fn order_of_lifts(outline: Film) -> List<Bool> {
  scenes = outline.scenes()
  scenes.flat_map(one => scenes.map(other => one.lift_number < other.lift_number))
}

test "whatever its lifts' numbers, a film opens, takes more lifts and restores them all in order" {
  number = each(2, (1 << 55) - 1, 1 << 55, (1 << 55) + 1, (1 << 56) - 1, 1 << 56)
  is_reloaded = each(false, true)
  var written = sketched("ABCDef")
  for at, earlier in [0, 1, 0, number] {
    written.acts[0].sequences[0].scenes[at].lift_number = number - earlier
  }

  var outline = try parse(write(written))
  for id in [6, 5] {
    lifting.lift(edit outline, id)
    if is_reloaded { outline = try parse(write(outline)) }
  }

  for expected in ["ABCDeF", "ABCDef", "aBcDef", "abcDef", "abcdef"] {
    lifting.restore(edit outline, 100)
    expect sketch_of(outline) == expected
  }
}
