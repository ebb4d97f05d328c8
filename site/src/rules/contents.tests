import ./outlines { sketched }

test "each heading starts with its first scene, and lasts as long as what's left in it" {
  outline = sketched("aBc,D|e,")
  scenes = outline.scenes()
  headings = lines(outline).filter(line => line.level() != :scene)
  expect headings.map(line => "{line.level().name} {line.number}")
    == ["act 1", "sequence 1", "sequence 2", "act 2", "sequence 3", "sequence 4"]
  expect headings.map(line => line.start(scenes) / 60) == [0, 0, 4, 4, 4, 9]
  expect headings.map(line => line.length(scenes) / 60) == [4, 4, 0, 5, 5, 0]
  expect headings.map(line => line.is_lifted(scenes)) == [false, false, true, false, false, false]
}

test "each line stands for just the scenes at its place" (outline: Film) {
  scenes = outline.scenes()
  all = lines(outline)
  expect all.filter(line => line.level() == :scene).map(line => line.id) == scenes.map(it => it.id)
  for line in all {
    inside: List<Scene> = match outline.part_at(line.place) {
      :act(act) => act.scenes()
      :sequence(sequence) => sequence.scenes
      :scene(only) => [only]
    }

    expect scenes[line.first..line.end] == inside
  }
}
