const rift = "the brothers no longer speak"

fn telling(is_lifted: Bool = false) -> Scene { Scene { id: 1, reveals: [rift], is_lifted } }
fn relying(is_lifted: Bool = false) -> Scene { Scene { id: 2, relies_on: [rift], is_lifted } }

test "a fact that was told earlier needs no note" {
  expect notes([telling(), relying()], 1) == []
  expect notes([telling(is_lifted: true), telling(), relying()], 2) == []
}

test "a note names each later or lifted scene that would supply the fact" {
  scenes = [telling(is_lifted: true), relying(), relying(), telling()]
  expect notes(scenes, 1) == [Note { fact: rift, suppliers: [0, 3] }]
}

test "a fact that nothing reveals still gets a note" {
  expect notes([relying()], 0) == [Note { fact: rift, suppliers: [] }]
}

test "a scene can't supply itself" {
  expect notes([Scene { ..relying(), reveals: [rift] }], 0) == [Note { fact: rift, suppliers: [] }]
}

test "a lifted scene has no notes" { expect notes([relying(is_lifted: true), telling()], 0) == [] }

test "a fact that's listed twice gets one note, which names its supplier once" {
  scenes = [Scene { id: 1, relies_on: [rift, rift] }, Scene { id: 2, reveals: [rift, rift] }]
  expect margins(scenes) == [[Note { fact: rift, suppliers: [1] }], []]
}
