// Generated films, for the tests that compare the page with the plain viewer.
import ../rules/film { Act, Film, Sequence }
import ../rules/scene { Scene }
import ./viewer { Row }

// There are only three facts, so that scenes often share them.
pub type FactBits = Int where 0 <= it < 8
pub type Opening = nothing | sequence | act

pub data RoughScene {
  opens: Opening,
  length: u8,
  is_lifted: Bool,
  reveals: FactBits,
  relies_on: FactBits,
}

pub type RoughScenes = List<RoughScene> where it.size <= 10

fn facts_in(bits: FactBits) -> List<Text> {
  [1, 2, 4].filter(bit => (bits & bit) != 0).map(bit => "fact {bit}")
}

pub fn rows_of(scenes: [RoughScene]) -> List<Row> {
  var rows: List<Row> = [
    Row { depth: :act, title: "First act" },
    Row { depth: :sequence, title: "First sequence" },
  ]
  for number, scene in scenes {
    if scene.opens == :act { rows.push(Row { depth: :act, title: "Act {number}" }) }
    if scene.opens != :nothing {
      rows.push(Row { depth: :sequence, title: "Sequence {number}" })
    }

    rows.push(Row {
      depth: :scene,
      title: "Scene {number}",
      length: scene.length,
      is_lifted: scene.is_lifted,
      reveals: facts_in(scene.reveals),
      relies_on: facts_in(scene.relies_on),
    })
  }

  rows
}

pub fn assembled(rows: [Row]) -> Film {
  var acts = List<Act>()
  for id, row in rows {
    if row.depth == :act {
      acts.push(Act { id, title: row.title })
      continue
    }

    edit sequences = acts[acts.size - 1].sequences
    if row.depth == :sequence {
      sequences.push(Sequence { id, title: row.title })
      continue
    }

    sequences[sequences.size - 1].scenes.push(Scene {
      id,
      title: row.title,
      length: row.length,
      is_lifted: row.is_lifted,
      reveals: row.reveals,
      relies_on: row.relies_on,
    })
  }

  Film { title: "Rushes", slot: 600, acts }
}
