// Which of its destinations a dragged part is nearest to.
import ./film { Level }

// A line that isn't being dragged, and how tall it's drawn.
pub data Row { level: Level, height: F64 }

// Returns an index into `moves.destinations`. `top` is how far down the list the part is held.
pub fn nearest_gap(level: Level, rows: [Row], top: F64) -> Size? {
  gaps(level, rows).find_min_by(offset => (offset - top).abs())
}

// How far down the list each place is that can take a part of this level.
fn gaps(level: Level, rows: [Row]) -> List<F64> {
  var offsets = List<F64>(), offset = 0.0
  for index in 0..=rows.size {
    if fits_between(level, rows.get(index - 1)?.level, rows.get(index)?.level) {
      offsets.push(offset)
    }

    if index < rows.size { offset += rows[index].height }
  }

  offsets
}

fn fits_between(level: Level, above: Level?, below: Level?) -> Bool {
  match level {
    :act => below is none | some(:act)
    :sequence => above is not none and below is not some(:scene)
    :scene => above is some(:sequence | :scene)
  }
}
