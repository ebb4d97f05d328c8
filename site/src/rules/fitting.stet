// Giving a sequence or an act its length, by trimming or stretching its scenes in proportion.
import ./film { Film, Sequence }
import ./scene { Scene, running_time }
import ./timecode { Seconds }

// Does nothing unless the id is that of a heading with some time to share.
pub fn set_length(edit film: Film, id: Int, length: Seconds) {
  match film.place_of(id) else return {
    :act(a) => {
      scenes = fitted(film.acts[a].scenes(), length)
      put_back(edit film.acts[a].sequences, scenes)
    }
    :sequence(a, q) => {
      edit chosen = film.acts[a].sequences[q]
      chosen.scenes = fitted(chosen.scenes, length)
    }
    :scene(_, _, _) => {}
  }
}

// Each sequence takes as many of the scenes as it had.
fn put_back(edit sequences: List<Sequence>, scenes: [Scene]) {
  var first = 0
  for edit sequence in sequences {
    end = first + sequence.scenes.size
    sequence.scenes = scenes[first..end].list()
    first = end
  }
}

// A lifted scene has no share and keeps its length, so that restoring it loses nothing.
fn fitted(scenes: [Scene], length: Seconds) -> List<Scene> {
  if running_time(scenes) == 0 { return scenes.list() }
  shares = shared_out(length, scenes.map(was => if was.is_lifted { 0 } else { Int(was.length) }))
  List.filled_by(scenes.size, at => {
    if scenes[at].is_lifted { scenes[at] } else { Scene { ..scenes[at], length: shares[at] } }
  })
}

// Each share is rounded down, and the seconds left over go to those that lost most by it.
fn shared_out(length: Seconds, weights: [Int]) -> List<Int> {
  whole = weights.sum()
  var shares = weights.map(weight => weight * length / whole)
  var losses = weights.map(weight => weight * length % whole)
  for _ in 0..length - shares.sum() {
    // Of equals, this finds the first.
    neediest = losses.find_max_by(loss => loss) else panic("there is a weight")
    shares[neediest] += 1
    losses[neediest] -= whole
  }

  shares
}
