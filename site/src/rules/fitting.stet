// Giving a sequence or an act its length, by trimming or stretching its scenes in proportion.
import ./film { Film, Place, Sequence }
import ./meaning { found_at, has_distinct_ids, has_same_outline, is_within, written_at }
import ./positions { count_in_sequences }
import ./scene { Scene, running_time, time_in_cut }
import ./timecode { Seconds }

// The scenes under the heading at this place, in order. A scene isn't a heading, and has none.
pub spec fn scenes_under(film: Film, heading: Place) -> [Scene] {
  match found_at(film, heading) {
    some(:act(act)) => act.sequences.flat_map(sequence => sequence.scenes)
    some(:sequence(sequence)) => sequence.scenes
    else => []
  }
}

// Scenes within `chosen` that are in the cut may have new lengths. Nothing else differs.
spec fn differs_only_in_lengths(before: Film, after: Film, chosen: Place) -> Bool {
  has_same_outline(before, after) and every place: Place {
    if is_within(place, chosen) and found_at(before, place) is some(:scene(was)) {
      found_at(after, place) is some(:scene(now)) and is_retimed(was, now)
    } else {
      written_at(after, place) == written_at(before, place)
    }
  }
}

spec fn is_retimed(was: Scene, now: Scene) -> Bool {
  now == if was.is_lifted { was } else { Scene { ..was, length: now.length } }
}

// What each scene counts for beside its heading.
spec fn times_in_cut(scenes: [Scene]) -> [Int] {
  scenes.map(scene => if scene.is_lifted { 0 } else { Int(scene.length) })
}

// The shares add up to `length`. Each is its exact share rounded down, or one more. Those that have
// one more lost more by the rounding than the others did, or as much and come earlier.
spec fn is_shared_fairly(length: Int, weights: [Int], shares: [Int]) -> Bool {
  whole = weights.sum()
  whole > 0
    and shares.size == weights.size
    and shares.sum() == length
    and every at, weight in weights {
      shares[at] == weight * length / whole
        or (shares[at] == weight * length / whole + 1 and every other, rival in weights {
          shares[other] > rival * length / whole
            or weight * length % whole > rival * length % whole
            or (weight * length % whole == rival * length % whole and at < other)
        })
    }
}

// Does nothing unless the id is that of a heading with some time to share.
pub fn set_length(edit film: Film, id: Int, length: Seconds) {
  claim match old film.place_of(id) {
    some(chosen) => differs_only_in_lengths(old film, film, chosen)
    none => film == old film
  }

  claim if old film.place_of(id) is some(chosen) {
    (was, now) = (scenes_under(old film, chosen), scenes_under(film, chosen))
    if time_in_cut(was) == 0 or time_in_cut(was) == length {
      film == old film
    } else {
      time_in_cut(now) == length and is_shared_fairly(length, times_in_cut(was), times_in_cut(now))
    }
  }

  claim if has_distinct_ids(old film) { has_distinct_ids(film) }

  match film.place_of(id) else return {
    :act(a) => {
      scenes = fitted(film.acts[a].scenes(), length)
      deal_out(edit film.acts[a].sequences, scenes)
    }
    :sequence(a, q) => {
      edit chosen = film.acts[a].sequences[q]
      chosen.scenes = fitted(chosen.scenes, length)
    }
    :scene(_, _, _) => {}
  }
}

// For lemmas, which can't call a function that edits its argument. The page calls `set_length`.
pub fn after_set_length(take film: Film, id: Int, length: Seconds) -> Film {
  set_length(edit film, id, length)
  film
}

// Each sequence takes as many of the scenes as it had.
fn deal_out(edit sequences: List<Sequence>, scenes: [Scene]) {
  proved require scenes.size == count_in_sequences(sequences)
  claim sequences.flat_map(sequence => sequence.scenes) == scenes
  claim sequences.size == old sequences.size and every q, was in old sequences {
    sequences[q] == Sequence { ..was, scenes: sequences[q].scenes }
      and sequences[q].scenes.size == was.scenes.size
      and every s, now in sequences[q].scenes {
        scenes.get(count_in_sequences((old sequences)[..q]) + s) == now
      }
  }

  var first = 0
  for q, edit sequence in sequences {
    invariant first == count_in_sequences((old sequences)[..q])
    invariant sequences[..q].flat_map(done => done.scenes) == scenes[..first]
    invariant every r in 0..q {
      every s, now in sequences[r].scenes {
        scenes.get(count_in_sequences((old sequences)[..r]) + s) == now
      }
    }

    end = first + sequence.scenes.size
    sequence.scenes = scenes[first..end].list()
    first = end
  }
}

// A lifted scene has no share and keeps its length, so that restoring it loses nothing.
fn fitted(scenes: [Scene], length: Seconds) -> List<Scene> {
  claim result.size == scenes.size and every at, was in scenes { is_retimed(was, result[at]) }
  claim if time_in_cut(scenes) == 0 or time_in_cut(scenes) == length {
    result == scenes
  } else {
    time_in_cut(result) == length
      and is_shared_fairly(length, times_in_cut(scenes), times_in_cut(result))
  }

  if running_time(scenes) == 0 { return scenes.list() }
  shares = shared_out(length, scenes.map(was => if was.is_lifted { 0 } else { Int(was.length) }))
  List.filled_by(scenes.size, at => {
    if scenes[at].is_lifted { scenes[at] } else { Scene { ..scenes[at], length: shares[at] } }
  })
}

// Each share is rounded down, and the seconds left over go to those that lost most by it.
fn shared_out(length: Seconds, weights: [Int]) -> List<Int> {
  require weights.sum() > 0 and weights.all(weight => weight >= 0)
  claim is_shared_fairly(length, weights, result)
  claim every at, weight in weights {
    if weight == 0 { result[at] == 0 }
  }

  claim if weights.sum() == length { result == weights }

  whole = weights.sum()
  var shares = weights.map(weight => weight * length / whole)
  var losses = weights.map(weight => weight * length % whole)
  left_over = length - shares.sum()
  proof losses_add_up(length, weights, whole)
  spec rounded = shares
  spec lost = losses
  for given in 0..left_over {
    invariant shares.sum() == rounded.sum() + given and losses.sum() == (left_over - given) * whole
    invariant every at in 0..weights.size {
      (shares[at] == rounded[at] and losses[at] == lost[at])
        or (shares[at] == rounded[at] + 1 and losses[at] == lost[at] - whole and lost[at] > 0)
    }

    invariant every at in 0..weights.size {
      every other in 0..weights.size {
        if shares[at] > rounded[at] and shares[other] == rounded[other] {
          lost[at] > lost[other] or (lost[at] == lost[other] and at < other)
        }
      }
    }

    // Of equals, this finds the first. Its loss then falls below zero, so it isn't found again.
    neediest = losses.find_max_by(loss => loss) else panic("there is a weight")
    shares[neediest] += 1
    losses[neediest] -= whole
  }

  shares
}

// What the rounding loses is just what's left over.
proof fn losses_add_up(length: Int, weights: [Int], whole: Int) {
  require whole > 0
  claim weights.map(weight => weight * length % whole).sum()
    == weights.sum() * length - weights.map(weight => weight * length / whole).sum() * whole

  if not weights.is_empty() { losses_add_up(length, weights[..weights.size - 1], whole) }
}
