// Where each scene falls once the outline is laid flat. As in meaning.stet, this is only for
// claims.
import ./film { Act, Film, Part, Place, Sequence }
import ./meaning { found_at, has_same_outline, id_at, is_above, is_within }
import ./scene { Scene }

pub spec fn count_in_sequences(sequences: [Sequence]) -> Int {
  claim result >= 0

  sequences.sum(sequence => sequence.scenes.size)
}

pub spec fn count_in_acts(acts: [Act]) -> Int { acts.sum(act => count_in_sequences(act.sequences)) }

pub spec fn count_in(part: Part) -> Int {
  match part {
    :act(act) => count_in_sequences(act.sequences)
    :sequence(sequence) => sequence.scenes.size
    :scene(_) => 1
  }
}

// How many scenes come before this place.
pub spec fn position(film: Film, place: Place) -> Int {
  require found_at(film, place) is not none

  match place {
    :act(a) => count_in_acts(film.acts[..a])
    :sequence(a, q) =>
      count_in_acts(film.acts[..a]) + count_in_sequences(film.acts[a].sequences[..q])
    :scene(a, q, s) =>
      count_in_acts(film.acts[..a]) + count_in_sequences(film.acts[a].sequences[..q]) + s
  }
}

// `flat` has each of the film's scenes at its position, and nothing more.
pub spec fn lays_flat(film: Film, flat: [Scene]) -> Bool {
  flat.size == count_in_acts(film.acts) and every place: Place {
    if found_at(film, place) is some(:scene(found)) { flat.get(position(film, place)) == found }
  }
}

// The positions before a part's are those of the scenes above it, and its own scenes' come next.
pub proof fn follow_the_outline(film: Film, scene: Place, outer: Place) {
  require found_at(film, scene) is some(:scene(_))
  claim if found_at(film, outer) is some(part) {
    is_above(scene, outer) == (position(film, scene) < position(film, outer))
      and is_within(scene, outer)
        == (0 <= position(film, scene) - position(film, outer) < count_in(part))
  }

  if scene is :scene(a, _, _) { sequences_follow_on(film.acts[a].sequences) }
}

proof fn sequences_follow_on(sequences: [Sequence]) {
  claim every later in 0..=sequences.size {
    every q in 0..later {
      count_in_sequences(sequences[..q]) + sequences[q].scenes.size
        <= count_in_sequences(sequences[..later])
    }
  }

  claim every q, sequence in sequences {
    count_in_sequences(sequences[..q]) + sequence.scenes.size <= count_in_sequences(sequences)
  }
}

pub proof fn go_by_outline_alone(was: Film, now: Film) {
  require has_same_outline(was, now)
  claim count_in_acts(now.acts) == count_in_acts(was.acts)
  claim every place: Place {
    if found_at(was, place) is not none {
      found_at(now, place) is not none and position(now, place) == position(was, place)
    }
  }

  prove id_at(was, :act(was.acts.size)) is none and id_at(now, :act(now.acts.size)) is none
  prove every a, act in was.acts { are_same_sizes(act.sequences, now.acts[a].sequences) } by {
    spec twins = now.acts[a].sequences
    prove id_at(was, :sequence(a, act.sequences.size)) is none
      and id_at(now, :sequence(a, twins.size)) is none
    prove every q, sequence in act.sequences { sequence.scenes.size == twins[q].scenes.size } by {
      prove id_at(was, :scene(a, q, sequence.scenes.size)) is none
      prove id_at(now, :scene(a, q, twins[q].scenes.size)) is none
    }
  }

  prove every a in 0..=was.acts.size {
    count_in_acts(now.acts[..a]) == count_in_acts(was.acts[..a])
  }
}

spec fn are_same_sizes(ones: [Sequence], others: [Sequence]) -> Bool {
  ones.size == others.size and every q, one in ones { one.scenes.size == others[q].scenes.size }
}
