// What a place in an outline means. The claims are written in these terms, which call none of the
// code that they judge, and which the page never runs.
import ./film { Act, Film, Part, Place, Sequence }

// The part at this place, with everything inside it.
pub spec fn found_at(film: Film, place: Place) -> Part? {
  match place {
    :act(a) => Part.act(try film.acts.get(a))
    :sequence(a, q) => Part.sequence(try film.acts.get(a)?.sequences.get(q))
    :scene(a, q, s) => Part.scene(try film.acts.get(a)?.sequences.get(q)?.scenes.get(s))
  }
}

// The film as it would be with the part at this place cut away.
pub spec fn all_but(film: Film, place: Place) -> Film {
  if found_at(film, place) is none { return film }
  match place {
    :act(a) => Film { ..film, acts: film.acts.without(a) }
    :sequence(a, q) => {
      act = Act { ..film.acts[a], sequences: film.acts[a].sequences.without(q) }
      Film { ..film, acts: film.acts.with_item_at(a, act) }
    }
    :scene(a, q, s) => {
      sequences = film.acts[a].sequences
      sequence = Sequence { ..sequences[q], scenes: sequences[q].scenes.without(s) }
      act = Act { ..film.acts[a], sequences: sequences.with_item_at(q, sequence) }
      Film { ..film, acts: film.acts.with_item_at(a, act) }
    }
  }
}

// A part fits at a place of its own level that's first in its list, or that follows another part.
pub spec fn fits(film: Film, part: Part, place: Place) -> Bool {
  match (part, place) {
    (:act(_), :act(a)) => a == 0 or found_at(film, :act(a - 1)) is not none
    (:sequence(_), :sequence(a, q)) =>
      found_at(film, if q == 0 { :act(a) } else { :sequence(a, q - 1) }) is not none
    (:scene(_), :scene(a, q, s)) =>
      found_at(film, if s == 0 { :sequence(a, q) } else { :scene(a, q, s - 1) }) is not none
    else => false
  }
}

pub spec fn id_of(part: Part) -> Int {
  match part {
    :act(act) => act.id
    :sequence(sequence) => sequence.id
    :scene(scene) => scene.id
  }
}

pub spec fn id_at(film: Film, place: Place) -> Int? { id_of(try found_at(film, place)) }

pub spec fn has_distinct_ids(film: Film) -> Bool {
  every one: Place {
    every other: Place {
      if id_at(film, one) is not none and id_at(film, one) == id_at(film, other) { one == other }
    }
  }
}

// What's written on the part itself, leaving out the parts inside it.
pub spec fn written_at(film: Film, place: Place) -> Part? {
  match try found_at(film, place) {
    :act(act) => Part.act(Act { ..act, sequences: [] })
    :sequence(sequence) => Part.sequence(Sequence { ..sequence, scenes: [] })
    scene => scene
  }
}

// Every part is where it was, and the film has the same title and slot.
pub spec fn has_same_outline(was: Film, now: Film) -> Bool {
  Film { ..now, acts: was.acts } == was
    and every place: Place { id_at(now, place) == id_at(was, place) }
}

// Nothing differs but what's written on the part that has this id.
pub spec fn differs_only_in(was: Film, now: Film, id: Int) -> Bool {
  has_same_outline(was, now) and every place: Place {
    id_at(was, place) == id or written_at(now, place) == written_at(was, place)
  }
}
