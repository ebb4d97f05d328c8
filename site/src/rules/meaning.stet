// What a place in an outline means. The claims are written in these terms, which call none of the
// code that they judge, and which the page never runs.
import ./cut { KeptAct, KeptScene }
import ./film { Act, Film, Part, Place, Sequence }
import ./scene { Fact }

// The part at this place, with everything inside it.
pub spec fn found_at(film: Film, place: Place) -> Part? {
  match place {
    :act(a) => Part.act(try film.acts.get(a))
    :sequence(a, q) => Part.sequence(try film.acts.get(a)?.sequences.get(q))
    :scene(a, q, s) => Part.scene(try film.acts.get(a)?.sequences.get(q)?.scenes.get(s))
  }
}

// The film as it would be with the part at this place cut away.
pub spec fn all_but(film: Film, place: Place) -> Film {
  if found_at(film, place) is none { return film }
  match place {
    :act(a) => Film { ..film, acts: film.acts.without(a) }
    :sequence(a, q) => {
      act = Act { ..film.acts[a], sequences: film.acts[a].sequences.without(q) }
      Film { ..film, acts: film.acts.with_item_at(a, act) }
    }
    :scene(a, q, s) => {
      sequences = film.acts[a].sequences
      sequence = Sequence { ..sequences[q], scenes: sequences[q].scenes.without(s) }
      act = Act { ..film.acts[a], sequences: sequences.with_item_at(q, sequence) }
      Film { ..film, acts: film.acts.with_item_at(a, act) }
    }
  }
}

// A part fits at a place of its own level that's first in its list, or that follows another part.
pub spec fn fits(film: Film, part: Part, place: Place) -> Bool {
  match (part, place) {
    (:act(_), :act(a)) => a == 0 or found_at(film, :act(a - 1)) is not none
    (:sequence(_), :sequence(a, q)) =>
      found_at(film, if q == 0 { :act(a) } else { :sequence(a, q - 1) }) is not none
    (:scene(_), :scene(a, q, s)) =>
      found_at(film, if s == 0 { :sequence(a, q) } else { :scene(a, q, s - 1) }) is not none
    else => false
  }
}

// Whether a place is this outer one, or lies inside it.
pub spec fn is_within(place: Place, outer: Place) -> Bool {
  match (outer, place) {
    (:act(a), :sequence(b, _) | :scene(b, _, _)) => a == b
    (:sequence(a, q), :scene(b, r, _)) => a == b and q == r
    else => place == outer
  }
}

// Whether one place comes before the other as the contents are read.
pub spec fn is_above(one: Place, other: Place) -> Bool {
  match (one, other) {
    (:act(a), :sequence(b, _) | :scene(b, _, _)) => a <= b
    (:act(a) | :sequence(a, _) | :scene(a, _, _), :act(b)) => a < b
    (:sequence(a, q), :scene(b, r, _)) => a < b or (a == b and q <= r)
    (:sequence(a, q) | :scene(a, q, _), :sequence(b, r)) => a < b or (a == b and q < r)
    (:scene(a, q, s), :scene(b, r, t)) => a < b or (a == b and (q < r or (q == r and s < t)))
  }
}

pub spec fn is_told_above(film: Film, place: Place, fact: Fact) -> Bool {
  any earlier: Place {
    is_above(earlier, place)
      and found_at(film, earlier) is some(:scene(teller))
      and not teller.is_lifted
      and teller.reveals.has(fact)
  }
}

pub spec fn id_of(part: Part) -> Int {
  match part {
    :act(act) => act.id
    :sequence(sequence) => sequence.id
    :scene(scene) => scene.id
  }
}

pub spec fn id_at(film: Film, place: Place) -> Int? { id_of(try found_at(film, place)) }

pub spec fn has_distinct_ids(film: Film) -> Bool {
  every one: Place {
    every other: Place {
      if id_at(film, one) is not none and id_at(film, one) == id_at(film, other) { one == other }
    }
  }
}

// The same two, for a kept cut.
pub spec fn kept_id_at(acts: [KeptAct], place: Place) -> Int? {
  match place {
    :act(a) => acts.get(a)?.id
    :sequence(a, q) => acts.get(a)?.sequences.get(q)?.id
    :scene(a, q, s) => acts.get(a)?.sequences.get(q)?.scenes.get(s)?.id
  }
}

pub spec fn has_distinct_kept_ids(acts: [KeptAct]) -> Bool {
  every one: Place {
    every other: Place {
      if kept_id_at(acts, one) is not none and kept_id_at(acts, one) == kept_id_at(acts, other) {
        one == other
      }
    }
  }
}

pub spec fn kept_scene_at(acts: [KeptAct], place: Place) -> KeptScene? {
  :scene(a, q, s) = place else return none
  acts.get(a)?.sequences.get(q)?.scenes.get(s)
}

// The paper has each of a kept cut's parts at its place. Each kept scene has the length that it
// had, and is lifted if it was. Every other scene is lifted.
pub spec fn shows_cut(film: Film, kept: [KeptAct]) -> Bool {
  every place: Place {
    (kept_id_at(kept, place) is none or id_at(film, place) == kept_id_at(kept, place))
      and if found_at(film, place) is some(:scene(now)) {
        match kept_scene_at(kept, place) {
          some(was) => now.length == was.length and now.is_lifted == was.is_lifted
          none => now.is_lifted
        }
      }
  }
}

// What's written on the part itself, leaving out the parts inside it.
pub spec fn written_at(film: Film, place: Place) -> Part? {
  match try found_at(film, place) {
    :act(act) => Part.act(Act { ..act, sequences: [] })
    :sequence(sequence) => Part.sequence(Sequence { ..sequence, scenes: [] })
    scene => scene
  }
}

// So a claim about what's written at every place leaves nothing in the outline out.
pub proof fn writing_settles_the_outline(one: Film, other: Film) {
  require every place: Place { written_at(one, place) == written_at(other, place) }
  claim one.acts == other.acts

  // Two lists are the same length if neither has anything just past the end of the other.
  prove written_at(one, :act(one.acts.size)) is none
  prove written_at(other, :act(other.acts.size)) is none
  prove every a, act in one.acts { act == other.acts[a] } by {
    prove written_at(one, :act(a)) == written_at(other, :act(a))
    prove written_at(one, :sequence(a, act.sequences.size)) is none
    prove written_at(other, :sequence(a, other.acts[a].sequences.size)) is none
    prove every q, sequence in act.sequences { sequence == other.acts[a].sequences[q] } by {
      spec twin = other.acts[a].sequences[q]
      prove written_at(one, :sequence(a, q)) == written_at(other, :sequence(a, q))
      prove written_at(one, :scene(a, q, sequence.scenes.size)) is none
      prove written_at(other, :scene(a, q, twin.scenes.size)) is none
      prove every s, scene in sequence.scenes { scene == twin.scenes[s] } by {
        prove written_at(one, :scene(a, q, s)) == written_at(other, :scene(a, q, s))
      }
    }
  }
}

// Every part is where it was, and the film has the same title and slot.
pub spec fn has_same_outline(was: Film, now: Film) -> Bool {
  Film { ..now, acts: was.acts } == was
    and every place: Place { id_at(now, place) == id_at(was, place) }
}

// Nothing differs but what's written on the part that has this id.
pub spec fn differs_only_in(was: Film, now: Film, id: Int) -> Bool {
  has_same_outline(was, now) and every place: Place {
    id_at(was, place) == id or written_at(now, place) == written_at(was, place)
  }
}
