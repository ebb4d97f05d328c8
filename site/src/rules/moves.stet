// Rearranging the outline. A drag, a key and a button all end in `move`.
import ./film { Film, Level, Part, Place }
import ./meaning { all_but, fits, found_at, has_distinct_ids }
import ./scene { Scene }
import ./shifting

// How many times this very scene is in the film.
pub spec fn copies(film: Film, wanted: Scene) -> Int {
  film.acts.sum(act => act.sequences.sum(sequence => sequence.scenes.count_of(wanted)))
}

spec fn copies_in(part: Part, wanted: Scene) -> Int {
  match part {
    :act(act) => act.sequences.sum(sequence => sequence.scenes.count_of(wanted))
    :sequence(sequence) => sequence.scenes.count_of(wanted)
    :scene(only) => if only == wanted { 1 } else { 0 }
  }
}

proof fn copies_are_inside_or_out(film: Film, place: Place) {
  claim if found_at(film, place) is some(part) {
    every wanted: Scene {
      copies(film, wanted) == copies_in(part, wanted) + copies(all_but(film, place), wanted)
    }
  }
}

// `to` is where the part will be afterward. Returns false if there's no such move.
pub fn move(edit film: Film, from: Place, to: Place) -> ignorable Bool {
  claim result
    == (found_at(old film, from) is some(part) and fits(all_but(old film, from), part, to))
  claim if not result { identical(film, old film) }

  // The part arrives with everything inside it, and the rest of the outline is as it was.
  claim if result { found_at(film, to) == found_at(old film, from) }
  claim if result { all_but(film, to) == all_but(old film, from) }

  // No scene is ever lost, repeated or altered.
  claim every wanted: Scene { copies(film, wanted) == copies(old film, wanted) }

  claim if has_distinct_ids(old film) { has_distinct_ids(film) }

  if not film.has(from) or from.level() != to.level() { return false }
  var moved = film.without(from)
  if not moved.has_room_at(to) { return false }
  moved.insert(to, film.part_at(from))
  proof copies_are_inside_or_out(film, from)
  proof copies_are_inside_or_out(moved, to)
  proof shifting.moving_keeps_ids_distinct(film, moved, from, to)
  film = moved
  true
}

// Everywhere that a part could go, in reading order. Its own place is among them.
pub fn destinations(film: Film, from: Place) -> List<Place> {
  rest = film.without(from)
  var places = List<Place>()
  for a, act in rest.acts {
    places.push(:act(a))
    for q, sequence in act.sequences {
      places.push(:sequence(a, q))
      for s in 0..=sequence.scenes.size { places.push(:scene(a, q, s)) }
    }

    places.push(:sequence(a, act.sequences.size))
  }

  places.push(:act(rest.acts.size))
  places.filter(place => place.level() == from.level())
}

pub table Direction | offset: Int {
  earlier           | -1
  later             | 1
}

// The next place along, which may be across the edge of a sequence or an act.
pub fn step(film: Film, from: Place, direction: Direction) -> Place? {
  places = destinations(film, from)
  places.get((try places.find(from)) + direction.offset)
}
