// Rearranging the outline. A drag, a key and a button all end in `move`.
import ./film { Film, Level, Place }
import ./scene { Scene }

// How many times this very scene is in the film.
pub spec fn copies(film: Film, wanted: Scene) -> Int {
  film.acts.sum(act => act.sequences.sum(sequence => sequence.scenes.count_of(wanted)))
}

// `to` is where the part will be afterward. Returns false if there's no such move.
pub fn move(edit film: Film, from: Place, to: Place) -> ignorable Bool {
  claim result
    == (old film.has(from)
      and from.level() == to.level()
      and old film.without(from).has_room_at(to))
  claim if not result { identical(film, old film) }

  // The part arrives with everything inside it, and the rest of the outline is as it was.
  claim if result { film.part_at(to) == old film.part_at(from) }
  claim if result { film.without(to) == old film.without(from) }

  // No scene is ever lost, repeated or altered.
  claim every wanted: Scene { copies(film, wanted) == copies(old film, wanted) }

  if not film.has(from) or from.level() != to.level() { return false }
  var moved = film.without(from)
  if not moved.has_room_at(to) { return false }
  moved.insert(to, film.part_at(from))
  film = moved
  true
}

// Everywhere that a part could go, in reading order. Its own place is among them.
pub fn destinations(film: Film, from: Place) -> List<Place> {
  rest = film.without(from)
  var places = List<Place>()
  for a, act in rest.acts {
    places.push(:act(a))
    for q, sequence in act.sequences {
      places.push(:sequence(a, q))
      for s in 0..=sequence.scenes.size { places.push(:scene(a, q, s)) }
    }

    places.push(:sequence(a, act.sequences.size))
  }

  places.push(:act(rest.acts.size))
  places.filter(place => place.level() == from.level())
}

pub table Direction | offset: Int {
  earlier           | -1
  later             | 1
}

// The next place along, which may be across the edge of a sequence or an act.
pub fn step(film: Film, from: Place, direction: Direction) -> Place? {
  places = destinations(film, from)
  places.get((try places.find(from)) + direction.offset)
}
