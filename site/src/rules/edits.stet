// Writing in the outline.
import ./contents
import ./cut
import ./film { Act, Film, Level, Part, Place, Sequence }
import ./meaning {
  all_but, differs_only_in, found_at, has_distinct_ids, id_at, id_of, is_within, kept_id_at,
}
import ./scene { Fact, Scene }
import ./sharing
import ./shifting
import ./timecode { Seconds }

const new_scene_length = 60

spec fn retitled(part: Part, title: Text) -> Part {
  match part {
    :act(act) => :act(Act { ..act, title })
    :sequence(sequence) => :sequence(Sequence { ..sequence, title })
    :scene(only) => :scene(Scene { ..only, title })
  }
}

pub fn retitle(edit film: Film, id: Int, title: Text) {
  claim differs_only_in(old film, film, id)
  claim if has_distinct_ids(old film) {
    every place: Place {
      if found_at(old film, place) is some(was) and id_of(was) == id {
        found_at(film, place) == retitled(was, title)
      }
    }
  }

  match film.place_of(id) else return {
    :act(a) => film.acts[a].title = title
    :sequence(a, q) => film.acts[a].sequences[q].title = title
    :scene(a, q, s) => film.acts[a].sequences[q].scenes[s].title = title
  }
}

// What a scene's card has besides its title.
pub type Detail = length(Seconds) | reveals(List<Fact>) | relies_on(List<Fact>)

spec fn with_detail(was: Scene, detail: Detail) -> Scene {
  match detail {
    :length(length) => Scene { ..was, length }
    :reveals(reveals) => Scene { ..was, reveals }
    :relies_on(relies_on) => Scene { ..was, relies_on }
  }
}

pub fn set_detail(edit film: Film, id: Int, detail: Detail) {
  claim differs_only_in(old film, film, id)
  claim if has_distinct_ids(old film) {
    every place: Place {
      if found_at(old film, place) is some(:scene(was)) and was.id == id {
        found_at(film, place) == Part.scene(with_detail(was, detail))
      }
    }
  }

  some(:scene(a, q, s)) = film.place_of(id) else return
  edit chosen = film.acts[a].sequences[q].scenes[s]
  match detail {
    :length(length) => chosen.length = length
    :reveals(facts) => chosen.reveals = facts
    :relies_on(facts) => chosen.relies_on = facts
  }
}

// Where a new part goes: after a part of its own level, or at the end of one that can hold it.
pub fn place_for(film: Film, level: Level, near_id: Int) -> Place? {
  match (level, try film.place_of(near_id)) {
    (:act, :act(a)) => Place.act(a + 1)
    (:sequence, :act(a)) => Place.sequence(a, film.acts[a].sequences.size)
    (:sequence, :sequence(a, q)) => Place.sequence(a, q + 1)
    (:scene, :sequence(a, q)) => Place.scene(a, q, film.acts[a].sequences[q].scenes.size)
    (:scene, :scene(a, q, s)) => Place.scene(a, q, s + 1)
    else => none
  }
}

pub fn unused_id(film: Film) -> Int {
  claim every place: Place { id_at(film, place) != result }

  // A new part is never taken for a deleted one.
  claim every kept in film.cuts {
    every place: Place { kept_id_at(kept.acts, place) != result }
  }

  used = Set.of(contents.lines(film).map(line => line.id) + cut.ids_in(film.cuts))
  var id = 1
  while used.has(id) { id += 1 }
  id
}

pub fn add_blank(edit film: Film, place: Place, id: Int) {
  claim id_at(film, place) == id and all_but(film, place) == old film
  claim if has_distinct_ids(old film) and (every other: Place { id_at(old film, other) != id }) {
    has_distinct_ids(film)
  }

  blank: Part = match place.level() {
    :act => :act(Act { id })
    :sequence => :sequence(Sequence { id })
    :scene => :scene(Scene { id, length: new_scene_length })
  }

  film.insert(place, blank)

  // Every other part keeps its id, at a place that has only shifted.
  prove every other: Place {
    is_within(other, place)
      or id_at(film, other) == id_at(old film, shifting.closed_up(other, place))
  }
}

// Deletes nothing unless the part is still just as the editor saw it. Kept cuts go on having it.
pub fn delete(edit film: Film, seen: Part) {
  claim if every place: Place { found_at(old film, place) != seen } { film == old film }
  claim if has_distinct_ids(old film) {
    every place: Place {
      if found_at(old film, place) == seen {
        film == Film { ..all_but(old film, place), deleted: film.deleted }
      }
    }
  }

  claim if has_distinct_ids(old film) { has_distinct_ids(film) }

  place = film.place_of(seen.id()) else return
  proof shifting.cutting_keeps_ids_distinct(film, place)
  if film.part_at(place) != seen { return }
  words = sharing.all_words(film)
  film.remove(place)
  sharing.set_aside(edit film, words)
}
