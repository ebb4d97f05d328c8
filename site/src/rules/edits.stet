// Writing in the outline.
import ./contents
import ./film { Act, Film, Level, Part, Place, Sequence }
import ./scene { Fact, Scene }
import ./timecode { Seconds }

const new_scene_length = 60

pub fn retitle(edit film: Film, id: Int, title: Str) {
  match film.place_of(id) else return {
    :act(a) => film.acts[a].title = title
    :sequence(a, q) => film.acts[a].sequences[q].title = title
    :scene(a, q, s) => film.acts[a].sequences[q].scenes[s].title = title
  }
}

// What a scene's card has besides its title.
pub type Detail = length(Seconds) | reveals(List<Fact>) | relies_on(List<Fact>)

pub fn set_detail(edit film: Film, id: Int, detail: Detail) {
  some(:scene(a, q, s)) = film.place_of(id) else return
  edit chosen = film.acts[a].sequences[q].scenes[s]
  match detail {
    :length(length) => chosen.length = length
    :reveals(facts) => chosen.reveals = facts
    :relies_on(facts) => chosen.relies_on = facts
  }
}

// Where a new part goes: after a part of its own level, or at the end of one that can hold it.
pub fn place_for(film: Film, level: Level, near_id: Int) -> Place? {
  match (level, try film.place_of(near_id)) {
    (:act, :act(a)) => Place.act(a + 1)
    (:sequence, :act(a)) => Place.sequence(a, film.acts[a].sequences.size)
    (:sequence, :sequence(a, q)) => Place.sequence(a, q + 1)
    (:scene, :sequence(a, q)) => Place.scene(a, q, film.acts[a].sequences[q].scenes.size)
    (:scene, :scene(a, q, s)) => Place.scene(a, q, s + 1)
    else => none
  }
}

pub fn unused_id(film: Film) -> Int {
  used = Set.of(contents.lines(film).map(line => line.id))
  var id = 1
  while used.has(id) { id += 1 }
  id
}

pub fn add_blank(edit film: Film, place: Place, id: Int) {
  blank: Part = match place.level() {
    :act => :act(Act { id })
    :sequence => :sequence(Sequence { id })
    :scene => :scene(Scene { id, length: new_scene_length })
  }

  film.insert(place, blank)
}

// Deletes nothing unless the part is still just as the editor saw it.
pub fn delete(edit film: Film, seen: Part) {
  place = film.place_of(seen.id()) else return
  if film.part_at(place) == seen { film.remove(place) }
}
