// Taking a scene out of the cut, and putting it back.
import ./film { Film, Part, Place }
import ./meaning { all_but, found_at }
import ./scene { Scene }

// Does nothing unless there's a scene at this place.
fn set_lifted(edit film: Film, place: Place, is_lifted: Bool) {
  // The scene stays where it is with all that was noted on it, and nothing else changes.
  claim if found_at(old film, place) is some(:scene(was)) {
    found_at(film, place) == Part.scene(Scene { ..was, is_lifted })
      and all_but(film, place) == all_but(old film, place)
  } else {
    film == old film
  }

  if film.has(place) and place is :scene(a, q, s) {
    film.acts[a].sequences[q].scenes[s].is_lifted = is_lifted
  }
}

// Lifts or restores a scene, or every scene in a sequence or an act.
pub fn set_part_lifted(edit film: Film, id: Int, is_lifted: Bool) {
  match film.place_of(id) else return {
    :act(a) => for edit sequence in film.acts[a].sequences { mark(edit sequence.scenes, is_lifted) }
    :sequence(a, q) => mark(edit film.acts[a].sequences[q].scenes, is_lifted)
    place => set_lifted(edit film, place, is_lifted)
  }
}

fn mark(edit scenes: List<Scene>, is_lifted: Bool) {
  for edit scene in scenes { scene.is_lifted = is_lifted }
}

fn lifted_and_restored(take film: Film, place: Place) -> Film {
  set_lifted(edit film, place, true)
  set_lifted(edit film, place, false)
  film
}

pub proof fn restoring_loses_nothing(film: Film, place: Place) {
  require found_at(film, place) is some(:scene(found)) and not found.is_lifted
  claim lifted_and_restored(film, place) == film
}
