// Taking scenes out of the cut, and putting them back.
import ./film { Film, Part, Place, Sequence }
import ./meaning { all_but, found_at, has_same_outline, id_at, is_within, written_at }
import ./scene { Scene }

// Each scene within `chosen` has this mark and all that was noted on it, and no other part differs.
pub spec fn is_marked(was: Film, now: Film, chosen: Place, is_lifted: Bool) -> Bool {
  every place: Place {
    if found_at(was, place) is some(:scene(found)) and is_within(place, chosen) {
      found_at(now, place) == Part.scene(Scene { ..found, is_lifted })
    } else {
      written_at(now, place) == written_at(was, place)
    }
  }
}

// Lifts or restores a scene, or every scene in a sequence or an act.
pub fn set_lifted(edit film: Film, id: Int, is_lifted: Bool) {
  claim has_same_outline(old film, film)
  claim match old film.place_of(id) {
    some(chosen) => is_marked(old film, film, chosen, is_lifted)
    none => film == old film
  }

  claim if old film.place_of(id) is some(chosen) {
    all_but(film, chosen) == all_but(old film, chosen)
  }

  match film.place_of(id) else return {
    :act(a) => mark_each(edit film.acts[a].sequences, is_lifted)
    :sequence(a, q) => mark(edit film.acts[a].sequences[q].scenes, is_lifted)
    :scene(a, q, s) => film.acts[a].sequences[q].scenes[s].is_lifted = is_lifted
  }
}

spec fn marked(scenes: [Scene], is_lifted: Bool) -> [Scene] {
  scenes.map(was => Scene { ..was, is_lifted })
}

fn mark_each(edit sequences: List<Sequence>, is_lifted: Bool) {
  claim sequences
    == (old sequences).map(was => Sequence { ..was, scenes: marked(was.scenes, is_lifted) })

  for edit sequence in sequences { mark(edit sequence.scenes, is_lifted) }
}

fn mark(edit scenes: List<Scene>, is_lifted: Bool) {
  claim scenes == marked(old scenes, is_lifted)

  for edit scene in scenes { scene.is_lifted = is_lifted }
}

pub fn with_lifted(take film: Film, id: Int, is_lifted: Bool) -> Film {
  set_lifted(edit film, id, is_lifted)
  film
}

// This is for any part that can be lifted, which is one that has a scene in the cut.
pub proof fn restoring_loses_nothing(film: Film, id: Int) {
  require film.place_of(id) is some(chosen) and any place: Place {
    is_within(place, chosen)
      and found_at(film, place) is some(:scene(found))
      and not found.is_lifted
  }

  spec restored = with_lifted(with_lifted(film, id, true), id, false)
  claim restored == film

  meaning.writing_settles_the_outline(restored, film)
}
