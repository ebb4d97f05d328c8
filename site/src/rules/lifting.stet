// Taking scenes out of the cut, and putting them back.
import ./film { Act, Film, Part, Place, Sequence }
import ./meaning { all_but, found_at, has_same_outline, is_within, written_at }
import ./scene { Scene }

// Scenes within `chosen` may have gone out or come back, with all that was noted on them. Nothing
// else differs.
spec fn differs_only_in_lifts(before: Film, after: Film, chosen: Place) -> Bool {
  has_same_outline(before, after)
    and all_but(after, chosen) == all_but(before, chosen)
    and every place: Place {
      if scene_in(before, chosen, place) is some(was) {
        scene_in(after, chosen, place) is some(now)
          and now == Scene { ..was, is_lifted: now.is_lifted, lift_number: now.lift_number }
          and (now.is_lifted != was.is_lifted or now == was)
      } else {
        written_at(after, place) == written_at(before, place)
      }
    }
}

// The scene at this place, if that's within `chosen`.
spec fn scene_in(film: Film, chosen: Place, place: Place) -> Scene? {
  if is_within(place, chosen) and found_at(film, place) is some(:scene(found)) {
    found
  } else {
    none
  }
}

// No scene within `chosen` was lifted after this one.
spec fn went_last(film: Film, chosen: Place, scene: Scene) -> Bool {
  every place: Place {
    if scene_in(film, chosen, place) is some(other) { other.lift_number <= scene.lift_number }
  }
}

// There are numbers for this many more lifts.
pub spec fn has_lifts_left(film: Film, count: Int) -> Bool {
  every place: Place {
    if found_at(film, place) is some(:scene(found)) { found.lift_number + count <= Size.largest() }
  }
}

// Every film opens with at least this many left, which is more than anyone could make.
pub const lifts_to_spare = 1 << 55

// Lifts a scene, or every scene in a sequence or an act.
pub fn lift(edit film: Film, id: Int) {
  claim match old film.place_of(id) {
    some(chosen) => differs_only_in_lifts(old film, film, chosen) and every place: Place {
      if scene_in(film, chosen, place) is some(now) { now.is_lifted }
    }
    none => film == old film
  }

  // The scenes that go share a number, and every other scene's is lower.
  claim every one: Place {
    every other: Place {
      if found_at(film, one) is some(:scene(gone))
          and found_at(film, other) is some(:scene(now))
          and found_at(old film, one) != Part.scene(gone) {
        if found_at(old film, other) == Part.scene(now) {
          now.lift_number < gone.lift_number
        } else {
          now.lift_number == gone.lift_number
        }
      }
    }
  }

  chosen = film.place_of(id) else return
  mark_part(edit film, chosen, :lift(highest_in(film) + 1))
}

// Restores a scene, or those in a sequence or an act that were the last to go.
pub fn restore(edit film: Film, id: Int) {
  claim match old film.place_of(id) {
    some(chosen) => differs_only_in_lifts(old film, film, chosen) and every place: Place {
      if scene_in(old film, chosen, place) is some(was)
          and scene_in(film, chosen, place) is some(now) {
        now.is_lifted == (was.is_lifted and not went_last(old film, chosen, was))
      }
    }
    none => film == old film
  }

  chosen = film.place_of(id) else return
  mark_part(edit film, chosen, :restore(last_lift(film, chosen)))
}

fn highest_number(scenes: [Scene]) -> Size { scenes.map(scene => scene.lift_number).max() else 0 }

pub fn highest_in(film: Film) -> Size {
  claim every place: Place {
    if found_at(film, place) is some(:scene(found)) { found.lift_number <= result }
  }

  claim result == 0 or any place: Place {
    found_at(film, place) is some(:scene(found)) and found.lift_number == result
  }

  List.filled_by(film.acts.size, a => last_lift(film, :act(a))).max() else 0
}

// A file that was edited by hand can have used up the numbers. Only their order matters, so they
// are then counted afresh.
pub fn make_room(edit film: Film) {
  claim has_lifts_left(film, lifts_to_spare) and has_same_outline(old film, film)
  claim if has_lifts_left(old film, lifts_to_spare) { film == old film }
  claim every place: Place {
    if found_at(old film, place) is some(:scene(was)) {
      found_at(film, place) is some(:scene(now))
        and now == Scene { ..was, lift_number: now.lift_number }
    } else {
      written_at(film, place) == written_at(old film, place)
    }
  }

  if highest_in(film) + lifts_to_spare <= Size.largest() { return }
  numbers = film.scenes().map(scene => scene.lift_number)
  film.change_each_scene(was => renumbered(was, numbers))
}

fn renumbered(was: Scene, numbers: [Size]) -> Scene {
  Scene { ..was, lift_number: numbers.count(number => number < was.lift_number) }
}

fn last_lift(film: Film, chosen: Place) -> Size {
  require film.has(chosen)
  claim every place: Place {
    if scene_in(film, chosen, place) is some(found) { found.lift_number <= result }
  }

  claim result == 0 or any place: Place { scene_in(film, chosen, place)?.lift_number == result }

  (a, q, s) = match chosen {
    :act(a) => {
      q = film.acts[a].sequences.find_max_by(it => highest_number(it.scenes)) else return 0
      (a, q, find_last_lifted(film.acts[a].sequences[q]) else return 0)
    }
    :sequence(a, q) => (a, q, find_last_lifted(film.acts[a].sequences[q]) else return 0)
    :scene(a, q, s) => (a, q, s)
  }

  prove scene_in(film, chosen, :scene(a, q, s)) == film.acts[a].sequences[q].scenes[s]
  film.acts[a].sequences[q].scenes[s].lift_number
}

fn find_last_lifted(sequence: Sequence) -> Size? {
  sequence.scenes.find_max_by(scene => scene.lift_number)
}

// Lifts the scenes that are in the cut under this number, or restores those that have it.
type Mark = lift(Size) | restore(Size)

fn marked(take was: Scene, mark: Mark) -> Scene {
  match mark {
    :lift(number) if not was.is_lifted => Scene { ..was, is_lifted: true, lift_number: number }
    :restore(number) if was.lift_number == number => Scene {
      ..was,
      is_lifted: false,
      lift_number: 0,
    }
    else => was
  }
}

fn mark_part(edit film: Film, chosen: Place, mark: Mark) {
  require film.has(chosen)

  match chosen {
    :act(a) => mark_sequences(edit film.acts[a].sequences, mark)
    :sequence(a, q) => mark_scenes(edit film.acts[a].sequences[q].scenes, mark)
    :scene(a, q, s) => {
      edit only = film.acts[a].sequences[q].scenes[s]
      only = marked(only, mark)
    }
  }
}

spec fn all_marked(scenes: [Scene], mark: Mark) -> [Scene] { scenes.map(was => marked(was, mark)) }

fn mark_sequences(edit sequences: List<Sequence>, mark: Mark) {
  claim sequences
    == (old sequences).map(was => Sequence { ..was, scenes: all_marked(was.scenes, mark) })

  for edit sequence in sequences { mark_scenes(edit sequence.scenes, mark) }
}

fn mark_scenes(edit scenes: List<Scene>, mark: Mark) {
  claim scenes == all_marked(old scenes, mark)

  for edit scene in scenes { scene = marked(scene, mark) }
}

// For lemmas, which can't call a function that edits its argument. The page calls `lift`.
//
// These two claims about `lift` are here because they rest on a number's being left. If `lift`
// required that, the page would have to prove it at each call, and it's only known as a film opens.
pub fn after_lift(take film: Film, id: Int) -> Film {
  proved require has_lifts_left(film, 1)
  claim never panics
  claim every count in 1..=lifts_to_spare {
    if has_lifts_left(film, count) { has_lifts_left(result, count - 1) }
  }

  lift(edit film, id)
  film
}

// For lemmas too, and for the card that says what restoring would bring back.
pub fn after_restore(take film: Film, id: Int) -> Film {
  restore(edit film, id)
  film
}

// This is for any part that can be lifted, which is one that has a scene in the cut.
pub proof fn restoring_loses_nothing(film: Film, id: Int) {
  require has_lifts_left(film, 1)
  require film.place_of(id) is some(chosen) and any place: Place {
    scene_in(film, chosen, place) is some(found) and not found.is_lifted
  }

  spec lifted = after_lift(film, id)
  spec restored = after_restore(lifted, id)
  claim restored == film

  prove lifted.place_of(id) == film.place_of(id)
  meaning.writing_settles_the_outline(restored, film)
}

// Restoring never does nothing, however the scenes came to be lifted. So a scene itself comes back.
pub proof fn restoring_brings_a_scene_back(film: Film, id: Int, chosen: Place, out: Place) {
  require film.place_of(id) == chosen
  require scene_in(film, chosen, out) is some(found) and found.is_lifted

  spec restored = after_restore(film, id)
  claim any place: Place {
    scene_in(film, chosen, place)?.is_lifted == true
      and scene_in(restored, chosen, place)?.is_lifted == false
  }
}
