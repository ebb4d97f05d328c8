// Answering a margin note.
import ./audience
import ./film { Film, Part, Place }
import ./lifting
import ./meaning { all_but, found_at, has_distinct_ids, id_at, is_above, is_told_above, written_at }
import ./moves
import ./scene { Fact, Scene }
import ./shifting

// The scene with this id is in the cut, and relies on a fact that hasn't been told above it.
pub spec fn has_note(film: Film, id: Int, fact: Fact) -> Bool {
  any place: Place {
    found_at(film, place) is some(:scene(found))
      and found.id == id
      and not found.is_lifted
      and found.relies_on.has(fact)
      and not is_told_above(film, place, fact)
  }
}

// Puts the supplier in the cut, and moves it to just before the noted scene if it came later.
pub fn tell_first(edit film: Film, supplier_id: Int, noted_id: Int) {
  claim if has_distinct_ids(old film) { has_distinct_ids(film) }

  supplier = film.place_of(supplier_id) else return
  noted = film.place_of(noted_id) else return
  lifting.restore(edit film, supplier_id)

  // Taking out a later scene doesn't shift the noted one, so its place is still right.
  if noted.is_before(supplier) { moves.move(edit film, supplier, noted) }
}

// The facts that the supplier would then have notes for. Both scenes are given by their positions.
pub fn would_lack(scenes: [Scene], supplier: Size, noted: Size) -> List<Fact> {
  require supplier < scenes.size
  claim result == scenes[supplier].relies_on.filter(fact => result.has(fact))

  scenes[supplier].relies_on.filter(fact => not audience.knows(scenes, min(supplier, noted), fact))
}

// For lemmas, which can't call a function that edits its argument. The page calls `tell_first`.
pub fn after_tell_first(take film: Film, supplier: Scene, noted: Scene) -> Film {
  tell_first(edit film, supplier.id, noted.id)
  film
}

pub proof fn an_answer_works(film: Film, supplier: Scene, from: Place, noted: Scene, at: Place) {
  require has_distinct_ids(film) and from != at
  require found_at(film, from) == Part.scene(supplier) and found_at(film, at) == Part.scene(noted)

  spec after = after_tell_first(film, supplier, noted)
  spec to = if is_above(from, at) { from } else { at }

  // The supplier is in the cut, and nothing else has moved or changed.
  claim found_at(after, to) == Part.scene(Scene { ..supplier, is_lifted: false, lift_number: 0 })
  claim all_but(after, to) == all_but(film, from)

  // The note goes, and no scene but the supplier gains one.
  claim every fact in supplier.reveals { not has_note(after, noted.id, fact) }
  claim every id: Int {
    every fact: Fact {
      if id != supplier.id and has_note(after, id, fact) { has_note(film, id, fact) }
    }
  }

  spec restored = lifting.after_restore(film, supplier.id)
  prove id_at(film, from) == supplier.id and id_at(film, at) == noted.id
  prove film.place_of(supplier.id) == from and film.place_of(noted.id) == at
  prove found_at(restored, from)
    == Part.scene(Scene { ..supplier, is_lifted: false, lift_number: 0 })
  prove all_but(restored, from) == all_but(film, from)
  prove shifting.is_move(restored, after, from, to)

  // Every other scene still has above it all the scenes in the cut that it had.
  prove every place: Place {
    if found_at(after, place) is some(:scene(found)) and place != to {
      source = shifting.origin(restored, from, to, place)
      found_at(film, source) == Part.scene(found)
        and (source != at or is_above(to, place))
        and every fact: Fact {
          if is_told_above(film, source, fact) { is_told_above(after, place, fact) }
        }
    }
  } by {
    spec source = shifting.origin(restored, from, to, place)
    shifting.came_from_its_origin(restored, after, from, to, place)
    prove found_at(film, source) == found_at(after, place)
    prove source != at or is_above(to, place)
    prove every earlier: Place {
      if is_above(earlier, source)
          and found_at(film, earlier) is some(:scene(teller))
          and not teller.is_lifted {
        moved = shifting.origin(after, to, from, earlier)
        found_at(after, moved) == Part.scene(teller) and is_above(moved, place)
      }
    } by {
      prove found_at(restored, earlier) == found_at(film, earlier)
      shifting.came_from_its_origin(after, restored, to, from, earlier)
    }
  }
}

// The supplier lands where the higher of the two scenes was, and is told just what that one was.
pub proof fn what_the_supplier_lacks(
  film: Film,
  supplier: Scene,
  from: Place,
  noted: Scene,
  at: Place,
  fact: Fact,
) {
  require has_distinct_ids(film) and from != at
  require found_at(film, from) == Part.scene(supplier) and found_at(film, at) == Part.scene(noted)

  spec after = after_tell_first(film, supplier, noted)
  spec to = if is_above(from, at) { from } else { at }
  claim has_note(after, supplier.id, fact)
    == (supplier.relies_on.has(fact) and not is_told_above(film, to, fact))

  an_answer_works(film, supplier, from, noted, at)
  prove has_distinct_ids(after) and id_at(after, to) == supplier.id
  prove every place: Place {
    if is_above(place, to) { written_at(after, place) == written_at(film, place) }
  } by {
    shifting.the_rest_close_up(after, to, place)
    shifting.the_rest_close_up(film, from, place)
  }

  prove is_told_above(after, to, fact) == is_told_above(film, to, fact)
}
