// Answering a margin note.
import ./film { Film }
import ./lifting
import ./moves

// Puts the supplier in the cut, and moves it to just before the noted scene if it came later.
pub fn tell_first(edit film: Film, supplier_id: Int, noted_id: Int) {
  supplier = film.place_of(supplier_id) else return
  noted = film.place_of(noted_id) else return
  lifting.set_lifted(edit film, supplier_id, false)

  // Taking out a later scene doesn't shift the noted one, so its place is still right.
  if noted.is_before(supplier) { moves.move(edit film, supplier, noted) }
}
