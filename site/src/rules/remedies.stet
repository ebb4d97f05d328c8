// Answering a margin note.
import ./contents { Line }
import ./film { Film }
import ./lifting
import ./moves

// Puts the supplier in the cut, and moves it to just before the noted scene if it came later.
pub fn tell_first(edit film: Film, supplier: Line, noted: Line) {
  lifting.set_lifted(edit film, supplier.place, false)

  // Taking out a later scene doesn't shift the noted one, so its place is still right.
  if supplier.first > noted.first { moves.move(edit film, supplier.place, noted.place) }
}
