// The film that's being edited.
import ./rules/film { Place }
import ./rules/lifting
import ./rules/moves
import ./sample

pub var current = sample.harrow_and_sons()

pub fn set_lifted(places: [Place], is_lifted: Bool) {
  for place in places { lifting.set_lifted(edit @current, place, is_lifted) }
}

pub fn move(from: Place, to: Place) { moves.move(edit @current, from, to) }
