// The film that's being edited, and the ways to change it. Each of them catches up with other tabs,
// keeps the history, and saves the film at once.
import ./dropped
import ./history { Way }
import ./other_tabs
import ./rules/film { Film, Place }
import ./rules/moves
import ./saves

pub live current = saves.current

// `in_title` names the title that's being typed, if that's the change. Returns false if nothing was
// changed.
pub fn change(make_change: fn(edit Film), in_title: Text? = none) -> ignorable Bool {
  if other_tabs.catch_up() == :was_behind {
    dropped.say_so()
    return false
  }

  var changed = copy @current
  make_change(edit changed)
  if changed == @current { return false }
  history.record(@current, in_title)
  save_as_own(changed)

  // Typing is always a fresh request, though dictation comes with no press.
  if in_title is none { dropped.hide_unless_from_this_press() } else { dropped.hide() }
  true
}

pub fn move(from: Place, to: Place) { change(it => _ = moves.move(edit it, from, to)) }

pub fn replace_film(next: Film) {
  if change(it => it = copy next) { history.start_edition() }
}

pub fn undo() { retrace(:undo) }
pub fn redo() { retrace(:redo) }

fn retrace(way: Way) {
  if other_tabs.catch_up() == :was_up_to_date and history.take_step(way, @current) is some(next) {
    save_as_own(next)
    dropped.hide_unless_from_this_press()
  } else if history.was_lost(way) {
    dropped.say_so()
  }
}

fn save_as_own(changed: Film) {
  saves.save(changed)
  other_tabs.note_own_change()
}
