// Undo and Redo in a card's field. The browser's own is kept out, since it runs on through every
// field on the page, and puts back text that would then be taken as if it were new.
import extra/undo { History }
import widgets/shortcuts
import ../commands { Action }
import ../history
import ../project

// A run of typing lasts until its field is left or its entry is taken. During one, the keys take
// back just that run. Otherwise they do what the buttons do. `text` is what's in the field.
pub helper typing<T: Copy + Equal + Owned>(text: T, on.set_text: T) {
  var run = History<T>.new()
  live is_under_way = @run.can_undo() or @run.can_redo()

  // Call this as something is typed, before `text` changes.
  pub fn go_on() {
    if not @run.can_undo() { @run.record(text) }
  }

  pub fn finish() { @run.clear() }

  task finish_with_the_film {
    restart on history.edition

    finish()
  }

  pub fn press(key: KeyEvent) {
    keys = shortcuts.keys_of(key)
    if keys == Action.undo.keys {
      if @is_under_way { take_back() } else { project.undo() }
    } else if keys == Action.redo.keys {
      if @is_under_way { type_again() } else { project.redo() }
    } else {
      return
    }

    key.prevent_default()
  }

  // The browser's menu has an Undo too, and so does a phone that's shaken.
  pub fn before_input(input: TextEvent) {
    if input.input_type.starts_with("history") { input.prevent_default() }
    if input.input_type == "historyUndo" { take_back() }
  }

  fn take_back() {
    var earlier = copy text
    if @run.undo(edit earlier) { on.set_text(earlier) }
  }

  fn type_again() {
    var later = copy text
    if @run.redo(edit later) { on.set_text(later) }
  }
}
