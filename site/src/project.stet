// The film that's being edited. Each change is saved in the browser at once, and can be undone.
import storage
import extra/undo { History }
import ./dropped
import ./rules/film { Film, Place }
import ./rules/moves
import ./rules/saving
import ./sample

// Other films, and later parts of this one, use the same ids. So an id only stands for the same
// part while this stays the same. It changes when the film is replaced, and whenever another tab
// changes it, since there's no telling what that tab did on the way.
pub var edition = 0

data Version { film: Film, edition: Int }

var history = History<Version>.new(max_steps: 200)

// The field that made the latest change, if it was typed.
var last_field: Text? = none

// Whether there would be a step to undo or redo, but for another tab's change.
var lost_undo = false
var lost_redo = false

// Whether the latest change to the film was another tab's.
pub var was_changed_elsewhere = false

// What the storage held when a save last failed.
var text_at_failure: Text? = none

// Earlier versions of the page saved here. That film stands in until there's a newer one.
var older_text: Text? = Storage.get(:local, "film")
live older: Film? = saving.parse(@older_text else "")
live first_film = @older else sample.harrow_and_sons()

// Another tab's change clears the history, or Undo would erase that tab's work.
live saved = storage.slot(
  "film",
  @first_film,
  from_text: saving.parse,
  to_text: saving.write,
  area: :unsent,  // No other area outlasts a crash.
  on.outside_change: follow_other_tab(),
)

live other_tabs = storage.watch("film", on.outside_change: give_way_if_unsaved())

pub live current = @saved.value
live version = Version { film: @current, edition: @edition }

pub live is_unreadable =
  @saved.is_unreadable or (@saved.found is none and @older_text is not none and @older is none)

pub live can_undo = @history.can_undo()
pub live can_redo = @history.can_redo()

fn follow_other_tab() {
  @edition += 1
  @was_changed_elsewhere = true
  @lost_undo = @lost_undo or @can_undo
  @lost_redo = @lost_redo or @can_redo
  @history.clear()
  @last_field = none
}

// A tab that has been asleep may have missed another's work. It then catches up, and drops what
// was asked of it, since that was meant for a film that's out of date.
fn was_behind() -> Bool {
  seen = copy @current
  @saved.read_again()
  give_way_if_unsaved()
  @current != seen
}

// A slot whose save has failed stops following other tabs. If one of them has saved, its film wins.
fn give_way_if_unsaved() {
  if not @saved.has_failed { return }
  text = Storage.get(:unsent, "film") else return
  if text == @text_at_failure { return }
  theirs = saving.parse(text) else return  // The slot sets aside what it can't read.
  last_saved = saving.parse(@text_at_failure else "") else @first_film
  if @current != last_saved and @current != theirs { dropped.offer_unsaved(@current) }
  store(theirs)
  follow_other_tab()
}

fn store(changed: Film) {
  @saved.set(changed)
  if @saved.has_failed { @text_at_failure = Storage.get(:unsent, "film") }
}

// If this tab was behind, this tells the editor so and returns false.
pub fn can_go_ahead() -> Bool {
  if not was_behind() { return true }
  dropped.say_so()
  false
}

fn save(changed: Film) {
  store(changed)
  @was_changed_elsewhere = false
  dropped.move_on()
}

// A run of typing in one `field` is a single step to undo. Returns false if nothing was changed.
pub fn change(make_change: fn(edit Film), field: Text? = none) -> ignorable Bool {
  if not can_go_ahead() { return false }
  var changed = copy @current
  make_change(edit changed)
  if changed == @current { return false }
  if field is none or field != @last_field { @history.record(@version) }
  @last_field = field
  @lost_redo = false
  save(changed)

  // Typing is always a fresh request, though dictation comes with no press.
  if field is not none { dropped.take_away() }
  true
}

pub fn replace_film(next: Film) {
  if change(it => it = copy next) { @edition += 1 }
}

// Coming back to a field starts a new run, so that Undo can return to what it held.
pub fn start_typing() { @last_field = none }

fn return_to(version: Version) {
  @edition = version.edition
  save(version.film)
}

pub fn step_back() {
  @last_field = none
  var earlier = copy @version
  if not was_behind() and @history.undo(edit earlier) {
    return_to(earlier)
  } else if @lost_undo {
    dropped.say_so()
  }
}

pub fn step_forward() {
  var later = copy @version
  if not was_behind() and @history.redo(edit later) {
    return_to(later)
  } else if @lost_redo {
    dropped.say_so()
  }
}

pub fn move(from: Place, to: Place) { change(it => _ = moves.move(edit it, from, to)) }
