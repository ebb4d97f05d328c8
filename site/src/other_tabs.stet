// Giving way to other tabs, so that this one never writes over a save that it hasn't shown. It
// learns of their saves in three ways, each of which covers what those before it don't.
//
// 1. The `storage.slot` in saves.stet takes in the new film, and calls `follow`. That's usual.
// 2. `any_save` hears the two kinds of save that the first way misses: one that comes after this
//    tab's own has failed, and one that leaves the film just as this tab has it.
// 3. A tab that's asleep may hear nothing, so every change, Undo and Redo begins with `catch_up`.
import storage
import ./dropped
import ./history
import ./saves

// Whether the latest change to the film was another tab's.
pub var made_last_change = false

// How often another tab has saved, or may have. The film needn't look any different for it.
pub var saves_heard = 0

live any_save = storage.watch(saves.key, on.outside_change: hear_save())

// The film is now another tab's. The history goes, or Undo would erase that tab's work.
pub fn follow() {
  @made_last_change = true
  history.start_edition()
  history.lose_steps()
}

pub fn note_own_change() { @made_last_change = false }

fn hear_save() {
  @saves_heard += 1
  give_up_unsaved_film()
}

pub type Standing = was_up_to_date | was_behind

// Brings in any save that this tab has missed. If it was behind, the caller has to drop what was
// asked of it, since that was meant for a film that's out of date.
pub fn catch_up() -> Standing {
  seen = copy saves.current
  saves.read_again()
  give_up_unsaved_film()
  if saves.current == seen { :was_up_to_date } else { :was_behind }
}

// If another tab has saved since this one failed to, its film wins.
fn give_up_unsaved_film() {
  theirs = saves.saved_since_failure() else return
  if saves.current != saves.saved_before_failure() and saves.current != theirs {
    dropped.offer_unsaved(saves.current)
  }

  saves.save(theirs)
  follow()
}
