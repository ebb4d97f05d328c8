// Where the film is saved in the browser, and what happens when a save fails.
import storage
import ./other_tabs
import ./rules/film { Film }
import ./rules/saving
import ./sample

pub const key = "film"

// Earlier versions of the page saved here. That film stands in until there's a newer one.
var older_text: Text? = Storage.get(:local, key)
live older: Film? = saving.parse(@older_text else "")
live first_film = @older else sample.harrow_and_sons()

// What the storage held when a save last failed.
var text_at_failure: Text? = none

live saved = storage.slot(
  key,
  @first_film,
  from_text: saving.parse,
  to_text: saving.write,
  area: :unsent,  // No other area outlasts a crash.
  on.outside_change: other_tabs.follow(),
)

// This tab's film. After a failed save, it's ahead of what the storage has.
pub live current = @saved.value

pub live is_unreadable =
  @saved.is_unreadable or (@saved.found is none and @older_text is not none and @older is none)

pub fn save(changed: Film) {
  @saved.set(changed)
  if @saved.has_failed { @text_at_failure = Storage.get(:unsent, key) }
}

// Takes in what the storage has now, unless this tab's last save failed.
pub fn read_again() { @saved.read_again() }

// The film that another tab has saved, if it has done so since this tab's last save failed.
pub fn saved_since_failure() -> Film? {
  if not @saved.has_failed { return none }
  text = try Storage.get(:unsent, key)
  if text == @text_at_failure { return none }
  saving.parse(text)  // The slot sets aside what it can't read.
}

// The film that a reload would have opened, just after the last save that failed.
pub fn saved_before_failure() -> Film { saving.parse(@text_at_failure else "") else @first_film }
