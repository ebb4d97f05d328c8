// The steps that Undo and Redo can take. Nothing here saves the film, or shows a message.
import extra/undo { History }
import ./rules/film { Film }

pub type Way = undo | redo

// Other films, and later parts of this one, use the same ids. So an id only stands for the same
// part while this stays the same. It changes when the film is replaced, and whenever another tab
// changes it, since there's no telling what that tab did on the way. A step restores it.
pub var edition = 0

data Version { film: Film, edition: Int }

var steps = History<Version>.new(max_steps: 200)

// The title that the latest change was typed in, for as long as that visit to it lasts.
var visited_title: Text? = none

// Whether there would be a step to undo or redo, but for another tab's change.
var lost_undo = false
var lost_redo = false

pub live can_undo = @steps.can_undo()
pub live can_redo = @steps.can_redo()

pub fn was_lost(way: Way) -> Bool {
  if way == :undo { @lost_undo } else { @lost_redo }
}

// All that's typed during one visit to a title is a single step.
pub fn record(before: Film, in_title: Text?) {
  if in_title is none or in_title != @visited_title {
    @steps.record(Version { film: before, edition: @edition })
  }

  @visited_title = in_title
  @lost_redo = false
}

// Coming back to a title starts a new step, so that Undo can return to what it said.
pub fn start_title_visit() { @visited_title = none }

pub fn start_edition() { @edition += 1 }

// Takes a step from this film, if there is one, and returns the film that it leads to.
pub fn take_step(way: Way, from: Film) -> Film? {
  var version = Version { film: from, edition: @edition }
  has_stepped = if way == :undo { @steps.undo(edit version) } else { @steps.redo(edit version) }
  if not has_stepped { return none }
  @visited_title = none
  @edition = version.edition
  version.film
}

pub fn lose_steps() {
  @lost_undo = @lost_undo or @can_undo
  @lost_redo = @lost_redo or @can_redo
  @steps.clear()
  @visited_title = none
}
