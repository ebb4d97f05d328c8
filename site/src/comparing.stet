// The kept cut that the paper is being compared with, and what has changed since.
import browser
import ./desk
import ./project
import ./rules/changes { Change, playing }
import ./rules/cut { Cut }
import ./rules/scene { Scene, running_time }
import ./rules/sharing

var chosen: Cut? = none

// That cut, under the name that it has now.
pub live against: Cut? =
  project.current.cuts.first_where(kept => @chosen is some(it) and kept.is_same_as(it))

live was: List<Scene> = if @against is some(kept) {
  playing(sharing.outline_of(project.current, kept).scenes())
} else {
  []
}

pub live found: List<Change> = if @against is none {
  []
} else {
  changes.between(@was, playing(desk.scenes))
}

pub live lines = changes.lines(@found, running_time(@was), desk.running_time)

pub fn start(kept: Cut) {
  @chosen = kept
  Window.focus("changes")
}

pub fn stop() {
  kept = @chosen.take() else return
  Window.focus(if desk.selected is some(line) { "entry-{line.id}" } else { "compare-{kept.id}" })
}

task stop_if_the_cut_goes {
  restart on @against

  if @against is none { @chosen = none }
}

pub fn download() {
  heading = "Changes since {(@against else return).name}"
  Files.download(File(["{heading}\n{@lines.join("\n")}\n"], "{heading}.txt"))
}
