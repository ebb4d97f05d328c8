// What the editor has in front of her. Every view draws from these values, so during a drag the
// whole page shows what a drop would do. A line's place may then be another part's in the saved
// film, which is why edits go by id.
import widgets/dialog
import ./dropped
import ./half_typed
import ./other_tabs
import ./project
import ./rules/audience
import ./rules/contents { Line }
import ./rules/edits
import ./rules/facts
import ./rules/film { Film, Level, Place }
import ./rules/fitting
import ./rules/lifting
import ./rules/moves { Direction }
import ./rules/scene { Scene }
import ./rules/timecode { Seconds }

// A part that's being dragged. The film itself doesn't change until it's dropped.
pub data Held { id: Int, from: Place, to: Place }

pub var held: Held? = none
var selected_id: Int? = none

pub live shown = preview(project.current, @held)
pub live scenes = @shown.scenes()
pub live lines = contents.lines(@shown)
pub live running_time = scene.running_time(@scenes)
pub live all_facts = facts.mentioned(@scenes)

// What's typed is matched to these, or going back could bring a fact in a second spelling.
pub live known_facts = facts.with_deleted(@all_facts, project.current.deleted)

pub live selected: Line? = @lines.first_where(line => line.id == @selected_id)

// What its Length field shows. A heading that runs 0:00 has no such field.
pub live selected_length: Int? = if @selected is some(line) {
  editable_length(line, @scenes)
} else {
  none
}

// These two have an item for each of `scenes`, at the same position.
pub live scene_lines = contents.scene_lines(@lines)
pub live notes = audience.margins(@scenes)

fn preview(take outline: Film, held: Held?) -> Film {
  if held is some(part) { moves.move(edit outline, part.from, part.to) }
  outline
}

fn editable_length(line: Line, all: [Scene]) -> Int? {
  if line.level() == :scene { return all[line.first].length }
  if line.length(all) > 0 { line.length(all) } else { none }
}

pub fn line_with(id: Int) -> Line? { @lines.first_where(line => line.id == id) }

// Selects a line, and brings it into sight.
pub fn turn_to(id: Int) {
  if id != @selected_id { half_typed.take_facts() }
  @selected_id = id
  Window.scroll_into_view("line-{id}")
  Window.focus("entry-{id}")
}

pub fn deselect() {
  half_typed.take_facts()
  if @selected_id.take() is some(id) { Window.focus("entry-{id}") }
}

// Their card shows while nothing is selected, and on a narrow screen it's below the whole paper.
pub fn turn_to_kept_cuts() {
  deselect()
  Window.focus("keep")
}

pub fn next_place(line: Line, direction: Direction) -> Place? {
  if @held is none { moves.step(@shown, line.place, direction) } else { none }
}

pub fn step(line: Line, direction: Direction) {
  project.move(line.place, next_place(line, direction) else return)
  Window.scroll_into_view("line-{line.id}")
}

// A held part goes back even if the film doesn't change, or the heading could show another length.
pub fn fit(heading: Line, length: Seconds) {
  cancel_drag()
  project.change(it => fitting.set_length(edit it, heading.id, length))
}

pub fn lift(line: Line) { project.change(it => lifting.lift(edit it, line.id)) }
pub fn restore(line: Line) { project.change(it => lifting.restore(edit it, line.id)) }

pub fn lift_or_restore(line: Line) {
  if line.is_lifted(@scenes) { restore(line) } else { lift(line) }
}

// The scenes that would come back if this line were restored.
pub fn brought_back_by(line: Line) -> List<Scene> {
  restored = lifting.after_restore(@shown, line.id).scenes()
  var back = List<Scene>()
  for at in line.first..line.end {
    if @scenes[at].is_lifted and not restored[at].is_lifted { back.push(restored[at]) }
  }

  back
}

pub fn add(place: Place) {
  id = edits.unused_id(project.current)
  if not project.change(it => edits.add_blank(edit it, place, id)) { return }
  turn_to(id)
  Window.focus("title")
}

pub fn add_near(line: Line, level: Level) {
  add(edits.place_for(project.current, level, line.id) else return)
}

pub action delete(line: Line) {
  skip if running

  seen = @shown.part_at(@shown.place_of(line.id) else return)
  is_sure = await dialog.confirm(
    "Delete {line.name_with_count()}?",
    detail: "To take a scene out of the cut and still keep it, lift it instead.",
    accept: "Delete the {line.level().name}",
    decline: "Keep it",
    is_destructive: true,
  )

  if not is_sure { return }

  // Another tab may have moved or changed the part while the question was open.
  above = id_above(line.id)
  if project.change(it => edits.delete(edit it, seen)) {
    @selected_id = none
    Window.focus(if above is some(id) { "entry-{id}" } else { "contents" })
  } else if other_tabs.made_last_change {
    dropped.say_so()
  }
}

fn id_above(id: Int) -> Int? {
  @lines.get((try @lines.find_where(line => line.id == id)) - 1)?.id
}

pub fn is_within_selected(line: Line) -> Bool {
  @selected is some(selected) and selected.place.contains(line.place)
}

pub fn is_held(line: Line) -> Bool { @held is some(part) and part.to.contains(line.place) }

pub fn pick_up(id: Int) {
  @held = line_with(id).map(line => Held { id, from: line.place, to: line.place })
}

pub fn hold_over(to: Place) {
  if edit @held is some(part) { part.to = to }
}

pub fn put_down() {
  if @held.take() is some(part) { project.move(part.from, part.to) }
}

pub fn cancel_drag() { @held = none }
