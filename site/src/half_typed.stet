// Text that's in one of a card's fields, and hasn't been taken yet. This is the whole rule for it.
//
// - It's kept for one owner, and no other part can read it.
// - A fact is taken at Enter, or as its card closes. A time is taken at Enter, or as its field is
//   left. A title is taken as it's typed, and so is never here.
// - It's dropped once the owner changes. That's in silence if it was the editor's own doing.
// - It's dropped, with the message, whenever another tab has saved, or may have.
import ./desk
import ./dropped
import ./history
import ./other_tabs
import ./project
import ./rules/edits
import ./rules/facts

pub type Field = time | reveals | relies_on

// Whose fields they are.
data Owner {
  // The film's own card has no id.
  id: Int?,
  // A heading can lose its Length field.
  has_length: Bool,
  // Ids are used again, so one only stands for the same part within an edition.
  edition: Int,
  // A tab that has slept may find the film just as it was, though its part is now another.
  saves_heard: Int,
}

data Typed { owner: Owner, texts: Map<Field, Text> }

var typed: Typed? = none

live owner = Owner {
  id: desk.selected?.id,
  has_length: desk.selected_length is not none,
  edition: history.edition,
  saves_heard: other_tabs.saves_heard,
}

// The owner is checked here too, since `drop_with_its_owner` doesn't run until the event is over.
live texts: Map<Field, Text> = match @typed {
  some(it) if it.owner == @owner => it.texts
  else => Map()
}

pub fn text_in(field: Field) -> Text? { @texts.get(field) }

// `resting` is what the field shows when nothing is typed. That text is no entry, so the field goes
// on following the film.
pub fn set(field: Field, text: Text?, resting: Str = "") {
  var all = copy @texts
  if text is some(it) and it != resting { all[field] = it } else { _ = all.swap_remove(field) }
  @typed = if all.is_empty() { none } else { Typed { owner: @owner, texts: all } }
}

pub fn clear(field: Field) { set(field, none) }

// This waits for the card to close, since a chip that came as its field was left would move
// whatever is being clicked below it.
pub fn take_facts() {
  (reveals, relies_on) = (text_in(:reveals) else "", text_in(:relies_on) else "")
  if reveals.is_empty() and relies_on.is_empty() { return }
  line = copy (desk.selected else return)
  @typed = none
  var noted = copy desk.scenes[line.first]
  if facts.meant(desk.known_facts, reveals) is some(fact) { noted.reveals.push_unique(fact) }
  if facts.meant(desk.known_facts + copy noted.reveals, relies_on) is some(fact) {
    noted.relies_on.push_unique(fact)
  }

  project.change(it => {
    edits.set_detail(edit it, line.id, :reveals(noted.reveals))
    edits.set_detail(edit it, line.id, :relies_on(noted.relies_on))
  })
}

task drop_with_its_owner {
  restart on @owner

  was = @typed.take()?.owner else return
  is_their_edition = was.edition != history.edition and other_tabs.made_last_change
  if is_their_edition or was.saves_heard != other_tabs.saves_heard { dropped.say_so() }
}

// Turning to another tab leaves a time's field, so it's taken without her seeing. If none of the
// new lengths is left by the time that she's back, that's as good as dropped.
pub fn take_time_unseen(take_time: fn()) {
  before = scene_lengths()
  take_time()
  report_if_lost(before)
}

fn scene_lengths() -> List<(Int, Int)> { desk.scenes.map(scene => (scene.id, Int(scene.length))) }

action report_if_lost(before: List<(Int, Int)>) {
  restart if running

  earlier = Set.of(before)
  given = Set.of(scene_lengths().filter(it => not earlier.has(it)))
  if given.is_empty() { return }
  await race(
    () => _ = await Window.wait_for_input(takes_escape: false),
    () => {
      await until not desk.scenes.any(scene => given.has((scene.id, Int(scene.length))))
      dropped.say_so()
    },
  )
}
