// The notes in red pencil beside a scene.
import ../desk
import ../project
import ../rules/audience { Note }
import ../rules/contents { Line }
import ../rules/remedies
import ../rules/timecode

pub view Margin(at: Size) {
  <div class="margin">
    for note in desk.notes[at] { <MarginNote at={at} note={note}/> }
  </div>
}

view MarginNote(at: Size, note: Note) {
  <div class="note" role="note">
    <p class="untold">"Not yet told: " <b>{note.fact}</b></p>
    for supplier in note.suppliers {
      <p class="supplier">
        <span>"“{desk.scene_lines[supplier].name()}” {whereabouts(supplier, at)}."</span>
        " "
        <Remedy supplier={desk.scene_lines[supplier]} noted={desk.scene_lines[at]}/>
      </p>
    }

    if note.suppliers.is_empty() {
      is_own = desk.scenes[at].reveals.has(note.fact)
      <p class="supplier">
        <span>
          if is_own { "Only this scene itself reveals it." } else { "No scene reveals it." }
        </span>
      </p>
    }
  </div>
}

view Remedy(supplier: Line, noted: Line) {
  label = if supplier.first < noted.first { "Restore it" } else { "Bring it here" }
  lacking = remedies.would_lack(desk.scenes, supplier.first, noted.first)

  <button
    class="plain remedy"
    aria-label="{label}: {supplier.name()}"
    on.click={project.change(it => remedies.tell_first(edit it, supplier.id, noted.id))}
  >
    {label}
  </button>
  if not lacking.is_empty() {
    " "<small class="caveat">"It would itself lack: {lacking.join("; ")}"</small>
  }
}

fn whereabouts(supplier: Size, at: Size) -> Text {
  if desk.scenes[supplier].is_lifted {
    return if supplier < at { "is lifted" } else { "is lifted, and comes later" }
  }

  "comes later, at {timecode.write(desk.scene_lines[supplier].start(desk.scenes))}"
}
