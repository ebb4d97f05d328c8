// How the cut stands against its slot.
import ../desk
import ../project
import ../rules/scene { lifted_time }
import ../rules/timecode

pub view Tally() {
  over = desk.running_time - project.current.slot
  note_count = desk.notes.sum(notes => notes.size)

  <div class="tally" role="status">
    <p><b class="time">{timecode.write(desk.running_time)}</b>" running time"</p>
    <p class={if over > 0 { "wanting" } else { "met" }}>
      <b class="time">{timecode.write(over.abs())}</b>
      if over > 0 { " to come out" } else { " to spare" }
    </p>
    <p><b class="time">{timecode.write(lifted_time(desk.scenes))}</b>" lifted"</p>
    <p class={if note_count > 0 { "wanting" } else { "met" }}>
      <b class="time">"{note_count}"</b>
      if note_count == 1 { " margin note" } else { " margin notes" }
    </p>
  </div>
}
