// The cut drawn to scale, with a mark where the slot ends. It only repeats what the contents say,
// so screen readers and the Tab key pass over it.
import ../desk
import ../project
import ../rules/timecode

pub view Reel() {
  slot = project.current.slot

  <div class="reel" aria-hidden="true">
    for at, line in desk.scene_lines {
      if line.is_lifted(desk.scenes) { continue }
      start = line.start(desk.scenes)
      <button
        class="plain clip"
        class.noted={not desk.notes[at].is_empty()}
        class.chosen={desk.is_held(line) or desk.is_within_selected(line)}
        tabindex="-1"
        aria-label="Go to {line.name()}"
        style.left="{percent(start)}%"
        style.width="{percent(line.length(desk.scenes))}%"
        data-tip="{line.name()}, at {timecode.write(start)}"
        on.click={desk.turn_to(line.id)}
      ></button>
    }

    if desk.running_time > slot { <span class="overrun" style.left="{percent(slot)}%"></span> }
    <span class="slot" style.width="{percent(slot)}%">"{timecode.write(slot)} slot"</span>
  </div>
}

fn percent(seconds: Int) -> F64 {
  whole = max(desk.running_time, project.current.slot)
  if whole == 0 { 0.0 } else { 100.0 * F64(seconds) / F64(whole) }
}
