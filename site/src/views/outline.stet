// The sheet of paper, with the film's contents on it.
import icons { Icon }
import ../desk
import ../gesture
import ../project
import ../rules/timecode
import ./entry { Entry }
import ./gutter { Gutter }

pub view Outline() {
  <main class="paper">
    <header>
      <h1>{project.current.name()}</h1>
      <p class="small-caps">"Contents"</p>
    </header>
    <p class="hint">
      "Drag any line to move it, or choose it to edit. The scissors lift a scene out of the cut. "
      "If that leaves viewers in the dark, a note in red says so."
    </p>
    <ol
      id="contents"
      aria-label="Contents"
      tabindex="-1"
      class.dragging={gesture.drag.is_lifted}
      on.touchmove={if gesture.drag.is_lifted { event.prevent_default() }}
    >
      for line in desk.lines { <Entry line={line}/> }
      <Gutter/>
    </ol>
    <p class="finis">
      <span class="small-caps">"The End"</span>
      <span class="leader"></span>
      <span class="time">{timecode.write(desk.running_time)}</span>
    </p>
    <button class="ghost add-act" on.click={desk.add(:act(project.current.acts.size))}>
      <Icon name={icons.plus}/>"Add an act"
    </button>
    <HeldSlip/>
  </main>
}

// Follows the pointer, to say what's in hand.
view HeldSlip() {
  held = desk.held else return
  line = desk.line_with(held.id) else return

  <p class="slip" style.left="{gesture.drag.pointer.x}px" style.top="{gesture.drag.pointer.y}px">
    {line.name_with_count()}
  </p>
}
