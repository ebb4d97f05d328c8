// The threads in the left margin. Broken ones always show, and the rest only for the part that's
// held or selected. Each spans rows of the contents' grid, so nothing has to be measured.
import ../desk
import ../rules/threads { Thread, threads }

pub view Gutter() {
  live all = threads(desk.scenes)
  live in_hand = if desk.held is some(held) { desk.line_with(held.id) } else { desk.selected }

  for thread in @all key (thread.teller, thread.listener, thread.is_broken) {
    if thread.is_broken or (@in_hand is some(line) and thread.touches(line.first, line.end)) {
      <Arc thread={thread}/>
    }
  }
}

view Arc(thread: Thread) {
  (from, to) = (grid_row(thread.teller), grid_row(thread.listener))

  // A longer thread swings wider, so that it clears the shorter ones.
  span = (to - from).abs()

  <li
    class="thread"
    class.broken={thread.is_broken}
    class.upward={to < from}
    aria-hidden="true"
    style.grid-row-start={min(from, to)}
    style.grid-row-end={max(from, to)}
    style.width="{12 + 80 * span / (span + 7)}%"
  ></li>
}

fn grid_row(at: Size) -> Int {
  id = desk.scene_lines[at].id
  1 + (desk.lines.find_where(line => line.id == id) else panic("every scene has a line"))
}
