// Dragging a line with a mouse or a finger.
import browser
import page
import extra/sortable/dragging
import ./desk
import ./dropped
import ./other_tabs
import ./project
import ./rules/aiming { Row }
import ./rules/moves

// A hand trembles by a few pixels, which mustn't count as turning back.
const least_travel = 4.0

pub live drag = dragging.drag<Int>(
  on.lift: pick_up(value),
  on.follow: aim(),
  on.drop: desk.put_down(),
  on.cancel: desk.cancel_drag(),
)

// How far below the top of its line the pointer took hold.
var grip = 0.0

// How far down the list the line was held when it was last aimed.
var last_top = 0.0

pub fn press(id: Int, press: PointerEvent, on_handle: Bool) {
  if not @drag.begin(id, press.handle, on_handle: on_handle) { return }
  line = page.rect("#line-{id}") else return
  list = page.rect("#contents") else return
  @grip = press.client_y - line.y
  @last_top = line.y - list.y
}

fn pick_up(id: Int) {
  desk.pick_up(id)
  if list_element() is some(list) { @drag.capture_in(list) }
}

fn aim() {
  held = desk.held else return
  list = page.rect("#contents") else return
  top = @drag.pointer.y - @grip - list.y
  travel = top - @last_top
  if travel.abs() < least_travel { return }
  @last_top = top

  places = moves.destinations(project.current, held.from)
  current = places.find(held.to) else return
  nearest = aiming.nearest_gap(held.from.level(), other_rows(), top) else return

  // Notes come and go as the part moves, and shift the lines under the pointer. Moving it only the
  // way that the pointer is going keeps it from bouncing between two places.
  if (nearest > current) == (travel > 0.0) { desk.hold_over(places[nearest]) }
}

fn other_rows() -> List<Row> {
  others = desk.lines.filter(line => not desk.is_held(line))
  others.filter_map(line => Row {
    level: line.level(),
    height: (try page.rect("#line-{line.id}")).height,
  })
}

fn list_element() -> HTMLElement? { document.get_element_by_id("contents")?.as<HTMLElement>() }

task scroll_near_edges {
  run while @drag.is_lifted

  list = list_element() else return
  var last_frame = await Window.next_frame()
  loop {
    now = await Window.next_frame()
    @drag.scroll_near_edges(list, now - last_frame)
    last_frame = now
    aim()
  }
}

fn give_up() {
  @drag.stop()
  desk.cancel_drag()
}

task give_up_on_escape {
  run while @drag.is_lifted

  await Window.wait_for_key("Escape")
  give_up()
}

// A drag's places mean nothing once the film has changed under it.
task give_up_on_change {
  restart on project.current

  if not @drag.is_lifted { return }
  give_up()
  if other_tabs.made_last_change { dropped.say_so() }
}
