// What lifting the selected part would save, and which scenes it would leave in the dark.
import icons { Icon }
import ../desk
import ../rules/audience
import ../rules/contents { Line }
import ../rules/scene { running_time }
import ../rules/timecode

pub view LiftingCost(line: Line) {
  if line.first == line.end { return }

  which = if line.level() == :scene { "this scene" } else { "all its scenes" }
  back = desk.brought_back_by(line)

  <div class="cost">
    if line.is_lifted(desk.scenes) {
      <p>
        "Restoring it adds "
        <b>{timecode.write(running_time(back))}</b>"."
      </p>
    } else {
      stranded = audience.stranded_by_lifting(desk.scenes, line.first, line.end)
      <p>
        "Lifting it saves "<b>{timecode.write(line.length(desk.scenes))}</b>
        if stranded.is_empty() {
          ", and "<span class="harmless">"adds no notes."</span>
        } else {
          names = stranded.map(at => "“{desk.scene_lines[at].name()}”")
          ", but "<span class="harmful">"adds a note to {listed(names)}."</span>
        }
      </p>
      <button on.click={desk.lift(line)}>
        <Icon name={icons.scissors}/>"Lift {which}"
      </button>
    }

    if not back.is_empty() {
      <button class="restore" on.click={desk.restore(line)}>
        <Icon name={icons.corner_down_left}/>
        if back.size == line.end - line.first {
          "Restore {which}"
        } else {
          "Restore {back.size} of its scenes"
        }
      </button>
    }
  </div>
}

fn listed(names: [Text]) -> Text {
  if names.size <= 2 { return names.join(" and ") }
  "{names[..names.size - 1].join(", ")} and {names[names.size - 1]}"
}

expect listed(["a", "b", "c"]) == "a, b and c"
