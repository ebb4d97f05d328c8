// What lifting the selected part would save, and which scenes it would leave in the dark.
import icons { Icon }
import ../desk
import ../rules/audience
import ../rules/contents { Line }
import ../rules/scene { lifted_time }
import ../rules/timecode

pub view LiftingCost(line: Line) {
  if line.first == line.end { return }

  which = if line.level() == :scene { "this scene" } else { "all its scenes" }

  <div class="cost">
    if line.is_lifted(desk.scenes) {
      <p>
        "Restoring it adds "
        <b>{timecode.write(lifted_time(desk.scenes[line.first..line.end]))}</b>"."
      </p>
      <button on.click={desk.lift_or_restore(line)}>
        <Icon name={icons.corner_down_left}/>"Restore {which}"
      </button>
    } else {
      stranded = audience.stranded_by_lifting(desk.scenes, line.first, line.end)
      <p>
        "Lifting it saves "<b>{timecode.write(line.length(desk.scenes))}</b>
        if stranded.is_empty() {
          ", and "<span class="harmless">"adds no notes."</span>
        } else {
          names = stranded.map(at => "“{desk.scene_lines[at].name()}”")
          ", but "<span class="harmful">"adds a note to {listed(names)}."</span>
        }
      </p>
      <button on.click={desk.lift_or_restore(line)}>
        <Icon name={icons.scissors}/>"Lift {which}"
      </button>
    }
  </div>
}

fn listed(names: [Text]) -> Text {
  if names.size <= 2 { return names.join(" and ") }
  "{names[..names.size - 1].join(", ")} and {names[names.size - 1]}"
}

expect listed(["a", "b", "c"]) == "a, b and c"
