// What the keyboard can do.
import widgets/shortcuts { Command, Keys }
import ./desk
import ./project
import ./rules/contents { Line }

pub table Action | label: Str                     | keys: Keys    | needs_selection: Bool {
  next_note      | "Go to the next margin note"   | "n"           | false
  kept_cuts      | "Go to the kept cuts"          | "k"           | false
  line_above     | "Choose the line above"        | "up"          | true
  line_below     | "Choose the line below"        | "down"        | true
  move_earlier   | "Move the chosen line earlier" | "alt+up"      | true
  move_later     | "Move it later"                | "alt+down"    | true
  lift           | "Lift or restore it"           | "l"           | true
  write          | "Edit its card"                | "e"           | true
  close          | "Close its card"               | "escape"      | true
  undo           | "Undo"                         | "mod+z"       | false
  redo           | "Redo"                         | "mod+shift+z" | false
  help           | "Show these keys"              | "?"           | false
}

var listener = shortcuts.Listener()
pub var shows_help = false

pub live all =
  Action.all.map(action => Command { id: action, label: action.label, keys: action.keys })

live available = @all.filter(command => desk.selected is not none or not command.id.needs_selection)

pub fn set_help(is_shown: Bool) { @shows_help = is_shown }

pub fn press(key: KeyEvent) {
  if desk.held is not none { return }
  match @listener.press(key, @available) else return {
    :next_note => turn_to_next_note()
    :kept_cuts => desk.turn_to_kept_cuts()
    :undo => project.undo()
    :redo => project.redo()
    :help => @shows_help = true
    action => act_on(desk.selected else return, action)
  }
}

fn act_on(line: Line, action: Action) {
  match action {
    :line_above => turn_by(line, -1)
    :line_below => turn_by(line, 1)
    :move_earlier => desk.step(line, :earlier)
    :move_later => desk.step(line, :later)
    :lift => desk.lift_or_restore(line)
    :write => Window.focus("title")
    :close => desk.deselect()
    else => {}
  }
}

fn turn_by(line: Line, offset: Int) {
  row = desk.lines.find(line) else return
  if desk.lines.get(row + offset) is some(next) { desk.turn_to(next.id) }
}

// After the last note, this goes back to the first.
fn turn_to_next_note() {
  noted = desk.scene_lines.filter(line => not desk.notes[line.first].is_empty())
  (from, selected_id) = (desk.selected?.first else 0, desk.selected?.id)
  ahead = noted.filter(line => line.first >= from and line.id != selected_id)
  if (ahead + noted).first() is some(next) { desk.turn_to(next.id) }
}
