// One line of the contents.
import icons { Icon }
import ../comparing
import ../desk
import ../gesture
import ../rules/contents { Line }
import ../rules/film { Level }
import ../rules/scene { Fact }
import ../rules/timecode
import ./margin { Margin }

pub view Entry(line: Line) {
  live is_lifted = line.is_lifted(desk.scenes)
  live is_selected = desk.selected?.id == line.id

  <li
    id="line-{line.id}"
    class="line is-{line.level().name}"
    class.lifted={@is_lifted}
    class.held={desk.is_held(line)}
  >
    <span class="grip" on.pointerdown={gesture.press(line.id, event, true)}>
      <Icon name={icons.grip_vertical}/>
    </span>
    <button
      id="entry-{line.id}"
      class="plain entry"
      aria-pressed={@is_selected}
      on.click={if @is_selected { desk.deselect() } else { desk.turn_to(line.id) }}
      on.pointerdown={gesture.press(line.id, event, not event.touch)}
    >
      <span class="heading">
        match line.level() {
          :act => <span class="numeral small-caps">"Act {in_words(line.number)}"</span>
          :sequence => <span class="numeral">"{line.number}"</span>
          :scene => {}
        }
        <span class="title">{line.name()}</span>
        <span class="length time">{timecode.write(shown_length(line))}</span>
        <span class="leader"></span>
        <ChangeMark id={line.id}/>
        <span class="start time">
          if @is_lifted { "lifted" } else { {timecode.write(line.start(desk.scenes))} }
        </span>
      </span>
      if line.level() == :scene {
        scene = desk.scenes[line.first]
        <span class="gloss">
          <Facts label="reveals" facts={scene.reveals}/>
          <Facts label="relies on" facts={scene.relies_on}/>
        </span>
      }
    </button>
    match line.level() {
      :act => <AddButton line={line} level={:sequence}/>
      :sequence => <AddButton line={line} level={:scene}/>
      :scene => {
        <LiftButton line={line} is_lifted={@is_lifted}/>
        <Margin at={line.first}/>
      }
    }
  </li>
}

// What the change list says of this line, in a word or two.
view ChangeMark(id: Int) {
  live labels = comparing.found.filter(it => it.id == id).map(it => it.difference.label())

  if not @labels.is_empty() { <span class="changed">{@labels.join(", ")}</span> }
}

view AddButton(line: Line, level: Level) {
  <button
    class="plain tool"
    aria-label="Add {level.with_article} to {line.name()}"
    data-tip="Add {level.with_article}"
    on.click={desk.add_near(line, level)}
  >
    <Icon name={icons.plus}/>
  </button>
}

view LiftButton(line: Line, is_lifted: Bool) {
  verb = if is_lifted { "Restore" } else { "Lift" }

  <button
    class="plain tool"
    aria-label="{verb} {line.name()}"
    data-tip="{verb} this scene"
    on.click={desk.lift_or_restore(line)}
  >
    <Icon name={if is_lifted { icons.corner_down_left } else { icons.scissors }}/>
  </button>
}

fn in_words(number: Int) -> Text {
  words: List<Text> = ["One", "Two", "Three", "Four", "Five", "Six", "Seven", "Eight", "Nine"]
  words.get(number - 1) else "{number}"
}

// A lifted scene still shows its length, which is what restoring it would cost.
fn shown_length(line: Line) -> Int {
  if line.level() == :scene { desk.scenes[line.first].length } else { line.length(desk.scenes) }
}

view Facts(label: Str, facts: [Fact]) {
  if not facts.is_empty() { <span><b>{label}</b>" {facts.join("; ")}"</span>" " }
}
