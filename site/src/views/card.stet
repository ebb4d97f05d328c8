// The card on which the selected act, sequence or scene is edited.
import icons { Icon }
import ../desk
import ../project
import ../rules/audience
import ../rules/contents { Line }
import ../rules/edits { Detail }
import ../rules/moves { Direction }
import ../rules/timecode
import ./fact_field { FactField }
import ./lifting_cost { LiftingCost }
import ./time_field { TimeField }
import ./title_field { TitleField }

pub view Card(line: Line) {
  <section class="index-card" aria-label="Selected {line.level().name}">
    <header>
      <h2 class="small-caps">{heading(line)}</h2>
      <StepButton line={line} direction={:earlier}/>
      <StepButton line={line} direction={:later}/>
      <button
        class="ghost icon small"
        aria-label="Close"
        data-tip="Close"
        on.click={desk.deselect()}
      >
        <Icon name={icons.x}/>
      </button>
    </header>
    <div class="fields">
      <TitleField
        title={line.title}
        placeholder={line.level().untitled()}
        on.retitle={project.change(
          it => edits.retitle(edit it, line.id, value),
          in_title: "part {line.id}",
        )}
      />
      if desk.selected_length is some(seconds) {
        if line.level() == :scene {
          <TimeField label="Length" seconds={seconds} on.enter={set_detail(line, :length(value))}/>
        } else {
          <TimeField
            label="Length"
            seconds={seconds}
            zero_refusal="To take it all out, lift it."
            on.enter={desk.fit(line, value)}
          />
        }
      }
    </div>
    if line.level() == :scene { <SceneFacts line={line}/> }
    <LiftingCost line={line}/>
    <footer>
      <button class="ghost small" on.click={desk.add_near(line, line.level())}>
        <Icon name={icons.plus}/>"Add {line.level().with_article} after"
      </button>
      <button class="ghost small" on.click={desk.delete(line)}>
        <Icon name={icons.trash}/>"Delete"
      </button>
    </footer>
  </section>
}

view SceneFacts(line: Line) {
  scene = desk.scenes[line.first]

  <FactField
    id="reveals"
    label="Reveals"
    field={:reveals}
    chosen={scene.reveals}
    on.change={set_detail(line, :reveals(value))}
  />
  <FactField
    id="relies-on"
    label="Relies on"
    field={:relies_on}
    chosen={scene.relies_on}
    untold={scene.relies_on.filter(fact => not audience.knows(desk.scenes, line.first, fact))}
    on.change={set_detail(line, :relies_on(value))}
  />
}

fn set_detail(line: Line, detail: Detail) {
  project.change(it => edits.set_detail(edit it, line.id, detail))
}

fn heading(line: Line) -> Text {
  if line.is_lifted(desk.scenes) { return "Lifted {line.level().name}" }
  "The {line.level().name} at {timecode.write(line.start(desk.scenes))}"
}

view StepButton(line: Line, direction: Direction) {
  <button
    class="ghost icon small"
    aria-label="Move {direction.name}"
    data-tip="Move {direction.name}"
    disabled={desk.next_place(line, direction) is none}
    on.click={desk.step(line, direction)}
  >
    <Icon name={if direction == :earlier { icons.arrow_up } else { icons.arrow_down }}/>
  </button>
}
