// What a first-time viewer has and hasn't been told as the selected part begins.
import ../desk
import ../rules/audience
import ../rules/contents { Line }
import ../rules/scene { Fact }
import ../rules/timecode
import ./rewording { Rewording, button_id }

pub view Knowledge(line: Line) {
  known = desk.all_facts.filter(fact => audience.knows(desk.scenes, line.first, fact))
  unknown = desk.all_facts.filter(fact => not known.has(fact))

  <section class="index-card">
    <header>
      <h2 class="small-caps">"At {timecode.write(line.start(desk.scenes))}, they know"</h2>
    </header>
    if known.is_empty() { <p>"Nothing yet."</p> } else { <FactList class="known" facts={known}/> }
    if not unknown.is_empty() {
      <h3 class="small-caps">"They don’t yet know"</h3>
      <FactList class="unknown" facts={unknown}/>
    }
  </section>
}

// Every fact, as in a book's index.
pub view Index() {
  <section class="index-card">
    <header><h2 class="small-caps">"When they find out"</h2></header>
    if desk.all_facts.is_empty() {
      <p>"There are no facts yet. Choose a scene, and note what it reveals."</p>
    } else {
      <FactList class="index" facts={desk.all_facts}/>
    }
  </section>
}

view FactList(facts: [Fact], ...ul) {
  var rewording: Fact? = none

  <ul ...>
    for fact in facts {
      <li>
        <button
          id={button_id(fact)}
          class="plain"
          aria-label="Reword: {fact}"
          data-tip="Reword"
          on.click={@rewording = fact}
        >
          <i>{fact}</i>
        </button>
        <span class="leader"></span>
        if audience.first_telling(desk.scenes, fact) is some(at) {
          teller = desk.scene_lines[at]
          <button
            class="plain time"
            data-tip="Go to “{teller.name()}”"
            on.click={desk.turn_to(teller.id)}
          >
            {timecode.write(teller.start(desk.scenes))}
          </button>
        } else {
          <span class="time never">"never"</span>
        }
      </li>
    }
  </ul>
  if @rewording is some(fact) { <Rewording fact={fact} on.close={@rewording = none}/> }
}
