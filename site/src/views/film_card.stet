// The card that shows while nothing is selected.
import ../project
import ./time_field { TimeField }

pub view FilmCard() {
  <section class="index-card">
    <header><h2 class="small-caps">"The film"</h2></header>
    <div class="fields">
      <label>
        <span class="small-caps">"Title"</span>
        <input
          id="title"
          autocomplete="off"
          placeholder="Untitled film"
          value={project.current.title}
          on.focus={project.start_typing()}
          on.input={project.change(it => it.title = copy value, field: "film title")}
        />
      </label>
      <TimeField
        label="Slot"
        seconds={project.current.slot}
        on.enter={project.change(it => it.slot = value)}
      />
    </div>
  </section>
}
