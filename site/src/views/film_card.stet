// The card that shows while nothing is selected.
import ../project
import ./time_field { TimeField }
import ./title_field { TitleField }

pub view FilmCard() {
  <section class="index-card">
    <header><h2 class="small-caps">"The film"</h2></header>
    <div class="fields">
      <TitleField
        title={project.current.title}
        placeholder="Untitled film"
        on.retitle={project.change(it => it.title = copy value, in_title: "film")}
      />
      <TimeField
        label="Slot"
        seconds={project.current.slot}
        on.enter={project.change(it => it.slot = value)}
      />
    </div>
  </section>
}
