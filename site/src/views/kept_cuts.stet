// The card that lists the cuts that have been kept.
import icons { Icon }
import ../comparing
import ../desk
import ../dropped
import ../project
import ../rules/audience
import ../rules/cut { Cut }
import ../rules/going_back
import ../rules/keeping
import ../rules/scene { running_time }
import ../rules/sharing
import ../rules/timecode
import ./naming { Naming }

pub view KeptCuts() {
  var is_keeping = false
  var renaming: Cut? = none

  <section class="index-card" aria-label="Kept cuts">
    <header><h2 class="small-caps">"Kept cuts"</h2></header>
    if project.current.cuts.is_empty() {
      <p>"Keep a cut to go back to it later, or to list what has changed since."</p>
    } else {
      <ol>
        for kept in project.current.cuts { <KeptCut kept={kept} on.rename={@renaming = kept}/> }
      </ol>
    }
    <button id="keep" on.click={@is_keeping = true}>
      <Icon name={icons.bookmark}/>"Keep this cut"
    </button>
  </section>
  if @is_keeping {
    <Naming
      heading="A name for this cut"
      verb="Keep"
      name=""
      others={project.current.cuts}
      on.name={project.change(it => keeping.keep(edit it, value))}
      on.close={@is_keeping = false}
    />
  }

  if @renaming is some(kept) {
    <Naming
      heading="A new name for this cut"
      verb="Rename"
      name={kept.name}
      others={keeping.all_but(project.current.cuts, kept)}
      on.name={rename(kept, value)}
      on.close={@renaming = none}
    />
  }
}

view KeptCut(kept: Cut, on.rename) {
  live scenes = sharing.outline_of(project.current, kept).scenes()
  live note_count = audience.margins(@scenes).sum(notes => notes.size)

  <li class="kept-cut">
    <p class="summary">
      <b class="cut-name">{kept.name}</b>
      <span class="leader"></span>
      <span class="time">{timecode.write(running_time(@scenes))}</span>
    </p>
    <p class="standing">
      <span>{@note_count.with_noun("margin note", "margin notes")}</span>
      if going_back.is_on_paper(desk.shown, kept) { <i class="on-paper">"on the paper"</i> }
    </p>
    <div class="actions">
      <button
        class="small"
        aria-label="Go back to it: {kept.name}"
        on.click={project.change(it => going_back.go_back(edit it, kept))}
      >
        "Go back to it"
      </button>
      <button
        id="compare-{kept.id}"
        class="small"
        aria-label="Compare: {kept.name}"
        on.click={comparing.start(kept)}
      >
        "Compare"
      </button>
      <button
        class="ghost icon small end"
        aria-label="Rename {kept.name}"
        data-tip="Rename"
        on.click={on.rename()}
      >
        <Icon name={icons.pencil}/>
      </button>
      <button
        class="ghost icon small"
        aria-label="Remove {kept.name}"
        data-tip="Remove"
        on.click={remove(kept)}
      >
        <Icon name={icons.trash}/>
      </button>
    </div>
  </li>
}

fn rename(kept: Cut, name: Str) {
  // Only another tab can take the cut away while its dialog is open.
  if not project.current.cuts.any(other => other.is_same_as(kept)) {
    dropped.say_so()
    Window.focus("keep")
  }

  project.change(it => keeping.rename(edit it, kept, name))
}

fn remove(kept: Cut) {
  if project.change(it => keeping.remove(edit it, kept)) { Window.focus("keep") }
}
