// The bar that stays at the top of the window.
import icons { Icon }
import ../project
import ./film_menu { FilmMenu }
import ./reel { Reel }
import ./tally { Tally }

pub view Bar() {
  <header class="bar">
    <p class="masthead">"What the Audience Knows"</p>
    <Tally/>
    <Reel/>
    <div class="buttons">
      <button
        class="ghost icon"
        aria-label="Undo"
        data-tip="Undo"
        disabled={not project.can_undo}
        on.click={project.step_back()}
      >
        <Icon name={icons.undo_2}/>
      </button>
      <button
        class="ghost icon"
        aria-label="Redo"
        data-tip="Redo"
        disabled={not project.can_redo}
        on.click={project.step_forward()}
      >
        <Icon name={icons.redo_2}/>
      </button>
      <FilmMenu/>
    </div>
  </header>
}
