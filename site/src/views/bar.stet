// The bar that stays at the top of the window.
import icons { Icon }
import ../history
import ../project
import ./film_menu { FilmMenu }
import ./reel { Reel }
import ./tally { Tally }

pub view Bar() {
  <header class="bar">
    <p class="masthead">"What the Audience Knows"</p>
    <Tally/>
    <Reel/>
    <div class="buttons">
      <button
        class="ghost icon"
        aria-label="Undo"
        data-tip="Undo"
        disabled={not history.can_undo}
        on.click={project.undo()}
      >
        <Icon name={icons.undo_2}/>
      </button>
      <button
        class="ghost icon"
        aria-label="Redo"
        data-tip="Redo"
        disabled={not history.can_redo}
        on.click={project.redo()}
      >
        <Icon name={icons.redo_2}/>
      </button>
      <FilmMenu/>
    </div>
  </header>
}
