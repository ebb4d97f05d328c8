// How the paper differs from a kept cut. It stays in sight, whichever card is open.
import icons { Icon }
import ../comparing

pub view ChangeList() {
  kept = comparing.against else return

  <section class="index-card change-list" aria-label="Change list">
    <header><h2><span class="small-caps">"Changes since"</span>" "<b>{kept.name}</b></h2></header>

    // The arrow keys scroll the list, where the page would have them choose another line.
    <ol
      id="changes"
      aria-label="Changes since {kept.name}"
      tabindex="0"
      on.keydown.up={event.stop_propagation()}
      on.keydown.down={event.stop_propagation()}
    >
      for at, line in comparing.lines key at { <li>{line}</li> }
    </ol>
    <footer>
      <button class="ghost small" on.click={comparing.download()}>
        <Icon name={icons.download}/>"Download the list"
      </button>
      <button class="ghost small" on.click={comparing.stop()}>"Stop comparing"</button>
    </footer>
  </section>
}
