// The sheet of paper, with the film's contents on it.
import ../desk
import ../project
import ../rules/scene { running_time }
import ../rules/timecode
import ./entry { Entry }

pub view Outline() {
  <main class="paper">
    <header>
      <h1>{project.current.title}</h1>
      <p class="small-caps">"Contents"</p>
    </header>
    <ol id="contents" aria-label="Contents">
      for line in desk.lines { <Entry line={line}/> }
    </ol>
    <p class="finis">
      <span class="small-caps">"The End"</span>
      <span class="leader"></span>
      <span class="time">{timecode.write(running_time(desk.scenes))}</span>
    </p>
  </main>
}
