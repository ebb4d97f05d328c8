import widgets/dialog { Dialog }
import ../desk
import ../project
import ../rules/facts
import ../rules/scene { Fact }

pub view Rewording(fact: Fact, on.close) {
  var typed = fact
  live twin = facts.spelled(desk.all_facts.filter(other => other != fact), @typed)
  live wording = @twin else facts.tidy(@typed)

  fn reword() {
    to = copy @wording
    project.change(it => facts.reword(edit it, fact, to))
    on.close()
  }

  <Dialog aria-label="Reword a fact" on.close={on.close()}>
    <form on.submit={reword()}>
      <label>"Wording" <input autocomplete="off" value={edit @typed}/></label>
      <p role="status">
        if @twin is some(twin) {
          "“{twin}” is already a fact, so the two will become one."
        } else {
          "It changes in every scene that reveals it or relies on it."
        }
      </p>
      <footer>
        <button type="button" on.click={on.close()}>"Cancel"</button>
        <button class="primary" disabled={@wording.is_empty()}>
          if @twin is none { "Reword" } else { "Merge" }
        </button>
      </footer>
    </form>
  </Dialog>
}
