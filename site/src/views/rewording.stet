import widgets/dialog { Dialog }
import ../desk
import ../dropped
import ../project
import ../rules/facts
import ../rules/scene { Fact }

// The id of the button that rewords a fact. No fact is in two lists at once.
pub fn button_id(fact: Fact) -> HtmlName? { "fact-{try desk.all_facts.find(fact)}" }

pub view Rewording(fact: Fact, on.close) {
  var typed = fact
  live twin = facts.spelled(desk.known_facts.filter(other => other != fact), @typed)
  live wording = @twin else facts.tidy(@typed)

  fn reword() {
    // Only another tab can take the fact away while this dialog is open.
    if not desk.known_facts.has(fact) { dropped.say_so() }
    to = copy @wording
    is_reworded = project.change(it => facts.reword(edit it, fact, to))
    if button_id(if is_reworded { to } else { fact }) is some(id) { Window.focus(id) }
    on.close()
  }

  <Dialog aria-label="Reword a fact" on.close={on.close()}>
    <form on.submit={reword()}>
      <label>"Wording" <input autocomplete="off" value={edit @typed}/></label>
      <p role="status">
        if @twin is some(twin) {
          "“{twin}” is already a fact, so the two will become one."
        } else {
          "It changes in every scene that reveals it or relies on it."
        }
      </p>
      <footer>
        <button type="button" on.click={on.close()}>"Cancel"</button>
        <button class="primary" disabled={@wording.is_empty()}>
          if @twin is none { "Reword" } else { "Merge" }
        </button>
      </footer>
    </form>
  </Dialog>
}
