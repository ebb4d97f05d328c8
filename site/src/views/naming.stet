import widgets/dialog { Dialog }
import ../rules/cut { Cut }
import ../rules/keeping

// Asks for a kept cut's name, until it gets one that none of the `others` has.
pub view Naming(heading: Str, verb: Str, name: Str, others: [Cut], on.name: Text, on.close) {
  var typed: Text = name
  var was_sent = false
  live refusal = if @was_sent { keeping.refusal(others, @typed) } else { none }

  fn send() {
    @was_sent = true
    if @refusal is not none { return Window.focus("cut-name") }
    on.name(@typed)
    on.close()
  }

  <Dialog aria-label={heading} on.close={on.close()}>
    <h2>{heading}</h2>
    <form on.submit={send()}>
      <label>
        "Name"
        <input
          id="cut-name"
          autocomplete="off"
          aria-invalid={@refusal is not none}
          aria-describedby="cut-name-refusal"
          value={edit @typed}
        />
      </label>
      <p id="cut-name-refusal" class="refusal" role="alert">
        match @refusal {
          some(:blank) => "A kept cut needs a name."
          some(:taken(by)) => "There’s already a cut called “{by}”."
          none => {}
        }
      </p>
      <footer>
        <button type="button" on.click={on.close()}>"Cancel"</button>
        <button class="primary">{verb}</button>
      </footer>
    </form>
  </Dialog>
}
