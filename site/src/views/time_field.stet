import page
import ../rules/timecode { Seconds }

// A time is taken at Enter or when the field is left, since half of one may mean something else.
pub view TimeField(label: Str, seconds: Seconds, on.enter: Seconds) {
  var id = page.uuid()
  var typed: Text? = none
  var is_refused = false

  // The browser sends no change if the text ends as it began, or if Escape closes the card.
  fn enter() {
    parsed = timecode.parse(@typed else return)
    @is_refused = parsed is none
    if parsed is some(entered) {
      @typed = none
      on.enter(entered)
    }
  }

  <label>
    <span class="small-caps">{label}</span>
    <input
      class="time"
      autocomplete="off"
      aria-invalid={@is_refused}
      aria-describedby="advice-{@id}"
      value={@typed else timecode.write(seconds)}
      on.input={@typed = value}
      on.change={enter()}
      on.blur={enter()}
      on.keydown.escape={enter()}
    />
  </label>

  // This line is always there, or a refusal would move whatever is being clicked below it.
  <p id="advice-{@id}" class="advice" class.refusal={@is_refused} aria-live="polite">
    if @is_refused {
      "Write it like 3:20. It’s still {timecode.write(seconds)}."
    } else {
      "min:sec"
    }
  </p>
}
