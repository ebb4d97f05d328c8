import browser
import page
import ../half_typed
import ../rules/timecode { Seconds }
import ./typing { typing }

type Refusal = unreadable | zero

// A time is taken at Enter or when the field is left, since half of one may mean something else.
// This doesn't wait for on.change, which the browser leaves out if the text ends as it began.
// A heading can run longer than any time that can be typed, so `seconds` is a plain Int.
pub view TimeField(label: Str, seconds: Int, zero_refusal: Str? = none, on.enter: Seconds) {
  var id = page.uuid()
  var refusal: Refusal? = none
  live typed = half_typed.text_in(:time)
  live resting = timecode.write(seconds)
  live run = typing(@typed, on.set_text: half_typed.set(:time, value, resting: @resting))

  task clear_refusal {
    run while @typed is none

    @refusal = none
  }

  fn enter() {
    if @typed is some(text) {
      match timecode.parse(text) {
        none => @refusal = :unreadable
        some(0) if zero_refusal is not none => @refusal = :zero
        some(entered) => {
          half_typed.clear(:time)
          on.enter(entered)
        }
      }
    }

    if @typed is none { @run.finish() }
  }

  fn leave() {
    @run.finish()
    if @typed is none { return }

    // The field stays the active element if it's the whole tab that has been left.
    if document.active_element?.id == "time-{@id}" {
      half_typed.take_time_unseen(() => enter())
    } else {
      enter()
    }
  }

  <label>
    <span class="small-caps">{label}</span>
    <input
      id="time-{@id}"
      class="time"
      autocomplete="off"
      aria-invalid={@refusal is not none}
      aria-describedby="advice-{@id}"
      value={@typed else @resting}
      on.beforeinput={@run.before_input(event)}
      on.input={
        @run.go_on()
        half_typed.set(:time, value, resting: @resting)
      }
      on.blur={leave()}
      on.keydown={@run.press(event)}
      on.keydown.enter={enter()}
      on.keydown.escape={enter()}
    />
  </label>

  // This line is always there, or a refusal would move whatever is being clicked below it.
  <p id="advice-{@id}" class="advice" class.refusal={@refusal is not none} aria-live="polite">
    if @refusal == :zero and zero_refusal is some(advice) {
      {advice}
    } else if @refusal == :unreadable {
      "Write it like 3:20. It’s still {@resting}."
    } else {
      "min:sec"
    }
  </p>
}
