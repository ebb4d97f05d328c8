import browser
import page
import ../desk { Unentered }
import ../rules/timecode { Seconds }
import ./typing { typing }

type Refusal = unreadable | zero

// A time is taken at Enter or when the field is left, since half of one may mean something else.
// This doesn't wait for on.change, which the browser leaves out if the text ends as it began.
// A heading can run longer than any time that can be typed, so `seconds` is a plain Int.
pub view TimeField(label: Str, seconds: Int, zero_refusal: Str? = none, on.enter: Seconds) {
  var id = page.uuid()
  var refusal: Refusal? = none
  live typed = desk.unentered.time
  live run = typing(@typed, on.put_back: hold(value))

  // The text that the field would show anyway is no entry, so the field goes on following the film.
  fn hold(text: Text?) {
    time = if text == timecode.write(seconds) { none } else { text }
    desk.set_unentered(Unentered { ..desk.unentered, time })
  }

  task clear_refusal {
    run while @typed is none

    @refusal = none
  }

  fn enter() {
    if @typed is some(text) {
      match timecode.parse(text) {
        none => @refusal = :unreadable
        some(0) if zero_refusal is not none => @refusal = :zero
        some(entered) => {
          hold(none)
          on.enter(entered)
        }
      }
    }

    if @typed is none { @run.finish() }
  }

  fn leave() {
    @run.finish()
    if @typed is none { return }
    before = copy desk.scenes
    enter()

    // The field stays the active element if it's the whole tab that has been left.
    if document.active_element?.id == "time-{@id}" { desk.watch_new_lengths(before) }
  }

  <label>
    <span class="small-caps">{label}</span>
    <input
      id="time-{@id}"
      class="time"
      autocomplete="off"
      aria-invalid={@refusal is not none}
      aria-describedby="advice-{@id}"
      value={@typed else timecode.write(seconds)}
      on.beforeinput={@run.before_input(event)}
      on.input={
        @run.go_on()
        hold(value)
      }
      on.blur={leave()}
      on.keydown={@run.press(event)}
      on.keydown.enter={enter()}
      on.keydown.escape={enter()}
    />
  </label>

  // This line is always there, or a refusal would move whatever is being clicked below it.
  <p id="advice-{@id}" class="advice" class.refusal={@refusal is not none} aria-live="polite">
    if @refusal == :zero and zero_refusal is some(advice) {
      {advice}
    } else if @refusal == :unreadable {
      "Write it like 3:20. It’s still {timecode.write(seconds)}."
    } else {
      "min:sec"
    }
  </p>
}
