import ../history
import ./typing { typing }

// A title is taken as it's typed.
pub view TitleField(title: Text, placeholder: Str, on.retitle: Text) {
  live run = typing(title, on.set_text: on.retitle(value))

  <label>
    <span class="small-caps">"Title"</span>
    <input
      id="title"
      autocomplete="off"
      placeholder={placeholder}
      value={title}
      on.focus={history.start_title_visit()}
      on.beforeinput={@run.before_input(event)}
      on.input={
        @run.go_on()
        on.retitle(value)
      }
      on.keydown={@run.press(event)}
      on.blur={@run.finish()}
    />
  </label>
}
