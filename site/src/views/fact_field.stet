import widgets/combobox { Combobox }
import ../desk
import ../half_typed { Field }
import ../rules/facts
import ../rules/scene { Fact }
import ./typing { typing }

// This isn't a MultiSelect, whose Enter takes the first option even when nothing has been typed.
pub view FactField(
  id: HtmlName,
  label: Str,
  field: Field,
  chosen: List<Fact>,
  untold: List<Fact> = [],
  on.change: List<Fact>,
) {
  var announcement = ""
  live typed: Text = half_typed.text_in(field) else ""
  live suggested = facts.suggestions(desk.known_facts, @typed, noted: chosen)
  live run = typing(@typed, on.set_text: half_typed.set(field, value))

  fn add(fact: Fact) {
    @run.finish()
    half_typed.clear(field)
    on.change(chosen + [fact])
    @announcement = "Added: {fact}"
  }

  fn remove(fact: Fact) {
    @run.finish()
    Window.focus(id)
    on.change(chosen.filter(other => other != fact))
    @announcement = "Removed: {fact}"
  }

  // The field itself comes after the last chip.
  fn focus_chip(at: Int) {
    if at == chosen.size { Window.focus(id) } else { Window.focus("{id}-{at}") }
  }

  fn press_on_chip(at: Size, key: KeyEvent) {
    match key.key {
      "ArrowLeft" if at > 0 => focus_chip(at - 1)
      "ArrowRight" => focus_chip(at + 1)
      "Home" => focus_chip(0)
      "End" => focus_chip(chosen.size)
      "Backspace" | "Delete" => remove(chosen[at])
      else => return
    }

    key.prevent_default()
  }

  fn press_in_field(key: KeyEvent) {
    @run.press(key)
    if key.key == "Escape" and not @typed.is_empty() {
      half_typed.clear(field)
      key.stop_propagation()  // Otherwise the page would close the card.
    }

    if @typed.is_empty() and chosen.last() is some(last) {
      if key.key == "Backspace" and not key.repeat { remove(last) }
      if key.key == "ArrowLeft" { focus_chip(chosen.size - 1) }
    }
  }

  <div class="fact-field">
    <label class="small-caps" for={id}>{label}</label>
    <div class="multi-select">
      for at, fact in chosen key fact {
        <span class="chip">
          <i>{fact}</i>
          if untold.has(fact) { <small class="not-told">" not yet told"</small> }
          <button
            id="{id}-{at}"
            class="chip-remove"
            tabindex="-1"
            aria-label="Remove: {fact}"
            on.click={remove(fact)}
            on.keydown={press_on_chip(at, event)}
          >
            "×"
          </button>
        </span>
      }
      <Combobox
        id={id}
        placeholder="Type a fact, then press Enter"
        text={@typed}
        options={@suggested.filter(fact => not chosen.has(fact))}
        mode={if @typed.is_empty() { :suggest } else { :auto_highlight }}
        no_options={if facts.tidy(@typed).is_empty() { "" } else { "That’s already noted" }}
        on.beforeinput={@run.before_input(event)}
        on.input={
          @run.go_on()
          half_typed.set(field, value)
        }
        on.pick={add(value)}
        on.keydown={press_in_field(event)}
        on.blur={@run.finish()}
      >
        view row(fact) {
          <span>
            if not desk.known_facts.has(fact) { <b>"New fact: "</b> }
            {fact}
          </span>
        }
      </Combobox>
    </div>
    <span class="sr-only" role="status">{@announcement}</span>
  </div>
}
