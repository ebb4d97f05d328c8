import widgets/combobox { MultiSelect, Option }
import ../desk
import ../rules/facts
import ../rules/scene { Fact }

// MultiSelect's own custom entries end at a comma, and a fact may have one. So a new fact is
// offered as one more option.
pub view FactField(
  id: HtmlName,
  label: Str,
  chosen: List<Fact>,
  typed: Str,
  untold: List<Fact> = [],
  on.search: Text,
  on.change: List<Fact>,
) {
  live offered = facts.suggestions(desk.all_facts, typed, noted: chosen)

  <div class="fact-field">
    <label class="small-caps" for={id}>{label}</label>
    <MultiSelect
      id={id}
      placeholder="Type a fact, then press Enter"
      no_options={if facts.tidy(typed).is_empty() { "" } else { "That’s already noted" }}
      chosen={chosen.map(as_option)}
      options={@offered.map(as_option)}
      on.search={on.search(value)}
      on.change={on.change(value.map(option => option.value))}
    >
      view row(option) {
        <span>
          if not desk.all_facts.has(option.value) { <b>"New fact: "</b> }
          {option.label}
        </span>
      }

      view chip(option) {
        <i>{option.label}</i>
        if untold.has(option.value) { <small class="not-told">" not yet told"</small> }
      }
    </MultiSelect>
  </div>
}

fn as_option(fact: Fact) -> Option { Option { value: fact, label: fact } }
