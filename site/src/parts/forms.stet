// What the forms have in common.
import text_search
import widgets/combobox
import ../rules/refusal { Refusal }

const max_suggestions = 30

// A text field that offers what has been entered before, so that a name is spelled the same way
// again.
pub view SuggestingField(
  id: HtmlName,
  label: Str,
  edit text: Text,
  known: [Text],
  placeholder: Str = "",
) {
  live matches = Set.of(
    known.filter(option => option != @text and text_search.contains(option, @text.trim()))
  ).keys()

  <div class="field">
    <label for={id}>{label}</label>
    <combobox.Combobox
      id={id}
      text={@text}
      options={@matches[..min(@matches.size, max_suggestions)]}
      no_options=""
      placeholder={placeholder}
      on.input={@text = value}
      on.pick={@text = value}
    >
      view row(option) { {option} }
    </combobox.Combobox>
  </div>
}

pub view Problem(refusal: Refusal?) {
  if refusal is some(reason) { <p class="alert danger" role="alert">{reason.message}</p> }
}
