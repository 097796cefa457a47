// What the forms have in common.
import icons { Icon }
import text_search
import widgets/combobox
import widgets/dialog
import ../rules/refusal { Refusal }

const max_suggestions = 30

// A text field that offers what has been entered before, so that a name is spelled the same way
// again.
pub view SuggestingField(
  id: HtmlName,
  label: Str,
  edit text: Text,
  known: [Text],
  placeholder: Str = "",
) {
  live matches = Set.of(
    known.filter(option => option != @text and text_search.contains(option, @text.trim()))
  ).keys()

  <div class="field">
    <label for={id}>{label}</label>
    <combobox.Combobox
      id={id}
      text={@text}
      options={@matches[..min(@matches.size, max_suggestions)]}
      no_options=""
      placeholder={placeholder}
      on.input={@text = value}
      on.pick={@text = value}
    >
      view row(option) { {option} }
    </combobox.Combobox>
  </div>
}

pub view Problem(refusal: Refusal?) {
  if refusal is some(reason) { <p class="alert danger" role="alert">{reason.message}</p> }
}

// A click outside it does nothing, so that a half-filled form isn't lost by a slip.
pub view FormDialog(
  title: Str,
  refusal: Refusal?,
  children: view(),
  on.save,
  on.close,
  accept: Str = "Save",
) {
  <dialog.AlertDialog aria-label={title} on.close={on.close()}>
    <form on.submit={on.save()}>
      <h2>{title}</h2>
      children()
      <Problem refusal={refusal}/>
      <footer>
        <button type="button" on.click={on.close()}>"Cancel"</button>
        <button class="primary">{accept}</button>
      </footer>
    </form>
  </dialog.AlertDialog>
}

// Which record a screen's form is open on.
pub type Editing = new | existing(Size)

pub fn Editing.id(self) -> Size? {
  if self is :existing(id) { id } else { none }
}

pub view EditButton(name: Str, on.click) {
  <button class="ghost icon" aria-label="Edit {name}" data-tip="Edit" on.click={on.click()}>
    <Icon name={icons.pencil}/>
  </button>
}
