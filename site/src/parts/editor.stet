// What the forms for stores, products, groups and collections have in common.
import calls
import widgets/dialog

// A button that opens a form. A click outside doesn't close it, since that would lose the typing.
pub view Editor(title: Str, edit is_open: Bool, label: view(), children: view(), ...button) {
  <button aria-label={title} on.click={@is_open = true} ...>label()</button>
  if @is_open {
    <dialog.AlertDialog class="roomy" aria-label={title} on.close={@is_open = false}>
      <h2>{title}</h2>
      children()
    </dialog.AlertDialog>
  }
}

// The children are any other buttons, such as Delete.
pub view FormButtons(on.cancel, children: view()) {
  <footer>
    children()
    <button type="button" on.click={on.cancel()}>"Cancel"</button>
    <button class="primary">"Add to draft"</button>
  </footer>
}

// Sheets and pickers find things by name, so no two of a kind may share one.
pub fn refuse_if_taken<Id: Equal>(holder: Id?, editing: Id?) {
  if holder is not none and holder != editing { fail calls.invalid("That name is taken.") }
}

pub fn left_blank() -> calls.CallError { calls.invalid("Enter a name.") }
