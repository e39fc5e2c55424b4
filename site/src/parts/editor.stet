// What the forms for stores, products, groups and collections have in common.
import calls
import ./dialog_button { DialogButton }

// A button that opens one of the forms. Its label may be just an icon, so its name is the title.
pub view Editor(title: Str, edit is_open: Bool, label: view(), children: view(), ...button) {
  <DialogButton
    title={title}
    is_open={edit @is_open}
    dialog_class="roomy"
    label={label}
    aria-label={title}
    ...
  >
    children()
  </DialogButton>
}

// The children are any other buttons, such as Delete.
pub view FormButtons(on.cancel, children: view()) {
  <footer>
    children()
    <button type="button" on.click={on.cancel()}>"Cancel"</button>
    <button class="primary">"Add to draft"</button>
  </footer>
}

// Sheets and pickers find things by name, so no two of a kind may share one.
pub fn refuse_if_taken<Id: Equal>(holder: Id?, editing: Id?) {
  if holder is not none and holder != editing { fail calls.invalid("That name is taken.") }
}

pub fn left_blank() -> calls.CallError { calls.invalid("Enter a name.") }
