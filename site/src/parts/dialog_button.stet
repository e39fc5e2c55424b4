import widgets/dialog

// A button that opens a dialog with a title. A click outside doesn't close it, since that would
// lose what was typed or picked. The children are the dialog's, and start afresh each time it
// opens.
pub view DialogButton(
  title: Str,
  edit is_open: Bool,
  dialog_class: Literal = "",
  label: view() = view() { {title} },
  children: view(),
  ...button,
) {
  <button on.click={@is_open = true} ...>label()</button>
  if @is_open {
    <dialog.AlertDialog class={dialog_class} aria-label={title} on.close={@is_open = false}>
      <h2>{title}</h2>
      children()
    </dialog.AlertDialog>
  }
}
