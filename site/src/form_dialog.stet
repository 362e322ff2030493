import form_state
import widgets/dialog

// A dialog around the form that has this id. Escape also closes a field's list of choices, so it's
// easily pressed once too often, and this asks before any typing is lost.
pub view FormDialog(form_id: Str, on.close, children: view(), ...dialog) {
  fn leave() {
    if form_state.is_dirty(form_id) {
      question = "Discard what you've typed?"
      if not await dialog.confirm(question, accept: "Discard", decline: "Keep writing") { return }
    }

    await on.close()
  }

  <dialog.AlertDialog on.close={await leave()} ...>children()</dialog.AlertDialog>
}
