import form_state
import widgets/dialog

// A dialog around the form that has this id. Escape also closes a field's list of choices, so it's
// easily pressed once too often, and this asks before any typing is lost.
pub view FormDialog(form_id: Str, on.close, children: view(), ...dialog) {
  fn leave() {
    if form_state.is_dirty(form_id) {
      is_sure = await dialog.confirm(
        "Discard what you've typed?",
        accept: "Discard",
        decline: "Keep writing",
        is_destructive: true,
      )

      if not is_sure { return }
    }

    await on.close()
  }

  <dialog.AlertDialog on.close={await leave()} ...>children()</dialog.AlertDialog>
}
