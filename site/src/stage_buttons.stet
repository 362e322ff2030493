// The buttons that open a puzzle, close it or delete a draft.
import calls
import router
import widgets/dialog
import widgets/toasts
import ../../src/puzzles { ShownPuzzle }
import ../../src/stages
import ./form_dialog { FormDialog }

pub view StageButtons(shown: ShownPuzzle) {
  live decision = calls.deciding_on(shown)
  var is_closing = false

  fn open() {
    detail = if shown.stage == :draft {
      "Everyone will see the puzzle, and can ask you for hints. Its insights stay private."
    } else {
      "People can ask for hints again, and any answer that you published is taken down."
    }

    if await dialog.confirm("Open “{shown.wording.title}”?", detail: detail, accept: "Open it") {
      await Server.stages.open(@decision.seen)
      toasts.show("The puzzle is open.", kind: :success)
    }
  }

  fn delete() {
    question = "Delete this draft and its insights?"
    if await dialog.confirm(question, accept: "Delete", is_destructive: true) {
      await Server.stages.delete_draft(@decision.seen)
      router.push("/")
    }
  }

  if shown.stage == :draft {
    <button class="ghost" on.click={await delete()}>"Delete the draft"</button>
    <button class="primary" on.click={await open()}>"Open to solvers"</button>
  } else if shown.may_close {
    <button on.click={@is_closing = true}>"Close the puzzle"</button>
  } else if shown.is_mine {
    <button on.click={await open()}>"Reopen"</button>
  }
  if @is_closing {
    <FormDialog form_id="closing" aria-label="Close this puzzle?" on.close={@is_closing = false}>
      <form
        id="closing"
        on.submit={
          await Server.stages.close(@decision.seen, form)
          @is_closing = false
        }
      >
        <h2>"Close this puzzle?"</h2>
        <p class="muted">"It takes no new requests. Any that are waiting can still be answered."</p>
        if shown.is_mine {
          <label>
            "The answer (optional)"
            <textarea name="solution"></textarea>
          </label>
          <p class="muted">"Everyone can choose to unfold this. Your insights stay private."</p>
        }
        <footer>
          <button type="button" on.click={@is_closing = false}>"Cancel"</button>
          <button class="primary">"Close it"</button>
        </footer>
      </form>
    </FormDialog>
  }
}
