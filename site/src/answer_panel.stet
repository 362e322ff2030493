// The ways to answer a request: the proposed hint, another that's within reach, or a reply.
import router
import widgets/toasts
import ../../src/answering { SolverFile }
import ../../src/group_hint { Audience }
import ../../src/request { ShownRequest }
import ../../src/worded_hint { WordedHint }
import ./group_hint_dialog { GroupHintDialog }
import ./hint_preview { HintPreview }
import ./stops { answering_with_stops }

pub view AnswerPanel(asked: ShownRequest, file: SolverFile, stops: answering_with_stops) {
  // Until a tick has been saved, the hints are still the ones from before it.
  live is_stale = not Server.answering.set_tick.pending.is_empty()

  // This is a copy, so that the list stays as it was shown, even if this request ends.
  var listed: (WordedHint, Audience)? = none

  fn list_everyone(hint: WordedHint) {
    @listed = (hint, await Server.group_hint.audience(asked.puzzle_id, hint))
  }

  fn release(hint: WordedHint) {
    await stops.release(asked, hint)
    back_to_desk("Hint sent to {file.name}.")
  }

  fn back_to_desk(message: Str) {
    toasts.show(message, kind: :success)
    router.push("/desk/{asked.puzzle_id}")
  }

  if @listed is some((hint, audience)) {
    <GroupHintDialog
      puzzle_id={asked.puzzle_id}
      hint={hint}
      audience={audience}
      on.close={@listed = none}
    />
  }
  if file.waiting is none { return }
  if file.proposal is some(hint) {
    <div class="card stack sheet-of-paper proposal" aria-live="polite" aria-busy={@is_stale}>
      <HintPreview hint={hint}/>
      <div class="row">
        <button class="primary" disabled={@is_stale} on.click={await release(hint)}>
          "Release this hint"
        </button>
        if file.is_anyone_else_waiting {
          <button disabled={@is_stale} on.click={await list_everyone(hint)}>
            "Release to everyone waiting"
          </button>
        }
      </div>
    </div>
  } else if file.steps.all(step => step.reach == :found) {
    <p class="alert success">
      "{file.name} has every insight, so there's nothing left to hint at."
    </p>
  } else {
    <p class="alert warning">
      "{file.name} has had every hint that's within reach. Tick what they have now, or write a reply."
    </p>
  }
  if not file.others.is_empty() {
    <details>
      <summary>"Are they on another track? {file.others.size} more within reach"</summary>
      <div class="stack">
        for hint in file.others {
          <div class="card stack">
            <HintPreview hint={hint}/>
            <div>
              <button
                aria-label="Release this instead: {hint.title}"
                disabled={@is_stale}
                on.click={await release(hint)}
              >
                "Release this instead"
              </button>
            </div>
          </div>
        }
      </div>
    </details>
  }
  <form
    on.submit={
      await stops.reply(asked, form)
      back_to_desk("Reply sent to {file.name}.")
    }
  >
    <div><label>"Or write a reply" <textarea name="text" required></textarea></label></div>
    <button>"Send the reply"</button>
  </form>
}
