// The ways to answer a request: the proposed hint, another that's within reach, or a reply.
import ../../src/answering { SolverFile }
import ../../src/request { ShownRequest }
import ../../src/worded_hint { WordedHint }
import ./back_to_desk { back_to_desk }
import ./hint_preview { HintPreview }
import ./stops { answering_with_stops }

pub view AnswerPanel(
  asked: ShownRequest,
  file: SolverFile,
  stops: answering_with_stops,
  on.list_everyone: WordedHint,
) {
  // Until a tick has been saved, the hints are still the ones from before it.
  live is_stale = stops.is_saving_tick

  fn release(hint: WordedHint) {
    await stops.release(asked, hint)
    back_to_desk(asked.puzzle_id, "Hint sent to {file.name}.")
  }

  if file.proposal is some(hint) {
    <div class="card stack sheet-of-paper proposal" aria-live="polite" aria-busy={@is_stale}>
      <HintPreview hint={hint}/>
      <div class="row">
        <button class="primary" disabled={@is_stale} on.click={await release(hint)}>
          "Release this hint"
        </button>
        if file.is_anyone_else_waiting {
          <button disabled={@is_stale} on.click={await on.list_everyone(hint)}>
            "Release to everyone waiting"
          </button>
        }
      </div>
    </div>
  } else if file.steps.all(step => step.reach == :found) {
    <p class="alert success">
      "{file.name} has every insight, so there's nothing left to hint at."
    </p>
  } else {
    <p class="alert warning">
      "{file.name} has had every hint that's within reach. Tick what they have now, or write a reply."
    </p>
  }
  if not file.others.is_empty() {
    <details>
      <summary>"Are they on another track? {file.others.size} more within reach"</summary>
      <div class="stack">
        for hint in file.others {
          <div class="card stack">
            <HintPreview hint={hint}/>
            <div>
              <button
                aria-label="Release this instead: {hint.title}"
                disabled={@is_stale}
                on.click={await release(hint)}
              >
                "Release this instead"
              </button>
            </div>
          </div>
        }
      </div>
    </details>
  }
  <form
    on.submit={
      await stops.reply(asked, form)
      back_to_desk(asked.puzzle_id, "Reply sent to {file.name}.")
    }
  >
    <div><label>"Or write a reply" <textarea name="text" required></textarea></label></div>
    <button>"Send the reply"</button>
  </form>
}
