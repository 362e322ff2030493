// Shows a hint and who will get it, and sends it to them all.
import calls
import locale
import ../../src/group_hint { Audience }
import ../../src/worded_hint { WordedHint }
import ./back_to_desk { back_to_desk }
import ./conversation { Question }
import ./form_dialog { FormDialog }
import ./hint_preview { HintPreview }

pub view GroupHintDialog(puzzle_id: Str, hint: WordedHint, audience: Audience, on.close) {
  // Once it's on its way, it's too late to cancel.
  live is_sending = not Server.group_hint.release.pending.is_empty()

  fn send() {
    // allow(unchecked-edit): The hint is a copy, which no refresh changes.
    chosen = calls.Seen.of(hint)
    count = await Server.group_hint.release(puzzle_id, audience.recipients, chosen) catch e {
      if e.kind != :invalid { fail e }
      return back_to_desk(puzzle_id, "Nothing was sent. {e.message}", kind: :warning)
    }

    back_to_desk(puzzle_id, "Hint sent to {count.with_noun("person", "people")}.")
  }

  <FormDialog
    form_id="group-hint"
    aria-label="Send this hint?"
    on.close={if not @is_sending { on.close() }}
  >
    <form id="group-hint" on.submit={await send()}>
      <h2 tabindex="-1" autofocus>"Send this hint?"</h2>
      <div class="stack"><HintPreview hint={hint}/></div>
      <h3>"Who will get it"</h3>
      if audience.recipients.is_empty() { <p class="empty">"Nobody is waiting for this hint."</p> }
      for waiter in audience.recipients { <Question asked={waiter.asked} solver={waiter.name}/> }
      if not audience.left_out.is_empty() {
        names = locale.list(audience.left_out.map(it => it.name))
        <p class="alert warning written">
          "{names} will keep waiting, since they have a gentler hint within reach, or this one doesn't fit what they've shown or been sent."
        </p>
      }
      <footer>
        <button type="button" disabled={@is_sending} on.click={on.close()}>"Cancel"</button>
        <button class="primary">"Send it"</button>
      </footer>
    </form>
  </FormDialog>
}
