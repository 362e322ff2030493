// Where someone who has solved a puzzle offers to help, and sees what became of that.
import icons { Icon }
import router
import widgets/dialog
import ../../src/helping
import ../../src/puzzles { ShownPuzzle }
import ../../src/volunteer { Standing }

pub view HelpOfferCard(shown: ShownPuzzle, standing: Standing) {
  fn offer() {
    is_sure = await dialog.confirm(
      "Offer to help with this puzzle?",
      detail: "{shown.setter} will see your email address. Once you're accepted, you'll be named to its solvers, and can never ask about this puzzle again.",
      accept: "Send my offer",
    )

    if is_sure { await Server.helping.offer(shown.id) }
  }

  if standing == :not_helping and shown.stage != :open { return }
  <div class="card stack help-offer">
    <p role="status">
      match standing {
        :not_helping => "Others may still be stuck. You could help to answer them."
        :offered => "You've offered to help, and it's up to {shown.setter} now."
        :declined => "{shown.setter} declined your offer to help."
        :helping => "You're helping with this puzzle."
      }
    </p>
    if standing == :helping {
      <div class="row">
        <a class="button primary" href="/desk/{shown.id}">"Go to your desk"</a>
        <StepDownButton puzzle_id={shown.id}/>
      </div>
    } else if standing == :offered {
      <div>
        <button on.click={await Server.helping.take_back(shown.id)}>"Take back my offer"</button>
      </div>
    } else if shown.stage == :open {
      <div>
        <button on.click={await offer()}><Icon name={icons.hand_helping}/>"Offer to help"</button>
      </div>
    }
  </div>
}

pub view StepDownButton(puzzle_id: Str) {
  fn step_down() {
    is_sure = await dialog.confirm(
      "Stop helping with this puzzle?",
      detail: "You'll lose the desk, and your ticks and answers stay. You can offer again while it's open.",
      accept: "Stop helping",
      is_destructive: true,
    )

    if not is_sure { return }
    await Server.helping.step_down(puzzle_id)
    router.replace("/puzzles/{puzzle_id}")
  }

  <button on.click={await step_down()}>"Step down"</button>
}
