// Where a solver asks for hints, and reads the ones that they've had.
import calls
import editing { Draft }
import icons { Icon }
import locale
import widgets/dialog
import ../../src/asking { Thread }
import ../../src/puzzles { ShownPuzzle }
import ../../src/request { ShownRequest }
import ./conversation { Answered, Question }
import ./help_offer { HelpOfferCard }
import ./puzzle_parts { waiting_for }

pub view SolverPanel(shown: ShownPuzzle, thread: Thread, waiting: ShownRequest?, helpers: [Text]) {
  // A request that's still on its way counts, since it would arrive first and then be withdrawn.
  live has_request =
    waiting?.puzzle_id == shown.id or Server.asking.ask.pending_for(shown.id) is not none

  fn mark_solved() {
    if @has_request {
      is_sure = await dialog.confirm(
        "Withdraw your request?",
        detail: "You'll lose what you wrote, and your place in the queue.",
        accept: "Withdraw it",
        decline: "Keep waiting",
        is_destructive: true,
      )

      if not is_sure { return }
    }

    await Server.asking.set_solved(shown.id, true)
  }

  <div class="stack">
    <div class="row">
      <hgroup style.flex="1">
        <h2>"Your hints"</h2>
        <p>"Only you, {shown.setter} and anyone helping can see these."</p>
        if not helpers.is_empty() {
          <p class="written helping">"Helpers: {locale.list(helpers)}"</p>
        }
      </hgroup>
      if not thread.is_solved {
        <button class="end" on.click={await mark_solved()}>
          <Icon name={icons.check}/>"I've solved it"
        </button>
      }
    </div>
    <div role="log" aria-label="Your hints" style.display="contents">
      for i, exchange in thread.history key i { <Answered exchange={exchange} solver="You"/> }
    </div>
    if waiting is some(asked) and asked.puzzle_id == shown.id {
      <OpenRequest
        key={asked.asked_at.ms()}
        asked={asked}
        status={waiting_for(shown.setter, not helpers.is_empty())}
      />
    } else if thread.is_solved {
      <p class="alert success">
        <Icon name={icons.party_popper}/>
        <span>"You've solved it. Not a word at lunch!"</span>
        if not thread.has_helped {
          <button class="link end" on.click={await Server.asking.set_solved(shown.id, false)}>
            "I spoke too soon"
          </button>
        }
      </p>
      <HelpOfferCard shown={shown} standing={thread.standing}/>
    } else if shown.stage == :closed {
      <p class="muted">"This puzzle has closed, so it takes no new requests."</p>
    } else if waiting is some(elsewhere) {
      <p class="alert">
        <span>
          "You can have one request open at a time, and yours is about "
          <a href="/puzzles/{elsewhere.puzzle_id}">"another puzzle"</a>
          "."
        </span>
      </p>
    } else {
      <AskForm puzzle_id={shown.id}/>
    }
  </div>
}

view AskForm(puzzle_id: Str) {
  <form
    class="card"
    on.submit={
      await Server.asking.ask(puzzle_id, form)
      form.reset()
    }
  >
    <div>
      <label>
        "What have you worked out so far?"
        <textarea
          name="description"
          placeholder="The more you say, the gentler the hint can be. Dead ends count too."
          required
        ></textarea>
      </label>
    </div>
    <button class="primary">"Ask for a small hint"</button>
  </form>
}

view OpenRequest(asked: ShownRequest, status: Str) {
  live decision = calls.deciding_on(asked)
  var is_editing = false

  if @is_editing {
    <RequestEditor asked={asked} on.close={@is_editing = false}/>
  } else {
    <Question asked={asked} solver="You"/>
    <div class="row">
      <span class="status warning">{status}</span>
      <button class="small end" on.click={@is_editing = true}>"Add to it"</button>
      <button class="small ghost" on.click={await Server.asking.withdraw(@decision.seen)}>
        "Withdraw"
      </button>
    </div>
  }
}

view RequestEditor(asked: ShownRequest, on.close) {
  var draft = Draft.of(asked.description)

  <form
    class="card"
    edits={edit @draft}
    key={asked.asked_at.ms()}
    on.submit={
      await Server.asking.reword(asked.asked_at, form)
      on.close()
    }
  >
    <div>
      <label>"Your request" <textarea value={edit @draft} required autofocus></textarea></label>
    </div>
    <div class="row">
      <button class="primary">"Save"</button>
      <button type="button" on.click={on.close()}>"Cancel"</button>
    </div>
  </form>
}
