// Where the setter or a helper reads one solver's request, ticks what it shows, and answers it.
import icons { Icon }
import ../../src/answering { FiledExchange, Step }
import ../../src/group_hint { Audience }
import ../../src/puzzles
import ../../src/worded_hint { WordedHint }
import ./answer_panel { AnswerPanel }
import ./conversation { Answered, Question }
import ./group_hint_dialog { GroupHintDialog }
import ./layout { Shell }
import ./stops { answering_with_stops }

view SolverFileScreen(id: Text, solver_id: Text) at "/desk/{id}/solvers/{solver_id}" in Shell {
  live shown = await Server.puzzles.one(id)
  live file = await Server.answering.file(id, solver_id)
  live stops = answering_with_stops(id, solver_id, @file)

  // This is a copy, so that the list stays as it was shown, even if this solver's request ends.
  var listed: (WordedHint, Audience)? = none

  fn list_everyone(hint: WordedHint) {
    @listed = (hint, await Server.group_hint.audience(id, hint))
  }

  <title>"{@file.name} · {@shown.wording.title}"</title>
  <header>
    <hgroup><h1>{@file.name}</h1><p>{@shown.wording.title}</p></hgroup>
    <a class="button ghost" href="/desk/{id}"><Icon name={icons.arrow_left}/>"Back to your desk"</a>
  </header>
  <div class="side-by-side">
    <div class="stack">
      if @file.waiting is some(asked) {
        <h2>"Tick what this shows"</h2>
        <Question asked={asked} solver={@file.name}/>
      } else {
        <h2>"What they've shown"</h2>
      }
      <div class="steps" role="group" aria-label="Insights">
        for step in @file.steps {
          <StepBox solver_id={solver_id} step={step} on.tick={@stops.tick(step.insight_id, value)}/>
        }
      </div>
    </div>
    <div class="stack">
      <h2>"The gentlest hint"</h2>
      if @listed is some((hint, audience)) {
        <GroupHintDialog puzzle_id={id} hint={hint} audience={audience} on.close={@listed = none}/>
      }
      if @file.waiting is some(asked) {
        <AnswerPanel
          asked={asked}
          file={@file}
          stops={@stops}
          on.list_everyone={await list_everyone(value)}
        />
      } else {
        <p class="empty">"{@file.name} has no request open. You can send a hint when they ask."</p>
      }
    </div>
  </div>
  if not @file.history.is_empty() {
    <section>
      <h2>"So far"</h2>
      <div class="stack long-form">
        for i, filed in @file.history key i { <FiledAnswer filed={filed} solver={@file.name}/> }
      </div>
    </section>
  }
}

// Saying what each hint was for lets one person follow on from another.
view FiledAnswer(filed: FiledExchange, solver: Str) {
  <Answered exchange={filed.shown} solver={solver}>
    if filed.insight_title is some(title) {
      <p class="muted toward">"toward “{title}”"</p>
    } else if filed.shown.strength is not none {
      <p class="muted toward">"toward a removed insight"</p>
    }
  </Answered>
}

view StepBox(solver_id: Str, step: Step, on.tick: Bool) {
  // The box shows the value that's being saved until the server replies.
  live saving = Server.answering.set_tick.pending_for(step.insight_id)
  live is_ticked = if @saving is some(call) and call.solver_id == solver_id {
    call.is_ticked
  } else {
    step.reach == :found
  }

  <label class="step" class.ticked={@is_ticked}>
    <input
      type="checkbox"
      aria-label={step.title}
      checked={@is_ticked}
      on.change={on.tick(checked)}
    />
    <span class="title">
      {step.title}
      if step.hints_used > 0 { <small>"{step.hints_used} of 3 hints sent"</small> }
    </span>
    if step.reach == :within_reach { <span class="badge primary">"Within reach"</span> }
  </label>
}
