// Who is waiting for an answer, and where everyone has got to.
import avatar { Avatar }
import ../../src/insight_map { Insight }
import ../../src/overview { Solver }
import ../../src/puzzles { ShownPuzzle }
import ../../src/request { ShownRequest }
import ./past_time { PastTime }
import ./solver_table { SolverTable }
import ./stuck_diagram { StuckDiagram }
import ./volunteer_list { VolunteerList }

pub view Overview(shown: ShownPuzzle, listed: [Insight], solvers: [Solver]) {
  <div class="side-by-side">
    <div class="stack">
      <h2>"Waiting for you"</h2>
      if solvers.all(it => it.waiting is none) {
        <p class="empty">"Nobody is waiting. Requests will appear here as they come."</p>
      }
      for solver in solvers {
        if solver.waiting is some(asked) { <RequestCard solver={solver} asked={asked}/> }
      }
      if shown.is_mine { <VolunteerList shown={shown}/> }
      if not solvers.is_empty() {
        <h2 style.margin-top="1rem">"Everyone so far"</h2>
        <SolverTable puzzle_id={shown.id} solvers={solvers}/>
      }
    </div>
    <div class="stack">
      <h2>"Where everyone is stuck"</h2>
      <StuckDiagram puzzle_id={shown.id} listed={listed} solvers={solvers}/>
      <p class="muted">
        "Each solver is at every insight that's within their reach. A raised hand means that they're waiting for you."
      </p>
    </div>
  </div>
}

view RequestCard(solver: Solver, asked: ShownRequest) {
  <div class="card stack request">
    <div class="row">
      <Avatar name={solver.name}/>
      <h3>{solver.name}</h3>
      <span class="muted"><PastTime at={asked.asked_at}/></span>
      <a
        class="button end"
        aria-label="Answer {solver.name}"
        href="/desk/{asked.puzzle_id}/solvers/{solver.id}"
      >
        "Answer"
      </a>
    </div>
    <p class="written">{asked.description}</p>
  </div>
}
