// The diagram of where everyone is stuck. A solver is at each insight that's within their reach.
import icons { Icon }
import ../../src/answering { Step }
import ../../src/insight_map { Insight }
import ../../src/overview { Solver }
import ./diagram { BoxTitle, Diagram }
import ./diagram_layout { Node }
import ./diagram_sizes { box_height_with_names }

// The box below all of the insights, whose ids start at 1.
const finish_id = 0

pub view StuckDiagram(puzzle_id: Str, listed: [Insight], solvers: [Solver]) {
  <Diagram nodes={nodes_for(listed, solvers)} label="Where everyone is stuck">
    view content(id) {
      if listed.first_where(it => it.id == id) is some(insight) {
        <InsightBox puzzle_id={puzzle_id} insight={insight} solvers={solvers}/>
      } else {
        <FinishBox puzzle_id={puzzle_id} solvers={solvers}/>
      }
    }
  </Diagram>
}

fn nodes_for(listed: [Insight], solvers: [Solver]) -> List<Node> {
  var nodes = listed.map(insight => {
    names = solvers.count(it => is_stuck_at(it, insight.id))
    height = box_height_with_names(insight.details.title, names)
    Node { id: insight.id, needs: insight.details.needs, height }
  })

  last_ids = listed.map(it => it.id).filter(id => not nodes.any(node => node.needs.has(id)))
  height = box_height_with_names("The finish", solvers.count(has_finished))
  nodes.push(Node { id: finish_id, needs: last_ids, height })
  nodes
}

fn step_at(solver: Solver, id: Int) -> Step? { solver.steps.first_where(it => it.insight_id == id) }

fn is_stuck_at(solver: Solver, id: Int) -> Bool {
  not solver.is_solved and step_at(solver, id)?.reach == :within_reach
}

fn has_finished(solver: Solver) -> Bool {
  solver.is_solved or solver.steps.all(it => it.reach == :found)
}

fn tally(count: Int, solvers: [Solver]) -> Text {
  if count == 0 { "nobody yet" } else { "{count} of {solvers.size}" }
}

view InsightBox(puzzle_id: Str, insight: Insight, solvers: [Solver]) {
  live stuck = solvers.filter(it => is_stuck_at(it, insight.id))
  live found_by = solvers.count(it => step_at(it, insight.id)?.reach == :found)

  <div class="box" class.stuck={not @stuck.is_empty()} data-insight={insight.id}>
    <BoxTitle title={insight.details.title}/>
    <small>"Shown by {tally(@found_by, solvers)}"</small>
    for solver in @stuck {
      <NameTag
        puzzle_id={puzzle_id}
        solver={solver}
        hints={step_at(solver, insight.id)?.hints_used else 0}
      />
    }
  </div>
}

view FinishBox(puzzle_id: Str, solvers: [Solver]) {
  live finished = solvers.filter(has_finished)

  <div class="box finish">
    <strong>"The finish"</strong>
    <small>"Reached by {tally(@finished.size, solvers)}"</small>
    for solver in @finished {
      <NameTag puzzle_id={puzzle_id} solver={solver} hints={solver.hints_used}/>
    }
  </div>
}

view NameTag(puzzle_id: Str, solver: Solver, hints: Int) {
  <a href="/desk/{puzzle_id}/solvers/{solver.id}" class.waiting={solver.waiting is not none}>
    if solver.waiting is not none {
      <Icon name={icons.hand}/><span class="sr-only">"Waiting: "</span>
    }
    <span class="name">{solver.name}</span>
    if hints > 0 {
      <span class="hints">{hints.with_noun("hint", "hints")}</span>
    }
  </a>
}
