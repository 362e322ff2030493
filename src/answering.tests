import server/scenarios { TestClient }
import ./account { joined, signed_in }
import ./asking
import ./main { play }
import ./people { invited }
import ./stages { open_diamond }
import ./insights

with scenarios

// A solver of a puzzle, and the calls that pass between them and its setter.
pub data Pair { setter: TestClient, puzzle_id: Text, solver: TestClient, solver_id: Text }

// Adds a solver, who asks for help.
pub fn stuck(name: Str, setter: TestClient, puzzle_id: Str) -> Pair {
  (solver, solver_id) = invited(name)
  solver.send(Server.asking.ask(puzzle_id, "{name} is stuck"))
  Pair { setter, puzzle_id, solver, solver_id }
}

// Ann has opened the diamond, and Bo has asked about it.
pub fn ann_and_bo() -> Pair {
  ann = joined("ann")
  stuck("bo", ann, open_diamond(ann))
}

pub fn Pair.file(self) -> SolverFile { @setter.send(Server.answering.file(@puzzle_id, @solver_id)) }

pub fn Pair.tick(self, ids: [Int], is_ticked: Bool = true) {
  for id in ids {
    @setter.send(Server.answering.set_tick(id, @puzzle_id, @solver_id, is_ticked))
  }
}

test "the proposal follows one solver's ticks, and nobody else's" {
  play(() => {
    bo = ann_and_bo()
    cy = stuck("cy", bo.setter, bo.puzzle_id)
    bo.tick([1])
    expect bo.file().proposal?.text == "B nudge"
      and bo.file().others.map(it => it.text) == ["C nudge"]
    expect bo.file().steps.map(it => it.reach) == [:found, :within_reach, :within_reach, :later]
    expect cy.file().proposal?.text == "A nudge"
    bo.tick([1], is_ticked: false)
    expect bo.file().proposal?.text == "A nudge"
  })
}

test "only the setter sees the insights or a solver's file, or ticks anything" {
  play(() => {
    Pair { puzzle_id, solver, solver_id, .. } = ann_and_bo()
    for other in [copy solver, signed_in("admin")] {
      expect other.send(Server.insights.list(puzzle_id)) fails e and e.kind is :forbidden
      expect other.send(Server.answering.file(puzzle_id, solver_id)) fails e
        and e.kind is :forbidden
      expect other.send(Server.answering.set_tick(1, puzzle_id, solver_id, true)) fails e
        and e.kind is :forbidden
    }
  })
}
