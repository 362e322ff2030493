// Where everyone has got to, for the setter and the helpers.
import server/backend { User }
import ./access
import ./account
import ./answering { Step, steps }
import ./request { ShownRequest }
import ./state { State }

pub data Solver {
  key id: Text,
  name: Text,
  waiting: ShownRequest?,
  is_solved: Bool,
  is_helping: Bool,
  hints_used: Int,
  steps: List<Step>,
}

spec fn waiting_on(db: State, puzzle_id: Text, solver_id: Text) -> ShownRequest? {
  asked = try db.saved_request(solver_id)
  if asked.puzzle_id == puzzle_id { asked.shown() } else { none }
}

// Those who are waiting come first, beginning with whoever asked the earliest.
export query solvers(user: User, db: State, puzzle_id: Text) -> List<Solver> {
  claim if succeeds {
    every id: Text {
      db.attempts.has((puzzle_id, id)) == any solver in result { solver.id == id }
    }
  }

  // Each solver is placed by their own ticks.
  claim if succeeds {
    every solver in result {
      solver.steps == steps(db.saved_insights(puzzle_id), db.saved_progress(puzzle_id, solver.id))
    }
  }

  // The rest is theirs too, and about this puzzle.
  claim if succeeds {
    every solver in result {
      solver.hints_used == db.saved_progress(puzzle_id, solver.id).used.size
        and solver.waiting == waiting_on(db, puzzle_id, solver.id)
        and solver.is_helping == db.is_helper(puzzle_id, solver.id)
    }
  }

  map = access.insights(db, user, puzzle_id)
  helper_ids = access.helper_ids(db, puzzle_id)
  everyone = access.attempts(db, user, puzzle_id).map(((id, attempt)) => {
    so_far = access.progress_of(db, user, puzzle_id, id)
    Solver {
      id,
      name: account.name_of(db, id),
      waiting: access.request_about(db, user, puzzle_id, id)?.shown(),
      is_solved: attempt.is_solved,
      is_helping: helper_ids.has(id),
      hints_used: so_far.used.size,
      steps: steps(map, so_far),
    }
  })

  everyone.sorted_by(
    it => (it.waiting is none, it.waiting?.asked_at else Moment.epoch(), it.name[..])
  )
}
