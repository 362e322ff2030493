// The setter's dealings with one solver.
import server/backend { User }
import server/private_rows { Private }
import ../share/strength { Strength }
import ./access
import ./account
import ./insight_map { InsightMap }
import ./progress { Hint, Reach }
import ./request { ShownRequest }
import ./state { State }

// One insight, for one solver.
pub data Step { key insight_id: Int, title: Text, reach: Reach, hints_used: Int }

// A hint that the setter could release.
pub data Offer { key insight_id: Int, title: Text, strength: Strength, text: Text }

// `others` has the weakest unused hint of each other insight that's within reach.
pub data SolverFile {
  name: Text,
  waiting: ShownRequest?,
  steps: List<Step>,
  proposal: Offer?,
  others: List<Offer>,
}

export query file(user: User, db: State, puzzle_id: Text, solver_id: Text) -> SolverFile {
  map = access.insights(db, user, puzzle_id)
  so_far = access.progress_of(db, user, puzzle_id, solver_id)
  proposal = so_far.proposal(map)
  SolverFile {
    name: account.name_of(db, solver_id),
    waiting: access.request_about(db, user, puzzle_id, solver_id)?.shown(),
    steps: map.insights.map(insight => Step {
      insight_id: insight.id,
      title: insight.details.title,
      reach: so_far.reach(map, insight),
      hints_used: so_far.used.count(hint => hint.insight_id == insight.id),
    }),
    proposal: proposal.map(hint => offer(map, hint)),
    others: so_far.fair_hints(map).filter(hint => hint != proposal).map(hint => offer(map, hint)),
  }
}

fn offer(map: InsightMap, hint: Hint) -> Offer {
  Hint { insight_id, strength } = hint
  details = map.get(insight_id).details
  Offer { insight_id, title: details.title, strength, text: details.hints.text(strength) }
}

// The insight comes first, so that the page can find each box's pending call.
export mutation set_tick(
  user: User,
  edit db: State,
  insight_id: Int,
  puzzle_id: Text,
  solver_id: Text,
  is_ticked: Bool,
) {
  var so_far = access.progress_of(db, user, puzzle_id, solver_id)
  insight = access.insights(db, user, puzzle_id).get(insight_id)
  so_far.set_tick(insight.id, is_ticked)
  db.progress.put((puzzle_id, solver_id), Private(user.id, so_far))
}
