// A solver's file, which has all that the desk reads before it answers them.
part of answering

// `proposal` and `others` are their Choices.
pub data SolverFile {
  name: Text,
  history: List<FiledExchange>,
  waiting: ShownRequest?,
  steps: List<Step>,
  proposal: WordedHint?,
  others: List<WordedHint>,
  is_anyone_else_waiting: Bool,
  version: Text,
}

// Whether the user is at this puzzle's desk, and the solver has taken part in it. The stored rules
// only ever give the two private rows to the setter, but a proof starts from any rows at all.
pub spec fn is_their_file(db: State, user: User, puzzle_id: Text, solver_id: Text) -> Bool {
  db.is_at_desk(puzzle_id, user.id)
    and db.attempts.has((puzzle_id, solver_id))
    and db.puzzles.row(puzzle_id) is some(saved)
    and (db.insights.row(puzzle_id)?.owner else saved.setter_id) == saved.setter_id
    and (db.progress.row((puzzle_id, solver_id))?.owner else saved.setter_id) == saved.setter_id
}

export query file(user: User, db: State, puzzle_id: Text, solver_id: Text) -> SolverFile {
  spec saved = db.saved_insights(puzzle_id)
  spec theirs = db.saved_progress(puzzle_id, solver_id)

  claim succeeds == is_their_file(db, user, puzzle_id, solver_id)
  claim if succeeds { result.steps == steps(saved, theirs) }
  claim if succeeds { result.proposal?.hint() == theirs.proposal(saved) }
  claim if succeeds { result.version == version_of(saved, theirs) }

  // Whatever may be chosen is fair for this solver, and has its own words.
  claim if succeeds {
    every choice: WordedHint {
      if result.proposal == choice or result.others.has(choice) {
        theirs.fair_hints(saved).has(choice.hint()) and choice.quotes(saved)
      }
    }
  }

  // Each fair hint is either the proposal or one of the others.
  claim if succeeds {
    every hint in theirs.fair_hints(saved) {
      (result.proposal?.hint() == hint) != any other in result.others { other.hint() == hint }
    }
  }

  map = access.insights(db, user, puzzle_id)
  so_far = access.progress_of(db, user, puzzle_id, solver_id)
  choices = choices_for(map, so_far)
  SolverFile {
    name: account.name_of(db, solver_id),
    history: access.history(db, user, puzzle_id, solver_id).map(it => FiledExchange {
      shown: shown_exchange(db, it),
      insight_title: insight_title(map, it.hint),
    }),
    waiting: access.request_about(db, user, puzzle_id, solver_id)?.shown(),
    steps: steps(map, so_far),
    proposal: choices.proposal,
    others: choices.others,
    is_anyone_else_waiting: is_anyone_else_waiting(db, user, puzzle_id, solver_id),
    version: choices.version(so_far.ticked),
  }
}

fn is_anyone_else_waiting(db: State, user: User, puzzle_id: Str, solver_id: Str) -> Bool {
  claim succeeds == db.is_at_desk(puzzle_id, user.id)

  access.attempts(db, user, puzzle_id)
    .any(((id, _)) => id != solver_id and access.request_about(db, user, puzzle_id, id) is not none)
}

// One insight, for one solver.
pub data Step { key insight_id: Int, title: Text, reach: Reach, hints_used: Int }

pub fn steps(map: InsightMap, so_far: Progress) -> List<Step> {
  claim result.size == map.insights.size
  claim every at, insight in map.insights {
    result[at].insight_id == insight.id
      and result[at].title == insight.details.title
      and result[at].reach == so_far.reach(map, insight)
  }

  map.insights.map(insight => Step {
    insight_id: insight.id,
    title: insight.details.title,
    reach: so_far.reach(map, insight),
    hints_used: so_far.used.count(hint => hint.insight_id == insight.id),
  })
}

// An answered request, as the desk sees it. `insight_title` is the current title of the insight
// that its hint was for. It's none for a written reply, or if that insight has been removed.
pub data FiledExchange { shown: ShownExchange, insight_title: Text? }

fn insight_title(map: InsightMap, sent: Hint?) -> Text? {
  claim every insight in map.insights {
    if sent?.insight_id == insight.id { result == Text(insight.details.title) }
  }

  claim (result is none) == every insight in map.insights { sent?.insight_id != insight.id }

  hint = try sent
  Text(try map.insights.first_where(it => it.id == hint.insight_id)?.details.title)
}
