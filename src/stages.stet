// Opening a puzzle to its solvers, closing it, and throwing a draft away.
import calls { Seen }
import server/backend { Now, User }
import ./access
import ./puzzle { Puzzle, Solution }
import ./puzzles { ShownPuzzle, shown }
import ./state { State }

// This also reopens a closed puzzle, which takes its solution down.
export mutation open(user: User, now: Now, edit db: State, seen: Seen<ShownPuzzle>) {
  id = seen.value.id
  saved = access.own_puzzle(db, user, id)
  seen.check_unchanged(shown(db, user, id, saved))
  if access.insights(db, user, id).insights.is_empty() {
    fail calls.invalid("Add an insight first, so that there are hints to give.")
  }

  set_at: Moment = if saved.stage == :draft { now } else { saved.set_at }
  db.puzzles.put(id, Puzzle { ..saved, stage: :open, set_at, solution: "" })
}

export mutation close(
  user: User,
  edit db: State,
  seen: Seen<ShownPuzzle>,
  solution: Solution = "",
) {
  id = seen.value.id
  saved = access.puzzle_to_close(db, user, id, with_solution: not solution.is_empty())
  if saved.stage != :open { fail calls.invalid("This puzzle isn't open.") }
  seen.check_unchanged(shown(db, user, id, saved))
  db.puzzles.put(id, Puzzle { ..saved, stage: :closed, solution })
}

export mutation delete_draft(user: User, edit db: State, seen: Seen<ShownPuzzle>) {
  id = seen.value.id
  saved = access.own_puzzle(db, user, id)
  if saved.stage != :draft {
    fail calls.invalid("This puzzle has been opened, so it can't be deleted.")
  }

  seen.check_unchanged(shown(db, user, id, saved))
  db.puzzles.remove(id)
  db.insights.remove(id)
}
