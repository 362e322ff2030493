// What's going on for the user, across all the puzzles.
import server/backend { User }
import ./access
import ./asking { shown_exchange }
import ./puzzle { Puzzle }
import ./state { State }

pub type News =
  | requests_to_answer(Int)
  | helping
  | awaiting_answer(has_helpers: Bool)
  | answered(answerer: Text, at: Moment)
  | solved

pub data PuzzleNews { puzzle_id: Text, news: News }

// A puzzle that has no news is left out.
export query news(user: User, db: State) -> List<PuzzleNews> {
  access.visible_puzzles(db, user).filter_map(((puzzle_id, saved)) => {
    news_of(db, user, puzzle_id, saved).map(found => PuzzleNews { puzzle_id, news: found })
  })
}

fn news_of(db: State, user: User, puzzle_id: Str, saved: Puzzle) -> News? {
  if access.is_at_desk(db, user, puzzle_id, saved) {
    waiting = access.attempts(db, user, puzzle_id).count(((solver_id, _)) => {
      access.request_about(db, user, puzzle_id, solver_id) is not none
    })

    if waiting > 0 { return :requests_to_answer(waiting) }
    return if access.is_setter(user, saved) { none } else { News.helping }
  }

  if access.request_about(db, user, puzzle_id, user.id) is not none {
    return :awaiting_answer(db.helper_count(puzzle_id) > 0)
  }

  if access.has_solved(db, user, puzzle_id) { return :solved }
  latest = shown_exchange(db, try access.history(db, user, puzzle_id, user.id).last())
  :answered(latest.answerer, latest.answered_at)
}
