// Who may see and do what. Queries and mutations get their rows from these functions, and don't
// test the user themselves.
import calls
import server/backend { User }
import ./puzzle { Puzzle }
import ./state { State }

// ## Puzzles

pub fn is_setter(user: User, saved: Puzzle) -> Bool { saved.setter_id == user.id }

fn may_see(user: User, saved: Puzzle) -> Bool { saved.stage != :draft or is_setter(user, saved) }

// Every puzzle that the user may see, with its id.
pub fn visible_puzzles(db: State, user: User) -> List<(Text, Puzzle)> {
  db.puzzles.all().to_list().filter(((_, saved)) => may_see(user, saved))
}

// Someone else's draft gets the same refusal as a puzzle that doesn't exist.
pub fn visible_puzzle(db: State, user: User, id: Str) -> Puzzle {
  claim if succeeds and result.stage == :draft { result.setter_id == user.id }

  if db.puzzles.get(id) is some(saved) and may_see(user, saved) { return saved }
  fail calls.not_found("There's no such puzzle.")
}

pub fn own_puzzle(db: State, user: User, id: Str) -> Puzzle {
  claim if succeeds { result.setter_id == user.id }

  saved = visible_puzzle(db, user, id)
  if not is_setter(user, saved) {
    fail calls.forbidden("That's only for this puzzle's setter.")
  }

  saved
}
