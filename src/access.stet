// Who may see and do what. Queries and mutations get their rows from these functions, and don't
// test the user themselves.
import calls
import server/backend { User }
import server/private_rows { Private }
import ./insight_map { InsightMap }
import ./progress { Progress }
import ./puzzle { Puzzle }
import ./request { Exchange, Request }
import ./roles { Role }
import ./state { Attempt, State }
import ./volunteer { HelpOffer, Helper, Standing }

// ## Puzzles

pub fn is_setter(user: User, saved: Puzzle) -> Bool { saved.setter_id == user.id }

fn may_see(user: User, saved: Puzzle) -> Bool { saved.stage != :draft or is_setter(user, saved) }

// Every puzzle that the user may see, with its id. It doesn't read other people's drafts, or the
// time that it took would give them away.
pub fn visible_puzzles(db: State, user: User) -> List<(Text, Puzzle)> {
  claim every (id, saved) in result {
    db.puzzles.row(id) == saved and (saved.stage != :draft or saved.setter_id == user.id)
  }

  claim every id: Text {
    if db.puzzles.row(id) is some(saved) and (saved.stage != :draft or saved.setter_id == user.id) {
      result.has((id, saved))
    }
  }

  own = db.puzzles.all_with_key(it => it.setter, user.id).to_list()
  db.puzzles.all_with_key(it => it.is_public, true).to_list()
    + own.filter(((_, saved)) => saved.stage == :draft)
}

// Someone else's draft gets the same refusal as a puzzle that doesn't exist.
pub fn visible_puzzle(db: State, user: User, id: Str) -> Puzzle {
  claim if succeeds and result.stage == :draft { result.setter_id == user.id }

  if db.puzzles.get(id) is some(saved) and may_see(user, saved) { return saved }
  fail calls.not_found("There's no such puzzle.")
}

pub fn own_puzzle(db: State, user: User, id: Str) -> Puzzle {
  claim if succeeds { result.setter_id == user.id }

  saved = visible_puzzle(db, user, id)
  if not is_setter(user, saved) {
    fail calls.forbidden("That's only for this puzzle's setter.")
  }

  saved
}

pub fn puzzle_to_solve(db: State, user: User, id: Str) -> Puzzle {
  saved = visible_puzzle(db, user, id)
  if is_setter(user, saved) {
    fail calls.forbidden("You set this puzzle, so you can't be one of its solvers.")
  }

  saved
}

// Staff may close a puzzle too, since its setter may have left.
pub fn may_close(user: User, saved: Puzzle) -> Bool {
  is_setter(user, saved) or user.role >= Role.staff.rank()
}

pub fn puzzle_to_close(db: State, user: User, id: Str, with_solution: Bool) -> Puzzle {
  saved = visible_puzzle(db, user, id)
  if may_close(user, saved) and not with_solution { saved } else { own_puzzle(db, user, id) }
}

// ## Helpers

pub fn is_helper(db: State, user: User, puzzle_id: Str) -> Bool {
  db.helpers.get((puzzle_id, user.id)) is some(saved) and not saved.has_stopped
}

// Whether they are, or have ever been, one of its helpers.
pub fn has_helped(db: State, user: User, puzzle_id: Str) -> Bool {
  db.helpers.has((puzzle_id, user.id))
}

// Everyone may know who is helping now.
pub fn helper_ids(db: State, puzzle_id: Str) -> List<Text> {
  claim every id: Text { result.has(id) == db.is_helper(puzzle_id, id) }

  db.helpers.all_with_key(it => it.helping_with, puzzle_id).keys().map(key => key.1)
}

// ## What the setter and the current helpers see

pub fn desk_puzzle(db: State, user: User, id: Str) -> Puzzle {
  claim if succeeds { db.is_at_desk(id, user.id) }

  saved = visible_puzzle(db, user, id)
  if not is_at_desk(db, user, id, saved) {
    fail calls.forbidden("That's only for this puzzle's setter and its helpers.")
  }

  saved
}

pub fn is_at_desk(db: State, user: User, id: Str, saved: Puzzle) -> Bool {
  is_setter(user, saved) or (saved.stage != :draft and is_helper(db, user, id))
}

pub fn insights(db: State, user: User, puzzle_id: Str) -> InsightMap {
  _ = desk_puzzle(db, user, puzzle_id)
  stored = db.insights.get(puzzle_id) else return InsightMap()
  read_at_desk(db, user, puzzle_id, stored)
}

// Everyone's attempt at the puzzle, with their id.
pub fn attempts(db: State, user: User, puzzle_id: Str) -> List<(Text, Attempt)> {
  claim if succeeds {
    every id: Text {
      db.attempts.has((puzzle_id, id)) == any found in result { found.0 == id }
    }
  }

  _ = desk_puzzle(db, user, puzzle_id)
  db.attempts.all().under(puzzle_id).to_list().map(((key, attempt)) => (key.1, attempt))
}

pub fn progress_of(db: State, user: User, puzzle_id: Str, solver_id: Str) -> Progress {
  _ = desk_puzzle(db, user, puzzle_id)
  if not db.attempts.has((puzzle_id, solver_id)) {
    fail calls.not_found("That person hasn't asked about this puzzle.")
  }

  stored = db.progress.get((puzzle_id, solver_id)) else return Progress {}
  read_at_desk(db, user, puzzle_id, stored)
}

// ## What only the setter sees or changes

pub fn insights_to_edit(db: State, user: User, puzzle_id: Str) -> InsightMap {
  _ = own_puzzle(db, user, puzzle_id)
  insights(db, user, puzzle_id)
}

// The offers to help that are waiting, each with its maker's id.
pub fn waiting_offers(db: State, user: User, puzzle_id: Str) -> List<(Text, HelpOffer)> {
  claim if succeeds {
    every id: Text {
      db.has_offered(puzzle_id, id) == any found in result { found.0 == id }
    }
  }

  _ = own_puzzle(db, user, puzzle_id)
  rows = db.help_offers.all().under(puzzle_id).to_list()
  prove every id: Text {
    if db.help_offers.row((puzzle_id, id)) is some(made) { rows.has(((Text(puzzle_id), id), made)) }
  }

  rows.filter_map(((key, made)) => if made.is_declined { none } else { some((key.1, made)) })
}

pub fn waiting_offer(db: State, user: User, puzzle_id: Str, solver_id: Str) -> HelpOffer? {
  _ = own_puzzle(db, user, puzzle_id)
  made = try db.help_offers.get((puzzle_id, solver_id))
  if made.is_declined { none } else { made }
}

pub fn current_helpers(db: State, user: User, puzzle_id: Str) -> List<(Text, Helper)> {
  claim if succeeds {
    every id: Text {
      db.is_helper(puzzle_id, id) == any found in result { found.0 == id }
    }
  }

  _ = own_puzzle(db, user, puzzle_id)
  rows = db.helpers.all_with_key(it => it.helping_with, puzzle_id).to_list()
  rows.map(((key, saved)) => (key.1, saved))
}

pub fn current_helper(db: State, user: User, puzzle_id: Str, solver_id: Str) -> Helper? {
  _ = own_puzzle(db, user, puzzle_id)
  saved = try db.helpers.get((puzzle_id, solver_id))
  if saved.has_stopped { none } else { saved }
}

// ## What a solver and the desk both see

pub fn request_about(db: State, user: User, puzzle_id: Str, solver_id: Str) -> Request? {
  found = try open_request(db, user, solver_id)
  if found.puzzle_id == puzzle_id { found } else { none }
}

pub fn history(db: State, user: User, puzzle_id: Str, solver_id: Str) -> List<Exchange> {
  stored = db.exchanges.all().under((puzzle_id, solver_id)).values()
  stored.filter_map(row => read_exchange(db, user, row))
}

pub fn has_solved(db: State, user: User, puzzle_id: Str) -> Bool {
  db.attempts.get((puzzle_id, user.id))?.is_solved else false
}

pub fn standing(db: State, user: User, puzzle_id: Str) -> Standing {
  if is_helper(db, user, puzzle_id) { return :helping }
  made = db.help_offers.get((puzzle_id, user.id)) else return :not_helping
  if made.is_declined { :declined } else { :offered }
}

// ## Looking inside a private row
// main.stet claims that no query or mutation has any other way to.

// A puzzle's insights and ticks belong to its setter, who shares them with its helpers.
pub fn read_at_desk<T: Copy + Owned>(
  db: State,
  user: User,
  puzzle_id: Str,
  stored: Private<T>,
) -> T {
  claim succeeds
    == (db.is_at_desk(puzzle_id, user.id) and db.puzzles.row(puzzle_id)?.setter_id == stored.owner)

  setter_id = desk_puzzle(db, user, puzzle_id).setter_id
  stored.read(private_rows.read_as(setter_id)) else fail calls.not_found()
}

// A solver's open request. It's none if they have none, or if the user may not see it.
pub fn open_request(db: State, user: User, solver_id: Str) -> Request? {
  claim if result is some(request) {
    solver_id == user.id or db.is_at_desk(request.puzzle_id, user.id)
  }

  stored = try db.requests.get(solver_id)
  found = try stored.read(private_rows.read_as(solver_id))
  if is_party_to(db, user, solver_id, found) { found } else { none }
}

pub fn read_exchange(db: State, user: User, stored: Private<Exchange>) -> Exchange? {
  claim if result is some(exchange) {
    stored.owner == user.id or db.is_at_desk(exchange.request.puzzle_id, user.id)
  }

  found = try stored.read(private_rows.read_as(stored.owner))
  if is_party_to(db, user, stored.owner, found.request) { found } else { none }
}

fn is_party_to(db: State, user: User, solver_id: Str, request: Request) -> Bool {
  solver_id == user.id
    or (db.puzzles.get(request.puzzle_id) is some(saved)
      and is_at_desk(db, user, request.puzzle_id, saved))
}
