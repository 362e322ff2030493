// How the rules and the claims read the tables. Other code asks access.stet, and this doesn't, or a
// mistake there would change a rule along with the code that it checks.
//
// Each reader takes the puzzle and then the person, which is the order of the tables' keys.
part of state

// ## Puzzles

fn is_public(row: Puzzle?) -> Bool { row is some(saved) and saved.stage != :draft }

fn State.is_open(self, puzzle_id: Str) -> Bool { @puzzles.get(puzzle_id)?.stage == :open }

// ## Where someone stands with a puzzle

fn State.is_setter(self, puzzle_id: Str, user_id: Str) -> Bool {
  @puzzles.get(puzzle_id) is some(saved) and saved.setter_id == user_id
}

pub fn State.is_helper(self, puzzle_id: Str, user_id: Str) -> Bool {
  @helpers.get((puzzle_id, user_id))?.has_stopped == false
}

pub fn State.is_at_desk(self, puzzle_id: Str, user_id: Str) -> Bool {
  @is_setter(puzzle_id, user_id)
    or (@is_helper(puzzle_id, user_id) and is_public(@puzzles.get(puzzle_id)))
}

pub fn State.has_offered(self, puzzle_id: Str, user_id: Str) -> Bool {
  is_waiting(@help_offers.get((puzzle_id, user_id)))
}

fn is_waiting(row: HelpOffer?) -> Bool { row is some(made) and not made.is_declined }

fn State.has_solved(self, puzzle_id: Str, user_id: Str) -> Bool {
  @attempts.get((puzzle_id, user_id))?.is_solved == true
}

fn State.is_asking(self, puzzle_id: Str, user_id: Str) -> Bool {
  @requests.get(user_id) is some(stored)
    and stored.owner == user_id
    and inside(stored).puzzle_id == puzzle_id
}

// ## Private rows

// The rules may look inside anyone's row, since they send nothing back.
fn inside<T: Copy + Owned>(stored: Private<T>) -> T {
  stored.read(private_rows.read_as(stored.owner)) else never
}

fn State.progress_at(self, key: (Text, Text)) -> Progress {
  inside(@progress.get(key) else return Progress {})
}

fn State.hint_at(self, key: (Text, Text, Int)) -> Hint? { inside(try @exchanges.get(key)).hint }

// The exchange that this change adds to the end of a solver's history, if there is one.
fn new_answer(before: State, after: State, puzzle_id: Str, solver_id: Str) -> Exchange? {
  number = before.exchanges.count_under((puzzle_id, solver_id))
  if before.exchanges.has((puzzle_id, solver_id, number)) { return none }
  inside(try after.exchanges.get((puzzle_id, solver_id, number)))
}

// These let another module's claims say what's in those rows. Code can't call them.
pub spec fn State.saved_insights(self, puzzle_id: Text) -> InsightMap {
  if @insights.row(puzzle_id) is some(stored) { inside(stored) } else { InsightMap() }
}

pub spec fn State.saved_progress(self, puzzle_id: Text, solver_id: Text) -> Progress {
  @progress_at((puzzle_id, solver_id))
}

pub spec fn State.saved_request(self, solver_id: Text) -> Request? {
  if @requests.row(solver_id) is some(stored) and stored.owner == solver_id {
    inside(stored)
  } else {
    none
  }
}

pub spec fn State.saved_hint(self, key: (Text, Text, Int)) -> Hint? { @hint_at(key) }

pub spec fn State.answer_since(self, before: State, puzzle_id: Text, solver_id: Text) -> Exchange? {
  new_answer(before, self, puzzle_id, solver_id)
}
