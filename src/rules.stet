// The tests that `State.rules` makes of each changed row. `was` is the row before the change, and
// `now` is the row after it. One is none if the row was added or removed.
part of state

// The rules may look inside anyone's row, since they send nothing back.
fn inside<T: Copy + Owned>(stored: Private<T>) -> T {
  stored.read(private_rows.read_as(stored.owner)) else never
}

fn State.is_setter(self, user_id: Str, puzzle_id: Str) -> Bool {
  @puzzles.get(puzzle_id) is some(saved) and saved.setter_id == user_id
}

fn is_own_puzzle(user_id: Str, was: Puzzle?, now: Puzzle?) -> Bool {
  (was is none or was?.setter_id == user_id) and (now is none or now?.setter_id == user_id)
}

fn only_closes(was: Puzzle?, now: Puzzle?) -> Bool {
  was is some(saved) and saved.stage == :open and now == Puzzle { ..saved, stage: :closed }
}

fn is_public(row: Puzzle?) -> Bool { row is some(saved) and saved.stage != :draft }

// A setter can only take a request away, which they do by answering it.
fn State.may_change_request(
  self,
  user_id: Str,
  solver_id: Str,
  was: Private<Request>?,
  now: Private<Request>?,
) -> Bool {
  if now is some(stored) { return user_id == solver_id and stored.owner == solver_id }
  user_id == solver_id or (was is some(removed) and @is_setter(user_id, inside(removed).puzzle_id))
}

fn State.takes_requests(self, solver_id: Str, puzzle_id: Str) -> Bool {
  @puzzles.get(puzzle_id) is some(saved) and saved.stage == :open and saved.setter_id != solver_id
}

// Rewording a request doesn't count.
fn replaces_request(was: Private<Request>?, now: Private<Request>?) -> Bool {
  was is some(first)
    and now is some(second)
    and inside(second) != Request { ..inside(first), description: inside(second).description }
}

// Whether this new row is the setter's one answer to the request that was open, and closes it.
fn answers_open_request(
  before: State,
  after: State,
  user_id: Str,
  key: (Text, Text, Int),
  stored: Private<Exchange>,
) -> Bool {
  (puzzle_id, solver_id, number) = key
  asked = inside(before.requests.get(solver_id) else return false)
  before.is_setter(user_id, puzzle_id)
    and asked.puzzle_id == puzzle_id
    and inside(stored).request == asked
    and stored.owner == solver_id
    and number == before.exchanges.count_under((puzzle_id, solver_id))
    and not after.requests.has(solver_id)
}

fn State.progress_of(self, puzzle_id: Str, solver_id: Str) -> Progress {
  inside(@progress.get((puzzle_id, solver_id)) else return Progress {})
}

fn State.is_fair(self, puzzle_id: Str, solver_id: Str, hint: Hint) -> Bool {
  map = inside(@insights.get(puzzle_id) else return false)
  @progress_of(puzzle_id, solver_id).fair_hints(map).has(hint)
}
