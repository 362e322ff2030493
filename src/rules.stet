// The tests that `State.rules` makes of each changed row. `was` is the row before the change, and
// `now` is the row after it. One is none if the row was added or removed.
part of state

// The rules may look inside anyone's row, since they send nothing back.
fn inside<T: Copy + Owned>(stored: Private<T>) -> T {
  stored.read(private_rows.read_as(stored.owner)) else never
}

fn State.is_setter(self, user_id: Str, puzzle_id: Str) -> Bool {
  @puzzles.get(puzzle_id) is some(saved) and saved.setter_id == user_id
}

fn is_own_puzzle(user_id: Str, was: Puzzle?, now: Puzzle?) -> Bool {
  (was is none or was?.setter_id == user_id) and (now is none or now?.setter_id == user_id)
}

fn only_closes(was: Puzzle?, now: Puzzle?) -> Bool {
  was is some(saved) and saved.stage == :open and now == Puzzle { ..saved, stage: :closed }
}

fn is_public(row: Puzzle?) -> Bool { row is some(saved) and saved.stage != :draft }

fn State.takes_requests(self, solver_id: Str, puzzle_id: Str) -> Bool {
  @puzzles.get(puzzle_id) is some(saved) and saved.stage == :open and saved.setter_id != solver_id
}

// Rewording a request doesn't count.
fn replaces_request(was: Private<Request>?, now: Private<Request>?) -> Bool {
  was is some(first)
    and now is some(second)
    and inside(second) != Request { ..inside(first), description: inside(second).description }
}
