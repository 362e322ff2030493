// Listing, reading and writing puzzles.
import calls { Edit }
import server/backend { Tx, User }
import ./access
import ./account
import ./allowance { puzzles_a_week }
import ./puzzle { Puzzle, Stage, Wording }
import ./state { State }

pub data ShownPuzzle {
  key id: Text,
  wording: Wording,
  stage: Stage,
  set_at: Moment,
  solution: Text,
  setter: Text,
  is_mine: Bool,
  may_close: Bool,
}

pub fn shown(db: State, user: User, id: Str, saved: Puzzle) -> ShownPuzzle {
  ShownPuzzle {
    id,
    wording: saved.wording,
    stage: saved.stage,
    set_at: saved.set_at,
    solution: saved.solution,
    setter: account.name_of(db, saved.setter_id),
    is_mine: access.is_setter(user, saved),
    may_close: saved.stage == :open and access.may_close(user, saved),
  }
}

// The newest comes first.
export query list(user: User, db: State) -> List<ShownPuzzle> {
  puzzles = access.visible_puzzles(db, user).map(((id, saved)) => shown(db, user, id, saved))
  puzzles.sorted_by(it => it.set_at).reversed()
}

export query one(user: User, db: State, id: Text) -> ShownPuzzle {
  shown(db, user, id, access.visible_puzzle(db, user, id))
}

export mutation create(user: User, edit db: State, edit tx: Tx, wording: Wording) -> Text {
  begin(user, edit db, edit tx, wording)
}

// Saves a draft, and returns its id.
pub fn begin(user: User, edit db: State, edit tx: Tx, wording: Wording) -> Text {
  if db.recent_puzzles(user.id, tx.now) >= puzzles_a_week {
    fail calls.invalid(
      "You can set {puzzles_a_week} puzzles in a week. Wait, or delete a new draft."
    )
  }

  id = tx.new_id()
  db.puzzles.insert(id, Puzzle { setter_id: user.id, wording, set_at: tx.now })
  id
}

export query wording_to_edit(user: User, db: State, id: Text) -> Wording {
  access.own_puzzle(db, user, id).wording
}

export mutation reword(user: User, edit db: State, id: Text, change: Edit<Wording>) -> Wording {
  var saved = access.own_puzzle(db, user, id)
  saved.wording = change.over(saved.wording)
  db.puzzles.put(id, saved)
  saved.wording
}
