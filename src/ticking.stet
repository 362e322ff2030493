// Ticking the insights that a solver has shown.
part of answering

// The file's versions on either side of a tick, by which a page tells its own ticks from others'.
pub data TickVersions { before: Text, after: Text }

// The insight comes first, so that the page can find each box's pending call.
export mutation set_tick(
  user: User,
  edit db: State,
  insight_id: Int,
  puzzle_id: Text,
  solver_id: Text,
  is_ticked: Bool,
) -> TickVersions {
  claim if succeeds {
    db.progress.differs_only_at(old db.progress, (puzzle_id, solver_id))
  }

  claim if succeeds {
    every id: Int {
      db.saved_progress(puzzle_id, solver_id).ticked.has(id)
        == if id == insight_id {
          is_ticked
        } else {
          (old db).saved_progress(puzzle_id, solver_id).ticked.has(id)
        }
    }
  }

  claim if succeeds {
    db.saved_progress(puzzle_id, solver_id).used
      == (old db).saved_progress(puzzle_id, solver_id).used
  }

  spec saved = (old db).saved_insights(puzzle_id)
  claim if succeeds {
    result.before == version_of(saved, (old db).saved_progress(puzzle_id, solver_id))
      and result.after == version_of(saved, db.saved_progress(puzzle_id, solver_id))
  }

  var so_far = access.progress_of(db, user, puzzle_id, solver_id)
  map = access.insights(db, user, puzzle_id)
  prove identical(map, saved) and identical(so_far, db.saved_progress(puzzle_id, solver_id))
  before = version_of(map, so_far)
  so_far.set_tick(map.get(insight_id).id, is_ticked)
  save_progress(user, edit db, puzzle_id, solver_id, so_far)
  prove identical(so_far, db.saved_progress(puzzle_id, solver_id))
  TickVersions { before, after: version_of(map, so_far) }
}

// A solver has one set of ticks and used hints, which is the setter's whoever changes it.
fn save_progress(user: User, edit db: State, puzzle_id: Str, solver_id: Str, so_far: Progress) {
  setter_id = access.desk_puzzle(db, user, puzzle_id).setter_id
  db.progress.put((puzzle_id, solver_id), Private(setter_id, so_far))
}
