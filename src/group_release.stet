// What it means for one change to release a hint to several solvers. The rules compare the start of
// a change with its end, so their proofs need this to see through the loop that sends it.
part of state

pub data Release { puzzle_id: Text, hint: Hint, text: Text, sender_id: Text }

pub spec fn State.has_ended_request(self, before: State, solver_id: Text) -> Bool {
  before.requests.has(solver_id) and not @requests.has(solver_id)
}

// Where a solver's next answer would be saved. The store counts no further than 1 << 50.
spec fn State.next_key(self, puzzle_id: Text, solver_id: Text) -> (Text, Text, Int) {
  (puzzle_id, solver_id, min(@exchanges.count_in(:under((puzzle_id, solver_id))), 1 << 50))
}

spec fn State.has_same_other_tables(self, before: State) -> Bool {
  identical(self, State {
    ..before,
    requests: @requests,
    exchanges: @exchanges,
    progress: @progress,
  })
}

// Whether the hint was fair for this solver, has answered their request, and now counts as used.
spec fn State.has_given(self, before: State, release: Release, solver_id: Text) -> Bool {
  Release { puzzle_id, hint, text, sender_id } = release
  (pair, key) = ((puzzle_id, solver_id), before.next_key(puzzle_id, solver_id))
  filed = @exchanges.row(key) else return false
  stored = @progress.row(pair) else return false
  (sent, was, now) = (inside(filed), before.progress_at(pair), inside(stored))
  was.fair_hints(before.saved_insights(puzzle_id)).has(hint)
    and before.exchanges.row(key) is none
    and filed.owner == solver_id
    and sent.request == before.saved_request(solver_id)
    and sent.request.puzzle_id == puzzle_id
    and sent.hint == hint
    and sent.text == text
    and sent.answerer_id == sender_id
    and before.is_setter(puzzle_id, stored.owner)
    and now.used == was.used + [hint]
    and now.ticked == was.ticked
}

// Whether the release went to this solver, and no other row has changed.
pub spec fn State.differs_only_for(self, before: State, release: Release, solver_id: Text) -> Bool {
  @has_same_other_tables(before)
    and @requests.differs_only_at(before.requests, solver_id)
    and @progress.differs_only_at(before.progress, (release.puzzle_id, solver_id))
    and @exchanges.differs_only_at(before.exchanges, before.next_key(release.puzzle_id, solver_id))
    and @has_ended_request(before, solver_id)
    and @has_given(before, release, solver_id)
}

// Whether it went to each solver whose request has ended, and no other row has changed.
pub spec fn State.differs_only_by(self, before: State, release: Release) -> Bool {
  opaque

  puzzle_id = release.puzzle_id
  @has_same_other_tables(before)
    and (every id: Text { @has_given_or_left(before, release, id) })
    and (every key: (Text, Text, Int) {
      identical(@exchanges.row(key), before.exchanges.row(key))
        or (@has_ended_request(before, key.1) and key == before.next_key(puzzle_id, key.1))
    })
    and every key: (Text, Text) {
      identical(@progress.row(key), before.progress.row(key))
        or (@has_ended_request(before, key.1) and key.0 == puzzle_id)
    }
}

spec fn State.has_given_or_left(self, before: State, release: Release, id: Text) -> Bool {
  if @has_ended_request(before, id) { return @has_given(before, release, id) }
  identical(@requests.row(id), before.requests.row(id))
    and @next_key(release.puzzle_id, id) == before.next_key(release.puzzle_id, id)
}

pub proof fn release_leaves_the_rest(before: State, after: State, release: Release, id: Text) {
  require after.differs_only_by(before, release) and not after.has_ended_request(before, id)
  claim after.has_same_other_tables(before)
  claim identical(after.requests.row(id), before.requests.row(id))
  claim identical(
    after.progress.row((release.puzzle_id, id)),
    before.progress.row((release.puzzle_id, id)),
  )

  unfold after.differs_only_by(before, release)
  prove after.has_given_or_left(before, release, id)
}

pub proof fn release_reaches_one_more(
  start: State,
  before: State,
  after: State,
  release: Release,
  solver_id: Text,
) {
  require before.differs_only_by(start, release)
  require after.differs_only_for(before, release, solver_id)
  claim after.differs_only_by(start, release)

  unfold before.differs_only_by(start, release)
  unfold after.differs_only_by(start, release)
  prove before.has_given_or_left(start, release, solver_id)
  prove every id: Text { after.has_given_or_left(start, release, id) } by {
    prove before.has_given_or_left(start, release, id)
    if id == solver_id {
      prove not before.has_ended_request(start, id)
      prove identical(
        before.progress_at((release.puzzle_id, id)),
        start.progress_at((release.puzzle_id, id)),
      )
    } else {
      prove after.next_key(release.puzzle_id, id) == before.next_key(release.puzzle_id, id)
    }
  }
}

pub proof fn group_release_keeps_the_record(before: State, after: State, release: Release) {
  require after.differs_only_by(before, release)
  claim if before.has_sent_all_used() { after.has_sent_all_used() }

  unfold after.differs_only_by(before, release)
  prove every key: (Text, Text, Int) {
    before.hint_at(key) is none or after.hint_at(key) == before.hint_at(key)
  } by {
    prove after.has_given_or_left(before, release, key.1)
  }

  prove every pair: (Text, Text) {
    every hint in after.progress_at(pair).used {
      before.progress_at(pair).used.has(hint)
        or after.hint_at(before.next_key(pair.0, pair.1)) == hint
    }
  } by {
    prove after.has_given_or_left(before, release, pair.1)
  }
}
