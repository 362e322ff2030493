// Hints are chosen from the desk's record of which are used. These rules are about what each
// solver has really been sent, and tie that record to it. A `pair` is a puzzle and a solver.
part of state

fn hints_arrive_in_order(before: State, after: State) -> Bool {
  after.exchanges.all_changes(before.exchanges, (key, _, _) => {
    hint = after.hint_at(key) else return true
    before.is_next_in_history((key.0, key.1), hint)
  })
}

// This uses none of the code that chooses a hint, nor the order that the strengths are declared in.
fn State.is_next_in_history(self, pair: (Text, Text), hint: Hint) -> Bool {
  spec used = @progress_at(pair).used
  claim if @has_sent_all_used() and @has_used_all_sent() {
    result
      == (not used.has(hint) and every weaker: Strength {
        if Int(weaker) < Int(hint.strength) { used.has(Hint { ..hint, strength: weaker }) }
      })
  }

  had_nudge = @was_sent(pair, Hint { ..hint, strength: :nudge })
  had_clue = @was_sent(pair, Hint { ..hint, strength: :clue })
  not @was_sent(pair, hint) and match hint.strength {
    :nudge => true
    :clue => had_nudge
    :giveaway => had_nudge and had_clue
  }
}

fn State.was_sent(self, pair: (Text, Text), hint: Hint) -> Bool {
  claim result == @is_in_history(pair, hint)
  claim if @has_sent_all_used() and @has_used_all_sent() {
    result == @progress_at(pair).used.has(hint)
  }

  @exchanges.all().under(pair).keys().any(key => @hint_at(key) == hint)
}

// ## The record matches the history

spec fn State.is_in_history(self, pair: (Text, Text), hint: Hint) -> Bool {
  any key: (Text, Text, Int) {
    key.0 == pair.0 and key.1 == pair.1 and @hint_at(key) == hint
  }
}

pub spec fn State.has_sent_all_used(self) -> Bool {
  every pair: (Text, Text) {
    every hint in @progress_at(pair).used { @is_in_history(pair, hint) }
  }
}

spec fn State.has_used_all_sent(self) -> Bool {
  every key: (Text, Text, Int) {
    if @hint_at(key) is some(hint) { @progress_at((key.0, key.1)).used.has(hint) }
  }
}

pub proof fn a_new_server_matches_its_history() {
  claim State {}.has_sent_all_used() and State {}.has_used_all_sent()
}

// Only a release changes the record. Arguing that here, away from all that's known about fair
// hints, keeps the proofs of the rules short and steady.
pub proof fn release_keeps_the_record(
  before: State,
  after: State,
  puzzle_id: Text,
  solver_id: Text,
  hint: Hint,
) {
  spec pair = (puzzle_id, solver_id)
  spec key = (puzzle_id, solver_id, before.exchanges.count_under((puzzle_id, solver_id)))

  require after.progress.differs_only_at(before.progress, pair)
  require after.progress_at(pair).used == before.progress_at(pair).used + [hint]
  require after.progress_at(pair).ticked == before.progress_at(pair).ticked
  require after.exchanges.differs_only_at(before.exchanges, key)
  require before.hint_at(key) is none and after.hint_at(key) == hint

  claim every other: (Text, Text) {
    every used in before.progress_at(other).used { after.progress_at(other).used.has(used) }
  }

  claim every other: (Text, Text) {
    after.progress_at(other).ticked == before.progress_at(other).ticked
  }

  claim if before.has_used_all_sent() { after.has_used_all_sent() }
  claim if before.has_sent_all_used() { after.has_sent_all_used() }

  prove every other: (Text, Text, Int) {
    other == key or after.hint_at(other) == before.hint_at(other)
  }

  prove every other: (Text, Text) {
    other == pair or identical(after.progress_at(other), before.progress_at(other))
  }
}
