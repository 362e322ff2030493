// What each of the rules in `State.rules` means. For a changed row, `was` is that row before the
// change and `now` is it after, so one is none if it was added or removed.
part of state

// ## Puzzles

fn only_setter_changes_puzzle(before: State, after: State, user_id: Str, is_staff: Bool) -> Bool {
  after.puzzles.all_changes(before.puzzles, (_, was, now) => {
    is_own_puzzle(user_id, was, now) or (is_staff and only_closes(was, now))
  })
}

fn is_own_puzzle(user_id: Str, was: Puzzle?, now: Puzzle?) -> Bool {
  (was is none or was?.setter_id == user_id) and (now is none or now?.setter_id == user_id)
}

fn only_closes(was: Puzzle?, now: Puzzle?) -> Bool {
  was is some(saved) and saved.stage == :open and now == Puzzle { ..saved, stage: :closed }
}

fn puzzles_stay_public(before: State, after: State) -> Bool {
  after.puzzles.all_changes(before.puzzles, (_, was, now) => is_public(now) or not is_public(was))
}

// Puzzles are added one at a time and aren't backdated, so each counts against the next.
fn puzzles_are_within_allowance(before: State, after: State, time: Moment) -> Bool {
  after.puzzles.size() <= before.puzzles.size() + 1
    and after.puzzles.all_changes(before.puzzles, (_, was, now) => {
      if was is not none { return true }
      begun = now else return true
      begun.set_at == time and before.recent_puzzles(begun.setter_id, time) < puzzles_a_week
    })
}

fn only_setter_changes_insights(before: State, after: State, user_id: Str) -> Bool {
  after.insights.all_changes(before.insights, (id, _, now) => {
    stored = now else return before.is_setter(id, user_id)
    after.is_setter(id, user_id) and stored.owner == user_id
  })
}

// Ticks and used hints go by id, so a new insight with an old id would inherit them.
fn insight_ids_stay_unique(before: State, after: State) -> Bool {
  after.insights.all_changes(before.insights, (puzzle_id, was, now) => {
    first = inside(was else return true)
    second = inside(now else return not is_public(before.puzzles.get(puzzle_id)))
    first.last_id <= second.last_id and second.insights.all(insight => {
      first.last_id < insight.id <= second.last_id or first.insights.any(it => it.id == insight.id)
    })
  })
}

// A tick that was lost, as by a reopening, would bring back hints for what the solver already has.
fn edits_leave_progress_alone(before: State, after: State) -> Bool {
  edits_nothing = after.puzzles.all_changes(before.puzzles, (_, _, _) => false)
    and after.insights.all_changes(before.insights, (_, _, _) => false)
  edits_nothing or after.progress.all_changes(before.progress, (_, _, _) => false)
}

// ## Requests

// The desk can only take a request away, and the next rule says when.
fn solvers_speak_for_themselves(before: State, after: State, user_id: Str) -> Bool {
  after.attempts.all_changes(before.attempts, (key, _, _) => key.1 == user_id)
    and after.requests.all_changes(before.requests, (solver_id, was, now) => {
      if now is some(stored) { return user_id == solver_id and stored.owner == solver_id }
      user_id == solver_id
        or (was is some(removed) and before.is_at_desk(inside(removed).puzzle_id, user_id))
    })
}

fn requests_are_withdrawn_or_answered(before: State, after: State, user_id: Str) -> Bool {
  after.requests.all_changes(before.requests, (solver_id, was, now) => {
    if now is not none or user_id == solver_id { return true }
    asked = inside(was else return true)
    new_answer(before, after, asked.puzzle_id, solver_id)?.request == asked
  })
}

fn requests_are_for_open_puzzles(before: State, after: State) -> Bool {
  after.requests.all_changes(before.requests, (solver_id, was, now) => {
    if was is not none { return true }
    asked = inside(now else return true)
    saved = before.puzzles.get(asked.puzzle_id) else return false
    saved.stage == :open and saved.setter_id != solver_id
  })
}

fn open_requests_are_only_reworded(before: State, after: State) -> Bool {
  after.requests.all_changes(before.requests, (_, was, now) => {
    first = inside(was else return true)
    second = inside(now else return true)
    second == Request { ..first, description: second.description }
  })
}

// Each new request or offer to help is counted, and nothing else changes the count.
fn requests_are_within_allowance(before: State, after: State, time: Moment) -> Bool {
  after.requests.all_changes(before.requests, (solver_id, was, _) => {
    was is not none or is_counted(before, after, solver_id, time)
  })
    and after.help_offers.all_changes(before.help_offers, (key, was, now) => {
      not is_new_offer(was, now) or is_counted(before, after, key.1, time)
    })
    and after.request_times.all_changes(before.request_times, (solver_id, _, _) => {
      offers_nothing = after.help_offers.all_changes(before.help_offers, (key, was, now) => {
        key.1 != solver_id or not is_new_offer(was, now)
      })

      (after.requests.has(solver_id) and not before.requests.has(solver_id)) or not offers_nothing
    })
}

fn is_counted(before: State, after: State, solver_id: Str, time: Moment) -> Bool {
  earlier = before.recent_requests(solver_id, time)
  earlier.size < requests_a_week and after.request_times.get(solver_id) == earlier + [time]
}

// The desk lists the attempts, so a request that had none would never be answered.
fn askers_stay_in_sight(before: State, after: State) -> Bool {
  after.attempts.all_changes(before.attempts, (_, _, now) => now is not none)
    and after.requests.all_changes(before.requests, (solver_id, was, now) => {
      if was is not none { return true }
      after.attempts.has((inside(now else return true).puzzle_id, solver_id))
    })
}

// ## Ticks and answers

fn only_the_desk_ticks(before: State, after: State, user_id: Str) -> Bool {
  after.progress.all_changes(before.progress, (key, _, now) => {
    before.is_at_desk(key.0, user_id)
      and now is some(stored)
      and before.is_setter(key.0, stored.owner)
  })
}

// Being told an insight isn't the same as showing it.
fn answers_leave_ticks_alone(before: State, after: State) -> Bool {
  answers_nobody = after.exchanges.all_changes(before.exchanges, (_, _, _) => false)
  answers_nobody or after.progress.all_changes(before.progress, (key, _, _) => {
    after.progress_at(key).ticked == before.progress_at(key).ticked
  })
}

// An exchange can only be added, as the next of its solver's, in place of their open request.
fn the_desk_answers_once(before: State, after: State, user_id: Str) -> Bool {
  after.exchanges.all_changes(before.exchanges, (key, was, now) => {
    (puzzle_id, solver_id, number) = key
    stored = now else return false
    asked = inside(before.requests.get(solver_id) else return false)
    was is none
      and before.is_at_desk(puzzle_id, user_id)
      and asked.puzzle_id == puzzle_id
      and inside(stored).request == asked
      and stored.owner == solver_id
      and number == before.exchanges.count_under((puzzle_id, solver_id))
      and not after.requests.has(solver_id)
  })
}

fn answers_name_their_sender(before: State, after: State, user_id: Str) -> Bool {
  after.exchanges.all_changes(before.exchanges, (_, _, now) => {
    inside(now else return true).answerer_id == user_id
  })
}

fn released_hints_are_fair(before: State, after: State) -> Bool {
  after.exchanges.all_changes(before.exchanges, (key, _, now) => {
    (puzzle_id, solver_id, _) = key
    sent = inside(now else return true)
    hint = sent.hint else return true
    map = inside(before.insights.get(puzzle_id) else return false)
    before.progress_at((puzzle_id, solver_id)).fair_hints(map).has(hint)
      and is_text_of(map, hint, sent.text)
      and after.progress_at((puzzle_id, solver_id)).used.has(hint)
  })
}

fn is_text_of(map: InsightMap, hint: Hint, text: Str) -> Bool {
  map.insights.any(it => it.id == hint.insight_id and it.details.hints.says(hint.strength, text))
}

fn used_hints_stay_used(before: State, after: State) -> Bool {
  after.progress.all_changes(before.progress, (key, _, _) => {
    used = after.progress_at(key).used
    before.progress_at(key).used.all(hint => used.has(hint))
  })
}

// Otherwise a nudge could be counted and never seen, and the solver would start with the clue.
fn hints_are_used_by_being_sent(before: State, after: State) -> Bool {
  after.progress.all_changes(before.progress, (key, _, _) => {
    (used, sent) = (before.progress_at(key).used, new_answer(before, after, key.0, key.1)?.hint)
    after.progress_at(key).used.all(hint => used.has(hint) or hint == sent)
  })
}
