// The rules about offers to help. A `key` is a puzzle and whoever offered.
part of state

fn is_waiting(row: HelpOffer?) -> Bool { row is some(made) and not made.is_declined }

fn is_new_offer(was: HelpOffer?, now: HelpOffer?) -> Bool { is_waiting(now) and was != now }

fn offers_change_in_the_right_hands(before: State, after: State, user_id: Str) -> Bool {
  after.help_offers.all_changes(before.help_offers, (key, was, now) => {
    if is_waiting(now) or now is none { return key.1 == user_id }
    made = was else return false
    before.is_setter(user_id, key.0) and now == HelpOffer { ..made, is_declined: true }
  })
}

fn offers_are_for_open_puzzles(before: State, after: State) -> Bool {
  after.help_offers.all_changes(before.help_offers, (key, was, now) => {
    not is_new_offer(was, now) or (before.is_open(key.0) and not before.is_setter(key.1, key.0))
  })
}

fn volunteers_have_solved_it(before: State, after: State) -> Bool {
  after.help_offers.all_changes(before.help_offers, (key, was, now) => {
    not is_new_offer(was, now) or after.has_solved(key)
  })
    and after.attempts.all_changes(before.attempts, (key, _, _) => {
      after.has_solved(key) or not after.has_offered(key.0, key.1)
    })
}

// ## Reading rows

fn State.is_open(self, puzzle_id: Str) -> Bool { @puzzles.get(puzzle_id)?.stage == :open }

fn State.has_solved(self, key: (Text, Text)) -> Bool { @attempts.get(key)?.is_solved == true }

// Whether they have an offer that's waiting. It's for the rules and the claims.
pub fn State.has_offered(self, puzzle_id: Str, member_id: Str) -> Bool {
  is_waiting(@help_offers.get((puzzle_id, member_id)))
}
