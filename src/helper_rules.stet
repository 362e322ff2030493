// The rules about offers to help, and helpers. A `key` is a puzzle and whoever offered.
part of state

fn is_new_offer(was: HelpOffer?, now: HelpOffer?) -> Bool { is_waiting(now) and was != now }

fn offers_change_in_the_right_hands(before: State, after: State, user_id: Str) -> Bool {
  after.help_offers.all_changes(before.help_offers, (key, was, now) => {
    if is_waiting(now) { return key.1 == user_id }
    if now is none {
      return key.1 == user_id
        or (before.is_setter(key.0, user_id) and after.is_helper(key.0, key.1))
    }

    made = was else return false
    before.is_setter(key.0, user_id) and now == HelpOffer { ..made, is_declined: true }
  })
}

fn offers_are_for_open_puzzles(before: State, after: State) -> Bool {
  after.help_offers.all_changes(before.help_offers, (key, was, now) => {
    not is_new_offer(was, now) or (before.is_open(key.0) and not before.is_setter(key.0, key.1))
  })
}

fn volunteers_have_solved_it(before: State, after: State) -> Bool {
  after.help_offers.all_changes(before.help_offers, (key, was, now) => {
    not is_new_offer(was, now) or after.has_solved(key.0, key.1)
  })
    and after.attempts.all_changes(before.attempts, (key, _, _) => {
      after.has_solved(key.0, key.1)
        or not (after.has_offered(key.0, key.1) or after.helpers.has(key))
    })
}

// ## Helpers

// The offer is used up, or the setter could bring back someone who had stepped down.
fn helpers_offered_and_were_accepted(before: State, after: State, user_id: Str) -> Bool {
  after.helpers.all_changes(before.helpers, (key, _, _) => {
    if not after.is_helper(key.0, key.1) { return true }
    before.has_offered(key.0, key.1)
      and not after.help_offers.has(key)
      and before.is_setter(key.0, user_id)
      and before.is_open(key.0)
  })
}

fn helpers_stop_and_stay_on_record(before: State, after: State, user_id: Str) -> Bool {
  after.helpers.all_changes(before.helpers, (key, was, now) => {
    if after.is_helper(key.0, key.1) { return true }
    saved = was else return false
    now == Helper { ..saved, has_stopped: true }
      and (key.1 == user_id or before.is_setter(key.0, user_id))
  })
}

fn helpers_are_few(before: State, after: State) -> Bool {
  after.helpers.all_changes(before.helpers, (key, _, _) => {
    not after.is_helper(key.0, key.1) or after.helper_count(key.0) <= max_helpers
  })
}

// ## Nobody who has seen the hints asks for one

fn helpers_have_no_request(before: State, after: State) -> Bool {
  after.helpers.all_changes(before.helpers, (key, _, _) => not after.is_asking(key.0, key.1))
    and after.requests.all_changes(before.requests, (solver_id, _, now) => {
      not after.helpers.has((inside(now else return true).puzzle_id, solver_id))
    })
}

// Whoever has helped, or is offering to, has solved it, and whoever has solved it isn't asking.
spec fn State.keeps_helping_and_asking_apart(self) -> Bool {
  every key: (Text, Text) {
    if @has_solved(key.0, key.1) {
      not @is_asking(key.0, key.1)
    } else {
      not @helpers.has(key) and not @has_offered(key.0, key.1)
    }
  }
}

pub proof fn a_new_server_keeps_helping_and_asking_apart() {
  claim State {}.keeps_helping_and_asking_apart()
}
