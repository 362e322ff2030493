// What the server saves. Rows are held in memory, and each change is synced to a log on disk before
// the reply is sent.
part group_release
part helper_rules
part history_rules
part readers
part rules

import server/members
import server/private_rows { Private }
import server/saved_state { Tx }
import server/store
import ../share/strength { Strength }
import ./allowance { is_in_past_week, puzzles_a_week, requests_a_week }
import ./insight_map { InsightMap }
import ./progress { Hint, Progress }
import ./puzzle { Puzzle }
import ./request { Exchange, Request }
import ./roles { Role }
import ./volunteer { HelpOffer, Helper, max_helpers }

// A form shows the message that follows each `where`.
pub type UserName = Text
  where not it.is_blank() and it.char_count() <= 100, "Enter a name of up to 100 characters."

// A solver has one of these for each puzzle that they've asked about, or have said they've solved.
pub data Attempt { is_solved: Bool = false }

// Queries and mutations read these tables through access.stet.
pub type State {
  // By user id. Show these to others, and not email addresses.
  pub names: store.Table<Text, UserName> = store.Table(),
  pub muted: store.Table<Text, Bool> = store.Table(),  // has the ids of those who want no mail
  pub puzzles: store.Table<Text, Puzzle, store.InMemory, PuzzleIndexes> = store.Table(),  // by id

  // These belong to the puzzle's setter. The first is by puzzle, and the second by puzzle and
  // solver.
  pub insights: store.Table<Text, Private<InsightMap>> = store.Table(),
  pub progress: store.Table<(Text, Text), Private<Progress>> = store.Table(),

  // The open requests, which belong to their solvers. The key is the solver, so nobody has two.
  pub requests: store.Table<Text, Private<Request>> = store.Table(),

  // The answered ones, which do too. These are by puzzle, by solver, and then in order.
  pub exchanges: store.Table<(Text, Text, Int), Private<Exchange>> = store.Table(),
  pub attempts: store.Table<(Text, Text), Attempt> = store.Table(),  // by puzzle and solver

  // When each solver asked or offered to help, in the week up to the latest of those.
  pub request_times: store.Table<Text, List<Moment>> = store.Table(),

  // The offers that are waiting or were declined, and everyone who has ever been accepted. Both are
  // by puzzle and solver.
  pub help_offers: store.Table<(Text, Text), HelpOffer> = store.Table(),
  pub helpers: store.Table<(Text, Text), Helper, store.InMemory, HelperIndexes> = store.Table(),
}

pub State is store.Tables

pub data PuzzleIndexes { setter: store.Index<Text>, is_public: store.Index<Bool> }

pub PuzzleIndexes is store.Indexes<Text, Puzzle> {
  fn add_keys(edit self, _id: Text, saved: Puzzle) {
    @setter.add(saved.setter_id)
    @is_public.add(saved.stage != :draft)
  }
}

pub data HelperIndexes { helping_with: store.Index<Text> }

pub HelperIndexes is store.Indexes<(Text, Text), Helper> {
  fn add_keys(edit self, key: (Text, Text), saved: Helper) {
    if not saved.has_stopped { @helping_with.add(key.0) }
  }
}

pub fn State.helper_count(self, puzzle_id: Str) -> Int {
  @helpers.count_by(it => it.helping_with, puzzle_id)
}

// How many of a setter's puzzles were begun or first opened in the past week.
pub fn State.recent_puzzles(self, setter_id: Str, now: Moment) -> Int {
  theirs = @puzzles.all_with_key(it => it.setter, setter_id).values()
  theirs.count(it => is_in_past_week(it.set_at, now))
}

pub fn State.recent_requests(self, solver_id: Str, now: Moment) -> List<Moment> {
  times = @request_times.get(solver_id) else return []
  times.filter(at => is_in_past_week(at, now))
}

pub const database = saved_state.Database<State>.new()

// Users sign in with an email address that they've shown is theirs. Their session is in a cookie.
pub const store_options: saved_state.Options = saved_state.Options {
  members: members.Options {
    token_transport: :cookie,
    names: :confirmed_emails,
    // So that an admin who leaves can be removed by another. Any admin can then demote or disable
    // the rest, so say that in your README.
    top_role: Role.admin.rank(),
  },
}

pub State is saved_state.Stored {
  keeps_members = true
  keeps_jobs = true
  staff_role = Role.staff.rank()  // The lowest rank for an export that takes `Staff`.

  // This runs after every change, whichever mutation, job or sign-up made it. If a rule is broken,
  // nothing is saved. Each `proved require` has the prover show that no mutation breaks its rule.
  fn rules(before: State, after: State, edit tx: Tx) {
    // A new table won't compile until it's listed here, so give it a rule.
    State {
      names,
      muted,
      puzzles: _,
      insights: _,
      progress: _,
      requests: _,
      exchanges: _,
      attempts: _,
      request_times: _,
      help_offers: _,
      helpers: _,
    } = after

    is_staff = tx.role >= Role.staff.rank()

    only_own_name = names.all_changes(before.names, (member_id, _, _) => member_id == tx.user_id)
    tx.guard_rule("only staff can set someone else's name", only_own_name or is_staff)

    only_own_mail = muted.all_changes(before.muted, (member_id, _, _) => member_id == tx.user_id)
    tx.guard_rule("nobody turns off someone else's mail", only_own_mail)

    kept_puzzles = tx.keeps_rule(
      "only its setter changes a puzzle, though staff may close it",
      only_setter_changes_puzzle(before, after, tx.user_id, is_staff),
    )
    proved require kept_puzzles

    kept_public = tx.keeps_rule(
      "a puzzle that has been opened stays on show",
      puzzles_stay_public(before, after),
    )
    proved require kept_public

    kept_few_puzzles = tx.keeps_rule(
      "a setter begins only so many puzzles in a week",
      puzzles_are_within_allowance(before, after, tx.now),
    )
    proved require kept_few_puzzles

    kept_insights = tx.keeps_rule(
      "only its setter changes a puzzle's insights",
      only_setter_changes_insights(before, after, tx.user_id),
    )
    proved require kept_insights

    kept_ids =
      tx.keeps_rule("an insight's id is never used again", insight_ids_stay_unique(before, after))
    proved require kept_ids

    kept_progress = tx.keeps_rule(
      "a change to a puzzle or its insights changes no ticks",
      edits_leave_progress_alone(before, after),
    )
    proved require kept_progress

    kept_solvers = tx.keeps_rule(
      "nobody speaks for another solver",
      solvers_speak_for_themselves(before, after, tx.user_id),
    )
    proved require kept_solvers

    kept_open = tx.keeps_rule(
      "a request is about someone else's open puzzle",
      requests_are_for_open_puzzles(before, after),
    )
    proved require kept_open

    kept_one_request = tx.keeps_rule(
      "a second request doesn't replace an open one",
      open_requests_are_only_reworded(before, after),
    )
    proved require kept_one_request

    kept_few_requests = tx.keeps_rule(
      "a solver makes only so many requests in a week",
      requests_are_within_allowance(before, after, tx.now),
    )
    proved require kept_few_requests

    kept_in_sight =
      tx.keeps_rule("whoever has asked stays on the desk", askers_stay_in_sight(before, after))
    proved require kept_in_sight

    kept_offers = tx.keeps_rule(
      "an offer is made by its own solver, and answered by the setter",
      offers_change_in_the_right_hands(before, after, tx.user_id),
    )
    proved require kept_offers

    kept_offers_open = tx.keeps_rule(
      "an offer is about someone else's open puzzle",
      offers_are_for_open_puzzles(before, after),
    )
    proved require kept_offers_open

    kept_solved =
      tx.keeps_rule("a volunteer has solved the puzzle", volunteers_have_solved_it(before, after))
    proved require kept_solved

    kept_accepted = tx.keeps_rule(
      "a helper has offered and been accepted",
      helpers_offered_and_were_accepted(before, after, tx.user_id),
    )
    proved require kept_accepted

    kept_on_record = tx.keeps_rule(
      "a helper steps down or is removed by the setter, and stays on record",
      helpers_stop_and_stay_on_record(before, after, tx.user_id),
    )
    proved require kept_on_record

    kept_few_helpers =
      tx.keeps_rule("a puzzle has only so many helpers", helpers_are_few(before, after))
    proved require kept_few_helpers

    kept_ticks = tx.keeps_rule(
      "only the setter or a helper ticks an insight",
      only_the_desk_ticks(before, after, tx.user_id),
    )
    proved require kept_ticks

    kept_answers = tx.keeps_rule(
      "the setter or a helper answers a request once, and for good",
      the_desk_answers_once(before, after, tx.user_id),
    )
    proved require kept_answers

    kept_sender = tx.keeps_rule(
      "an answer names whoever sent it",
      answers_name_their_sender(before, after, tx.user_id),
    )
    proved require kept_sender

    kept_fair = tx.keeps_rule(
      "a released hint is fair, and counts as used",
      released_hints_are_fair(before, after),
    )
    proved require kept_fair

    kept_used = tx.keeps_rule("a used hint stays used", used_hints_stay_used(before, after))
    proved require kept_used

    kept_sent = tx.keeps_rule(
      "a hint is only used up by being sent",
      hints_are_used_by_being_sent(before, after),
    )
    proved require kept_sent

    kept_unticked =
      tx.keeps_rule("an answer changes no ticks", answers_leave_ticks_alone(before, after))
    proved require kept_unticked

    kept_waiting = tx.keeps_rule(
      "a request stays open until it's withdrawn or answered",
      requests_are_withdrawn_or_answered(before, after, tx.user_id),
    )
    proved require kept_waiting

    is_gradual = hints_arrive_in_order(before, after)
    tx.guard_rule("nobody gets a hint twice, or before the weaker ones", is_gradual)

    no_helper_asks = helpers_have_no_request(before, after)
    tx.guard_rule("nobody who has helped with a puzzle has a request about it", no_helper_asks)

    // Those are proved too, from facts that are true of a new server and that each change keeps.
    if not tx.skips_proof {
      proved require if before.has_used_all_sent() and before.has_sent_all_used() { is_gradual }
      proved require if before.has_used_all_sent() { after.has_used_all_sent() }
      proved require if before.has_sent_all_used() { after.has_sent_all_used() }
      proved require if before.keeps_helping_and_asking_apart() { no_helper_asks }
      proved require if before.keeps_helping_and_asking_apart() {
        after.keeps_helping_and_asking_apart()
      }
    }
  }
}
