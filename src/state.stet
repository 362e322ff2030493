// What the server saves, and the rules that it follows. Rows are held in memory, and each change is
// synced to a log on disk before the reply is sent.
part rules

import server/members
import server/private_rows { Private }
import server/saved_state
import server/store
import ./insight_map { InsightMap }
import ./progress { Hint, Progress }
import ./puzzle { Puzzle }
import ./request { Exchange, Request }
import ./roles { Role }

// A form shows the message that follows each `where`.
pub type UserName = Text
  where not it.is_blank() and it.char_count() <= 100, "Enter a name of up to 100 characters."

// A solver has one of these for each puzzle that they've asked about, or have said they've solved.
pub data Attempt { is_solved: Bool = false }

// Queries and mutations read these tables through access.stet.
pub type State {
  // By user id. Show these to others, and not email addresses.
  pub names: store.Table<Text, UserName> = store.Table(),
  pub muted: store.Table<Text, Bool> = store.Table(),      // has the ids of those who want no mail
  pub puzzles: store.Table<Text, Puzzle> = store.Table(),  // by id

  // These belong to the puzzle's setter. The first is by puzzle, and the second by puzzle and
  // solver.
  pub insights: store.Table<Text, Private<InsightMap>> = store.Table(),
  pub progress: store.Table<(Text, Text), Private<Progress>> = store.Table(),

  // The open requests, which belong to their solvers. The key is the solver, so nobody has two.
  pub requests: store.Table<Text, Private<Request>> = store.Table(),

  // The answered ones, which do too. These are by puzzle, by solver, and then in order.
  pub exchanges: store.Table<(Text, Text, Int), Private<Exchange>> = store.Table(),
  pub attempts: store.Table<(Text, Text), Attempt> = store.Table(),  // by puzzle and solver
}

pub State is store.Tables

pub const database = saved_state.Database<State>.new()

// Users sign in with an email address that they've shown is theirs. Their session is in a cookie.
pub const store_options: saved_state.Options = saved_state.Options {
  members: members.Options {
    token_transport: :cookie,
    names: :confirmed_emails,
    // So that an admin who leaves can be removed by another. Any admin can then demote or disable
    // the rest, so say that in your README.
    top_role: Role.admin.rank(),
  },
}

pub State is saved_state.Stored {
  keeps_members = true
  keeps_jobs = true
  staff_role = Role.staff.rank()  // The lowest rank for an export that takes `Staff`.

  // This runs after every change, whichever mutation, job or sign-up made it. If a rule is broken,
  // nothing is saved. Each `proved require` has the prover show that no mutation breaks its rule.
  fn rules(before: State, after: State, edit tx: saved_state.Tx) {
    // A new table won't compile until it's listed here. Give it a rule, or write `name: _`.
    State { names, muted, puzzles, insights, progress, requests, exchanges, attempts } = after

    only_own_name = names.all_changes(before.names, (member_id, _, _) => member_id == tx.user_id)
    tx.guard_rule(
      "only staff can set someone else's name",
      only_own_name or tx.role >= Role.staff.rank(),
    )

    only_own_mail = muted.all_changes(before.muted, (member_id, _, _) => member_id == tx.user_id)
    tx.guard_rule("nobody turns off someone else's mail", only_own_mail)

    only_own_puzzles = puzzles.all_changes(before.puzzles, (_, was, now) => {
      is_own_puzzle(tx.user_id, was, now)
        or (tx.role >= Role.staff.rank() and only_closes(was, now))
    })

    kept_own_puzzles =
      tx.keeps_rule("only its setter changes a puzzle, though staff may close it", only_own_puzzles)
    proved require kept_own_puzzles

    stays_public =
      puzzles.all_changes(before.puzzles, (_, was, now) => is_public(now) or not is_public(was))
    kept_public = tx.keeps_rule("a puzzle that has been opened stays on show", stays_public)
    proved require kept_public

    only_own_insights = insights.all_changes(before.insights, (id, _, row) => {
      saved = row else return before.is_setter(tx.user_id, id)
      after.is_setter(tx.user_id, id) and saved.owner == tx.user_id
    })

    kept_own_insights =
      tx.keeps_rule("only its setter changes a puzzle's insights", only_own_insights)
    proved require kept_own_insights

    only_setter_ticks = progress.all_changes(before.progress, (key, _, now) => {
      before.is_setter(tx.user_id, key.0) and now?.owner == tx.user_id
    })

    kept_ticks = tx.keeps_rule("only the setter ticks an insight", only_setter_ticks)
    proved require kept_ticks

    speaks_for_self = attempts.all_changes(before.attempts, (key, _, _) => key.1 == tx.user_id)
      and requests.all_changes(before.requests, (solver_id, was, now) => {
        before.may_change_request(tx.user_id, solver_id, was, now)
      })

    kept_own_requests = tx.keeps_rule("nobody speaks for another solver", speaks_for_self)
    proved require kept_own_requests

    asks_when_open = requests.all_changes(before.requests, (solver_id, was, now) => {
      stored = now else return true
      was is not none or before.takes_requests(solver_id, inside(stored).puzzle_id)
    })

    kept_open = tx.keeps_rule("a request is about someone else's open puzzle", asks_when_open)
    proved require kept_open

    one_at_a_time =
      requests.all_changes(before.requests, (_, was, now) => not replaces_request(was, now))
    kept_one = tx.keeps_rule("a second request doesn't replace an open one", one_at_a_time)
    proved require kept_one

    answers_once = exchanges.all_changes(before.exchanges, (key, was, now) => {
      was is none
        and now is some(stored)
        and answers_open_request(before, after, tx.user_id, key, stored)
    })

    kept_answers = tx.keeps_rule("the setter answers a request once, and for good", answers_once)
    proved require kept_answers

    only_fair_hints = exchanges.all_changes(before.exchanges, (key, _, now) => {
      stored = now else return true
      hint = inside(stored).hint else return true
      before.is_fair(key.0, key.1, hint) and after.progress_of(key.0, key.1).used.has(hint)
    })

    kept_fair = tx.keeps_rule("a released hint is fair, and counts as used", only_fair_hints)
    proved require kept_fair

    stays_used = progress.all_changes(before.progress, (key, _, _) => {
      used = after.progress_of(key.0, key.1).used
      before.progress_of(key.0, key.1).used.all(hint => used.has(hint))
    })

    kept_used = tx.keeps_rule("a used hint stays used", stays_used)
    proved require kept_used
  }
}
