// What the server saves, and the rules that it follows. Rows are held in memory, and each change is
// synced to a log on disk before the reply is sent.
part rules

import server/members
import server/private_rows { Private }
import server/saved_state
import server/store
import ./insight_map { InsightMap }
import ./puzzle { Puzzle }
import ./roles { Role }

// A form shows the message that follows each `where`.
pub type UserName = Text
  where not it.is_blank() and it.char_count() <= 100, "Enter a name of up to 100 characters."

// Queries and mutations read these tables through access.stet.
pub type State {
  // By user id. Show these to others, and not email addresses.
  pub names: store.Table<Text, UserName> = store.Table(),
  pub puzzles: store.Table<Text, Puzzle> = store.Table(),  // by id

  // By puzzle. These belong to its setter.
  pub insights: store.Table<Text, Private<InsightMap>> = store.Table(),
}

pub State is store.Tables

pub const database = saved_state.Database<State>.new()

// Users sign in with an email address that they've shown is theirs. Their session is in a cookie.
pub const store_options: saved_state.Options = saved_state.Options {
  members: members.Options {
    token_transport: :cookie,
    names: :confirmed_emails,
    // So that an admin who leaves can be removed by another. Any admin can then demote or disable
    // the rest, so say that in your README.
    top_role: Role.admin.rank(),
  },
}

pub State is saved_state.Stored {
  keeps_members = true
  keeps_jobs = true
  staff_role = Role.staff.rank()  // The lowest rank for an export that takes `Staff`.

  // This runs after every change, whichever mutation, job or sign-up made it. If a rule is broken,
  // nothing is saved. Each `proved require` has the prover show that no mutation breaks its rule.
  fn rules(before: State, after: State, edit tx: saved_state.Tx) {
    // A new table won't compile until it's listed here. Give it a rule, or write `name: _`.
    State { names, puzzles, insights } = after

    only_own_name = names.all_changes(before.names, (member_id, _, _) => member_id == tx.user_id)
    tx.guard_rule(
      "only staff can set someone else's name",
      only_own_name or tx.role >= Role.staff.rank(),
    )

    only_own_puzzles = puzzles.all_changes(before.puzzles, (_, was, now) => {
      is_own_puzzle(tx.user_id, was, now)
        or (tx.role >= Role.staff.rank() and only_closes(was, now))
    })

    kept_own_puzzles =
      tx.keeps_rule("only its setter changes a puzzle, though staff may close it", only_own_puzzles)
    proved require kept_own_puzzles

    stays_public =
      puzzles.all_changes(before.puzzles, (_, was, now) => is_public(now) or not is_public(was))
    kept_public = tx.keeps_rule("a puzzle that has been opened stays on show", stays_public)
    proved require kept_public

    only_own_insights = insights.all_changes(before.insights, (id, _, row) => {
      saved = row else return before.is_setter(tx.user_id, id)
      after.is_setter(tx.user_id, id) and saved.owner == tx.user_id
    })

    kept_own_insights =
      tx.keeps_rule("only its setter changes a puzzle's insights", only_own_insights)
    proved require kept_own_insights
  }
}
