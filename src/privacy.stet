// Proves that no query about puzzles gives away an insight, a tick or an offer to help. Nothing
// calls this code.
import server/backend { User }
import server/private_rows { Private }
import ./answering
import ./asking
import ./group_hint
import ./helping
import ./home
import ./insight_map { InsightMap }
import ./insights
import ./overview
import ./progress { Progress }
import ./puzzles
import ./state { State }
import ./volunteer { HelpOffer }
import ./worded_hint { WordedHint }

// Every query about puzzles, with its arguments. Add a case for each new one.
pub type Query =
  | news
  | puzzle_list
  | one_puzzle(id: Text)
  | wording_to_edit(id: Text)
  | waiting
  | thread(id: Text)
  | insight_list(id: Text)
  | file(id: Text, solver_id: Text)
  | solvers(id: Text)
  | audience(id: Text, chosen: WordedHint)
  | helper_names(id: Text)
  | volunteers(id: Text)

// Replacing a puzzle's insights, and any solver's ticks and used hints, changes neither a reply nor
// a refusal for anyone but its setter and its current helpers.
pub fn secrets_change_no_reply(
  db: State,
  user: User,
  query: Query,
  puzzle_id: Text,
  solver_id: Text,
  other_insights: Private<InsightMap>,
  other_progress: Private<Progress>,
) -> ProofOnly<Bool> fails nothing {
  claim result

  if has_desk(db, user, puzzle_id) { return proof_only(true) }

  // The overview of another puzzle, whose desk the user does have, is left out. It reads ticks in a
  // loop, which this proof can't follow, so `overview.solvers` has its own claim about whose they
  // are. `group_hint.audience` is made from that overview, so the same goes for it.
  if query is :solvers(id) | :audience(id, _) and has_desk(db, user, id) { return proof_only(true) }

  var other = copy db

  // allow(lost-edit): The copy is only there to be compared.
  other.insights.put(puzzle_id, other_insights)
  other.progress.put((puzzle_id, solver_id), other_progress)
  same_reply(db, other, user, query)
}

// Nor does someone else's offer to help, for anyone but the setter. That includes the helpers.
pub fn offers_change_no_reply(
  db: State,
  user: User,
  query: Query,
  puzzle_id: Text,
  solver_id: Text,
  other_offer: HelpOffer,
) -> ProofOnly<Bool> fails nothing {
  claim result

  if has_set(db, user, puzzle_id) or solver_id == user.id { return proof_only(true) }

  // Three lists are left out, since this proof can't follow their loops: the overview of a desk
  // that the user has, a hint's audience there, and the offers for another puzzle that they set.
  if query is :solvers(id) | :audience(id, _) and has_desk(db, user, id) { return proof_only(true) }
  if query is :volunteers(id) and has_set(db, user, id) { return proof_only(true) }

  var other = copy db

  // allow(lost-edit): The copy is only there to be compared.
  other.help_offers.put((puzzle_id, solver_id), other_offer)
  same_reply(db, other, user, query)
}

fn same_reply(db: State, other: State, user: User, query: Query) -> ProofOnly<Bool> {
  match query {
    :news => agree(db, other, it => home.news(user, it))
    :puzzle_list => agree(db, other, it => puzzles.list(user, it))
    :one_puzzle(id) => agree(db, other, it => puzzles.one(user, it, id))
    :wording_to_edit(id) => agree(db, other, it => puzzles.wording_to_edit(user, it, id))
    :waiting => agree(db, other, it => asking.waiting(user, it))
    :thread(id) => agree(db, other, it => asking.thread(user, it, id))
    :insight_list(id) => agree(db, other, it => insights.list(user, it, id))
    :file(id, whose) => agree(db, other, it => answering.file(user, it, id, whose))
    :solvers(id) => agree(db, other, it => overview.solvers(user, it, id))
    :audience(id, chosen) => agree(db, other, it => group_hint.audience(user, it, id, chosen))
    :helper_names(id) => agree(db, other, it => helping.names(user, it, id))
    :volunteers(id) => agree(db, other, it => helping.volunteers(user, it, id))
  }
}

// These don't ask access.stet, or a mistake there would change the rule along with the code.
fn has_set(db: State, user: User, puzzle_id: Str) -> Bool {
  db.puzzles.get(puzzle_id)?.setter_id == user.id
}

fn has_desk(db: State, user: User, puzzle_id: Str) -> Bool {
  has_set(db, user, puzzle_id) or db.helpers.get((puzzle_id, user.id))?.has_stopped == false
}

fn agree<T, E>(first: State, second: State, query: fn(State) -> T fails E) -> ProofOnly<Bool> {
  (one, another) = (outcome(first, query), outcome(second, query))
  proof_only(identical(one, another))
}

type Outcome<T, E> = replied(T) | refused(E)

fn outcome<T, E>(db: State, query: fn(State) -> T fails E) -> Outcome<T, E> {
  :replied(query(db) catch refusal { return :refused(refusal) })
}
