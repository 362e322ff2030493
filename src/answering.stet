// The desk's dealings with one solver. The setter and each current helper may do all of this.
import calls { Seen }
import codec
import json { Json }
import sha256
import server/backend { Tx, User }
import server/private_rows { Private }
import ./access
import ./account
import ./asking { shown_exchange }
import ./insight_map { InsightMap }
import ./notifications
import ./progress { Hint, Progress, Reach }
import ./request { Exchange, Request, ShownExchange, ShownRequest }
import ./state { State }
import ./worded_hint { WordedHint, with_words }

pub type ReplyText = Text
  where not it.is_blank() and it.char_count() <= 2_000, "Write a reply of up to 2,000 characters."

// One insight, for one solver.
pub data Step { key insight_id: Int, title: Text, reach: Reach, hints_used: Int }

// An answered request, as the desk sees it. `insight_title` is the current title of the insight
// that its hint was for. It's none for a written reply, or if that insight has been removed.
pub data FiledExchange { shown: ShownExchange, insight_title: Text? }

fn insight_title(map: InsightMap, sent: Hint?) -> Text? {
  claim every insight in map.insights {
    if sent?.insight_id == insight.id { result == Text(insight.details.title) }
  }

  claim (result is none) == every insight in map.insights { sent?.insight_id != insight.id }

  hint = try sent
  Text(try map.insights.first_where(it => it.id == hint.insight_id)?.details.title)
}

// `others` has the weakest unused hint of each other insight that's within reach.
pub data SolverFile {
  name: Text,
  history: List<FiledExchange>,
  waiting: ShownRequest?,
  steps: List<Step>,
  proposal: WordedHint?,
  others: List<WordedHint>,
  is_anyone_else_waiting: Bool,
  version: Text,
}

data TicksAndHints { ticked: List<Int>, hints: List<WordedHint> }

// A new name here would change every version, and so stop an answer in each tab that's open.
TicksAndHints is Json { hints as "offers" }

// This changes just when a file's ticks or its hints do. It's a hash because a mutation's reply is
// saved for a day, and each tick's has two.
fn version_of(map: InsightMap, so_far: Progress) -> Text {
  claim succeeds

  proposal = so_far.proposal(map)
  hints =
    so_far.fair_hints(map).sorted_by(hint => hint != proposal).map(hint => with_words(map, hint))
  codec.hex(sha256.sha256(json.encode(TicksAndHints { ticked: so_far.ticked.sorted(), hints })))
}

// Whether the user is at this puzzle's desk, and the solver has taken part in it. The stored rules
// only ever give the two private rows to the setter, but a proof starts from any rows at all.
pub spec fn is_their_file(db: State, user: User, puzzle_id: Text, solver_id: Text) -> Bool {
  db.is_at_desk(user.id, puzzle_id)
    and db.attempts.has((puzzle_id, solver_id))
    and db.puzzles.row(puzzle_id) is some(saved)
    and (db.insights.row(puzzle_id)?.owner else saved.setter_id) == saved.setter_id
    and (db.progress.row((puzzle_id, solver_id))?.owner else saved.setter_id) == saved.setter_id
}

export query file(user: User, db: State, puzzle_id: Text, solver_id: Text) -> SolverFile {
  spec saved = db.saved_insights(puzzle_id)
  spec theirs = db.saved_progress(puzzle_id, solver_id)

  claim succeeds == is_their_file(db, user, puzzle_id, solver_id)
  claim if succeeds { result.steps == steps(saved, theirs) }
  claim if succeeds { result.proposal?.hint() == theirs.proposal(saved) }
  claim if succeeds { result.version == version_of(saved, theirs) }

  // Whatever may be chosen is fair for this solver, and has its own words.
  claim if succeeds {
    every choice: WordedHint {
      if result.proposal == choice or result.others.has(choice) {
        theirs.fair_hints(saved).has(choice.hint()) and choice.quotes(saved)
      }
    }
  }

  // Each fair hint is either the proposal or one of the others.
  claim if succeeds {
    every hint in theirs.fair_hints(saved) {
      (result.proposal?.hint() == hint) != any other in result.others { other.hint() == hint }
    }
  }

  map = access.insights(db, user, puzzle_id)
  so_far = access.progress_of(db, user, puzzle_id, solver_id)
  proposal = so_far.proposal(map)
  SolverFile {
    name: account.name_of(db, solver_id),
    history: access.history(db, user, puzzle_id, solver_id).map(it => FiledExchange {
      shown: shown_exchange(db, it),
      insight_title: insight_title(map, it.hint),
    }),
    waiting: access.request_about(db, user, puzzle_id, solver_id)?.shown(),
    steps: steps(map, so_far),
    proposal: proposal.map(hint => with_words(map, hint)),
    others: so_far.fair_hints(map)
      .filter(hint => hint != proposal)
      .map(hint => with_words(map, hint)),
    is_anyone_else_waiting: is_anyone_else_waiting(db, user, puzzle_id, solver_id),
    version: version_of(map, so_far),
  }
}

fn is_anyone_else_waiting(db: State, user: User, puzzle_id: Str, solver_id: Str) -> Bool {
  claim succeeds == db.is_at_desk(user.id, puzzle_id)

  access.attempts(db, user, puzzle_id)
    .any(((id, _)) => id != solver_id and access.request_about(db, user, puzzle_id, id) is not none)
}

pub fn steps(map: InsightMap, so_far: Progress) -> List<Step> {
  claim result.size == map.insights.size
  claim every at, insight in map.insights {
    result[at].insight_id == insight.id
      and result[at].title == insight.details.title
      and result[at].reach == so_far.reach(map, insight)
  }

  map.insights.map(insight => Step {
    insight_id: insight.id,
    title: insight.details.title,
    reach: so_far.reach(map, insight),
    hints_used: so_far.used.count(hint => hint.insight_id == insight.id),
  })
}

// The file's versions on either side of a tick, by which a page tells its own ticks from others'.
pub data TickVersions { before: Text, after: Text }

// The insight comes first, so that the page can find each box's pending call.
export mutation set_tick(
  user: User,
  edit db: State,
  insight_id: Int,
  puzzle_id: Text,
  solver_id: Text,
  is_ticked: Bool,
) -> TickVersions {
  claim if succeeds {
    db.progress.differs_only_at(old db.progress, (puzzle_id, solver_id))
  }

  claim if succeeds {
    every id: Int {
      db.saved_progress(puzzle_id, solver_id).ticked.has(id)
        == if id == insight_id {
          is_ticked
        } else {
          (old db).saved_progress(puzzle_id, solver_id).ticked.has(id)
        }
    }
  }

  claim if succeeds {
    db.saved_progress(puzzle_id, solver_id).used
      == (old db).saved_progress(puzzle_id, solver_id).used
  }

  spec saved = (old db).saved_insights(puzzle_id)
  claim if succeeds {
    result.before == version_of(saved, (old db).saved_progress(puzzle_id, solver_id))
      and result.after == version_of(saved, db.saved_progress(puzzle_id, solver_id))
  }

  var so_far = access.progress_of(db, user, puzzle_id, solver_id)
  map = access.insights(db, user, puzzle_id)
  prove identical(map, saved) and identical(so_far, db.saved_progress(puzzle_id, solver_id))
  before = version_of(map, so_far)
  so_far.set_tick(map.get(insight_id).id, is_ticked)
  save_progress(user, edit db, puzzle_id, solver_id, so_far)
  prove identical(so_far, db.saved_progress(puzzle_id, solver_id))
  TickVersions { before, after: version_of(map, so_far) }
}

// A solver has one set of ticks and used hints, which is the setter's whoever changes it.
fn save_progress(user: User, edit db: State, puzzle_id: Str, solver_id: Str, so_far: Progress) {
  setter_id = access.desk_puzzle(db, user, puzzle_id).setter_id
  db.progress.put((puzzle_id, solver_id), Private(setter_id, so_far))
}

// They may release the proposal, or any of the others that `file` lists. `version` is that of the
// file that they read. A shared hint has none, since its sender confirms a list instead.
export mutation release(
  user: User,
  edit db: State,
  edit tx: Tx,
  solver_id: Text,
  seen: Seen<ShownRequest>,
  chosen: Seen<WordedHint>,
  version: Text? = none,
) {
  spec puzzle_id = seen.value.puzzle_id
  spec saved = (old db).saved_insights(puzzle_id)
  spec is_a_choice = is_their_file(old db, user, puzzle_id, solver_id)
    and (old db).saved_progress(puzzle_id, solver_id).fair_hints(saved).has(chosen.value.hint())
    and chosen.value.quotes(saved)
  spec is_current =
    version is none or version == version_of(saved, (old db).saved_progress(puzzle_id, solver_id))
  claim succeeds == (may_answer(old db, user, solver_id, seen.value) and is_a_choice and is_current)
  claim if succeeds {
    db.answer_since(old db, puzzle_id, solver_id) is some(sent)
      and sent.hint == chosen.value.hint()
      and sent.text == chosen.value.text
      and sent.answerer_id == user.id
  }

  claim if succeeds { was_notified_once(solver_id, puzzle_id) }
  claim if succeeds {
    db.differs_only_for(old db, chosen.value.release(puzzle_id, user), solver_id)
  }

  request = request_to_answer(db, user, solver_id, seen)
  map = access.insights(db, user, request.puzzle_id)
  var so_far = access.progress_of(db, user, request.puzzle_id, solver_id)
  prove identical(map, saved) and identical(so_far, db.saved_progress(puzzle_id, solver_id))
  if version is not none and version != version_of(map, so_far) {
    fail calls.invalid(
      "Their ticks or the hints on offer have changed, so nothing was sent. Please read them again."
    )
  }

  hint = Hint { insight_id: chosen.value.insight_id, strength: chosen.value.strength }
  if not so_far.fair_hints(map).has(hint) {
    fail calls.invalid("That hint doesn't fit what's ticked now, so it wasn't sent.")
  }

  released = with_words(map, hint)
  chosen.check_unchanged(released)
  so_far.used.push(hint)
  save_progress(user, edit db, request.puzzle_id, solver_id, so_far)
  prove db.progress.differs_only_at(old db.progress, (puzzle_id, solver_id))
  prove identical(so_far, db.saved_progress(puzzle_id, solver_id))
  send_back(user, edit db, edit tx, solver_id, request, released.text, hint)
  prove db.exchanges.differs_only_at(
    old db.exchanges,
    (puzzle_id, solver_id, (old db).exchanges.count_under((puzzle_id, solver_id))),
  )
  prove db.answer_since(old db, puzzle_id, solver_id)?.request == request
  prove db.has_ended_request(old db, solver_id)
  proof state.release_keeps_the_record(old db, db, request.puzzle_id, solver_id, hint)
}

export mutation reply(
  user: User,
  edit db: State,
  edit tx: Tx,
  solver_id: Text,
  seen: Seen<ShownRequest>,
  text: ReplyText,
) {
  claim succeeds == may_answer(old db, user, solver_id, seen.value)
  claim if succeeds {
    db.answer_since(old db, seen.value.puzzle_id, solver_id) is some(sent)
      and sent.hint is none
      and sent.text == text
      and sent.answerer_id == user.id
  }

  claim if succeeds { was_notified_once(solver_id, seen.value.puzzle_id) }

  request = request_to_answer(db, user, solver_id, seen)
  send_back(user, edit db, edit tx, solver_id, request, text, hint: none)
}

// Whether `asked` is that solver's open request, and the user is at its puzzle's desk.
spec fn may_answer(db: State, user: User, solver_id: Text, asked: ShownRequest) -> Bool {
  db.is_at_desk(user.id, asked.puzzle_id) and db.saved_request(solver_id)?.shown() == asked
}

// Whether this call queued just one mail, which tells that solver of an answer about that puzzle.
spec fn was_notified_once(solver_id: Text, puzzle_id: Text) -> Bool {
  notifications.notify.calls.size == 1
    and notifications.notify(recipient_id: solver_id, puzzle_id: puzzle_id, event: :answered) called
}

const no_longer_waiting = "That request is no longer waiting, so your answer wasn't sent."

fn request_to_answer(db: State, user: User, solver_id: Str, seen: Seen<ShownRequest>) -> Request {
  claim if succeeds {
    db.saved_request(solver_id) == result and db.is_at_desk(user.id, result.puzzle_id)
  }

  _ = access.desk_puzzle(db, user, seen.value.puzzle_id)
  request = access.request_about(db, user, seen.value.puzzle_id, solver_id)
    else fail calls.invalid("{no_longer_waiting} It has already been answered or withdrawn.")
  message = if request.asked_at == seen.value.asked_at {
    "They've changed their request, so please read it again."
  } else {
    "{no_longer_waiting} They've asked again, so please read that."
  }

  seen.check_unchanged(request.shown(), message)
  request
}

fn send_back(
  user: User,
  edit db: State,
  edit tx: Tx,
  solver_id: Str,
  request: Request,
  text: Str,
  hint: Hint?,
) {
  spec key =
    (request.puzzle_id, solver_id, (old db).exchanges.count_under((request.puzzle_id, solver_id)))
  claim db.exchanges.differs_only_at(old db.exchanges, key) and not (old db).exchanges.has(key)
  claim db.requests.differs_only_at(old db.requests, solver_id)
  claim db.saved_hint(key) == hint
  claim db.answer_since(old db, request.puzzle_id, solver_id) is some(sent)
    and sent.request == request
    and sent.hint == hint
    and sent.text == text
    and sent.answerer_id == user.id

  puzzle_id = request.puzzle_id
  exchange = Exchange { request, hint, text, answered_at: tx.now, answerer_id: user.id }
  number = db.exchanges.count_under((puzzle_id, solver_id))
  db.exchanges.insert((puzzle_id, solver_id, number), Private(solver_id, exchange))
  db.requests.remove(solver_id)
  notifications.notify(edit tx, solver_id, puzzle_id, :answered)
}
