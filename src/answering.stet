// Answering one solver, with a hint or a written reply. The setter and each current helper may do
// this, and all that's in its parts, whose calls are also under Server.answering.
part solver_file
part ticking

import calls { Seen }
import server/backend { Tx, User }
import server/private_rows { Private }
import ./access
import ./account
import ./asking { shown_exchange }
import ./choices { choices_for, version_of }
import ./insight_map { InsightMap }
import ./notifications
import ./progress { Hint, Progress, Reach }
import ./request { Exchange, Request, ShownExchange, ShownRequest }
import ./state { State }
import ./worded_hint { WordedHint, with_words }

pub type ReplyText = Text
  where not it.is_blank() and it.char_count() <= 2_000, "Write a reply of up to 2,000 characters."

// They may release the proposal, or any of the others that `file` lists. `version` is that of the
// file that they read. A shared hint has none, since its sender confirms a list instead.
export mutation release(
  user: User,
  edit db: State,
  edit tx: Tx,
  solver_id: Text,
  seen: Seen<ShownRequest>,
  chosen: Seen<WordedHint>,
  version: Text? = none,
) {
  spec puzzle_id = seen.value.puzzle_id
  spec saved = (old db).saved_insights(puzzle_id)
  spec is_a_choice = is_their_file(old db, user, puzzle_id, solver_id)
    and (old db).saved_progress(puzzle_id, solver_id).fair_hints(saved).has(chosen.value.hint())
    and chosen.value.quotes(saved)
  spec is_current =
    version is none or version == version_of(saved, (old db).saved_progress(puzzle_id, solver_id))
  claim succeeds == (may_answer(old db, user, solver_id, seen.value) and is_a_choice and is_current)
  claim if succeeds {
    db.answer_since(old db, puzzle_id, solver_id) is some(sent)
      and sent.hint == chosen.value.hint()
      and sent.text == chosen.value.text
      and sent.answerer_id == user.id
  }

  claim if succeeds { was_notified_once(solver_id, puzzle_id) }
  claim if succeeds {
    db.differs_only_for(old db, chosen.value.release(puzzle_id, user), solver_id)
  }

  request = request_to_answer(db, user, solver_id, seen)
  map = access.insights(db, user, request.puzzle_id)
  var so_far = access.progress_of(db, user, request.puzzle_id, solver_id)
  prove identical(map, saved) and identical(so_far, db.saved_progress(puzzle_id, solver_id))
  if version is not none and version != version_of(map, so_far) {
    fail calls.invalid(
      "Their ticks or the hints on offer have changed, so nothing was sent. Please read them again."
    )
  }

  hint = Hint { insight_id: chosen.value.insight_id, strength: chosen.value.strength }
  if not so_far.fair_hints(map).has(hint) {
    fail calls.invalid("That hint doesn't fit what's ticked now, so it wasn't sent.")
  }

  released = with_words(map, hint)
  chosen.check_unchanged(released)
  so_far.used.push(hint)
  save_progress(user, edit db, request.puzzle_id, solver_id, so_far)
  prove db.progress.differs_only_at(old db.progress, (puzzle_id, solver_id))
  prove identical(so_far, db.saved_progress(puzzle_id, solver_id))
  send_back(user, edit db, edit tx, solver_id, request, released.text, hint)
  prove db.exchanges.differs_only_at(
    old db.exchanges,
    (puzzle_id, solver_id, (old db).exchanges.count_under((puzzle_id, solver_id))),
  )
  prove db.answer_since(old db, puzzle_id, solver_id)?.request == request
  prove db.has_ended_request(old db, solver_id)
  proof state.release_keeps_the_record(old db, db, request.puzzle_id, solver_id, hint)
}

export mutation reply(
  user: User,
  edit db: State,
  edit tx: Tx,
  solver_id: Text,
  seen: Seen<ShownRequest>,
  text: ReplyText,
) {
  claim succeeds == may_answer(old db, user, solver_id, seen.value)
  claim if succeeds {
    db.answer_since(old db, seen.value.puzzle_id, solver_id) is some(sent)
      and sent.hint is none
      and sent.text == text
      and sent.answerer_id == user.id
  }

  claim if succeeds { was_notified_once(solver_id, seen.value.puzzle_id) }

  request = request_to_answer(db, user, solver_id, seen)
  send_back(user, edit db, edit tx, solver_id, request, text, hint: none)
}

// Whether `asked` is that solver's open request, and the user is at its puzzle's desk.
spec fn may_answer(db: State, user: User, solver_id: Text, asked: ShownRequest) -> Bool {
  db.is_at_desk(asked.puzzle_id, user.id) and db.saved_request(solver_id)?.shown() == asked
}

// Whether this call queued just one mail, which tells that solver of an answer about that puzzle.
spec fn was_notified_once(solver_id: Text, puzzle_id: Text) -> Bool {
  notifications.notify.calls.size == 1
    and notifications.notify(recipient_id: solver_id, puzzle_id: puzzle_id, event: :answered) called
}

const no_longer_waiting = "That request is no longer waiting, so your answer wasn't sent."

fn request_to_answer(db: State, user: User, solver_id: Str, seen: Seen<ShownRequest>) -> Request {
  claim if succeeds {
    db.saved_request(solver_id) == result and db.is_at_desk(result.puzzle_id, user.id)
  }

  _ = access.desk_puzzle(db, user, seen.value.puzzle_id)
  request = access.request_about(db, user, seen.value.puzzle_id, solver_id)
    else fail calls.invalid("{no_longer_waiting} It has already been answered or withdrawn.")
  message = if request.asked_at == seen.value.asked_at {
    "They've changed their request, so please read it again."
  } else {
    "{no_longer_waiting} They've asked again, so please read that."
  }

  seen.check_unchanged(request.shown(), message)
  request
}

fn send_back(
  user: User,
  edit db: State,
  edit tx: Tx,
  solver_id: Str,
  request: Request,
  text: Str,
  hint: Hint?,
) {
  spec key =
    (request.puzzle_id, solver_id, (old db).exchanges.count_under((request.puzzle_id, solver_id)))
  claim db.exchanges.differs_only_at(old db.exchanges, key) and not (old db).exchanges.has(key)
  claim db.requests.differs_only_at(old db.requests, solver_id)
  claim db.saved_hint(key) == hint
  claim db.answer_since(old db, request.puzzle_id, solver_id) is some(sent)
    and sent.request == request
    and sent.hint == hint
    and sent.text == text
    and sent.answerer_id == user.id

  puzzle_id = request.puzzle_id
  exchange = Exchange { request, hint, text, answered_at: tx.now, answerer_id: user.id }
  number = db.exchanges.count_under((puzzle_id, solver_id))
  db.exchanges.insert((puzzle_id, solver_id, number), Private(solver_id, exchange))
  db.requests.remove(solver_id)
  notifications.notify(edit tx, solver_id, puzzle_id, :answered)
}
