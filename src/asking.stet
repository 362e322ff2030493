// The solver's side of the hint desk.
import calls { Edit, Seen }
import server/backend { Tx, User }
import server/private_rows { Private }
import ./access
import ./account
import ./allowance { requests_a_week }
import ./notifications
import ./request { Description, Exchange, Request, ShownExchange, ShownRequest }
import ./state { Attempt, State }
import ./volunteer { Standing }

// The user's one open request, whichever puzzle it's about.
export query waiting(user: User, db: State) -> ShownRequest? {
  claim succeeds and result == db.saved_request(user.id)?.shown()

  access.open_request(db, user, user.id)?.shown()
}

// How the user is getting on with one puzzle. Their answered requests are in order.
pub data Thread {
  history: List<ShownExchange>,
  is_solved: Bool,
  standing: Standing,
  has_helped: Bool,
}

export query thread(user: User, db: State, puzzle_id: Text) -> Thread {
  Thread {
    history: access.history(db, user, puzzle_id, user.id).map(it => shown_exchange(db, it)),
    is_solved: access.has_solved(db, user, puzzle_id),
    standing: access.standing(db, user, puzzle_id),
    has_helped: access.has_helped(db, user, puzzle_id),
  }
}

// An answer goes by its sender's current name.
pub fn shown_exchange(db: State, exchange: Exchange) -> ShownExchange {
  answerer_id = exchange.answerer_id
    else (db.puzzles.get(exchange.request.puzzle_id) else panic("an opened puzzle stays")).setter_id
  exchange.shown(account.name_of(db, answerer_id))
}

export mutation ask(
  user: User,
  edit db: State,
  edit tx: Tx,
  puzzle_id: Text,
  description: Description,
) {
  spec may_ask = (old db).puzzles.row(puzzle_id) is some(found)
    and found.stage == :open
    and found.setter_id != user.id
    and not (old db).helpers.has((puzzle_id, user.id))
    and (old db).recent_requests(user.id, (old tx).now).size < requests_a_week
  claim succeeds == (may_ask and (old db).saved_request(user.id) is none)
  claim if succeeds {
    db.saved_request(user.id) == Request { puzzle_id, description, asked_at: tx.now }
  }

  // That's how the desk finds them.
  claim if succeeds { db.attempts.has((puzzle_id, user.id)) }

  // The setter and each current helper are told of it, and nobody else is.
  claim before notifications.notify(_, recipient_id, about, event) {
    (old db).is_at_desk(puzzle_id, recipient_id) and about == puzzle_id and event == :asked
  }

  claim if succeeds {
    every id: Text {
      if (old db).is_at_desk(puzzle_id, id) { notifications.notify(recipient_id: id) called }
    }
  }

  saved = access.puzzle_to_solve(db, user, puzzle_id)
  if saved.stage != :open {
    fail calls.invalid("This puzzle has closed, so it takes no new requests.")
  }

  if access.open_request(db, user, user.id) is not none {
    fail calls.invalid("You already have a request open. Wait for its answer, or withdraw it.")
  }

  mark_unsolved(user, edit db, puzzle_id)
  count_toward_allowance(user, edit db, tx.now)
  request = Request { puzzle_id, description, asked_at: tx.now }
  db.requests.insert(user.id, Private(user.id, request))
  notifications.notify(edit tx, saved.setter_id, puzzle_id, :asked)
  for helper_id in access.helper_ids(db, puzzle_id) {
    notifications.notify(edit tx, helper_id, puzzle_id, :asked)
  }
}

pub fn count_toward_allowance(user: User, edit db: State, now: Moment) {
  earlier = db.recent_requests(user.id, now)
  if earlier.size >= requests_a_week {
    fail calls.invalid(
      "You can make {requests_a_week} requests in a week, counting offers to help, so this has to wait."
    )
  }

  db.request_times.put(user.id, earlier + [now])
}

// The request keeps its place in the queue.
export mutation reword(
  user: User,
  edit db: State,
  asked_at: Moment,
  change: Edit<Description>,
) -> Description {
  var request = still_open(db, user, asked_at)
  request.description = change.over(request.description)
  db.requests.put(user.id, Private(user.id, request))
  request.description
}

export mutation withdraw(user: User, edit db: State, seen: Seen<ShownRequest>) {
  claim succeeds == ((old db).saved_request(user.id)?.shown() == seen.value)
  claim if succeeds { db.saved_request(user.id) is none }

  seen.check_unchanged(still_open(db, user, seen.value.asked_at).shown())
  db.requests.remove(user.id)
}

// Someone who has solved it needs no hint, so this withdraws any request about it.
export mutation set_solved(user: User, edit db: State, puzzle_id: Text, is_solved: Bool) {
  spec asked = (old db).saved_request(user.id)
  claim if succeeds {
    db.saved_request(user.id)
      == if is_solved and asked?.puzzle_id == puzzle_id { none } else { asked }
  }

  _ = access.puzzle_to_solve(db, user, puzzle_id)
  if not is_solved { return mark_unsolved(user, edit db, puzzle_id) }
  if access.request_about(db, user, puzzle_id, user.id) is not none { db.requests.remove(user.id) }
  db.attempts.put((puzzle_id, user.id), Attempt { is_solved })
}

// Only someone who has solved it can help, so this takes back an offer that's waiting.
fn mark_unsolved(user: User, edit db: State, puzzle_id: Str) {
  if access.has_helped(db, user, puzzle_id) {
    fail calls.invalid("You've seen this puzzle's hints as a helper, so it stays solved for you.")
  }

  if access.standing(db, user, puzzle_id) == :offered {
    db.help_offers.remove((puzzle_id, user.id))
  }

  db.attempts.put((puzzle_id, user.id), Attempt {})
}

// The time tells the request that was on their screen from one that they've made since.
fn still_open(db: State, user: User, asked_at: Moment) -> Request {
  if access.open_request(db, user, user.id) is some(request) and request.asked_at == asked_at {
    return request
  }

  fail calls.invalid("That request has already been answered or withdrawn.")
}
