// The solver's side of the hint desk.
import calls { Edit, Seen }
import server/backend { Now, User }
import server/private_rows { Private }
import ./access
import ./request { Description, Request, ShownExchange, ShownRequest }
import ./state { Attempt, State }

// The user's one open request, whichever puzzle it's about.
export query waiting(user: User, db: State) -> ShownRequest? {
  access.open_request(db, user, user.id)?.shown()
}

// The user's answered requests about a puzzle, from the first to the latest.
export query history(user: User, db: State, puzzle_id: Text) -> List<ShownExchange> {
  access.history(db, user, puzzle_id, user.id).map(it => it.shown())
}

export mutation ask(
  user: User,
  now: Now,
  edit db: State,
  puzzle_id: Text,
  description: Description,
) {
  if access.puzzle_to_solve(db, user, puzzle_id).stage != :open {
    fail calls.invalid("This puzzle has closed, so it takes no new requests.")
  }

  if access.open_request(db, user, user.id) is not none {
    fail calls.invalid("You already have a request open. Wait for its answer, or withdraw it.")
  }

  db.requests.insert(user.id, Private(user.id, Request { puzzle_id, description, asked_at: now }))
  db.attempts.put((puzzle_id, user.id), Attempt {})
}

// The request keeps its place in the queue.
export mutation reword(
  user: User,
  edit db: State,
  asked_at: Moment,
  change: Edit<Description>,
) -> Description {
  var request = still_open(db, user, asked_at)
  request.description = change.over(request.description)
  db.requests.put(user.id, Private(user.id, request))
  request.description
}

export mutation withdraw(user: User, edit db: State, seen: Seen<ShownRequest>) {
  seen.check_unchanged(still_open(db, user, seen.value.asked_at).shown())
  db.requests.remove(user.id)
}

// The time tells the request that was on their screen from one that they've made since.
fn still_open(db: State, user: User, asked_at: Moment) -> Request {
  if access.open_request(db, user, user.id) is some(request) and request.asked_at == asked_at {
    return request
  }

  fail calls.invalid("That request has already been answered or withdrawn.")
}
