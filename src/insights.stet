// The setter's private list of a puzzle's insights.
import calls { Edit, Seen }
import server/backend { User }
import server/private_rows { Private }
import ./access
import ./insight_map { Details, Insight }
import ./state { State }

export query list(user: User, db: State, puzzle_id: Text) -> List<Insight> {
  access.insights(db, user, puzzle_id).insights
}

export mutation add(user: User, edit db: State, puzzle_id: Text, details: Details) {
  var map = access.insights(db, user, puzzle_id)
  _ = map.add(details)
  db.insights.put(puzzle_id, Private(user.id, map))
}

export mutation change(
  user: User,
  edit db: State,
  puzzle_id: Text,
  id: Int,
  details: Edit<Details>,
) -> Details {
  var map = access.insights(db, user, puzzle_id)
  typed = details.over(map.get(id).details)
  map.change(id, typed)
  db.insights.put(puzzle_id, Private(user.id, map))
  typed
}

export mutation move(user: User, edit db: State, puzzle_id: Text, id: Int, above: Int?) {
  var map = access.insights(db, user, puzzle_id)
  map.move(id, above)
  db.insights.put(puzzle_id, Private(user.id, map))
}

export mutation remove(user: User, edit db: State, puzzle_id: Text, seen: Seen<Insight>) {
  var map = access.insights(db, user, puzzle_id)
  seen.check_unchanged(map.get(seen.value.id))
  map.remove(seen.value.id)
  if map.insights.is_empty() and access.own_puzzle(db, user, puzzle_id).stage != :draft {
    fail calls.invalid("A puzzle that has been opened needs at least one insight.")
  }

  db.insights.put(puzzle_id, Private(user.id, map))
}
