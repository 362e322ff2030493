// A puzzle's private list of insights, which its helpers may read and only its setter changes.
import calls { Edit, Seen }
import server/backend { User }
import server/private_rows { Private }
import ./access
import ./insight_map { Details, Insight }
import ./state { State }

export query list(user: User, db: State, puzzle_id: Text) -> List<Insight> {
  access.insights(db, user, puzzle_id).insights
}

spec fn is_saved(db: State, puzzle_id: Text, insight: Insight) -> Bool {
  db.saved_insights(puzzle_id).insights.has(insight)
}

export mutation add(user: User, edit db: State, puzzle_id: Text, details: Details) {
  claim db.insights.differs_only_at(old db.insights, puzzle_id)
  claim fails or db.saved_insights(puzzle_id).last_id > (old db).saved_insights(puzzle_id).last_id
  claim if succeeds {
    every insight: Insight {
      is_saved(db, puzzle_id, insight)
        == (is_saved(old db, puzzle_id, insight)
          or insight == Insight { id: db.saved_insights(puzzle_id).last_id, details })
    }
  }

  var map = access.insights_to_edit(db, user, puzzle_id)
  _ = map.add(details)
  db.insights.put(puzzle_id, Private(user.id, map))
}

export mutation change(
  user: User,
  edit db: State,
  puzzle_id: Text,
  id: Int,
  details: Edit<Details>,
) -> Details {
  claim db.insights.differs_only_at(old db.insights, puzzle_id)
  claim db.saved_insights(puzzle_id).last_id == (old db).saved_insights(puzzle_id).last_id
  claim if succeeds {
    every insight: Insight {
      is_saved(db, puzzle_id, insight)
        == if insight.id == id {
          insight.details == result
        } else {
          is_saved(old db, puzzle_id, insight)
        }
    }
  }

  var map = access.insights_to_edit(db, user, puzzle_id)
  typed = details.over(map.get(id).details)
  map.change(id, typed)
  db.insights.put(puzzle_id, Private(user.id, map))
  typed
}

export mutation move(user: User, edit db: State, puzzle_id: Text, id: Int, above: Int?) {
  claim db.insights.differs_only_at(old db.insights, puzzle_id)
  claim db.saved_insights(puzzle_id).last_id == (old db).saved_insights(puzzle_id).last_id
  claim every insight: Insight {
    is_saved(db, puzzle_id, insight) == is_saved(old db, puzzle_id, insight)
  }

  claim if succeeds { db.saved_insights(puzzle_id).is_just_above(id, above) }

  var map = access.insights_to_edit(db, user, puzzle_id)
  map.move(id, above)
  db.insights.put(puzzle_id, Private(user.id, map))
}

export mutation remove(user: User, edit db: State, puzzle_id: Text, seen: Seen<Insight>) {
  claim db.insights.differs_only_at(old db.insights, puzzle_id)
  claim db.saved_insights(puzzle_id).last_id == (old db).saved_insights(puzzle_id).last_id
  claim if succeeds {
    every insight: Insight {
      is_saved(db, puzzle_id, insight)
        == (insight.id != seen.value.id and is_saved(old db, puzzle_id, insight))
    }
  }

  var map = access.insights_to_edit(db, user, puzzle_id)
  seen.check_unchanged(map.get(seen.value.id))
  map.remove(seen.value.id)
  if map.insights.is_empty() and access.own_puzzle(db, user, puzzle_id).stage != :draft {
    fail calls.invalid("A puzzle that has been opened needs at least one insight.")
  }

  db.insights.put(puzzle_id, Private(user.id, map))
}
