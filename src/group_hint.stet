// Sending one hint to everyone who is waiting about a puzzle, and whom it suits. It suits someone
// if it's fair for them, and their own proposal is no weaker.
import calls { Seen }
import server/backend { Tx, User }
import ../share/strength { Strength }
import ./access
import ./answering
import ./notifications
import ./overview
import ./progress { Hint }
import ./request { ShownRequest }
import ./state { Release, State }
import ./worded_hint { WordedHint, with_words }

pub data Waiter { key id: Text, name: Text, asked: ShownRequest }

// Everyone who is waiting, in the queue's order. The hint doesn't suit those who are `left_out`.
pub data Audience { recipients: List<Waiter>, left_out: List<Waiter> }

// Whether that's their open request, word for word, and the hint suits them.
spec fn is_due(db: State, release: Release, waiter: Waiter) -> Bool {
  puzzle_id = release.puzzle_id
  db.saved_request(waiter.id)?.shown() == waiter.asked
    and waiter.asked.puzzle_id == puzzle_id
    and db.saved_progress(puzzle_id, waiter.id)
      .can_share(db.saved_insights(puzzle_id), release.hint)
}

// Whether this solver has had every gentler hint for every insight that's within their reach.
spec fn has_had_all_gentler(db: State, release: Release, solver_id: Text) -> Bool {
  map = db.saved_insights(release.puzzle_id)
  theirs = db.saved_progress(release.puzzle_id, solver_id)
  every insight in map.insights {
    every strength: Strength {
      if theirs.can_reach(map, insight) and Int(strength) < Int(release.hint.strength) {
        theirs.used.has(Hint { insight_id: insight.id, strength })
      }
    }
  }
}

export query audience(user: User, db: State, puzzle_id: Text, chosen: WordedHint) -> Audience {
  spec released = chosen.release(puzzle_id, user)
  claim if succeeds { db.is_at_desk(puzzle_id, user.id) }
  claim if succeeds {
    every waiter in result.recipients { is_due(db, released, waiter) }
  }

  claim if succeeds {
    every due: Waiter {
      if db.attempts.has((puzzle_id, due.id)) and is_due(db, released, due) {
        any waiter in result.recipients { waiter.id == due.id }
      }
    }
  }

  queue = overview.solvers(user, db, puzzle_id)
    .filter_map(it => it.waiting.map(asked => Waiter { id: it.id, name: it.name, asked }))
  hint = Hint { insight_id: chosen.insight_id, strength: chosen.strength }
  map = access.insights(db, user, puzzle_id)
  judged = queue.map(waiter => {
    (waiter, access.progress_of(db, user, puzzle_id, waiter.id).can_share(map, hint))
  })

  prove every due: Waiter {
    if db.attempts.has((puzzle_id, due.id)) and is_due(db, released, due) {
      (any waiter in queue { waiter.id == due.id })
        and any (waiter, is_suited) in judged { waiter.id == due.id and is_suited }
    }
  }

  Audience {
    recipients: judged.filter(((_, is_suited)) => is_suited).map(it => it.0),
    left_out: judged.filter(((_, is_suited)) => not is_suited).map(it => it.0),
  }
}

// `listed` has the recipients that the sender was shown. This returns how many of them got it. Each
// gets an ordinary release, so nothing that's saved or mailed says that there were others.
export mutation release(
  user: User,
  edit db: State,
  edit tx: Tx,
  puzzle_id: Text,
  listed: List<Waiter>,
  chosen: Seen<WordedHint>,
) -> Int {
  spec released = chosen.value.release(puzzle_id, user)
  spec is_valid = (old db).is_at_desk(puzzle_id, user.id)
    and chosen.value.quotes((old db).saved_insights(puzzle_id))
    and listed.all_distinct(it => it.id)
    and any waiter in listed { is_due(old db, released, waiter) }
  claim if succeeds { is_valid }
  claim if is_valid
      and every waiter in listed { answering.is_their_file(old db, user, puzzle_id, waiter.id) } {
    succeeds
  }

  claim if succeeds { db.differs_only_by(old db, released) }
  claim if succeeds and (old db).has_sent_all_used() { db.has_sent_all_used() }

  // It answers just those on the list who are still due it, and counts them.
  claim if succeeds {
    every id: Text {
      db.has_ended_request(old db, id)
        == any waiter in listed { waiter.id == id and is_due(old db, released, waiter) }
    }
  }

  claim if succeeds { result == (old db).requests.size() - db.requests.size() }

  // Nobody gets a stronger hint than they need.
  claim if succeeds {
    every id: Text {
      if db.has_ended_request(old db, id) { has_had_all_gentler(old db, released, id) }
    }
  }

  // Nobody gets an answer to words that the sender wasn't shown.
  claim if succeeds {
    every id: Text {
      if db.has_ended_request(old db, id) {
        any waiter in listed {
          waiter.id == id and (old db).saved_request(id)?.description == waiter.asked.description
        }
      }
    }
  }

  // Each of them is mailed, and there are no more mails than that.
  claim if succeeds { notifications.notify.calls.size == result }
  claim if succeeds {
    every id: Text {
      if db.has_ended_request(old db, id) {
        notifications.notify(recipient_id: id, puzzle_id: puzzle_id, event: :answered) called
      }
    }
  }

  hint = Hint { insight_id: chosen.value.insight_id, strength: chosen.value.strength }
  map = access.insights(db, user, puzzle_id)
  chosen.check_unchanged(with_words(map, hint), "That hint has been changed.")
  if Set.of(listed.map(it => it.id)).size < listed.size {
    fail calls.invalid("That list names someone twice.")
  }

  var sent = 0
  for done, waiter in listed {
    invariant db.differs_only_by(old db, released)
    invariant every id: Text {
      db.has_ended_request(old db, id)
        == any earlier in listed[..done] { earlier.id == id and is_due(old db, released, earlier) }
    }

    invariant sent == (old db).requests.size() - db.requests.size()
    invariant if sent == 0 { identical(db, old db) } else { is_valid }
    invariant sent == notifications.notify.calls.size
    invariant every id: Text {
      if db.has_ended_request(old db, id) {
        notifications.notify(recipient_id: id, puzzle_id: puzzle_id, event: :answered) called
      }
    }

    prove not db.has_ended_request(old db, waiter.id)
    proof state.release_leaves_the_rest(old db, db, released, waiter.id)
    prove identical(map, db.saved_insights(puzzle_id))
    prove answering.is_their_file(db, user, puzzle_id, waiter.id)
      == answering.is_their_file(old db, user, puzzle_id, waiter.id)
    if access.request_about(db, user, puzzle_id, waiter.id)?.shown() == waiter.asked
        and access.progress_of(db, user, puzzle_id, waiter.id).can_share(map, hint) {
      prove is_due(old db, released, waiter)
      prove db.saved_progress(puzzle_id, waiter.id)
        .fair_hints(db.saved_insights(puzzle_id))
        .has(hint)
      spec before = db
      answering.release(user, edit db, edit tx, waiter.id, Seen.of(waiter.asked), chosen)
      proof state.release_reaches_one_more(old db, before, db, released, waiter.id)
      sent += 1
    }
  }

  prove if is_valid {
    any id: Text { db.has_ended_request(old db, id) }
  }

  if sent == 0 {
    fail calls.invalid("Nobody on the list is still waiting for that hint.")
  }

  proof state.group_release_keeps_the_record(old db, db, released)
  sent
}
