// Sending one hint to everyone who is waiting about a puzzle, and whom it's fair for.
import calls { Seen }
import server/backend { Tx, User }
import ./access
import ./answering { Offer }
import ./overview
import ./request { ShownRequest }
import ./state { State }

pub data Waiter { key id: Text, name: Text, asked: ShownRequest }

// Everyone who is waiting, in the queue's order. The hint isn't fair for those who are `left_out`.
pub data Audience { recipients: List<Waiter>, left_out: List<Waiter> }

export query audience(user: User, db: State, puzzle_id: Text, chosen: Offer) -> Audience {
  queue = overview.solvers(user, db, puzzle_id)
    .filter_map(it => it.waiting.map(asked => Waiter { id: it.id, name: it.name, asked }))
  Audience {
    recipients: queue.filter(it => is_fair_for(db, user, puzzle_id, it.id, chosen)),
    left_out: queue.filter(it => not is_fair_for(db, user, puzzle_id, it.id, chosen)),
  }
}

fn is_fair_for(db: State, user: User, puzzle_id: Str, solver_id: Str, chosen: Offer) -> Bool {
  so_far = access.progress_of(db, user, puzzle_id, solver_id)
  so_far.fair_hints(access.insights(db, user, puzzle_id)).has(chosen.hint())
}

// `listed` has the recipients that the sender was shown. This returns how many of them got the
// hint.
export mutation release(
  user: User,
  edit db: State,
  edit tx: Tx,
  puzzle_id: Text,
  listed: List<Waiter>,
  chosen: Seen<Offer>,
) -> Int {
  current = answering.offer(access.insights(db, user, puzzle_id), chosen.value.hint())
  chosen.check_unchanged(current, "That hint has been changed.")

  var sent = 0
  for waiter in listed {
    if access.request_about(db, user, puzzle_id, waiter.id)?.shown() == waiter.asked
        and is_fair_for(db, user, puzzle_id, waiter.id, current) {
      answering.release(user, edit db, edit tx, waiter.id, Seen.of(waiter.asked), chosen)
      sent += 1
    }
  }

  if sent == 0 {
    fail calls.invalid("Nobody on the list is still waiting for that hint.")
  }

  sent
}
