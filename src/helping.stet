// Offering to help at a puzzle's desk, being taken on, and stopping.
import calls { Seen }
import server/backend { Tx, User }
import ./access
import ./account
import ./allowance { requests_a_week }
import ./asking { count_toward_allowance }
import ./notifications
import ./state { State }
import ./volunteer { HelpOffer, Helper, max_helpers }

const no_longer_waiting = "That offer is no longer waiting."

// Everyone is told who is helping now.
export query names(_: User, db: State, puzzle_id: Text) -> List<Text> {
  access.helper_ids(db, puzzle_id).map(id => account.name_of(db, id)).sorted()
}

// ## For whoever has solved it

export mutation offer(user: User, edit db: State, edit tx: Tx, puzzle_id: Text) {
  spec may_offer = (old db).puzzles.row(puzzle_id) is some(found)
    and found.stage == :open
    and found.setter_id != user.id
    and (old db).attempts.row((puzzle_id, user.id))?.is_solved == true
    and (old db).recent_requests(user.id, (old tx).now).size < requests_a_week
  spec is_new =
    not (old db).has_offered(puzzle_id, user.id) and not (old db).is_helper(puzzle_id, user.id)
  claim succeeds == (may_offer and is_new)
  claim if succeeds { db.has_offered(puzzle_id, user.id) }
  claim identical(db.requests, old db.requests)

  saved = access.puzzle_to_solve(db, user, puzzle_id)
  if saved.stage != :open {
    fail calls.invalid("This puzzle has closed, so it takes no offers.")
  }

  if not access.has_solved(db, user, puzzle_id) {
    fail calls.invalid("You can offer to help once you've solved it.")
  }

  if access.standing(db, user, puzzle_id) is :offered | :helping {
    fail calls.invalid("You've already offered to help.")
  }

  count_toward_allowance(user, edit db, tx.now)
  address = tx.members.get(user.id)?.name else panic("whoever is signed in has an account")
  db.help_offers.put((puzzle_id, user.id), HelpOffer { address, offered_at: tx.now })
  notifications.notify(edit tx, saved.setter_id, puzzle_id, :offered)
}

export mutation take_back(user: User, edit db: State, puzzle_id: Text) {
  claim succeeds
    == ((old db).has_offered(puzzle_id, user.id) and not (old db).is_helper(puzzle_id, user.id))
  claim if succeeds { not db.has_offered(puzzle_id, user.id) }

  if access.standing(db, user, puzzle_id) != :offered { fail calls.invalid(no_longer_waiting) }
  db.help_offers.remove((puzzle_id, user.id))
}

export mutation step_down(user: User, edit db: State, puzzle_id: Text) {
  claim succeeds == (old db).is_helper(puzzle_id, user.id)
  claim not db.is_helper(puzzle_id, user.id)

  if not access.is_helper(db, user, puzzle_id) {
    fail calls.forbidden("You aren't helping with this puzzle.")
  }

  stop(edit db, puzzle_id, user.id)
}

fn stop(edit db: State, puzzle_id: Str, id: Str) {
  _ = db.helpers.update((puzzle_id, id), saved => { saved.has_stopped = true })
}

// ## For the setter

// The time tells what was on the setter's screen from anything that has taken its place.
pub data Volunteer { key id: Text, puzzle_id: Text, name: Text, address: Text, since: Moment }

fn shown_offer(db: State, puzzle_id: Str, id: Str, made: HelpOffer) -> Volunteer {
  name = account.name_of(db, id)
  Volunteer { id, puzzle_id, name, address: made.address, since: made.offered_at }
}

fn shown_helper(db: State, puzzle_id: Str, id: Str, saved: Helper) -> Volunteer {
  name = account.name_of(db, id)
  Volunteer { id, puzzle_id, name, address: saved.address, since: saved.accepted_at }
}

// The offers that are waiting and the current helpers, each beginning with the earliest.
pub data Volunteers { offers: List<Volunteer>, helpers: List<Volunteer> }

export query volunteers(user: User, db: State, puzzle_id: Text) -> Volunteers {
  claim succeeds == (db.puzzles.row(puzzle_id)?.setter_id == user.id)
  claim if succeeds {
    every id: Text {
      db.has_offered(puzzle_id, id) == any shown in result.offers { shown.id == id }
    }
  }

  claim if succeeds {
    every id: Text {
      db.is_helper(puzzle_id, id) == any shown in result.helpers { shown.id == id }
    }
  }

  // Refusing first lets privacy.stet prove that a refusal gives no offer away.
  _ = access.own_puzzle(db, user, puzzle_id)
  offers = access.waiting_offers(db, user, puzzle_id)
    .map(((id, made)) => shown_offer(db, puzzle_id, id, made))
  helpers = access.current_helpers(db, user, puzzle_id)
    .map(((id, saved)) => shown_helper(db, puzzle_id, id, saved))
  Volunteers {
    offers: offers.sorted_by(it => it.since),
    helpers: helpers.sorted_by(it => it.since),
  }
}

export mutation accept(user: User, edit db: State, edit tx: Tx, seen: Seen<Volunteer>) {
  spec has_room = (old db).puzzles.row(seen.value.puzzle_id)?.stage == :open
    and (old db).helper_count(seen.value.puzzle_id) < 5
  claim succeeds == (may_decide(old db, user, seen.value) and has_room)
  claim if succeeds { db.is_helper(seen.value.puzzle_id, seen.value.id) }
  claim identical(db.requests, old db.requests)

  (puzzle_id, id) = (seen.value.puzzle_id, seen.value.id)
  made = offer_to_decide(db, user, seen)
  if access.own_puzzle(db, user, puzzle_id).stage != :open {
    fail calls.invalid("This puzzle has closed, so it takes no new helpers.")
  }

  if db.helper_count(puzzle_id) >= max_helpers {
    fail calls.invalid(
      "A puzzle can have {max_helpers} helpers at once, so this offer has to wait."
    )
  }

  db.help_offers.remove((puzzle_id, id))
  db.helpers.put((puzzle_id, id), Helper { address: made.address, accepted_at: tx.now })
}

export mutation decline(user: User, edit db: State, seen: Seen<Volunteer>) {
  claim succeeds == may_decide(old db, user, seen.value)
  claim if succeeds {
    db.help_offers.row((seen.value.puzzle_id, seen.value.id))?.is_declined == true
  }

  made = offer_to_decide(db, user, seen)
  db.help_offers.put((seen.value.puzzle_id, seen.value.id), HelpOffer { ..made, is_declined: true })
}

// Whether that offer is waiting, just as it was shown, and is about the user's puzzle.
spec fn may_decide(db: State, user: User, shown: Volunteer) -> Bool {
  db.puzzles.row(shown.puzzle_id)?.setter_id == user.id
    and db.help_offers.row((shown.puzzle_id, shown.id))
      == HelpOffer { address: shown.address, offered_at: shown.since }
    and shown.name == account.name_of(db, shown.id)
}

fn offer_to_decide(db: State, user: User, seen: Seen<Volunteer>) -> HelpOffer {
  (puzzle_id, id) = (seen.value.puzzle_id, seen.value.id)
  made = access.waiting_offer(db, user, puzzle_id, id) else fail calls.invalid(no_longer_waiting)
  seen.check_unchanged(shown_offer(db, puzzle_id, id, made))
  made
}

export mutation remove(user: User, edit db: State, seen: Seen<Volunteer>) {
  spec shown = seen.value
  spec may_remove = (old db).puzzles.row(shown.puzzle_id)?.setter_id == user.id
    and (old db).helpers.row((shown.puzzle_id, shown.id))
      == Helper { address: shown.address, accepted_at: shown.since }
    and shown.name == account.name_of(old db, shown.id)
  claim succeeds == may_remove
  claim if succeeds { not db.is_helper(shown.puzzle_id, shown.id) }
  claim db.helpers.differs_only_at(old db.helpers, (shown.puzzle_id, shown.id))

  (puzzle_id, id) = (seen.value.puzzle_id, seen.value.id)
  saved = access.current_helper(db, user, puzzle_id, id)
    else fail calls.invalid("They've already stopped helping.")
  seen.check_unchanged(shown_helper(db, puzzle_id, id, saved))
  stop(edit db, puzzle_id, id)
}
