// Offering to help at a puzzle's desk, and the setter's answer to that.
import calls { Seen }
import server/backend { Tx, User }
import ./access
import ./account
import ./allowance { requests_a_week }
import ./asking { count_toward_allowance }
import ./notifications
import ./state { State }
import ./volunteer { HelpOffer }

const no_longer_waiting = "That offer is no longer waiting."

// ## For whoever has solved it

export mutation offer(user: User, edit db: State, edit tx: Tx, puzzle_id: Text) {
  spec may_offer = (old db).puzzles.row(puzzle_id) is some(found)
    and found.stage == :open
    and found.setter_id != user.id
    and (old db).attempts.row((puzzle_id, user.id))?.is_solved == true
    and (old db).recent_requests(user.id, (old tx).now).size < requests_a_week
  spec is_new = not (old db).has_offered(puzzle_id, user.id)
  claim succeeds == (may_offer and is_new)
  claim if succeeds { db.has_offered(puzzle_id, user.id) }
  claim identical(db.requests, old db.requests)

  saved = access.puzzle_to_solve(db, user, puzzle_id)
  if saved.stage != :open {
    fail calls.invalid("This puzzle has closed, so it takes no offers.")
  }

  if not access.has_solved(db, user, puzzle_id) {
    fail calls.invalid("You can offer to help once you've solved it.")
  }

  if access.standing(db, user, puzzle_id) == :offered {
    fail calls.invalid("You've already offered to help.")
  }

  count_toward_allowance(user, edit db, tx.now)
  address = tx.members.get(user.id)?.name else panic("whoever is signed in has an account")
  db.help_offers.put((puzzle_id, user.id), HelpOffer { address, offered_at: tx.now })
  notifications.notify(edit tx, saved.setter_id, puzzle_id, :offered)
}

export mutation take_back(user: User, edit db: State, puzzle_id: Text) {
  claim succeeds == (old db).has_offered(puzzle_id, user.id)
  claim not db.has_offered(puzzle_id, user.id)

  if access.standing(db, user, puzzle_id) != :offered { fail calls.invalid(no_longer_waiting) }
  db.help_offers.remove((puzzle_id, user.id))
}

// ## For the setter

// The time tells what was on the setter's screen from anything that has taken its place.
pub data Volunteer { key id: Text, puzzle_id: Text, name: Text, address: Text, since: Moment }

fn shown_offer(db: State, puzzle_id: Str, id: Str, made: HelpOffer) -> Volunteer {
  name = account.name_of(db, id)
  Volunteer { id, puzzle_id, name, address: made.address, since: made.offered_at }
}

// The offers that are waiting, beginning with the oldest.
pub data Volunteers { offers: List<Volunteer> }

export query volunteers(user: User, db: State, puzzle_id: Text) -> Volunteers {
  claim succeeds == (db.puzzles.row(puzzle_id)?.setter_id == user.id)

  offers = access.waiting_offers(db, user, puzzle_id)
    .map(((id, made)) => shown_offer(db, puzzle_id, id, made))
  Volunteers { offers: offers.sorted_by(it => it.since) }
}

export mutation decline(user: User, edit db: State, seen: Seen<Volunteer>) {
  claim succeeds == may_decide(old db, user, seen.value)
  claim if succeeds {
    db.help_offers.row((seen.value.puzzle_id, seen.value.id))?.is_declined == true
  }

  made = offer_to_decide(db, user, seen)
  db.help_offers.put((seen.value.puzzle_id, seen.value.id), HelpOffer { ..made, is_declined: true })
}

// Whether that offer is waiting, just as it was shown, and is about the user's puzzle.
spec fn may_decide(db: State, user: User, shown: Volunteer) -> Bool {
  db.puzzles.row(shown.puzzle_id)?.setter_id == user.id
    and db.help_offers.row((shown.puzzle_id, shown.id))
      == HelpOffer { address: shown.address, offered_at: shown.since }
    and shown.name == account.name_of(db, shown.id)
}

fn offer_to_decide(db: State, user: User, seen: Seen<Volunteer>) -> HelpOffer {
  (puzzle_id, id) = (seen.value.puzzle_id, seen.value.id)
  made = access.waiting_offer(db, user, puzzle_id, id) else fail calls.invalid(no_longer_waiting)
  seen.check_unchanged(shown_offer(db, puzzle_id, id, made))
  made
}
