// What an outsider tries in the tests of secrets. two_worlds makes up its own calls too, but it
// changes one argument at a time, so it can't make those whose arguments have to agree.
import calls { Edit, Seen }
import server/scenarios { TestClient }
import ../share/strength { Strength }
import ./answering
import ./asking
import ./asking { own_request }
import ./group_hint
import ./group_hint { Waiter }
import ./helping
import ./helping { Volunteer }
import ./insight_map { Insight, details }
import ./insights
import ./puzzles
import ./puzzles { ShownPuzzle, lockers }
import ./request { ShownRequest }
import ./stages
import ./worded_hint { WordedHint }

// Tries each of the setter's changes to a puzzle. It's closed with an answer, which even staff may
// not do, so that it stays open for the later calls.
pub fn probe_puzzle(outsider: TestClient, guess: ShownPuzzle) {
  _ = outsider.post_call(Server.puzzles.reword(guess.id, Edit.of(guess.wording, lockers)))
  _ = outsider.post_call(Server.stages.open(Seen.of(guess)))
  _ = outsider.post_call(Server.stages.close(Seen.of(guess), "Ten"))
  _ = outsider.post_call(Server.stages.delete_draft(Seen.of(guess)))
}

// Pass a guess that's right in just one world, so that a refusal which depends on it will differ.
pub fn probe_insight(outsider: TestClient, puzzle_id: Str, guess: Insight) {
  change = Edit.of(guess.details, details("Probe"))
  _ = outsider.post_call(Server.insights.add(puzzle_id, details("Probe", [guess.id])))
  _ = outsider.post_call(Server.insights.change(puzzle_id, guess.id, change))
  _ = outsider.post_call(Server.insights.move(puzzle_id, guess.id, none))
  _ = outsider.post_call(Server.insights.remove(puzzle_id, Seen.of(guess)))
}

// Tries to answer a request with each of an insight's hints and with a reply, and to tick it.
pub fn probe_answers(outsider: TestClient, solver_id: Str, asked: ShownRequest, guess: Insight) {
  Insight { id, details: guessed } = guess
  for strength in Strength.all {
    hint = WordedHint {
      insight_id: id,
      title: guessed.title,
      strength,
      text: guessed.hints.text(strength),
    }

    _ = outsider.post_call(Server.answering.release(solver_id, Seen.of(asked), Seen.of(hint)))
    listed = [Waiter { id: solver_id, name: "bo", asked }]
    _ = outsider.post_call(Server.group_hint.audience(asked.puzzle_id, hint))
    _ = outsider.post_call(Server.group_hint.release(asked.puzzle_id, listed, Seen.of(hint)))
  }

  _ = outsider.post_call(Server.answering.reply(solver_id, Seen.of(asked), "Ten"))
  _ = outsider.post_call(Server.answering.set_tick(id, asked.puzzle_id, solver_id, true))
}

// Tries to reword and to withdraw a request, which may be someone else's.
pub fn probe_request(outsider: TestClient, asked: ShownRequest) {
  reworded = ShownRequest { ..asked, description: "Probe" }
  _ = outsider.post_call(Server.asking.reword(asked.asked_at, Edit.of(asked.description, "Probe")))
  _ = outsider.post_call(Server.asking.withdraw(Seen.of(asked)))
  _ = outsider.post_call(Server.asking.withdraw(Seen.of(reworded)))
}

// Tries to decide on an offer or a helper, which may be someone else.
pub fn probe_volunteer(outsider: TestClient, guess: Volunteer) {
  _ = outsider.post_call(Server.helping.accept(Seen.of(guess)))
  _ = outsider.post_call(Server.helping.decline(Seen.of(guess)))
  _ = outsider.post_call(Server.helping.remove(Seen.of(guess)))
}

pub fn volunteer_guess(puzzle_id: Str, id: Str) -> Volunteer {
  Volunteer { id, puzzle_id, name: "bo", address: "bo@example.com", since: Moment.epoch() }
}

// Does all that a solver may, and leaves a request open if the puzzle takes one.
pub fn probe_as_solver(outsider: TestClient, puzzle_id: Str) {
  _ = outsider.post_call(Server.asking.set_solved(puzzle_id, true))
  _ = outsider.post_call(Server.helping.offer(puzzle_id))
  _ = outsider.post_call(Server.helping.take_back(puzzle_id))
  _ = outsider.post_call(Server.helping.step_down(puzzle_id))
  _ = outsider.post_call(Server.asking.ask(puzzle_id, "Still stuck"))
  if outsider.send(Server.asking.waiting()) is some(asked) { probe_request(outsider, asked) }
  _ = outsider.post_call(Server.asking.ask(puzzle_id, "Still stuck"))
}

// Tries all of those on an open puzzle.
pub fn probe_open_puzzle(outsider: TestClient, solver_id: Str, puzzle_id: Str, guess: Insight) {
  probe_puzzle(outsider, outsider.send(Server.puzzles.one(puzzle_id)))
  probe_insight(outsider, puzzle_id, guess)
  probe_volunteer(outsider, volunteer_guess(puzzle_id, solver_id))
  probe_as_solver(outsider, puzzle_id)
  probe_answers(outsider, solver_id, own_request(outsider), guess)
}
