// Plays generated lunchtimes on the real server and on a plain model of NOTES.md, and compares what
// everyone is shown after each step. The model uses none of the server's code.
import calls { Seen }
import server/scenarios { kill, start }
import ./account { joined }
import ./answering
import ./asking
import ./helping
import ./insight_map { Insight, details }
import ./insights
import ./main { play }
import ./pair { Pair }
import ./people { invited }
import ./stages { open_diamond }
import ./volunteer { Standing }
import ./worded_hint { WordedHint }

// Ann has set two puzzles. Bo tries both, and Cy the first.
table Seat  | solver: Int | puzzle: Int | solver_name: Str {
  bo_first  | 0           | 0           | "bo"
  bo_second | 0           | 1           | "bo"
  cy_first  | 1           | 0           | "cy"
}

// Each u8 picks one of the hints or the insights that there are at the time.
type Action =
  | ask
  | release(u8)
  | release_to_everyone
  | reply
  | withdraw
  | solve
  | toggle_tick(u8)
  | add_insight_after(u8)
  | remove_last_insight
  | crash
  | speak_too_soon
  | offer_help(Outcome)
  | stop_helping(is_removed: Bool)

type Outcome = left_waiting | taken_back | declined | accepted

type Lunchtime = List<(Seat, Action)> where it.size <= 24

// ## The model

// An insight is known by its title, so a tick can't pass to another that's given the same id.
data Idea { title: Text, needs: List<Text> }

data Record {
  has_begun: Bool = false,
  is_waiting: Bool = false,
  ticked: Set<Text> = Set(),
  received: List<Text> = [],
  answerers: List<Text> = [],
  is_solved: Bool = false,
  standing: Standing = :not_helping,
  has_helped: Bool = false,
}

const diamond_ideas: List<Idea> = [
  Idea { title: "A", needs: [] },
  Idea { title: "B", needs: ["A"] },
  Idea { title: "C", needs: ["A"] },
  Idea { title: "D", needs: ["B", "C"] },
]

fn Record.has_all_before(self, ideas: [Idea], idea: Idea) -> Bool {
  ideas.all(it => {
    not idea.needs.has(it.title) or (@ticked.has(it.title) and @has_all_before(ideas, it))
  })
}

// The words of the proposal, and then of the other hints that may be chosen.
fn Record.choices(self, ideas: [Idea]) -> List<Text> {
  var found = List<(Int, Text)>()
  for idea in ideas {
    if @ticked.has(idea.title) or not @has_all_before(ideas, idea) { continue }
    hints = ["nudge", "clue", "giveaway"].map(strength => "{idea.title} {strength}")
    if hints.find_where(it => not @received.has(it)) is some(rank) {
      found.push((rank, hints[rank]))
    }
  }

  (_, weakest) = copy found.min_by(it => it.0) else return []
  found.map(it => it.1).sorted_by(words => words != weakest)
}

fn Record.answer(edit self, text: Str, answerer: Str) {
  @received.push(text)
  @answerers.push(answerer)
  @is_waiting = false
}

fn Record.unsolve(edit self) {
  (@has_begun, @is_solved) = (true, false)
  if @standing == :offered { @standing = :not_helping }
}

// ## Taking a step in both

// `at_desk` is the same solver with whoever ticks and answers this time, who is called `answerer`.
fn take_step(
  pair: Pair,
  at_desk: Pair,
  answerer: Str,
  seat: Seat,
  action: Action,
  new_title: Str,
  edit records: List<Record>,
  edit ideas: List<Idea>,
) {
  is_busy = Seat.all.any(it => it.solver == seat.solver and records[Int(it)].is_waiting)
  edit record = records[Int(seat)]

  // The actions that end a request ask first, or few would find one.
  if action is :ask | :release(_) | :release_to_everyone | :reply | :withdraw {
    asking = Server.asking.ask(pair.puzzle_id, "Stuck")
    may_ask = not is_busy and not record.has_helped
    expect pair.solver.post_call(asking).status() == if may_ask { 200 } else { 400 }
    if may_ask {
      record.unsolve()
      record.is_waiting = true
    }
  }

  match action {
    :ask => {}
    :release(pick) => if record.is_waiting and not record.choices(ideas).is_empty() {
      choices = choices_for(at_desk)
      chosen = choices[Int(pick) % choices.size]
      at_desk.answerer()
        .send(Server.answering.release(pair.solver_id, pair.seen(), Seen.of(chosen)))
      record.answer(chosen.text, answerer)
    }
    :release_to_everyone => if record.is_waiting and not record.choices(ideas).is_empty() {
      release_to_everyone(at_desk, answerer, seat, edit records, ideas)
    }
    :reply => if record.is_waiting {
      at_desk.reply("Keep going")
      record.answer("Keep going", answerer)
    }
    :withdraw => if record.is_waiting {
      pair.solver.send(Server.asking.withdraw(pair.seen()))
      record.is_waiting = false
    }
    :solve => solve(pair, edit record)
    :toggle_tick(pick) => if record.has_begun {
      at = Int(pick) % ideas.size
      is_ticked = not record.ticked.has(ideas[at].title)
      at_desk.tick([listed(pair)[at].id], is_ticked)
      if is_ticked {
        record.ticked.add(ideas[at].title)
      } else {
        record.ticked.swap_remove(ideas[at].title)
      }
    }
    :add_insight_after(pick) => {
      at = Int(pick) % ideas.size
      added = details(new_title, [listed(pair)[at].id])
      pair.setter.send(Server.insights.add(pair.puzzle_id, added))
      ideas.push(Idea { title: new_title, needs: [ideas[at].title] })
    }
    :remove_last_insight => if ideas.size > 1 {
      last = listed(pair)[ideas.size - 1]
      pair.setter.send(Server.insights.remove(pair.puzzle_id, Seen.of(last)))
      _ = ideas.pop()
    }
    :crash => {
      kill()
      start([])
    }
    :speak_too_soon => {
      reply = pair.solver.post_call(Server.asking.set_solved(pair.puzzle_id, false))
      expect reply.status() == if record.has_helped { 400 } else { 200 }
      if not record.has_helped { record.unsolve() }
    }
    :offer_help(outcome) => offer_help(pair, outcome, edit record)
    :stop_helping(is_removed) => if record.standing == :helping {
      if is_removed { pair.remove() } else { pair.step_down() }
      record.standing = :not_helping
    }
  }
}

// A hint's words end with its strength.
fn strength_of(words: Str) -> Str { words.cut_last(' ').1 else never }

// The proposal goes to each person who is waiting about that puzzle, if it's one of their choices
// and their own proposal is just as strong.
fn release_to_everyone(
  at_desk: Pair,
  answerer: Str,
  seat: Seat,
  edit records: List<Record>,
  ideas: [Idea],
) {
  words = copy records[Int(seat)].choices(ideas)[0]
  waiting = Seat.all.filter(it => it.puzzle == seat.puzzle and records[Int(it)].is_waiting)
  due = waiting.filter(it => {
    choices = records[Int(it)].choices(ideas)
    choices.has(words) and strength_of(choices[0]) == strength_of(words)
  })

  expect at_desk.file().is_anyone_else_waiting == (waiting.size > 1)
  expect at_desk.audience().recipients.map(it => it.name).sorted()
    == due.map(it => Text(it.solver_name))
  expect at_desk.release_to_everyone() == due.size
  for other in due { records[Int(other)].answer(words, answerer) }
}

fn solve(pair: Pair, edit record: Record) {
  pair.solver.send(Server.asking.set_solved(pair.puzzle_id, true))
  (record.has_begun, record.is_waiting, record.is_solved) = (true, false, true)
}

fn offer_help(pair: Pair, outcome: Outcome, edit record: Record) {
  if not record.is_solved {
    expect pair.offer() fails e and e.kind is :invalid
    solve(pair, edit record)
  }

  is_new = record.standing is :not_helping | :declined
  reply = pair.solver.post_call(Server.helping.offer(pair.puzzle_id))
  expect reply.status() == if is_new { 200 } else { 400 }
  if record.standing == :helping { return }
  match outcome {
    :left_waiting => record.standing = :offered
    :taken_back => {
      pair.solver.send(Server.helping.take_back(pair.puzzle_id))
      record.standing = :not_helping
    }
    :declined => {
      pair.setter.send(Server.helping.decline(pair.seen_offer()))
      record.standing = :declined
    }
    :accepted => {
      pair.accept()
      (record.standing, record.has_helped) = (:helping, true)
    }
  }
}

fn listed(pair: Pair) -> List<Insight> { pair.setter.send(Server.insights.list(pair.puzzle_id)) }

fn choices_for(pair: Pair) -> List<WordedHint> {
  file = pair.file()
  if file.proposal is some(first) { [first] + file.others } else { file.others }
}

fn compare_over(lunchtime: [(Seat, Action)]) {
  play(() => {
    (setter, solvers) = (joined("ann"), [invited("bo"), invited("cy")])
    puzzle_ids = [open_diamond(setter), open_diamond(setter)]
    pairs = Seat.all.map(seat => {
      (solver, solver_id) = solvers[seat.solver]
      Pair { setter, puzzle_id: puzzle_ids[seat.puzzle], solver, solver_id }
    })

    var records = Seat.all.map(_ => Record {}), ideas = List.filled(2, diamond_ideas)
    for number, (seat, action) in lunchtime {
      // A helper, if there is one, takes two turns in three at the desk.
      helper = Seat.all.first_where(it => {
        number % 3 != 0 and it.puzzle == seat.puzzle and records[Int(it)].standing == :helping
      })

      own = pairs[Int(seat)]
      take_step(
        own,
        helper.map(it => own.answered_by(pairs[Int(it)])) else own,
        helper?.solver_name else "ann",
        seat,
        action,
        "New {number}",
        edit records,
        edit ideas[seat.puzzle],
      )
      for shown in Seat.all {
        (pair, record) = (pairs[Int(shown)], records[Int(shown)])
        thread = pair.solver.send(Server.asking.thread(pair.puzzle_id))
        expect thread.history.map(it => it.text) == record.received
        expect thread.history.map(it => it.answerer) == record.answerers
        expect thread.is_solved == record.is_solved and thread.standing == record.standing
        desk = pair.solver.post_call(Server.insights.list(pair.puzzle_id))
        expect desk.status() == if record.standing == :helping { 200 } else { 403 }
        if not record.has_begun { continue }
        expect (pair.file().waiting is not none) == record.is_waiting
        expect choices_for(pair).map(it => it.text) == record.choices(ideas[shown.puzzle])
      }
    }
  })
}

test "the server agrees with a plain model" (lunchtime: Lunchtime) with scenarios {
  set_time_limit(5m)
  compare_over(lunchtime)
}

test "a new insight inherits neither the tick nor the hints of a removed one" with scenarios {
  actions: List<Action> = [
    :ask, :toggle_tick(0), :toggle_tick(1), :toggle_tick(2), :release(0), :toggle_tick(3),
    :remove_last_insight, :crash, :add_insight_after(0), :release(0),
  ]
  compare_over(actions.map(action => (Seat.bo_first, action)))
}

test "two solvers take turns at helping, and one of them stops and comes back" with scenarios {
  compare_over([
    (:cy_first, :offer_help(:left_waiting)), (:cy_first, :ask), (:cy_first, :offer_help(:declined)),
    (:cy_first, :offer_help(:accepted)), (:bo_first, :release(0)), (:bo_first, :toggle_tick(0)),
    (:bo_first, :release(1)), (:bo_first, :reply), (:cy_first, :stop_helping(false)),
    (:cy_first, :crash), (:cy_first, :speak_too_soon), (:cy_first, :ask), (:bo_second, :ask),
    (:bo_first, :offer_help(:accepted)), (:cy_first, :toggle_tick(1)), (:bo_second, :release(0)),
    (:cy_first, :offer_help(:taken_back)), (:cy_first, :offer_help(:accepted)),
    (:bo_first, :stop_helping(true)),
  ])
}

test "two solvers share some hints, drift apart, and come level again" with scenarios {
  compare_over([
    (:cy_first, :ask), (:bo_first, :release_to_everyone), (:cy_first, :toggle_tick(0)),
    (:cy_first, :ask), (:bo_first, :release_to_everyone), (:bo_first, :toggle_tick(0)),
    (:bo_first, :toggle_tick(1)), (:bo_first, :crash), (:bo_first, :release_to_everyone),
    (:bo_second, :ask), (:cy_first, :release_to_everyone), (:bo_second, :release_to_everyone),
    (:bo_first, :ask), (:cy_first, :release_to_everyone), (:cy_first, :release_to_everyone),
  ])
}

test "a solver who has a nudge left on another track doesn't share a clue" with scenarios {
  compare_over([
    (:cy_first, :ask), (:cy_first, :toggle_tick(0)), (:bo_first, :ask),
    (:bo_first, :toggle_tick(0)), (:bo_first, :toggle_tick(2)), (:bo_first, :release_to_everyone),
    (:cy_first, :ask), (:bo_first, :release_to_everyone), (:cy_first, :release_to_everyone),
    (:cy_first, :ask), (:bo_first, :release_to_everyone),
  ])
}
