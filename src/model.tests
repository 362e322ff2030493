// Plays generated lunchtimes on the real server and on a plain model of NOTES.md, and compares what
// everyone is shown after each step. The model uses none of the server's code.
import calls { Seen }
import server/scenarios { kill, start }
import ./account { joined }
import ./answering { Offer }
import ./asking
import ./insight_map { Insight, details }
import ./insights
import ./main { play }
import ./pair { Pair }
import ./people { invited }
import ./stages { open_diamond }

// Ann has set two puzzles. Bo tries both, and Cy the first.
table Seat  | solver: Int | puzzle: Int {
  bo_first  | 0           | 0
  bo_second | 0           | 1
  cy_first  | 1           | 0
}

// Each u8 picks one of the offers or the insights that there are at the time.
type Action =
  | ask
  | release(u8)
  | reply
  | withdraw
  | solve
  | toggle_tick(u8)
  | add_insight_after(u8)
  | remove_last_insight
  | crash

type Lunchtime = List<(Seat, Action)> where it.size <= 24

// ## The model

// An insight is known by its title, so a tick can't pass to another that's given the same id.
data Idea { title: Text, needs: List<Text> }

data Record {
  has_begun: Bool = false,
  is_waiting: Bool = false,
  ticked: Set<Text> = Set(),
  received: List<Text> = [],
}

const diamond_ideas: List<Idea> = [
  Idea { title: "A", needs: [] },
  Idea { title: "B", needs: ["A"] },
  Idea { title: "C", needs: ["A"] },
  Idea { title: "D", needs: ["B", "C"] },
]

fn Record.has_all_before(self, ideas: [Idea], idea: Idea) -> Bool {
  ideas.all(it => {
    not idea.needs.has(it.title) or (@ticked.has(it.title) and @has_all_before(ideas, it))
  })
}

// The words of the proposal, and then of the other offers.
fn Record.offers(self, ideas: [Idea]) -> List<Text> {
  var found = List<(Int, Text)>()
  for idea in ideas {
    if @ticked.has(idea.title) or not @has_all_before(ideas, idea) { continue }
    hints = ["nudge", "clue", "giveaway"].map(strength => "{idea.title} {strength}")
    if hints.find_where(it => not @received.has(it)) is some(rank) {
      found.push((rank, hints[rank]))
    }
  }

  (_, weakest) = copy found.min_by(it => it.0) else return []
  found.map(it => it.1).sorted_by(words => words != weakest)
}

// ## Taking a step in both

fn take_step(
  pair: Pair,
  seat: Seat,
  action: Action,
  new_title: Str,
  edit records: List<Record>,
  edit ideas: List<Idea>,
) {
  is_busy = Seat.all.any(it => it.solver == seat.solver and records[Int(it)].is_waiting)
  edit record = records[Int(seat)]

  // The actions that end a request ask first, or few would find one.
  if action is :ask | :release(_) | :reply | :withdraw {
    asking = Server.asking.ask(pair.puzzle_id, "Stuck")
    expect pair.solver.post_call(asking).status() == if is_busy { 400 } else { 200 }
    if not is_busy { (record.has_begun, record.is_waiting) = (true, true) }
  }

  match action {
    :ask => {}
    :release(pick) => if record.is_waiting and not record.offers(ideas).is_empty() {
      offers = offers_for(pair)
      chosen = offers[Int(pick) % offers.size]
      pair.setter.send(Server.answering.release(pair.solver_id, pair.seen(), Seen.of(chosen)))
      record.received.push(chosen.text)
      record.is_waiting = false
    }
    :reply => if record.is_waiting {
      pair.reply("Keep going")
      record.received.push("Keep going")
      record.is_waiting = false
    }
    :withdraw => if record.is_waiting {
      pair.solver.send(Server.asking.withdraw(pair.seen()))
      record.is_waiting = false
    }
    :solve => {
      pair.solver.send(Server.asking.set_solved(pair.puzzle_id, true))
      (record.has_begun, record.is_waiting) = (true, false)
    }
    :toggle_tick(pick) => if record.has_begun {
      at = Int(pick) % ideas.size
      is_ticked = not record.ticked.has(ideas[at].title)
      pair.tick([listed(pair)[at].id], is_ticked)
      if is_ticked {
        record.ticked.add(ideas[at].title)
      } else {
        record.ticked.swap_remove(ideas[at].title)
      }
    }
    :add_insight_after(pick) => {
      at = Int(pick) % ideas.size
      added = details(new_title, [listed(pair)[at].id])
      pair.setter.send(Server.insights.add(pair.puzzle_id, added))
      ideas.push(Idea { title: new_title, needs: [ideas[at].title] })
    }
    :remove_last_insight => if ideas.size > 1 {
      last = listed(pair)[ideas.size - 1]
      pair.setter.send(Server.insights.remove(pair.puzzle_id, Seen.of(last)))
      _ = ideas.pop()
    }
    :crash => {
      kill()
      start([])
    }
  }
}

fn listed(pair: Pair) -> List<Insight> { pair.setter.send(Server.insights.list(pair.puzzle_id)) }

fn offers_for(pair: Pair) -> List<Offer> {
  file = pair.file()
  if file.proposal is some(first) { [first] + file.others } else { file.others }
}

fn compare_over(lunchtime: [(Seat, Action)]) {
  play(() => {
    (setter, solvers) = (joined("ann"), [invited("bo"), invited("cy")])
    puzzle_ids = [open_diamond(setter), open_diamond(setter)]
    pairs = Seat.all.map(seat => {
      (solver, solver_id) = solvers[seat.solver]
      Pair { setter, puzzle_id: puzzle_ids[seat.puzzle], solver, solver_id }
    })

    var records = Seat.all.map(_ => Record {}), ideas = List.filled(2, diamond_ideas)
    for number, (seat, action) in lunchtime {
      take_step(
        pairs[Int(seat)],
        seat,
        action,
        "New {number}",
        edit records,
        edit ideas[seat.puzzle],
      )
      for shown in Seat.all {
        (pair, record) = (pairs[Int(shown)], records[Int(shown)])
        expect pair.received() == record.received
        if not record.has_begun { continue }
        expect (pair.file().waiting is not none) == record.is_waiting
        expect offers_for(pair).map(it => it.text) == record.offers(ideas[shown.puzzle])
      }
    }
  })
}

test "the server agrees with a plain model" (lunchtime: Lunchtime) with scenarios {
  set_time_limit(5m)
  compare_over(lunchtime)
}

test "a new insight inherits neither the tick nor the hints of a removed one" with scenarios {
  actions: List<Action> = [
    :ask, :toggle_tick(0), :toggle_tick(1), :toggle_tick(2), :release(0), :toggle_tick(3),
    :remove_last_insight, :crash, :add_insight_after(0), :release(0),
  ]
  compare_over(actions.map(action => (Seat.bo_first, action)))
}
