import calls { Edit }
import tasks
import server/scenarios
import ./account { signed_in }
import ./answering { SolverFile }
import ./asking
import ./insight_map { Details, diamond }
import ./insights
import ./main { play }
import ./pair { Pair, ann_and_bo, stuck }
import ./stages { open_diamond }

with scenarios

fn names(waiters: [Waiter]) -> List<Text> { waiters.map(it => it.name) }

fn Pair.is_waiting(self) -> Bool { @file().waiting is not none }

fn Pair.hints_used(self) -> Int { @file().steps.sum(it => it.hints_used) }

test "the list is in the queue's order, and has only those who are waiting about this puzzle" {
  play(() => {
    bo = ann_and_bo()
    (_, al, cy) = (bo.with_asker("zed"), bo.with_asker("al"), bo.with_asker("cy"))
    _ = stuck("di", bo.setter, open_diamond(bo.setter))
    for answered in [copy bo, cy] { answered.reply("Keep going") }
    bo.ask()
    expect al.audience().recipients.map(it => "{it.name}: {it.asked.description}")
      == ["zed: zed is stuck", "al: al is stuck", "bo: Still stuck"]
    expect al.audience().left_out.is_empty()
  })
}

test "each person's hint answers their own request, and leaves their own ticks" {
  play(() => {
    bo = ann_and_bo()
    cy = bo.with_asker("cy")
    bo.tick([1])
    cy.tick([1, 3])
    expect bo.release_to_everyone() == 2
    for pair in [copy bo, copy cy] {
      expect pair.file().history.map(it => (it.shown.request.description, it.shown.text))
        == [("{pair.file().name} is stuck", "B nudge")]
      expect pair.hints_used() == 1 and not pair.is_waiting()
    }

    expect bo.file().proposal?.text == "C nudge" and cy.file().proposal?.text == "B clue"
  })
}

// ## The hint has to be fair for each of them

type Misfit = has_the_insight | lacks_an_earlier_one | has_had_it | lacks_the_nudge

test "nobody is listed for a hint that isn't fair for them, or gets it by a direct call" {
  play(() => {
    bo = ann_and_bo()
    cy = bo.with_asker("cy")
    for pair in [copy bo, copy cy] { pair.tick([1, 3]) }
    match each(Misfit.all) {
      :has_the_insight => cy.tick([2])
      :lacks_an_earlier_one => cy.tick([1], is_ticked: false)
      :has_had_it => {
        cy.release()
        cy.ask()
      }
      :lacks_the_nudge => {
        bo.release()
        bo.ask()
      }
    }

    (Audience { recipients, left_out }, before) = (bo.audience(), cy.file())
    expect names(recipients) == ["bo"] and names(left_out) == ["cy"]
    chosen = Seen.of(bo.file().proposal else never)
    expect bo.setter.send(Server.group_hint.release(bo.puzzle_id, left_out + recipients, chosen))
      == 1
    expect cy.file() == SolverFile { ..before, is_anyone_else_waiting: false }
      and not bo.is_waiting()
  })
}

test "someone gets a hint that's fair for them, though their own file proposes another" {
  play(() => {
    bo = ann_and_bo()
    cy = bo.with_asker("cy")
    bo.tick([1, 2])
    cy.tick([1])
    expect cy.file().proposal?.text == "B nudge" and bo.release_to_everyone() == 2
    expect cy.received() == ["C nudge"]
  })
}

// ## When things change meanwhile

type Change = reworded | withdrawn | asked_again | asked_elsewhere | solved | answered | ticked

test "whoever's request or ticks have changed is left out, even if it was their file" {
  play(() => {
    bo = ann_and_bo()
    cy = bo.with_asker("cy")
    (releasing, asked, change) = (bo.releasing_to_everyone(), bo.seen(), each(Change.all))
    match change {
      :reworded => bo.reword("Got A")
      :withdrawn | :asked_again | :asked_elsewhere => bo.solver.send(Server.asking.withdraw(asked))
      :solved => bo.solver.send(Server.asking.set_solved(bo.puzzle_id, true))
      :answered => bo.reply("Keep going")
      :ticked => bo.tick([1])
    }

    // The new request has the very same words.
    if change == :asked_again { bo.ask("bo is stuck") }
    if change == :asked_elsewhere {
      Pair { ..bo, puzzle_id: open_diamond(bo.setter) }.ask("bo is stuck")
    }

    (file, waiting) = (bo.file(), bo.solver.send(Server.asking.waiting()))
    expect bo.setter.send(releasing) == 1 and cy.received() == ["A nudge"]
    expect bo.file() == SolverFile { ..file, is_anyone_else_waiting: false }
    expect bo.solver.send(Server.asking.waiting()) == waiting
  })
}

test "nothing is sent if the hint has been reworded, or its insight renamed or removed" {
  play(() => {
    bo = ann_and_bo()
    both = [copy bo, bo.with_asker("cy")]
    for pair in both { pair.tick([1, 2, 3]) }
    (releasing, last) = (bo.releasing_to_everyone(), diamond().get(4))
    var reworded = last.details
    reworded.hints.nudge = "Another nudge"
    if each(some(reworded), some(Details { ..last.details, title: "E" }), none) is some(changed) {
      _ = bo.setter.send(Server.insights.change(bo.puzzle_id, 4, Edit.of(last.details, changed)))
    } else {
      bo.setter.send(Server.insights.remove(bo.puzzle_id, Seen.of(last)))
    }

    expect bo.setter.send(releasing) fails e and e.kind is :invalid
    expect both.all(it => it.is_waiting() and it.received().is_empty())
  })
}

// ## Direct calls

test "a made-up list answers nothing about another puzzle" {
  play(() => {
    bo = ann_and_bo()
    cy = stuck("cy", bo.setter, open_diamond(bo.setter))
    (own, chosen) = (bo.audience().recipients, Seen.of(bo.file().proposal else never))
    listed = own + cy.audience().recipients + [Waiter { ..own[0], id: "nobody" }]
    expect bo.setter.send(Server.group_hint.release(bo.puzzle_id, listed, chosen)) == 1
    expect bo.received() == ["A nudge"] and cy.is_waiting()
  })
}

test "a list that names anyone twice is refused, and nothing is sent" {
  play(() => {
    bo = ann_and_bo()
    both = [copy bo, bo.with_asker("cy")]
    (listed, chosen) = (bo.audience().recipients, Seen.of(bo.file().proposal else never))
    again = Waiter { ..listed[0], name: each("bo", "Robert") }
    expect bo.setter.send(Server.group_hint.release(bo.puzzle_id, listed + [again], chosen)) fails e
      and e.message == "That list names someone twice."
    expect both.all(it => it.is_waiting() and it.hints_used() == 0)
  })
}

test "neither a solver, an admin nor a former helper sees the list or sends to it" {
  play(() => {
    bo = ann_and_bo()
    di = bo.with_helper("di")
    (proposal, releasing) =
      (bo.file().proposal else never, bo.answered_by(di).releasing_to_everyone())
    di.remove()
    for other in [copy bo.solver, signed_in("admin"), copy di.solver] {
      expect other.send(Server.group_hint.audience(bo.puzzle_id, proposal)) fails e
        and e.kind is :forbidden
      expect other.send(releasing) fails e and e.kind is :forbidden
    }

    expect bo.is_waiting()
  })
}

// ## Races and crashes

test "when two people send to everyone while another replies, each solver has one answer" {
  set_time_limit(2m)
  play(() => {
    bo = ann_and_bo()
    (cy, di, ed) = (bo.with_asker("cy"), bo.with_helper("di"), bo.with_helper("ed"))
    (releasing, replying) =
      (bo.releasing_to_everyone(), Server.answering.reply(cy.solver_id, cy.seen(), "Keep going"))
    replies = simulate(only: [], () => tasks.map_index(3, i => match i {
      0 => bo.setter.post_call(releasing)
      1 => di.solver.post_call(releasing)
      else => ed.solver.post_call(replying)
    }))

    expect replies[..2].map(it => it.status()).sorted() == [200, 400]
    (winner, name) = if replies[0].status() == 200 { (0, "ann") } else { (1, "di") }
    is_reply_first = replies[2].status() == 200
    expect releasing.result_in(replies[winner].body) == if is_reply_first { 1 } else { 2 }
    expect [bo, copy cy].map(pair => pair.file().history.map(it => it.shown.answerer))
      == [[name], [if is_reply_first { "ed" } else { name }]]
    expect cy.hints_used() == if is_reply_first { 0 } else { 1 }
  })
}

test "everyone gets it once and is counted, even if the server crashes or its disk fails" {
  set_time_limit(2m)
  play(() => {
    bo = ann_and_bo()
    both = [copy bo, bo.with_asker("cy")]
    (same_call, releasing) =
      (bo.setter.with_header("idempotency-key", "k1"), bo.releasing_to_everyone())
    _ = simulate(() => same_call.post_call(releasing))
    expect same_call.send(releasing) == 2
    expect both.all(it => it.received() == ["A nudge"] and it.hints_used() == 1)
  })
}
