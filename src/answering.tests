import calls { Edit }
import tasks
import test_tabs { css }
import server/scenarios { kill, start, wait }
import ./account { signed_in }
import ./asking
import ./example { nudge_for_1, nudge_for_3, title_of_1 }
import ./insight_map { details, diamond }
import ./insights
import ./main { play }
import ./pair { Pair, ann_and_bo, ann_and_bo_on_example, stuck }
import ./progress { hint }
import ./stages { as_seen, open_diamond }
import ./helping
import ./overview

with scenarios

test "the proposal follows one solver's ticks, and nobody else's" {
  play(() => {
    bo = ann_and_bo()
    cy = stuck("cy", bo.setter, bo.puzzle_id)
    bo.tick([1])
    expect bo.file().proposal?.text == "B nudge"
      and bo.file().others.map(it => it.text) == ["C nudge"]
    expect bo.file().steps.map(it => it.reach) == [:found, :within_reach, :within_reach, :later]
    expect cy.file().proposal?.text == "A nudge"
    bo.tick([1], is_ticked: false)
    expect bo.file().proposal?.text == "A nudge"
  })
}

test "neither a solver nor an admin sees the insights or a solver's file, or ticks anything" {
  play(() => {
    Pair { puzzle_id, solver, solver_id, .. } = ann_and_bo()
    for other in [copy solver, signed_in("admin")] {
      expect other.send(Server.insights.list(puzzle_id)) fails e and e.kind is :forbidden
      expect other.send(Server.answering.file(puzzle_id, solver_id)) fails e
        and e.kind is :forbidden
      expect other.send(Server.answering.set_tick(1, puzzle_id, solver_id, true)) fails e
        and e.kind is :forbidden
    }
  })
}

test "each request gets the weakest hint that's left, and a reply uses none up" {
  play(() => {
    bo = ann_and_bo()
    bo.tick([1])
    bo.reply("Keep going")
    for _ in 0..6 {
      bo.ask()
      bo.release()
    }

    expect bo.received()
      == ["Keep going", "B nudge", "C nudge", "B clue", "C clue", "B giveaway", "C giveaway"]
    expect bo.file().proposal is none
  })
}

test "a setter who calls the server directly can't release a hint that isn't fair" {
  play(() => {
    bo = ann_and_bo()
    bo.tick([1])
    for unfair in [hint(1, :nudge), hint(2, :clue), hint(4, :nudge)] {
      releasing =
        Server.answering.release(bo.solver_id, bo.seen(), Seen.of(with_words(diamond(), unfair)))
      expect bo.setter.send(releasing) fails e and e.message.contains("doesn't fit what's ticked")
    }

    expect bo.received().is_empty()
  })
}

test "neither the solver nor an admin can answer a request" {
  play(() => {
    bo = ann_and_bo()
    for other in [copy bo.solver, signed_in("admin")] {
      expect other.send(bo.releasing()) fails e and e.kind is :forbidden
      expect other.send(Server.answering.reply(bo.solver_id, bo.seen(), "Ten")) fails e
        and e.kind is :forbidden
    }
  })
}

// ## When things change meanwhile

test "a hint isn't sent if its insight has been ticked, reworded or put out of reach" {
  play(() => {
    bo = ann_and_bo()
    bo.tick([1])
    releasing = bo.releasing()
    if each(none, some(details("New B", [1])), some(details("B", [3]))) is some(changed) {
      change = Edit.of(details("B", [1]), changed)
      _ = bo.setter.send(Server.insights.change(bo.puzzle_id, 2, change))
    } else {
      bo.tick([2])
    }

    expect bo.setter.send(releasing) fails e and e.kind is :invalid
    expect bo.received().is_empty() and bo.file().waiting is not none
  })
}

test "a release that names an outdated version is refused, and one that names none is sent" {
  play(() => {
    bo = ann_and_bo_on_example()
    (file, seen) = (bo.file(), bo.seen())
    chosen = Seen.of(file.proposal else never)
    bo.tick([5])
    expect bo.file().proposal == file.proposal
    expect bo.setter.send(
      Server.answering.release(bo.solver_id, seen, chosen, file.version)
    ) fails e and e.message.starts_with("Their ticks or the hints on offer have changed")
    expect bo.received().is_empty()
    bo.setter.send(Server.answering.release(bo.solver_id, seen, chosen))
    expect bo.received() == [nudge_for_1]
  })
}

// A tab that's open through a deploy would otherwise be stopped for nothing. The ticks are out of
// order here, and the proposal isn't the highest insight's.
test "a file's version is the same from one release of the server to the next" {
  play(() => {
    bo = ann_and_bo()
    bo.tick([4, 1])
    bo.release()
    expect bo.file().version == "bcd3522159259d059f0c60a4f27d14d33f477c2c3a875a90889d0e558da9171b"
  })
}

test "a late second press doesn't answer the solver's next request" {
  play(() => {
    bo = ann_and_bo()
    replying = Server.answering.reply(bo.solver_id, bo.seen(), "Keep going")
    bo.setter.send(replying)
    bo.ask("bo is stuck")
    expect bo.setter.send(replying) fails e
      and e.message.contains("no longer waiting")
      and e.message.contains("They've asked again")
  })
}

test "an answer to a request that has been reworded isn't sent" {
  play(() => {
    bo = ann_and_bo()
    releasing = bo.releasing()
    bo.reword("Got A")
    expect bo.setter.send(releasing) fails e and e.message.contains("read it again")
  })
}

test "when a release, a reply and a withdrawal race, exactly one wins" {
  play(() => {
    bo = ann_and_bo()
    racers = [
      (copy bo.setter, bo.releasing()),
      (copy bo.setter, Server.answering.reply(bo.solver_id, bo.seen(), "Keep going")),
      (copy bo.solver, Server.asking.withdraw(bo.seen())),
    ]
    replies = simulate(only: [], () => tasks.map_index(3, i => racers[i].0.post_call(racers[i].1)))
    expect replies.map(it => it.status()).sorted() == [200, 400, 400]
    outcomes = [("A nudge", 1), ("Keep going", 0), ("", 0)]
    (text, hints_used) = outcomes[replies.find_where(it => it.status() == 200) else never]
    expect bo.received().join("") == text and bo.file().steps[0].hints_used == hints_used
  })
}

test "a hint is sent and used up once, even if the server crashes or its disk fails" {
  play(() => {
    bo = ann_and_bo()
    (same_call, releasing) = (bo.setter.with_header("idempotency-key", "k1"), bo.releasing())
    _ = simulate(() => same_call.post_call(releasing))
    same_call.send(releasing)
    expect bo.received() == ["A nudge"] and bo.file().proposal?.text == "A clue"
  })
}

test "ticks, hints and an open request last through a restart" {
  play(() => {
    bo = ann_and_bo()
    bo.tick([1])
    bo.release()
    bo.ask()
    before = bo.file()
    kill()
    start([])
    expect bo.file() == before
  })
}

test "a released hint stays as it was sent, even if its insight is removed" {
  play(() => {
    bo = ann_and_bo()
    bo.tick([1, 2, 3])
    bo.release()
    bo.setter.send(Server.insights.remove(bo.puzzle_id, Seen.of(diamond().get(4))))
    expect bo.received() == ["D nudge"] and bo.file().steps.size == 3
    expect bo.tick([4]) fails e and e.message == "That insight has been removed."
  })
}

test "a request that was waiting when the puzzle closed can still be answered" {
  play(() => {
    bo = ann_and_bo()
    bo.setter.send(Server.stages.close(as_seen(bo.setter, bo.puzzle_id)))
    bo.release()
    expect bo.received() == ["A nudge"]
  })
}

// ## With helpers

test "a helper sees the same file, and shares its ticks and used hints with the setter" {
  play(() => {
    bo = ann_and_bo()
    bo.release()
    bo.ask()
    via_di = bo.answered_by(bo.with_helper("di"))
    expect via_di.file() == bo.file() and via_di.file().history.size == 1
    expect via_di.answerer().send(Server.insights.list(bo.puzzle_id)) == diamond().insights
    via_di.release()
    bo.ask()
    via_di.tick([1])
    bo.release()
    bo.ask()
    via_di.reply("Keep going")
    expect bo.file().history.map(it => "{it.shown.answerer}: {it.shown.text}")
      == ["ann: A nudge", "di: A clue", "ann: B nudge", "di: Keep going"]
  })
}

type Outsider = offering | declined | removed | stepped_down | helping_elsewhere

test "nobody but a current helper of that puzzle joins the setter at the desk" {
  play(() => {
    bo = ann_and_bo()
    how = each(Outsider.all)
    elsewhere = Pair { ..bo, puzzle_id: open_diamond(bo.setter) }
    di = if how == :helping_elsewhere {
      elsewhere.with_finisher("di")
    } else {
      bo.with_finisher("di")
    }

    di.offer()
    if how is :removed | :stepped_down | :helping_elsewhere { di.accept() }
    if how == :declined { di.setter.send(Server.helping.decline(di.seen_offer())) }
    if how == :removed { di.remove() }
    if how == :stepped_down { di.step_down() }

    via_di = bo.answered_by(di)
    expect via_di.file() fails e and e.kind is :forbidden
    expect via_di.tick([1]) fails e and e.kind is :forbidden
    expect di.solver.send(Server.insights.list(bo.puzzle_id)) fails e and e.kind is :forbidden
    expect di.solver.send(Server.overview.solvers(bo.puzzle_id)) fails e and e.kind is :forbidden
    for answering in [bo.releasing(), Server.answering.reply(bo.solver_id, bo.seen(), "Ten")] {
      expect di.solver.send(answering) fails e and e.kind is :forbidden
    }
  })
}

test "when the setter and two helpers answer at once, exactly one answer stands" {
  play(() => {
    bo = ann_and_bo()
    racers = [
      (copy bo.setter, bo.releasing()),
      (copy bo.with_helper("di").solver, bo.releasing()),
      (
        copy bo.with_helper("ed").solver,
        Server.answering.reply(bo.solver_id, bo.seen(), "Keep going"),
      ),
    ]
    replies = simulate(only: [], () => tasks.map_index(3, i => racers[i].0.post_call(racers[i].1)))
    expect replies.map(it => it.status()).sorted() == [200, 400, 400]
    expect replies.count(it => it.contains("no longer waiting")) == 2
    outcomes = [("ann: A nudge", 1), ("di: A nudge", 1), ("ed: Keep going", 0)]
    (answer, hints_used) = outcomes[replies.find_where(it => it.status() == 200) else never]
    expect bo.file().history.map(it => "{it.shown.answerer}: {it.shown.text}") == [answer]
    expect bo.file().steps[0].hints_used == hints_used
  })
}

// ## Through the page

test "the setter ticks, sees the proposal change, and releases it" with test_tabs {
  play(() => {
    bo = ann_and_bo()
    tab = bo.file_tab()
    expect tab.is_visible("bo is stuck") and tab.texts(css(".proposal .written")) == ["A nudge"]
    tab.click("A")
    tab.click("B")
    expect tab.texts(css(".proposal .written")) == ["C nudge"] and tab.is_visible("toward “C”")
    expect tab.texts(css(".step")).map(it => it.contains("Within reach"))
      == [false, false, true, false]
    tab.click("Release this hint")
    expect tab.is_visible("Hint sent to bo.") and tab.address() == "/desk/{bo.puzzle_id}"

    bo.ask()
    again = bo.file_tab()
    expect again.is_checked("B") and again.texts(css(".proposal .written")) == ["C clue"]
    expect again.texts(css(".step small")) == ["1 of 3 hints sent"]
    expect again.texts(css(".exchange .written")) == ["bo is stuck", "C nudge"]
  })
}

test "the setter picks the track that the solver is on" with test_tabs {
  play(() => {
    bo = ann_and_bo()
    bo.tick([1])
    tab = bo.file_tab()
    tab.click("Are they on another track? 1 more within reach")
    tab.click("Release this instead: C")
    expect bo.received() == ["C nudge"]
  })
}

test "each hint is marked with its own strength, as it's proposed and once sent" with test_tabs {
  set_time_limit(2m)
  play(() => {
    bo = ann_and_bo_on_example()
    strengths: List<Text> = ["Nudge", "Nudge", "Clue", "Clue", "Giveaway", "Giveaway"]
    for number, strength in strengths {
      if number > 0 { bo.ask() }
      tab = bo.file_tab()
      expect tab.texts(css(".proposal .badge")) == [strength]

      // Two insights take turns, so the other track has the hint that will be proposed next.
      if strengths.get(number + 1) is some(next) {
        tab.click("Are they on another track? 1 more within reach")
        expect tab.texts(css("details .badge")) == [next]
      }

      tab.click("Release this hint")
      tab.close()
    }

    for tab in [bo.page(), bo.file_tab()] {
      expect tab.texts(css(".exchange .badge")) == strengths

      // A badge's color and its dots say the same as its word.
      for rank, word in ["Nudge", "Clue", "Giveaway"] {
        badge = ".strength-{word.lower_ascii()}"
        expect tab.texts(css(badge)) == [word, word]
        expect tab.count(css("{badge} .filled")) == 2 * (rank + 1)
      }
    }
  })
}

test "a file says what each hint was for, by that insight's current title" with test_tabs {
  play(() => {
    bo = ann_and_bo()
    bo.reply("Keep going")
    bo.ask()
    bo.tick([1])
    bo.release()
    bo.ask()
    bo.tick([2, 3])
    bo.release()

    tab = bo.file_tab()
    expect tab.texts(css(".toward")) == ["toward “B”", "toward “D”"]

    // A new insight takes the removed one's title, but not its hint.
    change = Edit.of(details("B", [1]), details("Renamed", [1]))
    _ = bo.setter.send(Server.insights.change(bo.puzzle_id, 2, change))
    bo.setter.send(Server.insights.remove(bo.puzzle_id, Seen.of(diamond().get(4))))
    bo.setter.send(Server.insights.add(bo.puzzle_id, details("D")))
    wait(5s)
    expect tab.texts(css(".answer")) == [
      "ann replied just now Keep going",
      "ann sent a hint just now Nudge toward “Renamed” B nudge",
      "ann sent a hint just now Nudge toward a removed insight D nudge",
    ]

    expect bo.page().texts(css(".answer")) == [
      "ann replied just now Keep going",
      "ann sent a hint just now Nudge B nudge",
      "ann sent a hint just now Nudge D nudge",
    ]
  })
}

test "a solver who has every insight gets a reply" with test_tabs {
  play(() => {
    bo = ann_and_bo()
    bo.tick([1, 2, 3, 4])
    tab = bo.file_tab()
    expect tab.is_visible("bo has every insight, so there's nothing left to hint at.")
    tab.type("Or write a reply", "That's it!")
    tab.click("Send the reply")
    expect bo.received() == ["That's it!"] and not bo.file_tab().is_visible("Send the reply")
  })
}

test "a solver who has had every hint within reach gets no more until the next tick"
    with test_tabs {
  play(() => {
    bo = ann_and_bo_on_example()
    bo.tick([2])
    for _ in 0..3 {
      bo.release()
      bo.ask()
    }

    tab = bo.file_tab()
    expect tab.is_visible(
      "bo has had every hint that's within reach. Tick what they have now, or write a reply."
    )
    expect not tab.is_visible("Release this hint")
    tab.click(title_of_1)
    expect tab.texts(css(".proposal .written")) == [nudge_for_3]
  })
}
