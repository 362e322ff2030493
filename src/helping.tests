import tasks
import test_tabs { css }
import server/scenarios { kill, start, wait }
import ./account { joined, signed_in }
import ./asking { own_request }
import ./main { play }
import ./notifications { mail_to, quiet_moment }
import ./pair { Pair, ann_and_bo, ann_and_bo_on_example }
import ./stages
import ./stages { as_seen, open_diamond }

with scenarios

test "only someone who has solved an open puzzle can offer, and only once at a time" {
  play(() => {
    bo = ann_and_bo()
    (di, ed) = (bo.with_finisher("di"), bo.with_finisher("ed"))
    expect bo.offer() fails e and e.message == "You can offer to help once you've solved it."
    expect bo.setter.send(Server.helping.offer(bo.puzzle_id)) fails e and e.kind is :forbidden
    di.offer()
    expect di.offer() fails e and e.message == "You've already offered to help."
    bo.setter.send(Server.stages.close(as_seen(bo.setter, bo.puzzle_id)))
    expect ed.offer() fails e and e.message.contains("has closed")
    expect bo.volunteers().offers.map(it => it.name) == ["di"]
  })
}

test "the setter is mailed a link, and is shown each offer's address, from the oldest" {
  play(() => {
    bo = ann_and_bo()
    (di, namesake) = (bo.with_finisher("di"), bo.with_finisher("ed"))
    _ = namesake.solver.send(Server.account.rename(calls.Edit.of("ed", "di")))
    since = quiet_moment()
    namesake.offer()
    expect mail_to("ann", since).starts_with("https://app.example/desk/{bo.puzzle_id}\n")
    di.offer()
    expect bo.volunteers().offers.map(it => "{it.name} {it.address}")
      == ["di ed@example.com", "di di@example.com"]
  })
}

type Retreat = takes_it_back | spoke_too_soon | asks

test "an offer is taken back by saying so, by having spoken too soon, or by asking" {
  play(() => {
    di = ann_and_bo().with_finisher("di")
    di.offer()
    seen = di.seen_offer()

    // None of this takes it back.
    other_id = open_diamond(di.setter)
    di.solver.send(Server.asking.set_solved(di.puzzle_id, true))
    di.solver.send(Server.asking.ask(other_id, "Stuck on this one"))
    di.solver.send(Server.asking.withdraw(Seen.of(own_request(di.solver))))
    expect di.standing() == :offered

    match each(Retreat.all) {
      :takes_it_back => di.solver.send(Server.helping.take_back(di.puzzle_id))
      :spoke_too_soon => di.solver.send(Server.asking.set_solved(di.puzzle_id, false))
      :asks => di.ask()
    }

    expect di.standing() == :not_helping and di.volunteers().offers.is_empty()
    for deciding in [Server.helping.accept(seen), Server.helping.decline(seen)] {
      expect di.setter.send(deciding) fails e and e.message == no_longer_waiting
    }
  })
}

test "only the setter declines an offer, and a late press doesn't decline the next" {
  play(() => {
    bo = ann_and_bo()
    di = bo.with_finisher("di")
    di.offer()
    declining = Server.helping.decline(di.seen_offer())
    for other in [copy bo.solver, copy di.solver, signed_in("admin")] {
      expect other.send(declining) fails e and e.kind is :forbidden
      expect other.send(Server.helping.volunteers(bo.puzzle_id)) fails e and e.kind is :forbidden
    }

    di.setter.send(declining)
    expect di.standing() == :declined and di.volunteers().offers.is_empty()
    wait(1s)
    di.offer()
    expect di.setter.send(declining) fails e and e.code == "changed_elsewhere"
    expect di.standing() == :offered
  })
}

test "offers and requests share the 150 a week" {
  set_time_limit(2m)
  play(() => {
    di = ann_and_bo().with_finisher("di")
    asking = Server.asking.ask(open_diamond(di.setter), "Stuck on this one")
    di.solver.send(asking)
    for _ in 0..149 {
      di.offer()
      di.solver.send(Server.helping.take_back(di.puzzle_id))
    }

    di.solver.send(Server.asking.withdraw(Seen.of(own_request(di.solver))))
    expect di.offer() fails e and e.message.contains("150 requests in a week")
    expect di.solver.send(asking) fails e and e.message.contains("150 requests in a week")
    wait(168h)
    di.offer()
  })
}

// ## Being accepted, and stopping

test "only the setter accepts or removes someone" {
  play(() => {
    bo = ann_and_bo()
    (di, ed, cy) = (bo.with_helper("di"), bo.with_helper("ed"), bo.with_finisher("cy"))
    cy.offer()
    for other in [copy bo.solver, copy cy.solver, copy di.solver, signed_in("admin")] {
      expect other.send(Server.helping.accept(cy.seen_offer())) fails e and e.kind is :forbidden
      expect other.send(Server.helping.decline(cy.seen_offer())) fails e and e.kind is :forbidden
      expect other.send(Server.helping.remove(ed.seen_helper())) fails e and e.kind is :forbidden
    }

    expect bo.helper_names() == ["di", "ed"] and cy.standing() == :offered
  })
}

test "while a puzzle is closed its helpers carry on, and an offer waits" {
  play(() => {
    bo = ann_and_bo()
    (di, cy) = (bo.with_helper("di"), bo.with_finisher("cy"))
    cy.offer()
    bo.setter.send(Server.stages.close(as_seen(bo.setter, bo.puzzle_id)))
    expect cy.accept() fails e and e.message.contains("has closed")
    expect di.standing() == :helping and cy.standing() == :offered
    bo.setter.send(Server.stages.open(as_seen(bo.setter, bo.puzzle_id)))
    cy.accept()
    expect bo.helper_names() == ["cy", "di"]
  })
}

test "whoever has helped stays solved, and only comes back by offering again" {
  play(() => {
    di = ann_and_bo().with_finisher("di")
    di.offer()
    accepting = Server.helping.accept(di.seen_offer())
    di.setter.send(accepting)
    removing = Server.helping.remove(di.seen_helper())
    expect di.offer() fails e and e.kind is :invalid
    expect di.ask() fails e and e.message.contains("stays solved")
    if each(true, false) { di.remove() } else { di.step_down() }
    kill()
    start([])
    expect di.setter.send(accepting) fails e and e.message == no_longer_waiting
    expect di.standing() == :not_helping and di.helper_names().is_empty()

    // Neither a new offer nor its refusal makes the server forget.
    di.offer()
    di.setter.send(Server.helping.decline(di.seen_offer()))
    for undoing in [
      Server.asking.ask(di.puzzle_id, "Help"),
      Server.asking.set_solved(di.puzzle_id, false),
    ] {
      expect di.solver.send(undoing) fails e and e.message.contains("stays solved")
    }

    di.offer()
    di.accept()
    expect di.setter.send(removing) fails e and e.code == "changed_elsewhere"
    expect di.helper_names() == ["di"]
  })
}

test "when an acceptance races its solver's request, exactly one wins" {
  play(() => {
    di = ann_and_bo().with_finisher("di")
    di.offer()
    racers = [
      (copy di.setter, Server.helping.accept(di.seen_offer())),
      (copy di.solver, Server.asking.ask(di.puzzle_id, "Help")),
    ]
    replies = simulate(only: [], () => tasks.map_index(2, i => racers[i].0.post_call(racers[i].1)))
    expect replies.map(it => it.status()).sorted() == [200, 400]
    expect (di.standing() == :helping) == (replies[0].status() == 200)
    expect (di.solver.send(Server.asking.waiting()) is none) == (replies[0].status() == 200)
  })
}

test "of three offers that are accepted at once, only those that there's room for are taken" {
  set_time_limit(2m)
  play(() => {
    bo = ann_and_bo()
    for name in ["cy", "di", "ed"] { _ = bo.with_helper(name) }
    for name in ["flo", "gus", "hal"] { bo.with_finisher(name).offer() }
    accepting = bo.volunteers().offers.map(it => Server.helping.accept(Seen.of(it)))
    replies = simulate(only: [], () => tasks.map_index(3, i => bo.setter.post_call(accepting[i])))
    expect replies.map(it => it.status()).sorted() == [200, 200, 400]
    expect bo.helper_names().size == 5 and bo.volunteers().offers.size == 1
  })
}

// ## Through the page

test "a solver is warned before offering, and can take the offer back" with test_tabs {
  play(() => {
    bo = ann_and_bo()
    tab = bo.page()
    expect tab.is_visible("Only you, ann and anyone helping can see these.")
    expect tab.count(css(".helping")) == 0 and not tab.is_visible("Offer to help")
    tab.click("I've solved it")
    tab.click("Withdraw it")
    tab.click("Offer to help")
    for warning in ["ann will see your email address", "named to its solvers", "never ask about"] {
      expect tab.has_text(css("dialog"), warning)
    }

    tab.click("Cancel")
    expect bo.standing() == :not_helping
    tab.click("Offer to help")
    tab.click("Send my offer")
    expect tab.is_visible("You've offered to help, and it's up to ann now.")
    wait(1s)
    tab.click("Take back my offer")
    expect bo.standing() == :not_helping and tab.is_visible("Offer to help")

    bo.setter.send(Server.stages.close(as_seen(bo.setter, bo.puzzle_id)))
    wait(5s)
    expect tab.count(css(".help-offer")) == 0
  })
}

test "the setter tells namesakes apart by address, to accept, decline or remove one"
    with test_tabs {
  play(() => {
    bo = ann_and_bo()
    [cy, di, ed] = ["cy", "di", "ed"].map(name => bo.with_finisher(name)) else never
    for (namesake, name) in [(copy cy, "cy"), (copy ed, "ed")] {
      _ = namesake.solver.send(Server.account.rename(calls.Edit.of(name, "di")))
    }

    for volunteer in [copy cy, copy di, copy ed] { volunteer.offer() }
    desk = bo.desk()
    expect desk.texts(css(".offers .who"))
      == ["di cy@example.com", "di di@example.com", "di ed@example.com"]
    for button in ["Accept ed@example.com", "Decline di@example.com", "Accept cy@example.com"] {
      desk.click(button)
      wait(1s)
    }

    expect desk.count(css(".offers")) == 0
    expect desk.texts(css(".helpers .who")) == ["di ed@example.com", "di cy@example.com"]
    desk.click("Remove cy@example.com")
    desk.click("Remove")
    expect [cy.standing(), di.standing(), ed.standing()] == [:not_helping, :declined, :helping]
  })
}

test "a closed puzzle's offer can be declined, and has no button to accept it" with test_tabs {
  play(() => {
    di = ann_and_bo().with_finisher("di")
    di.offer()
    di.setter.send(Server.stages.close(as_seen(di.setter, di.puzzle_id)))
    desk = di.desk()
    expect desk.texts(css(".offers button")) == ["Decline"]
    desk.click("Decline di@example.com")
    expect di.page().texts(css(".help-offer")) == ["ann declined your offer to help."]
  })
}

test "a helper steps down from the desk or the puzzle, and stays solved" with test_tabs {
  play(() => {
    bo = ann_and_bo()
    (di, _) = (bo.with_helper("di"), bo.with_helper("cy"))
    (tab, bos) = (di.page(), bo.page())
    expect bos.texts(css(".helping")) == ["Helpers: cy and di"]
    expect not tab.is_visible("I spoke too soon")
    if each(true, false) { tab.click("Go to your desk") }
    tab.click("Step down")
    tab.click("Stop helping")
    wait(5s)
    expect tab.address() == "/puzzles/{bo.puzzle_id}" and tab.is_visible("Offer to help")
    expect not tab.is_visible("I spoke too soon") and not tab.screen().contains("That's only for")
    expect bos.texts(css(".helping")) == ["Helpers: cy"]
  })
}
