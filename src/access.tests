import calls { Edit, Seen }
import server/access_test { Customer }
import server/scenarios { Reply, TestClient, anonymous }
import server/two_worlds
import ./account { joined, signed_in }
import ./insight_map { Details, Insight, details, diamond }
import ./main { play }
import ./pair { Pair, ann_and_bo, stuck }
import ./people { invited }
import ./probes {
  probe_answers, probe_as_solver, probe_insight, probe_open_puzzle, probe_puzzle, probe_request,
  probe_volunteer, volunteer_guess,
}
import ./puzzle { Wording }
import ./puzzles { ShownPuzzle }
import ./request { ShownRequest }
import ./stages { as_seen, open_diamond }
import ./puzzles
import ./insights { draft_diamond }
import ./asking { own_request }
import ./helping
import ./helping { Volunteer }
import ./overview

// This fails if a user can see or change what's another's, or use what's only for staff. It finds
// each export by itself. What the app is meant to share is listed here.
test "each route keeps users apart" with scenarios {
  set_time_limit(20m)
  access_test.run(play, set_up_users, [
    :shared("/_calls/account/join"),
    :shared("/_calls/reset/*"),

    // Once a puzzle has been opened, everyone can read it and ask about it.
    :shared_reply("/_calls/puzzles/list"),
    :shared("/_calls/puzzles/one"),
    :shared_input("/_calls/asking/*", "puzzle_id"),
    :shared("/_calls/helping/names"),
    :shared_input("/_calls/helping/offer", "puzzle_id"),
    :grants_access("/_calls/stages/open"),
  ])
}

// The test above lets a `:shared` route send anything. This one plays a scene twice, changing only
// a secret, and fails if any route then sends an outsider something different.
test "only staff can tell what a member's email address is" with scenarios {
  set_time_limit(20m)
  two_worlds.run(play, worlds => {
    (admin, (bo, bo_id)) = (signed_in("admin"), invited("bo"))
    puzzle_id = open_diamond(admin)
    _ = worlds.secretly_either(
      owner: admin,
      outsiders: [bo, anonymous()],
      () => admin.post_call(Server.people.invite("Ann", "ann@example.com", :member)),
      () => admin.post_call(Server.people.invite("Ann", "amy@example.com", :member)),
    )

    probe_open_puzzle(bo, bo_id, puzzle_id, diamond().get(1))
  })
}

test "nobody can tell that someone else has a draft" with scenarios {
  set_time_limit(20m)
  two_worlds.run(play, worlds => {
    (ann, (bo, bo_id), admin) = (joined("ann"), invited("bo"), signed_in("admin"))

    // Once any mutation has been saved, the store draws random bytes every ten seconds. If the
    // secret were the first, only one world would draw them, and a sign-in that overlapped a draw
    // would get a different token in each.
    open_id = open_diamond(ann)

    secret = worlds.secretly(owner: ann, outsiders: [bo, admin], () => {
      ann.post_call(Server.puzzles.one(draft_diamond(ann)))
    })

    draft = Server.puzzles.one("").result_in(secret.body) else panic("Ann can read her own draft")
    asked = ShownRequest { puzzle_id: draft.id, description: "Help", asked_at: draft.set_at }
    for outsider in [bo, admin] {
      for is_mine in [true, false] { probe_puzzle(outsider, ShownPuzzle { ..draft, is_mine }) }
      probe_insight(outsider, draft.id, diamond().get(4))
      probe_volunteer(outsider, volunteer_guess(draft.id, bo_id))
      probe_as_solver(outsider, draft.id)
      probe_answers(outsider, bo_id, asked, diamond().get(1))
      probe_as_solver(outsider, open_id)
    }
  })
}

test "a solver can't tell what the insights are, or which are ticked" with scenarios {
  set_time_limit(20m)
  two_worlds.run(play, worlds => {
    bo = ann_and_bo()
    bo.release()
    bo.ask()
    _ = worlds.secretly(owner: bo.setter, outsiders: [bo.solver], () => {
      bo.tick([1, 2])
      bo.setter.post_call(Server.insights.add(bo.puzzle_id, details("Secret", [4])))
    })

    for guess in [diamond().get(3), Insight { id: 5, details: details("Secret", [4]) }] {
      probe_open_puzzle(bo.solver, bo.solver_id, bo.puzzle_id, guess)
    }
  })
}

fn change_insight(pair: Pair, id: Int, changed: Details) -> Reply {
  change = Edit.of(diamond().get(id).details, changed)
  pair.setter.post_call(Server.insights.change(pair.puzzle_id, id, change))
}

// Bo has had B's nudge. B then gets another title and other hints, and moves below C, which it
// comes to need. D stops needing it, and so could now be reached.
test "nobody can tell an insight's title, its needs or its unreleased hints" with scenarios {
  set_time_limit(20m)
  two_worlds.run(play, worlds => {
    (bo, admin) = (ann_and_bo(), signed_in("admin"))
    bo.tick([1])
    bo.release()
    bo.ask()
    _ = worlds.secretly(owner: bo.setter, outsiders: [bo.solver, admin], () => {
      expect change_insight(bo, 2, details("Secret", [3])).status() == 200
      change_insight(bo, 4, details("D", [1]))
    })

    for outsider in [copy bo.solver, admin] {
      probe_open_puzzle(outsider, bo.solver_id, bo.puzzle_id, diamond().get(2))
    }
  })
}

// The first insight and the last have the same nudge, so its words don't tell them apart.
test "a solver can't tell which insight their hint was for" with scenarios {
  set_time_limit(20m)
  two_worlds.run(play, worlds => {
    bo = ann_and_bo()
    var last = diamond().get(4).details
    last.hints.nudge = "A nudge"
    expect change_insight(bo, 4, last).status() == 200
    _ = worlds.secretly_either(
      owner: bo.setter,
      outsiders: [bo.solver],
      () => release_after_ticking(bo, is_ticked: false),
      () => release_after_ticking(bo, is_ticked: true),
    )

    expect bo.received() == ["A nudge"]
    probe_open_puzzle(bo.solver, bo.solver_id, bo.puzzle_id, diamond().get(1))
  })
}

// It makes as many calls either way, since the solver is shown when they were answered.
fn release_after_ticking(pair: Pair, is_ticked: Bool) -> Reply {
  pair.tick([1, 2, 3], is_ticked)
  pair.setter.post_call(pair.releasing())
}

test "nobody can tell that another solver has asked, had a hint or solved it" with scenarios {
  set_time_limit(20m)
  two_worlds.run(play, worlds => {
    (bo, admin, (solver, solver_id)) = (ann_and_bo(), signed_in("admin"), invited("cy"))
    (cy, di) = (Pair { ..bo, solver, solver_id }, joined("di"))
    secret = worlds.secretly(owner: cy.solver, outsiders: [bo.solver, admin], () => {
      di.send(Server.asking.set_solved(cy.puzzle_id, true))
      cy.ask("Is it squares?")
      cy.release()
      cy.ask("Is it ten?")
      cy.solver.post_call(Server.asking.waiting())
    })

    some(some(asked)) = Server.asking.waiting().result_in(secret.body) else panic("Cy has asked")
    for outsider in [copy bo.solver, admin] {
      probe_request(outsider, asked)
      probe_answers(outsider, cy.solver_id, asked, diamond().get(1))
      probe_open_puzzle(outsider, bo.solver_id, bo.puzzle_id, diamond().get(1))
    }
  })
}

test "a solver can't tell that their hint went to anyone else" with scenarios {
  set_time_limit(20m)
  two_worlds.run(play, worlds => {
    cy = ann_and_bo().with_asker("cy")
    _ = cy.with_asker("di")
    (to_everyone, to_cy) = (cy.releasing_to_everyone(), cy.releasing())
    _ = worlds.secretly_either(
      owner: cy.setter,
      outsiders: [cy.solver],
      () => cy.setter.post_call(to_everyone),
      () => cy.setter.post_call(to_cy),
    )

    expect cy.received() == ["A nudge"]
    probe_open_puzzle(cy.solver, cy.solver_id, cy.puzzle_id, diamond().get(1))
  })
}

// People take turns at setting, so a solver may have a desk with the same colleagues on it.
test "a setter's own desk tells them nothing of a puzzle that they're solving" with scenarios {
  set_time_limit(20m)
  two_worlds.run(play, worlds => {
    bo = ann_and_bo()
    at_bos = stuck("cy", bo.solver, open_diamond(bo.solver))
    at_bos.release()
    cy = Pair { ..at_bos, setter: bo.setter, puzzle_id: bo.puzzle_id }
    _ = worlds.secretly(owner: bo.setter, outsiders: [bo.solver], () => {
      cy.solver.send(Server.asking.set_solved(cy.puzzle_id, true))
      cy.ask("Is it squares?")
      cy.tick([1])
      cy.release()
      cy.ask("Is it ten?")
      bo.tick([1, 2])
      bo.setter.post_call(Server.insights.add(bo.puzzle_id, details("Secret", [4])))
    })

    _ = at_bos.file()
    probe_open_puzzle(bo.solver, cy.solver_id, bo.puzzle_id, diamond().get(2))
  })
}

test "nobody but the setter can tell that someone has offered, not even a helper" with scenarios {
  set_time_limit(20m)
  two_worlds.run(play, worlds => {
    bo = ann_and_bo()
    (di, cy, ed) = (bo.with_helper("di"), bo.with_finisher("cy"), bo.with_finisher("ed"))
    bos_own_id = open_diamond(bo.solver)
    secret = worlds.secretly(owner: bo.setter, outsiders: [bo.solver, di.solver], () => {
      for volunteer in [copy cy, copy ed] { volunteer.offer() }
      bo.setter.send(Server.helping.decline(ed.seen_offer()))
      bo.setter.post_call(Server.helping.volunteers(bo.puzzle_id))
    })

    shown = Server.helping.volunteers("").result_in(secret.body) else panic("Ann may see them")
    _ = bo.solver.send(Server.helping.volunteers(bos_own_id))
    _ = di.solver.send(Server.overview.solvers(bo.puzzle_id))
    probe_beside_helper(bo, di, shown.offers[0])
  })
}

// The other probes go to a second puzzle, since Di would step down in them, and can't ask here.
fn probe_beside_helper(bo: Pair, di: Pair, guess: Volunteer) {
  bo.reply("Keep going")
  other_id = open_diamond(bo.setter)
  for outsider in [copy di.solver, copy bo.solver] {
    probe_volunteer(outsider, guess)
    probe_open_puzzle(outsider, bo.solver_id, other_id, diamond().get(1))
  }
}

test "neither a solver nor another helper can tell a helper's address" with scenarios {
  set_time_limit(20m)
  two_worlds.run(play, worlds => {
    bo = ann_and_bo()
    di = bo.with_helper("di")
    _ = worlds.secretly_either(
      owner: bo.setter,
      outsiders: [bo.solver, di.solver],
      () => add_helper_called_cy(bo, "cy"),
      () => add_helper_called_cy(bo, "cj"),
    )

    probe_beside_helper(bo, di, Volunteer {
      ..bo.volunteers().helpers[1],
      address: "cy@example.com",
    })
  })
}

// Cy chooses a password, or the outsiders could sign in with the one that everyone here is given.
fn add_helper_called_cy(pair: Pair, mailbox: Str) -> Reply {
  cy = pair.with_helper(mailbox).solver
  _ = cy.send(Server.account.rename(Edit.of(mailbox, "Cy")))
  cy.post_call(Server.account.change_password("a-password", "known-only-to-cy"))
}

test "a former helper, or another puzzle's, can tell nothing more of the desk" with scenarios {
  set_time_limit(20m)
  two_worlds.run(play, worlds => {
    bo = ann_and_bo()
    di = bo.with_helper("di")
    di.remove()
    elsewhere = Pair { ..bo, puzzle_id: open_diamond(bo.setter) }
    elsewhere.solver.send(Server.asking.set_solved(elsewhere.puzzle_id, true))
    ed = elsewhere.with_helper("ed")
    secret = worlds.secretly(owner: bo.setter, outsiders: [di.solver, ed.solver], () => {
      bo.release()
      bo.tick([1])
      bo.setter.send(Server.insights.add(bo.puzzle_id, details("Secret", [4])))
      bo.ask("Is it ten?")
      bo.solver.post_call(Server.asking.waiting())
    })

    some(some(asked)) = Server.asking.waiting().result_in(secret.body) else panic("Bo has asked")
    _ = elsewhere.answered_by(ed).file()
    third_id = open_diamond(bo.setter)
    for outsider in [copy di.solver, copy ed.solver] {
      probe_open_puzzle(outsider, bo.solver_id, third_id, diamond().get(2))
      probe_answers(outsider, bo.solver_id, asked, diamond().get(2))
      probe_insight(outsider, bo.puzzle_id, Insight { id: 5, details: details("Secret", [4]) })
      _ = outsider.post_call(Server.account.change_password("a-wrong-one", "another-password"))
    }
  })
}

// List what a lower role may use after `except`, so that a route that's added later is refused too.
const only_for_admins = """
  /_calls/people/* except /_calls/people/list /_calls/people/invite /_calls/people/withdraw
  /_calls/people/set_disabled
  """

// This is called for each of two users, on one server. If the test can't make an export work, it
// prints a line to add here, and a release waits for that.
fn set_up_users(name: Str) -> Customer {
  (newcomer, signed_out, admin) = (joined(name), joined("old-{name}"), signed_in("admin"))
  new_password = Server.account.change_password("a-password", "another-password")
  user = newcomer.with_login(newcomer.post_call(new_password))
  expect signed_out.post("/_calls/sign_out", "").status() == 204
  ((clerk, _), (leaver, leaver_id)) =
    (invited("clerk-{name}", :staff), invited("left-{name}", :staff))
  (solver, solver_id) = invited("solver-{name}")
  write_draft(user, name)
  use_hint_desk(Pair { setter: user, puzzle_id: open_diamond(user), solver, solver_id }, name)
  Customer {
    people: [user, solver],
    staff: [copy admin, copy clerk],  // They may see every user's data.
    staff_only: ["/_calls/people/*"],
    refused: [(signed_out, "/_calls/account/my_name"), (clerk, only_for_admins)],
    leavers: [(leaver, admin.new_call(Server.people.set_disabled(leaver_id, true)))],
  }
}

// A leak is recognized by the user's name, so that goes in each text that should stay private.
fn write_draft(setter: TestClient, name: Str) {
  draft = setter.send(Server.puzzles.create(Wording { title: name, statement: "{name}'s draft" }))
  setter.send(Server.insights.add(draft, details("{name}'s first")))
  setter.send(Server.insights.add(draft, details("{name}'s second")))
  setter.send(Server.insights.move(draft, 2, 1))
  third = details("{name}'s third", [1, 2])
  setter.send(Server.insights.add(draft, third))
  _ = setter.send(Server.insights.change(draft, 3, Edit.of(third, third)))
}

fn use_hint_desk(pair: Pair, name: Str) {
  user = pair.setter
  pair.ask("{name} is stuck")
  pair.tick([1])
  pair.release()
  pair.ask("{name} is stuck like everyone")
  _ = pair.release_to_everyone()
  pair.ask("{name} is stuck again")
  pair.reply("{name} is getting warm")
  pair.ask("{name} is still stuck")
  take_on_a_helper(Pair { ..pair, puzzle_id: open_diamond(user) })
  user.send(Server.stages.close(as_seen(user, open_diamond(user))))

  // The two then change places.
  other_id = open_diamond(pair.solver)
  user.send(Server.asking.ask(other_id, "{name} wonders"))
  user.send(Server.asking.withdraw(Seen.of(own_request(user))))
  user.send(Server.asking.ask(other_id, "{name} wonders"))
  asked = own_request(user)
  _ = user.send(Server.asking.reword(asked.asked_at, Edit.of(asked.description, "{name} sighs")))
}

// The solver goes through every change that there is, and ends with an offer waiting.
fn take_on_a_helper(pair: Pair) {
  for is_solved in [false, true] {
    pair.solver.send(Server.asking.set_solved(pair.puzzle_id, is_solved))
  }

  pair.offer()
  pair.setter.send(Server.helping.decline(pair.seen_offer()))
  pair.offer()
  pair.accept()
  pair.step_down()
  pair.offer()
  pair.accept()
  pair.remove()
  pair.offer()
}
