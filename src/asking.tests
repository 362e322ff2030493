import tasks
import test_tabs { css }
import server/scenarios { TestClient, checkpoint, kill, start, wait }
import ./account { joined }
import ./main { play }
import ./example { open_example }
import ./pair { ann_and_bo, ann_and_bo_on_example, stuck }
import ./puzzle { Puzzle }
import ./puzzles { lockers }
import ./stages
import ./stages { as_seen, open_diamond }
import ./insights { draft_diamond }

with scenarios

pub fn own_request(solver: TestClient) -> ShownRequest {
  solver.send(Server.asking.waiting()) else panic("no request is open")
}

test "a solver has one request open at a time, across all puzzles" {
  play(() => {
    (ann, bo) = (joined("ann"), joined("bo"))
    (first, second) = (open_diamond(ann), open_diamond(ann))
    bo.send(Server.asking.ask(first, "Nothing yet"))
    for id in [copy first, copy second] {
      expect bo.send(Server.asking.ask(id, "Me again")) fails e
        and e.message.contains("already have a request")
    }

    bo.send(Server.asking.withdraw(Seen.of(own_request(bo))))
    bo.send(Server.asking.ask(second, "Me again"))
  })
}

test "of five requests that are sent at once, exactly one is taken" {
  play(() => {
    (id, bo) = (open_diamond(joined("ann")), joined("bo"))
    simulate(only: [], () => {
      replies = tasks.map_index(5, i => bo.post_call(Server.asking.ask(id, "Try {i}")))
      expect replies.map(it => it.status()).sorted() == [200, 400, 400, 400, 400]
    })
  })
}

test "nobody asks about their own puzzle, a draft or one that has closed" {
  play(() => {
    (ann, bo) = (joined("ann"), joined("bo"))
    (draft, id) = (draft_diamond(ann), open_diamond(ann))
    expect ann.send(Server.asking.ask(id, "Help")) fails e and e.kind is :forbidden
    expect bo.send(Server.asking.ask(draft, "Help")) fails e and e.kind is :not_found
    ann.send(Server.stages.close(as_seen(ann, id)))
    expect bo.send(Server.asking.ask(id, "Help")) fails e and e.message.contains("has closed")
  })
}

test "a screen that's out of date can't withdraw or reword a newer request" {
  play(() => {
    (id, bo) = (open_diamond(joined("ann")), joined("bo"))
    bo.send(Server.asking.ask(id, "Help"))
    first = own_request(bo)
    bo.send(Server.asking.withdraw(Seen.of(first)))
    wait(1s)
    bo.send(Server.asking.ask(id, "Help"))
    gone = "That request has already been answered or withdrawn."
    expect bo.send(Server.asking.withdraw(Seen.of(first))) fails e and e.message == gone
    expect bo.send(Server.asking.reword(first.asked_at, Edit.of("Help", "More"))) fails e
      and e.message == gone
  })
}

test "solving a puzzle withdraws a request about it, but not about another" {
  play(() => {
    bo = ann_and_bo()
    bo.solver.send(Server.asking.set_solved(open_diamond(bo.setter), true))
    expect bo.file().waiting is not none
    solving = Server.asking.set_solved(bo.puzzle_id, true)
    expect bo.setter.send(solving) fails e and e.kind is :forbidden
    bo.solver.send(solving)
    expect bo.file().waiting is none

    // Asking again, as from an old tab, shows that they haven't solved it after all.
    bo.ask()
    expect not bo.solver.send(Server.asking.thread(bo.puzzle_id)).is_solved
  })
}

// That's room for all 90 hints of the largest puzzle, and 60 requests more.
test "a solver can make 150 requests in a week and no more, however each one ends" {
  set_time_limit(2m)
  play(() => {
    (since, bo) = (checkpoint(), ann_and_bo())
    wait(24h)
    for number in 1..=150 {
      match number % 3 {
        0 => bo.reply("Keep going")
        1 => bo.solver.send(Server.asking.withdraw(Seen.of(own_request(bo.solver))))
        else => bo.solver.send(Server.asking.set_solved(bo.puzzle_id, true))
      }

      if number < 150 { bo.ask() }
    }

    wait(1m)
    expect since.outgoing_calls("MAIL ann@example.com").size == 1 + 150  // One let her join.
    kill()
    start([])
    asking = Server.asking.ask(open_diamond(bo.setter), "Another puzzle")
    expect bo.solver.send(asking) fails e and e.message.contains("150 requests in a week")
    joined("cy").send(asking)

    // The first is then a week old, which makes room for just one.
    wait(144h)
    bo.ask()
    bo.reply("Keep going")
    expect bo.ask() fails e and e.kind is :invalid
  })
}

// This compares the whole body, so that nothing more can be sent without someone deciding to.
test "a solver is sent a hint's strength and words, and nothing about its insight" {
  play(() => {
    bo = ann_and_bo()
    bo.tick([1])
    bo.release()
    reply = bo.solver.post_call(Server.asking.thread(bo.puzzle_id))
    body = reply.body
      .replace(bo.puzzle_id, "ID")
      .replace(reply.text_at("history.0.request.asked_at"), "TIME")
      .replace(reply.text_at("history.0.answered_at"), "TIME")
    expect body
      == `{"history":[{`
        + `"request":{"puzzle_id":"ID","description":"bo is stuck","asked_at":"TIME"},`
        + `"strength":"nudge","text":"B nudge","answered_at":"TIME","answerer":"ann"}],`
        + `"is_solved":false,"standing":"not_helping","has_helped":false}`
  })
}

test "an answer that was saved with no sender is the setter's" {
  (time, answerer_id) = (Moment.epoch(), each(none, some("2")))
  var db = State {}
  db.names.put("1", "ann")
  db.names.put("2", "di")
  db.puzzles.put("lockers", Puzzle { setter_id: "1", wording: lockers, set_at: time, stage: :open })
  request = Request { puzzle_id: "lockers", description: "Help", asked_at: time }
  saved = Exchange { request, hint: none, text: "Keep going", answered_at: time, answerer_id }
  expect shown_exchange(db, saved).answerer == if answerer_id is none { "ann" } else { "di" }
}

// ## Through the page

const ask_field = "What have you worked out so far?"

test "a solver sees their own questions and answers arrive, and nobody else's" with test_tabs {
  play(() => {
    bo = ann_and_bo()
    stuck("cy", bo.setter, bo.puzzle_id).reply("Just for Cy")
    tab = bo.page()
    expect tab.is_visible("Waiting for ann") and not tab.is_visible(ask_field)
    bo.release()
    wait(5s)
    tab.type(ask_field, "Is it nine?")
    tab.click("Ask for a small hint")
    tab.click("Add to it")
    tab.type("Your request", "Is it nine, or ten?")
    tab.click("Save")
    bo.reply("One of those")
    wait(5s)

    expect tab.texts(css(".bubble .written"))
      == ["bo is stuck", "A nudge", "Is it nine, or ten?", "One of those"]
    expect tab.texts(css(".bubble .badge")) == ["Nudge"] and tab.value(ask_field) == ""
  })
}

test "what has only just been said reads “just now”, for both people" with test_tabs {
  play(() => {
    bo = ann_and_bo_on_example()
    tab = bo.page()
    expect tab.texts(css(".said-by")) == ["You asked just now"]
    desk = bo.desk()
    expect desk.texts(css(".request time")) == ["just now"]
    desk.click("Answer bo")
    expect desk.texts(css(".said-by")) == ["bo asked just now"]
    desk.click("Release this hint")
    wait(5s)
    expect tab.texts(css(".said-by")) == ["You asked just now", "ann sent a hint just now Nudge"]
    tab.visit("/")
    expect tab.is_visible("ann answered you just now")
  })
}

test "a solver who is waiting on another puzzle is led there, and can withdraw" with test_tabs {
  play(() => {
    bo = ann_and_bo()
    tab = bo.solver.open_tab("/puzzles/{open_diamond(bo.setter)}")
    expect not tab.is_visible(ask_field)
    tab.click("another puzzle")
    tab.click("Withdraw")
    tab.back()
    expect tab.is_visible(ask_field) and bo.file().waiting is none
  })
}

test "a request is taken once, with no false refusal, whatever the network does" with test_tabs {
  play(() => {
    tab = joined("bo").open_tab("/puzzles/{open_diamond(joined("ann"))}")
    tab.type(ask_field, "Nothing yet")
    tab.set_network(each(:lost_request(1), :lost_reply(1), :repeat(5s)))
    tab.click("Ask for a small hint")
    wait(45s)
    expect tab.texts(css(".bubble .written")) == ["Nothing yet"]
    expect not tab.screen().contains("already have")
  })
}

test "a solver says that they've solved it, and takes that back" with test_tabs {
  play(() => {
    tab = joined("bo").open_tab("/puzzles/{open_diamond(joined("ann"))}")
    tab.click("I've solved it")
    expect tab.is_visible("You've solved it. Not a word at lunch!")
      and not tab.is_visible(ask_field)
    tab.click("I spoke too soon")
    expect tab.is_visible(ask_field)
  })
}

test "a solver who is waiting is asked before solving withdraws their request" with test_tabs {
  play(() => {
    bo = ann_and_bo_on_example()
    _ = stuck("cy", bo.setter, bo.puzzle_id)
    asked = own_request(bo.solver)
    tab = bo.page()
    desk = bo.desk()
    for is_by_escape in [false, true] {
      tab.click("I've solved it")
      expect tab.is_visible("Withdraw your request?") and tab.is_focused("Keep waiting")
      if is_by_escape { tab.press("escape") } else { tab.click("Keep waiting") }
      wait(5s)
      expect tab.count(css("dialog")) == 0 and own_request(bo.solver) == asked
      expect tab.is_visible("bo is stuck") and tab.is_visible("Waiting for ann")
      expect desk.texts(css(".request h3")) == ["bo", "cy"]
      expect desk.texts(css("tbody tr")) == ["bo Waiting 0 of 5 0", "cy Waiting 0 of 5 0"]
    }

    tab.click("I've solved it")
    tab.click("Withdraw it")
    wait(5s)
    expect tab.is_visible("You've solved it. Not a word at lunch!")
    expect desk.texts(css(".request h3")) == ["cy"]
    expect desk.texts(css("tbody tr")) == ["cy Waiting 0 of 5 0", "bo Solved 0 of 5 0"]
  })
}

test "a solver who is waiting on another puzzle solves this one unasked" with test_tabs {
  play(() => {
    bo = ann_and_bo()
    asked = own_request(bo.solver)
    tab = bo.solver.open_tab("/puzzles/{open_example(bo.setter)}")
    tab.click("I've solved it")
    expect tab.count(css("dialog")) == 0 and own_request(bo.solver) == asked
    expect tab.is_visible("You've solved it. Not a word at lunch!")
  })
}

type Waiting = plainly | while_rewording | before_it_has_arrived

// This finds the buttons on the screen, so it also tries any that are added later. Enter takes
// whichever answer a question starts on.
test "no slip on a solver's page gives up their request" with test_tabs {
  set_time_limit(2m)
  play(() => {
    (id, bo) = (open_diamond(joined("ann")), joined("bo"))
    tab = bo.open_tab("/puzzles/{id}")
    how = each(Waiting.all)
    if how == :before_it_has_arrived { tab.set_network(:late_request(5s)) }
    tab.type(ask_field, "Nothing yet")
    tab.click("Ask for a small hint")
    if how == :while_rewording { tab.click("Add to it") }

    pressable = css("main button:not([aria-busy=true] *)")
    tab.click(each(tab.texts(pressable).filter(label => label != "Withdraw")))
    if tab.count(css("dialog")) > 0 { tab.press(each("escape", "enter")) }
    tab.set_network(:ok)
    wait(15s)
    expect bo.send(Server.asking.waiting())?.description == "Nothing yet"
    expect not bo.send(Server.asking.thread(id)).is_solved
  })
}
