// Whole stories of helping, played through the page on the worked example.
import calls { Edit, Seen }
import test_tabs { BrowserTab, css }
import server/scenarios { kill, start, wait }
import ./account { signed_in }
import ./asking
import ./asking { own_request }
import ./example {
  nudge_for_1, nudge_for_2, nudge_for_3, open_example, title_of_1, title_of_2, title_of_3,
}
import ./helping
import ./insight_map { details }
import ./insights
import ./main { play }
import ./notifications { mail_to, quiet_moment }
import ./pair { Pair }
import ./people
import ./people { invited }
import ./puzzles
import ./puzzles { lockers }
import ./stages
import ./stages { as_seen }

with scenarios, test_tabs

const refusal = "That's only for this puzzle's setter and its helpers."

// Ann has the worked example open. This returns Bo, who hasn't done anything yet, and Ann's id.
fn afresh() -> (Pair, Text) {
  ((setter, setter_id), (solver, solver_id)) = (invited("ann"), invited("bo"))
  (Pair { setter, puzzle_id: open_example(setter), solver, solver_id }, setter_id)
}

fn offer_in(tab: BrowserTab) {
  tab.click("Offer to help")
  tab.click("Send my offer")
}

test "Di offers, is accepted, and hears of Bo's request" {
  set_time_limit(2m)
  play(() => {
    (bo, _) = afresh()
    expect bo.offer() fails e and e.kind is :invalid
    di = bo.with_finisher("di")
    before_offer = quiet_moment()
    offer_in(di.page())
    expect bo.answered_by(di).desk().is_visible(refusal)
    expect mail_to("ann", before_offer).starts_with("https://app.example/desk/{bo.puzzle_id}\n")
    anns = bo.desk()
    expect anns.texts(css(".offers .who")) == ["di di@example.com"]
    anns.click("Accept di@example.com")

    dis = bo.answered_by(di).desk()
    expect dis.texts(css("tbody tr")) == ["di Helping 0 of 5 0"]
    dis.click("Insights and hints")
    expect dis.count(css(".insight")) == 5 and dis.count(css(".insight dd")) == 15
    expect dis.is_visible(nudge_for_1)
    bos = bo.page()
    expect bos.is_visible("Helpers: di")

    before_request = quiet_moment()
    bos.type("What have you worked out so far?", "Nothing yet")
    bos.click("Ask for a small hint")
    expect bos.is_visible("Waiting for an answer")
    expect mail_to("ann", before_request) != "" and mail_to("di", before_request) != ""
    expect di.solver.open_tab("/").is_visible("1 person is waiting for you")
  })
}

test "Ann follows on from Di" {
  set_time_limit(2m)
  play(() => {
    (bo, _) = afresh()
    via_di = bo.answered_by(bo.with_helper("di"))
    bo.ask()
    dis = via_di.file_tab()
    dis.click(title_of_1)
    expect dis.texts(css(".proposal .written")) == [nudge_for_2]
    dis.click("Release this hint")
    bo.ask()
    anns = bo.file_tab()
    expect anns.is_checked(title_of_1) and anns.texts(css(".proposal .written")) == [nudge_for_3]
    anns.click("Release this hint")

    expect bo.page().texts(css(".answer")) == [
      "di sent a hint just now Nudge {nudge_for_2}",
      "ann sent a hint just now Nudge {nudge_for_3}",
    ]
    for file in [bo.file_tab(), via_di.file_tab()] {
      expect file.texts(css(".answer .said-by"))
        == ["di sent a hint just now Nudge", "ann sent a hint just now Nudge"]
      expect file.texts(css(".toward")) == ["toward “{title_of_2}”", "toward “{title_of_3}”"]
    }
  })
}

test "Ann's hint arrives just after Di's reply" {
  set_time_limit(2m)
  play(() => {
    (bo, _) = afresh()
    via_di = bo.answered_by(bo.with_helper("di"))
    bo.ask()
    (anns, dis, since) = (bo.file_tab(), via_di.file_tab(), quiet_moment())
    dis.type("Or write a reply", "Keep going")
    anns.set_network(:late_request(5s))
    anns.click("Release this hint")
    dis.click("Send the reply")
    anns.set_network(:ok)
    wait(10s)
    expect anns.screen().contains("That request is no longer waiting")
    expect not anns.is_visible("Hint sent to bo.")
    expect bo.received() == ["Keep going"] and mail_to("bo", since) != ""
    expect bo.desk().texts(css("tbody tr")) == ["bo Thinking 0 of 5 0", "di Helping 0 of 5 0"]
    bo.ask()
    expect bo.file().proposal?.text == nudge_for_1
  })
}

test "Ann accepts an offer from Di, who has since asked for a hint" {
  set_time_limit(2m)
  play(() => {
    di = afresh().0.with_finisher("di")
    dis = di.page()
    offer_in(dis)
    anns = di.desk()
    anns.set_network(:late_request(10s))
    anns.click("Accept di@example.com")
    dis.click("I spoke too soon")
    dis.type("What have you worked out so far?", "Less than I thought")
    dis.click("Ask for a small hint")
    anns.set_network(:ok)
    wait(15s)
    expect anns.screen().contains("That offer is no longer waiting.")
    expect own_request(di.solver).description == "Less than I thought"
    expect di.answered_by(di).desk().is_visible(refusal)
  })
}

test "Di helps with one puzzle, and gets no more than that" {
  set_time_limit(2m)
  play(() => {
    (bo, _) = afresh()
    (di, id, second_id) = (bo.with_finisher("di"), bo.puzzle_id, open_example(bo.setter))
    di.solver.send(Server.asking.ask(second_id, "Stuck on the second"))
    offer_in(di.page())
    di.accept()
    expect own_request(di.solver).puzzle_id == second_id
    expect di.solver.open_tab("/desk/{second_id}").is_visible(refusal)

    cy = bo.with_finisher("cy")
    cy.offer()
    desk = bo.answered_by(di).desk()
    expect desk.texts(css("tbody tr")) == ["cy Solved 0 of 5 0", "di Helping 0 of 5 0"]
    expect not desk.screen().contains("@example.com") and not desk.is_visible("Offers to help")

    (first, seen) = (di.solver.send(Server.insights.list(id))[0], as_seen(di.solver, id))
    replies = [
      di.solver.post_call(Server.helping.volunteers(id)),
      di.solver.post_call(Server.helping.accept(cy.seen_offer())),
      di.solver.post_call(Server.insights.change(id, 1, Edit.of(first.details, details("Mine")))),
      di.solver.post_call(Server.puzzles.reword(id, Edit.of(seen.value.wording, lockers))),
      di.solver.post_call(Server.stages.close(seen)),
    ]
    expect replies.all(it => it.status() == 403)
  })
}

test "Di is removed, and stays solved through a reopening and a restart" {
  set_time_limit(2m)
  play(() => {
    (bo, _) = afresh()
    di = bo.with_helper("di")
    bo.ask()
    bo.answered_by(di).release()
    open_tabs = [bo.answered_by(di).desk(), bo.answered_by(di).file_tab()]
    anns = bo.desk()
    anns.click("Remove di@example.com")
    anns.click("Remove")
    wait(2s)
    for tab in open_tabs {
      expect tab.is_visible(refusal) and not tab.is_visible(title_of_1)
    }

    expect bo.page().texts(css(".answer .said-by")) == ["di sent a hint just now Nudge"]

    since = quiet_moment()
    bo.ask()
    expect mail_to("ann", since) != "" and mail_to("di", since) == ""

    bo.setter.send(Server.stages.close(as_seen(bo.setter, bo.puzzle_id)))
    bo.setter.send(Server.stages.open(as_seen(bo.setter, bo.puzzle_id)))
    kill()
    start([])
    expect di.ask() fails e and e.message.contains("stays solved")
    expect di.solver.send(Server.asking.set_solved(di.puzzle_id, false)) fails e
      and e.message.contains("stays solved")
    offer_in(di.page())
    expect di.standing() == :offered
  })
}

test "Cy waits for one of five helpers to step down" {
  set_time_limit(2m)
  play(() => {
    (bo, _) = afresh()
    five = ["di", "ed", "flo", "gus", "hal"].map(name => bo.with_helper(name))
    cys = bo.with_finisher("cy").page()
    offer_in(cys)
    anns = bo.desk()
    anns.click("Accept cy@example.com")
    expect anns.screen().contains("A puzzle can have 5 helpers at once")
    expect anns.texts(css(".offers .who")) == ["cy cy@example.com"]

    five[0].step_down()
    wait(5s)
    anns.click("Decline cy@example.com")
    wait(5s)
    expect cys.is_visible("ann declined your offer to help.")
    offer_in(cys)
    wait(5s)
    anns.click("Accept cy@example.com")
    expect anns.texts(css(".helpers strong")) == ["ed", "flo", "gus", "hal", "cy"]
    expect bo.page().is_visible("Helpers: cy, ed, flo, gus, and hal")
  })
}

test "Di carries on once Ann is disabled and the puzzle is closed" {
  set_time_limit(2m)
  play(() => {
    (bo, ann_id) = afresh()
    via_di = bo.answered_by(bo.with_helper("di"))
    bo.ask()
    admin = signed_in("admin")
    admin.send(Server.people.set_disabled(ann_id, true))
    admin.send(Server.stages.close(as_seen(admin, bo.puzzle_id)))
    since = quiet_moment()
    via_di.file_tab().click("Release this hint")
    expect bo.received() == [nudge_for_1] and mail_to("bo", since) != ""
    expect since.outgoing_calls("MAIL bo@example.com")[0].text
      .contains("Subject: Your request has been answered\r\n")
    expect bo.with_finisher("cy").offer() fails e and e.message.contains("has closed")
  })
}

test "Di sends a hint, and then changes her name" {
  set_time_limit(2m)
  play(() => {
    (bo, _) = afresh()
    di = bo.with_helper("di")
    bo.ask()
    bo.answered_by(di).release()
    _ = di.solver.send(Server.account.rename(Edit.of("di", "Diana")))
    bos = bo.page()
    expect bos.texts(css(".answer .said-by")) == ["Diana sent a hint just now Nudge"]
    expect bos.is_visible("Helpers: Diana")
  })
}

test "Di and Cy are disabled, and she's still named and he can still be accepted" {
  set_time_limit(2m)
  play(() => {
    (bo, _) = afresh()
    (di, cy, admin) = (bo.with_helper("di"), bo.with_finisher("cy"), signed_in("admin"))
    cy.offer()
    for id in [di.solver_id, cy.solver_id] { admin.send(Server.people.set_disabled(id, true)) }
    bo.desk().click("Accept cy@example.com")
    expect bo.page().is_visible("Helpers: cy and di")
  })
}

test "Di takes her offer back while the puzzle is closed, and may offer again once it reopens" {
  set_time_limit(2m)
  play(() => {
    di = afresh().0.with_finisher("di")
    di.offer()
    di.setter.send(Server.stages.close(as_seen(di.setter, di.puzzle_id), "Ten"))
    (dis, anns) = (di.page(), di.desk())
    expect dis.is_visible("Show the answer") and anns.is_visible("Offers to help")
    dis.click("Take back my offer")
    wait(5s)
    expect not dis.is_visible("Offer to help") and not anns.is_visible("Offers to help")
    anns.click("Reopen")
    anns.click("Open it")
    wait(5s)
    expect dis.is_visible("Offer to help") and not dis.is_visible("Show the answer")
  })
}
