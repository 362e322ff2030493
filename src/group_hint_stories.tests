// Whole stories of sending one hint to everyone, played through the page on the worked example.
import test_tabs { BrowserTab, css }
import server/scenarios { Checkpoint, becomes_true, kill, start, wait }
import ./asking
import ./example {
  clue_for_1, clue_for_3, nudge_for_1, nudge_for_2, nudge_for_3, open_example, title_of_1,
  title_of_2,
}
import ./main { play }
import ./notifications { mail_to, quiet_moment }
import ./pair { Pair, ann_and_bo_on_example, stuck }
import ./people { invited }
import ./stages
import ./stages { as_seen }

with scenarios, test_tabs

const to_everyone = "Release to everyone waiting"

fn Pair.open_list(self) -> BrowserTab {
  tab = @file_tab()
  tab.click(to_everyone)
  tab
}

fn listed(tab: BrowserTab) -> List<Text> { tab.texts(css("dialog .question .written")) }

fn listed_names(tab: BrowserTab) -> List<Text> {
  tab.texts(css("dialog .said-by")).map(it => Text(it.cut(' ').0))
}

fn queue(tab: BrowserTab) -> List<Text> { tab.texts(css(".request h3")) }
fn rows(tab: BrowserTab) -> List<Text> { tab.texts(css("tbody tr")) }

fn mail_count(name: Str, since: Checkpoint) -> Int {
  wait(1m)
  since.outgoing_calls("MAIL {name}@example.com").size
}

test "Ann sends one nudge to Bo, Cy and Di" {
  set_time_limit(2m)
  play(() => {
    bo = ann_and_bo_on_example()
    (cy, di) = (bo.with_asker("cy"), bo.with_asker("di"))
    since = quiet_moment()
    tab = cy.open_list()
    expect tab.texts(css("dialog .written"))
      == [nudge_for_1, "bo is stuck", "cy is stuck", "di is stuck"]
    expect listed_names(tab) == ["bo", "cy", "di"]
    tab.click("Send it")
    expect tab.is_visible("Hint sent to 3 people.") and tab.address() == "/desk/{bo.puzzle_id}"
    expect queue(tab).is_empty()
    expect rows(tab) == ["bo Thinking 0 of 5 1", "cy Thinking 0 of 5 1", "di Thinking 0 of 5 1"]

    for (name, pair) in [("bo", copy bo), ("cy", cy), ("di", di)] {
      page = pair.page()
      expect page.texts(css(".exchange .written")) == ["{name} is stuck", nudge_for_1]
      expect page.texts(css(".answer .said-by")) == ["ann sent a hint just now Nudge"]
    }

    for name in ["bo", "cy", "di"] {
      expect mail_to(name, since).starts_with("https://app.example/puzzles/{bo.puzzle_id}\n")
    }

    bo.ask()
    expect bo.file_tab().texts(css(".proposal .written")) == [nudge_for_2]
  })
}

test "Bo rewords his request, and is still ahead of Cy in the queue and on the list" {
  set_time_limit(2m)
  play(() => {
    bo = ann_and_bo_on_example()
    (solver, solver_id) = invited("cy")
    cy = Pair { ..bo, solver, solver_id }
    cy.ask("Lost")
    bo.reword("Got 1")
    expect queue(bo.desk()) == ["bo", "cy"]
    expect listed(cy.open_list()) == ["Got 1", "Lost"]
  })
}

test "the button is there only while someone else is waiting about this puzzle" {
  set_time_limit(2m)
  play(() => {
    bo = ann_and_bo_on_example()
    (cy, di) = (stuck("cy", bo.setter, open_example(bo.setter)), bo.with_asker("di"))
    di.solver.send(Server.asking.withdraw(di.seen()))
    tab = bo.file_tab()
    expect tab.is_visible("Release this hint") and not tab.is_visible(to_everyone)
    di.ask()
    wait(5s)

    // The other hint that's within reach has no such button.
    tab.click("Are they on another track? 1 more within reach")
    expect tab.count(to_everyone) == 1
    tab.click(to_everyone)
    tab.click("Send it")
    expect bo.received() == [nudge_for_1] and di.received() == [nudge_for_1]
    expect cy.received().is_empty() and cy.file().waiting is not none
  })
}

test "on a closed puzzle, Ann cancels and then sends" {
  set_time_limit(2m)
  play(() => {
    bo = ann_and_bo_on_example()
    cy = bo.with_asker("cy")
    bo.setter.send(Server.stages.close(as_seen(bo.setter, bo.puzzle_id)))
    since = quiet_moment()
    tab = bo.open_list()
    if each(true, false) { tab.click("Cancel") } else { tab.press("escape") }
    expect not tab.is_visible("Send it")
    expect rows(bo.desk()) == ["bo Waiting 0 of 5 0", "cy Waiting 0 of 5 0"]
    expect mail_count("bo", since) == 0 and mail_count("cy", since) == 0

    tab.click(to_everyone)
    tab.click("Send it")
    expect bo.received() == [nudge_for_1] and cy.received() == [nudge_for_1]
  })
}

test "Di, who helps, ticks for Bo and Cy and sends to both" {
  set_time_limit(2m)
  play(() => {
    bo = ann_and_bo_on_example()
    (di, cy) = (bo.with_helper("di"), bo.with_asker("cy"))
    expect bo.page().is_visible("Helpers: di")
    tabs = [cy.answered_by(di).file_tab(), bo.answered_by(di).file_tab()]
    for tab in tabs {
      tab.click(title_of_1)
      tab.click(title_of_2)
    }

    tabs[1].click(to_everyone)
    tabs[1].click("Send it")
    for pair in [copy bo, cy] {
      expect pair.page().texts(css(".answer")) == ["di sent a hint just now Nudge {nudge_for_3}"]
    }

    kill()
    start([])
    bo.ask()
    expect bo.file().steps.filter(it => it.reach == :found).map(it => it.insight_id) == [1, 2]
    expect bo.file_tab().texts(css(".proposal .written")) == [clue_for_3]
  })
}

// ## When things change meanwhile

test "Cy rewords, Di withdraws and Ed asks while Ann has the list open" {
  set_time_limit(2m)
  play(() => {
    bo = ann_and_bo_on_example()
    (cy, di) = (bo.with_asker("cy"), bo.with_asker("di"))
    tab = bo.open_list()
    cy.reword("Got 1")
    di.solver.send(Server.asking.withdraw(di.seen()))
    _ = bo.with_asker("ed")
    wait(5s)
    expect listed(tab) == ["bo is stuck", "cy is stuck", "di is stuck"]
    tab.click("Send it")
    expect tab.is_visible("Hint sent to 1 person.") and queue(tab) == ["cy", "ed"]
    expect rows(tab) == [
      "cy Waiting 0 of 5 0",
      "ed Waiting 0 of 5 0",
      "bo Thinking 0 of 5 1",
      "di Thinking 0 of 5 0",
    ]
    expect bo.received() == [nudge_for_1] and di.received().is_empty()
  })
}

test "Di replies to everyone while Ann has the list open" {
  set_time_limit(2m)
  play(() => {
    bo = ann_and_bo_on_example()
    (di, cy) = (bo.with_helper("di"), bo.with_asker("cy"))
    since = quiet_moment()
    tab = bo.open_list()
    for pair in [copy bo, copy cy] { pair.answered_by(di).reply("Keep going") }
    wait(5s)
    expect listed(tab) == ["bo is stuck", "cy is stuck"]
    tab.click("Send it")
    expect tab.is_visible("Nothing was sent. Nobody on the list is still waiting for that hint.")
    expect tab.address() == "/desk/{bo.puzzle_id}"
    expect rows(tab) == ["bo Thinking 0 of 5 0", "cy Thinking 0 of 5 0", "di Helping 0 of 5 0"]
    expect bo.received() == ["Keep going"] and cy.received() == ["Keep going"]
    expect mail_count("bo", since) == 1 and mail_count("cy", since) == 1
  })
}

test "the hint is reworded while Ann has the list open" {
  set_time_limit(2m)
  play(() => {
    bo = ann_and_bo_on_example()
    _ = bo.with_asker("cy")
    tab = bo.open_list()
    bo.edit_insight(1, it => { it.hints.nudge = "Pick a locker." })
    wait(5s)
    expect tab.texts(css("dialog .statement")) == [nudge_for_1]
    tab.click("Send it")
    expect tab.is_visible("Nothing was sent. That hint has been changed.")
    expect rows(tab) == ["bo Waiting 0 of 5 0", "cy Waiting 0 of 5 0"]
  })
}

test "on a bad line, the list waits for a tick, and sending can't be canceled or done twice" {
  set_time_limit(2m)
  play(() => {
    bo = ann_and_bo_on_example()
    cy = bo.with_asker("cy")
    tab = bo.file_tab()
    tab.set_network(:late_request(5s))
    tab.click(title_of_1)
    expect tab.is_disabled(to_everyone)
    tab.set_network(:ok)
    wait(15s)
    tab.click(to_everyone)
    tab.set_network(each(:late_request(2s), :lost_reply(1)))
    tab.click("Send it")
    tab.press("escape")
    expect tab.is_disabled("Cancel")
    tab.set_network(:ok)
    expect becomes_true(1m, () => tab.is_visible("Hint sent to 2 people."))
    expect bo.received() == [nudge_for_2] and cy.received() == [nudge_for_2]
  })
}

// ## Nobody gets a hint that isn't fair for them

test "Cy already has the insight, so the list says that he'll keep waiting" {
  set_time_limit(2m)
  play(() => {
    bo = ann_and_bo_on_example()
    cy = bo.with_asker("cy")
    cy.tick([1])
    since = quiet_moment()
    tab = bo.open_list()
    expect listed(tab) == ["bo is stuck"] and tab.screen().contains("cy will keep waiting")

    // It comes to fit him, but Ann wasn't shown his request.
    cy.tick([1], is_ticked: false)
    wait(5s)
    tab.click("Send it")
    expect tab.is_visible("Hint sent to 1 person.") and queue(tab) == ["cy"]
    expect cy.received().is_empty() and mail_count("cy", since) == 0
  })
}

test "Cy and Di both have the insight, so both are named under the list" {
  set_time_limit(2m)
  play(() => {
    bo = ann_and_bo_on_example()
    for name in ["cy", "di"] { bo.with_asker(name).tick([1]) }
    tab = bo.open_list()
    expect listed_names(tab) == ["bo"]
    expect tab.texts(css("dialog .warning")) == [
      "cy and di will keep waiting, since they have a gentler hint within reach, or this one doesn't fit what they've shown or been sent.",
    ]
  })
}

// ## Nobody gets a stronger hint than they need

test "Cy has a gentler hint within reach, so he's left out of Bo's clue" {
  set_time_limit(2m)
  play(() => {
    bo = ann_and_bo_on_example()
    cy = bo.with_asker("cy")
    bo.tick([2])
    bo.open_list().click("Send it")
    expect bo.received() == [nudge_for_1] and cy.received() == [nudge_for_1]

    for pair in [copy bo, copy cy] { pair.ask() }
    tab = bo.open_list()
    expect tab.texts(css("dialog .statement")) == [clue_for_1]
    expect listed_names(tab) == ["bo"] and tab.screen().contains("cy will keep waiting")
    tab.click("Send it")
    expect tab.is_visible("Hint sent to 1 person.")
    expect rows(tab) == ["cy Waiting 0 of 5 1", "bo Thinking 1 of 5 2"]
    expect cy.file_tab().texts(css(".proposal .written")) == [nudge_for_2]
  })
}

test "Cy's own proposal is just as strong as Bo's, so they both get Bo's" {
  set_time_limit(2m)
  play(() => {
    bo = ann_and_bo_on_example()
    cy = bo.with_asker("cy")
    bo.tick([1])
    expect bo.file().proposal?.text == nudge_for_2 and cy.file().proposal?.text == nudge_for_1
    bo.open_list().click("Send it")
    expect bo.received() == [nudge_for_2] and cy.received() == [nudge_for_2]
  })
}

test "Cy comes to have a gentler hint while Ann has the list open" {
  set_time_limit(2m)
  play(() => {
    bo = ann_and_bo_on_example()
    (di, cy) = (bo.with_helper("di"), bo.with_asker("cy"))
    for pair in [copy bo, copy cy] {
      pair.tick([2])
      pair.release()
      pair.ask()
    }

    tab = bo.open_list()
    cy.answered_by(di).tick([2], is_ticked: false)
    wait(5s)
    expect listed_names(tab) == ["bo", "cy"]
    tab.click("Send it")
    expect tab.is_visible("Hint sent to 1 person.") and queue(tab) == ["cy"]
    expect bo.received() == [nudge_for_1, clue_for_1] and cy.received() == [nudge_for_1]
  })
}
