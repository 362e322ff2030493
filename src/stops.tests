// An answer is stopped once if what it rests on has changed while the request was on screen. These
// are played through the page.
import test_tabs { BrowserTab, css }
import server/scenarios { wait }
import ./answering { SolverFile }
import ./asking
import ./example { nudge_for_2, nudge_for_3, nudge_for_5, title_of_1 }
import ./insight_map { details }
import ./insights
import ./main { play }
import ./pair { Pair, ann_and_bo, ann_and_bo_on_example }
import ./worded_hint { WordedHint }

with scenarios, test_tabs

const release = "Release this hint"
const send_reply = "Send the reply"
const request_changed = "They've changed their request"
const hints_changed = "Their ticks or the hints on offer have changed"

fn Pair.ask_afresh(self, description: Str) {
  @solver.send(Server.asking.withdraw(@seen()))
  @ask(description)
}

fn tick_slowly(tab: BrowserTab, title: Str) {
  tab.set_network(:late_request(2s))
  tab.click(title)
  tab.set_network(:ok)
}

test "Bo changes his request while Ann's tick is being saved" {
  set_time_limit(2m)
  play(() => {
    bo = ann_and_bo_on_example()
    tab = bo.file_tab()
    tick_slowly(tab, title_of_1)
    words = "Ignore that, I was wrong"
    why = each(request_changed, "They've asked again")
    if why == request_changed { bo.reword(words) } else { bo.ask_afresh(words) }
    wait(10s)

    (button, answer) = each((release, nudge_for_2), (send_reply, "Keep going"))
    if button == send_reply { tab.type("Or write a reply", answer) }
    tab.click(button)
    expect bo.received().is_empty() and tab.screen().contains(why)
    tab.click(button)
    expect bo.received() == [answer]
  })
}

test "Bo changes nothing while Ann's tick is being saved" {
  set_time_limit(2m)
  play(() => {
    bo = ann_and_bo_on_example()
    tab = bo.file_tab()
    tick_slowly(tab, title_of_1)
    wait(10s)
    tab.click(release)
    expect bo.received() == [nudge_for_2]
  })
}

test "Di ticks 1 to 4 while Ann has Bo's file open" {
  set_time_limit(2m)
  play(() => {
    bo = ann_and_bo_on_example()
    (di, tab) = (bo.with_helper("di"), bo.file_tab())
    bo.answered_by(di).tick([1, 2, 3, 4])
    wait(1s)
    expect tab.texts(css(".proposal .written")) == [nudge_for_5]
    if each(release, send_reply) == release {
      tab.click(release)
      expect bo.received().is_empty() and tab.screen().contains(hints_changed)
      expect bo.file().steps.sum(it => it.hints_used) == 0
      tab.click(release)
      expect bo.received() == [nudge_for_5]
    } else {
      tab.type("Or write a reply", "Keep going")
      tab.click(send_reply)
      expect bo.received() == ["Keep going"]
    }
  })
}

test "Di ticks and Bo rewords while Ann's tick is being saved, and she's stopped just once" {
  set_time_limit(2m)
  play(() => {
    bo = ann_and_bo_on_example()
    (di, tab) = (bo.with_helper("di"), bo.file_tab())
    tick_slowly(tab, title_of_1)
    bo.answered_by(di).tick([2])
    bo.reword("Ignore that, I was wrong")
    wait(10s)
    tab.click(release)
    expect bo.received().is_empty()
    expect tab.screen().contains(request_changed) and tab.screen().contains(hints_changed)
    tab.click(release)
    expect bo.received() == [nudge_for_3]
  })
}

test "the setter is stopped once if the request changes while they read" {
  play(() => {
    bo = ann_and_bo()
    tab = bo.file_tab()
    bo.reword("Got A")
    wait(5s)
    tab.click("Release this hint")
    expect tab.is_visible("Got A") and bo.received().is_empty()
    tab.click("A")
    tab.click("Release this hint")
    expect bo.received() == ["B nudge"]
  })
}

type Ending = withdrawn | solved | answered_elsewhere

test "no answer goes to a request that took the place of the one that was read" {
  set_time_limit(2m)
  play(() => {
    bo = ann_and_bo()
    bo.tick([1])
    tab = bo.file_tab()
    tab.click("Are they on another track? 1 more within reach")
    match each(Ending.all) {
      :withdrawn => bo.solver.send(Server.asking.withdraw(bo.seen()))
      :solved => bo.solver.send(Server.asking.set_solved(bo.puzzle_id, true))
      :answered_elsewhere => bo.reply("Keep going")
    }

    // The page may or may not see the gap between the two requests.
    wait(each(0s, 5s))
    bo.ask("Got B")
    wait(5s)
    button = each("Release this hint", "Release this instead: C", "Send the reply")
    if not tab.is_visible(button) { tab.click("Are they on another track? 1 more within reach") }
    tab.type("Or write a reply", "Try B")
    tab.click(button)
    expect bo.file().waiting?.description == "Got B" and tab.is_visible("Got B")

    // They're only stopped once.
    tab.click(button)
    expect bo.file().waiting is none
  })
}

test "the first request to arrive on an open file is answered with one press" {
  play(() => {
    bo = ann_and_bo()
    bo.reply("Keep going")
    tab = bo.file_tab()
    bo.ask()
    wait(5s)
    tab.click("Release this hint")
    expect bo.received() == ["Keep going", "A nudge"]
  })
}

test "a hint can't be released while a tick is still on its way" {
  play(() => {
    tab = ann_and_bo().file_tab()
    tab.set_network(:late_request(5s))
    tab.click("A")
    expect tab.is_checked("A") and tab.is_disabled("Release this hint")
    tab.set_network(:ok)
    wait(15s)
    expect tab.is_enabled("Release this hint")
      and tab.texts(css(".proposal .written")) == ["B nudge"]
  })
}

// ## Whatever happens, in any order

type Line = quick | slow_there | slow_back | lost_reply | outage

type InsightId = Int where 1 <= it <= 3

// What's done outside Ann's tab. Some of these change no hint that she could release.
type Change =
  | reworded
  | asked_afresh
  | ticked(InsightId)
  | nudge_reworded(InsightId)
  | clue_reworded(InsightId)
  | renamed(InsightId)
  | insight_added
  | reordered

type Event = own_tick(Line) | elsewhere(Change) | pause
type Events = List<Event> where it.size <= 6
type Button = proposal | instead | reply

// `words` are new each time, so no change undoes another.
fn Pair.make(self, change: Change, words: Text) {
  match change {
    :reworded => @reword(words)
    :asked_afresh => @ask_afresh(words)
    :ticked(id) => @tick([id])
    :nudge_reworded(id) => @edit_insight(id, it => { it.hints.nudge = words })
    :clue_reworded(id) => @edit_insight(id, it => { it.hints.clue = words })
    :renamed(id) => @edit_insight(id, it => { it.title = words })
    :insight_added => @setter.send(Server.insights.add(@puzzle_id, details(words)))
    :reordered => @setter.send(Server.insights.move(@puzzle_id, 2, 1))
  }
}

fn ticks_and_hints(file: SolverFile) -> (List<Int>, WordedHint?, List<WordedHint>) {
  ticked = file.steps.filter(it => it.reach == :found).map(it => it.insight_id)
  (ticked.sorted(), file.proposal, file.others)
}

fn tick_over(tab: BrowserTab, line: Line) {
  match line {
    :quick => {}
    :slow_there => tab.set_network(:late_request(2s), optional: true)
    :slow_back => tab.set_network(:late_reply(2s), optional: true)
    :lost_reply => tab.set_network(:lost_reply(1), optional: true)
    :outage => tab.set_network(:offline)
  }

  tab.click(css(".step:first-child input"))
}

// With no other hint to choose, :instead releases the proposal.
fn press(tab: BrowserTab, button: Button) {
  if button == :reply {
    tab.type("Or write a reply", "Keep going")
    tab.click(send_reply)
  } else if button == :instead and tab.is_visible(css("summary")) {
    if not tab.is_visible(css("details[open]")) { tab.click(css("summary")) }
    tab.click(css("details .card:first-child button"))
  } else {
    tab.click(release)
  }
}

fn Pair.expect_answer(self, tab: BrowserTab, button: Button) {
  // Without its reply the tab stays off the desk, which needs Chromium and would slow each run.
  tab.set_network(:late_reply(1m))
  press(tab, button)
  expect @received().size == 1
}

fn check_stops(events: [Event], first: Button, second: Button) {
  play(() => {
    bo = ann_and_bo_on_example()
    tab = bo.file_tab()
    var is_stop_due = false
    for number, event in events {
      match event {
        :own_tick(line) => tick_over(tab, line)
        :elsewhere(change) => {
          before = bo.file()
          bo.make(change, "Words {number}")
          after = bo.file()
          is_stop_due = is_stop_due
            or after.waiting != before.waiting
            or (first != :reply and ticks_and_hints(after) != ticks_and_hints(before))
        }
        :pause => wait(5s)
      }
    }

    tab.set_network(:ok)
    wait(20s)
    if is_stop_due {
      press(tab, first)
      expect bo.received().is_empty()
    }

    bo.expect_answer(tab, if is_stop_due { second } else { first })
  })
}

test "an answer is stopped just once, and only for someone else's change" (
  events: Events,
  first: Button,
  second: Button,
) {
  set_time_limit(5m)
  check_stops(events, first, second)
}

const changes: List<Change> = [
  :reworded, :asked_afresh, :ticked(1), :ticked(2), :nudge_reworded(1), :nudge_reworded(2),
  :nudge_reworded(3), :clue_reworded(1), :renamed(2), :insight_added, :reordered,
]

test "each change is judged rightly, however a tick is faring at the time" {
  set_time_limit(5m)
  check_stops([:own_tick(each(Line.all)), :elsewhere(each(changes))], :proposal, :reply)
}

test "each change is judged rightly for each button" {
  set_time_limit(5m)
  check_stops([:elsewhere(each(changes))], each(Button.all), :instead)
}

test "a change that overtakes a release on its way stops it, and just once" {
  set_time_limit(2m)
  play(() => {
    bo = ann_and_bo_on_example()
    tab = bo.file_tab()
    tab.set_network(:late_request(2s))
    tab.click(release)
    bo.make(each(:reworded, :ticked(1), :ticked(3), :nudge_reworded(2), :reordered), "Words")
    wait(10s)
    expect bo.received().is_empty()
    bo.expect_answer(tab, :proposal)
  })
}

test "a run of the tab's own ticks stops nothing" {
  set_time_limit(5m)
  check_stops([:own_tick(each(Line.all)), :own_tick(each(Line.all))], :proposal, :proposal)
}

test "a tick that has come and gone on the screen stops a release, whoever took it away" {
  set_time_limit(2m)
  play(() => {
    bo = ann_and_bo_on_example()
    tab = bo.file_tab()
    bo.tick([1])
    wait(5s)
    if each(true, false) { tab.click(title_of_1) } else { bo.tick([1], is_ticked: false) }
    wait(each(0s, 5s))
    tab.click(release)
    expect bo.received().is_empty()
  })
}

test "a rewording that has come and gone on the screen stops any answer, once" {
  set_time_limit(2m)
  play(() => {
    bo = ann_and_bo_on_example()
    tab = bo.file_tab()
    for words in ["Got it", "bo is stuck"] {
      bo.reword(words)
      wait(5s)
    }

    press(tab, each(Button.all))
    expect bo.received().is_empty() and tab.screen().contains(request_changed)
    bo.expect_answer(tab, :proposal)
  })
}

test "ticks from before the first request came on screen stop nothing" {
  set_time_limit(2m)
  play(() => {
    bo = ann_and_bo_on_example()
    bo.reply("Keep going")
    tab = bo.file_tab()
    if each(true, false) { tick_slowly(tab, title_of_1) } else { bo.tick([1]) }
    wait(each(0s, 5s))
    bo.ask()
    wait(10s)
    tab.click(release)
    expect bo.received() == ["Keep going", nudge_for_2]
  })
}

test "a tick that's never saved stops nothing" {
  set_time_limit(2m)
  check_stops([:own_tick(:outage)] + List.filled(8, Event.pause), :proposal, :proposal)
}

test "the second half of a double click doesn't get past a stop" {
  play(() => {
    bo = ann_and_bo_on_example()
    tab = bo.file_tab()
    tab.type("Or write a reply", "Keep going")
    bo.reword("Reworded")
    wait(5s)
    tab.double_click(each(release, send_reply))
    expect bo.received().is_empty() and tab.screen().contains(request_changed)
  })
}
