// An answer is stopped once if what it rests on has changed while the request was on screen. These
// are played through the page on the worked example.
import calls { Edit }
import test_tabs { BrowserTab, css }
import server/scenarios { wait }
import ./asking
import ./main { play }
import ./pair { Pair, ann_and_bo_on_example }

with scenarios, test_tabs

const nudge_for_2 = "Does it matter what order they walk in?"
const nudge_for_3 = "Write out the divisors of a few numbers, in order."
const nudge_for_5 = "You have two facts that haven't met yet."
const title_of_1 = "A door is flipped once for each divisor"
const release = "Release this hint"
const send_reply = "Send the reply"
const request_changed = "They've changed their request"
const hints_changed = "Their ticks or the hints on offer have changed"

fn Pair.reword(self, description: Str) {
  asked = @seen().value
  _ = @solver.send(Server.asking.reword(asked.asked_at, Edit.of(asked.description, description)))
}

fn Pair.ask_afresh(self, description: Str) {
  @solver.send(Server.asking.withdraw(@seen()))
  @ask(description)
}

fn tick_slowly(tab: BrowserTab, title: Str) {
  tab.set_network(:late_request(2s))
  tab.click(title)
  tab.set_network(:ok)
}

test "Bo changes his request while Ann's tick is being saved" {
  set_time_limit(2m)
  play(() => {
    bo = ann_and_bo_on_example()
    tab = bo.file_tab()
    tick_slowly(tab, title_of_1)
    words = "Ignore that, I was wrong"
    why = each(request_changed, "They've asked again")
    if why == request_changed { bo.reword(words) } else { bo.ask_afresh(words) }
    wait(10s)

    (button, answer) = each((release, nudge_for_2), (send_reply, "Keep going"))
    if button == send_reply { tab.type("Or write a reply", answer) }
    tab.click(button)
    expect bo.received().is_empty() and tab.screen().contains(why)
    tab.click(button)
    expect bo.received() == [answer]
  })
}

test "Bo changes nothing while Ann's tick is being saved" {
  set_time_limit(2m)
  play(() => {
    bo = ann_and_bo_on_example()
    tab = bo.file_tab()
    tick_slowly(tab, title_of_1)
    wait(10s)
    tab.click(release)
    expect bo.received() == [nudge_for_2]
  })
}

test "Di ticks 1 to 4 while Ann has Bo's file open" {
  set_time_limit(2m)
  play(() => {
    bo = ann_and_bo_on_example()
    (di, tab) = (bo.with_helper("di"), bo.file_tab())
    bo.answered_by(di).tick([1, 2, 3, 4])
    wait(1s)
    expect tab.texts(css(".proposal .written")) == [nudge_for_5]
    if each(release, send_reply) == release {
      tab.click(release)
      expect bo.received().is_empty() and tab.screen().contains(hints_changed)
      expect bo.file().steps.sum(it => it.hints_used) == 0
      tab.click(release)
      expect bo.received() == [nudge_for_5]
    } else {
      tab.type("Or write a reply", "Keep going")
      tab.click(send_reply)
      expect bo.received() == ["Keep going"]
    }
  })
}

test "Di ticks and Bo rewords while Ann's tick is being saved, and she's stopped just once" {
  set_time_limit(2m)
  play(() => {
    bo = ann_and_bo_on_example()
    (di, tab) = (bo.with_helper("di"), bo.file_tab())
    tick_slowly(tab, title_of_1)
    bo.answered_by(di).tick([2])
    bo.reword("Ignore that, I was wrong")
    wait(10s)
    tab.click(release)
    expect bo.received().is_empty()
    expect tab.screen().contains(request_changed) and tab.screen().contains(hints_changed)
    tab.click(release)
    expect bo.received() == [nudge_for_3]
  })
}

// ## Whatever happens, in any order

type Line = quick | slow_there | slow_back | lost_reply | outage

// What Ann does in her tab, what others do, and time for the tab to catch up.
type Event = own_tick(Line) | reworded | asked_afresh | pause

type Events = List<Event> where it.size <= 5

table Button | label: Str {
  proposal   | "Release this hint"
  reply      | "Send the reply"
}

fn tick_over(tab: BrowserTab, line: Line) {
  match line {
    :quick => {}
    :slow_there => tab.set_network(:late_request(2s), optional: true)
    :slow_back => tab.set_network(:late_reply(2s), optional: true)
    :lost_reply => tab.set_network(:lost_reply(1), optional: true)
    :outage => tab.set_network(:offline)
  }

  tab.click(title_of_1)
}

fn press(tab: BrowserTab, button: Button) {
  if button == :reply { tab.type("Or write a reply", "Keep going") }
  tab.click(button.label)
}

fn check_stops(events: [Event], first: Button, second: Button) {
  play(() => {
    bo = ann_and_bo_on_example()
    tab = bo.file_tab()
    for number, event in events {
      match event {
        :own_tick(line) => tick_over(tab, line)
        :reworded => bo.reword("Reworded {number}")
        :asked_afresh => bo.ask_afresh("Asked {number}")
        :pause => wait(5s)
      }
    }

    tab.set_network(:ok)
    wait(20s)
    is_stop_due = events.any(it => it is :reworded | :asked_afresh)
    if is_stop_due {
      press(tab, first)
      expect bo.received().is_empty()
    }

    // Without its reply the tab stays off the desk, which needs Chromium and would slow each run.
    tab.set_network(:late_reply(1m))
    press(tab, if is_stop_due { second } else { first })
    expect bo.received().size == 1
  })
}

test "an answer is stopped just once, and only for someone else's change" (
  events: Events,
  first: Button,
  second: Button,
) {
  set_time_limit(5m)
  check_stops(events, first, second)
}

test "a change stops an answer however a tick is faring at the time" {
  set_time_limit(5m)
  check_stops([:own_tick(each(Line.all)), each(Event.reworded, :asked_afresh)], :proposal, :reply)
}

test "the second half of a double click doesn't get past a stop" {
  play(() => {
    bo = ann_and_bo_on_example()
    (tab, button) = (bo.file_tab(), each(Button.all))
    tab.type("Or write a reply", "Keep going")
    bo.reword("Reworded")
    wait(5s)
    tab.double_click(button.label)
    expect bo.received().is_empty() and tab.screen().contains(request_changed)
  })
}
