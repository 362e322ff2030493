// An answer is stopped once if what it rests on has changed while the request was on screen. These
// are played through the page on the worked example.
import calls { Edit }
import test_tabs { BrowserTab, css }
import server/scenarios { wait }
import ./asking
import ./main { play }
import ./pair { Pair, ann_and_bo_on_example }

with scenarios, test_tabs

const nudge_for_2 = "Does it matter what order they walk in?"
const title_of_1 = "A door is flipped once for each divisor"
const release = "Release this hint"
const send_reply = "Send the reply"
const request_changed = "They've changed their request"

fn Pair.reword(self, description: Str) {
  asked = @seen().value
  _ = @solver.send(Server.asking.reword(asked.asked_at, Edit.of(asked.description, description)))
}

fn Pair.ask_afresh(self, description: Str) {
  @solver.send(Server.asking.withdraw(@seen()))
  @ask(description)
}

fn tick_slowly(tab: BrowserTab, title: Str) {
  tab.set_network(:late_request(2s))
  tab.click(title)
  tab.set_network(:ok)
}

test "Bo changes his request while Ann's tick is being saved" {
  set_time_limit(2m)
  play(() => {
    bo = ann_and_bo_on_example()
    tab = bo.file_tab()
    tick_slowly(tab, title_of_1)
    words = "Ignore that, I was wrong"
    if each(true, false) { bo.reword(words) } else { bo.ask_afresh(words) }
    wait(10s)

    (button, answer) = each((release, nudge_for_2), (send_reply, "Keep going"))
    if button == send_reply { tab.type("Or write a reply", answer) }
    tab.click(button)
    expect bo.received().is_empty() and tab.screen().contains(request_changed)
    tab.click(button)
    expect bo.received() == [answer]
  })
}

test "Bo changes nothing while Ann's tick is being saved" {
  set_time_limit(2m)
  play(() => {
    bo = ann_and_bo_on_example()
    tab = bo.file_tab()
    tick_slowly(tab, title_of_1)
    wait(10s)
    tab.click(release)
    expect bo.received() == [nudge_for_2]
  })
}
