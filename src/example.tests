import test_tabs { css, open_tab }
import server/scenarios { TestClient, wait }
import ./account { join_by_form, joined }
import ./main { play }
import ./stages
import ./stages { as_seen }

// The worked example's words, by its insights' numbers from the top.
pub const title_of_1 = "A door is flipped once for each divisor"
pub const title_of_2 = "An odd number of flips leaves it open"
pub const title_of_3 = "Divisors come in pairs"
pub const nudge_for_1 = "Try following one locker, and not one person."
pub const nudge_for_2 = "Does it matter what order they walk in?"
pub const nudge_for_3 = "Write out the divisors of a few numbers, in order."
pub const nudge_for_5 = "You have two facts that haven't met yet."
pub const clue_for_1 = "Who touches locker 12? What do their numbers have in common?"
pub const clue_for_3 = "Multiply the first divisor of 24 by the last. Now work inward."

// Opens a copy of the worked example, and returns its id.
pub fn open_example(setter: TestClient) -> Text {
  id = setter.send(Server.example.load())
  setter.send(Server.stages.open(as_seen(setter, id)))
  id
}

test "the worked example becomes a draft of one's own" with scenarios, test_tabs {
  play(() => {
    tab = joined("ann").open_tab("/new")
    expect tab.is_visible("Anyone can copy the worked example, so its hints are no secret.")
    tab.click("Start from a worked example")
    expect tab.texts(css("h1")) == ["The hundred lockers"] and tab.is_visible("Draft")
    expect tab.count(css(".insight")) == 5
  })
}

test "README.md's steps lead from joining to a first hint" with scenarios, test_tabs {
  set_time_limit(2m)
  play(() => {
    anns = open_tab("/")
    join_by_form(anns, "Ann")
    for button in ["Set a puzzle", "Start from a worked example", "Open to solvers", "Open it"] {
      anns.click(button)
    }

    bos = open_tab("/", browser: "private")
    join_by_form(bos, "Bo")
    bos.click("Go to the hint desk")
    bos.type("What have you worked out so far?", "Each door is flipped by its divisors")
    bos.click("Ask for a small hint")
    wait(5s)
    for button in ["Answer Bo", title_of_1, "Release this hint"] { anns.click(button) }
    wait(5s)
    expect bos.texts(css(".answer")) == ["Ann sent a hint just now Nudge {nudge_for_2}"]
  })
}
