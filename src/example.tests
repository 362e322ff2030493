import test_tabs { css }
import server/scenarios { TestClient }
import ./account { joined }
import ./main { play }
import ./stages
import ./stages { as_seen }

// The worked example's words, by its insights' numbers from the top.
pub const title_of_1 = "A door is flipped once for each divisor"
pub const title_of_2 = "An odd number of flips leaves it open"
pub const title_of_3 = "Divisors come in pairs"
pub const nudge_for_1 = "Try following one locker, and not one person."
pub const nudge_for_2 = "Does it matter what order they walk in?"
pub const nudge_for_3 = "Write out the divisors of a few numbers, in order."
pub const nudge_for_5 = "You have two facts that haven't met yet."
pub const clue_for_1 = "Who touches locker 12? What do their numbers have in common?"
pub const clue_for_3 = "Multiply the first divisor of 24 by the last. Now work inward."

// Opens a copy of the worked example, and returns its id.
pub fn open_example(setter: TestClient) -> Text {
  id = setter.send(Server.example.load())
  setter.send(Server.stages.open(as_seen(setter, id)))
  id
}

test "the worked example becomes a draft of one's own" with scenarios, test_tabs {
  play(() => {
    tab = joined("ann").open_tab("/new")
    expect tab.is_visible("Anyone can copy the worked example, so its hints are no secret.")
    tab.click("Start from a worked example")
    expect tab.texts(css("h1")) == ["The hundred lockers"] and tab.is_visible("Draft")
    expect tab.count(css(".insight")) == 5
  })
}
