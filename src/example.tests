import test_tabs { css }
import server/scenarios
import ./account { joined }
import ./main { play }

test "the worked example becomes a draft of one's own" with scenarios, test_tabs {
  play(() => {
    tab = joined("ann").open_tab("/new")
    expect tab.is_visible("Anyone can copy the worked example, so its hints are no secret.")
    tab.click("Start from a worked example")
    expect tab.texts(css("h1")) == ["The hundred lockers"] and tab.is_visible("Draft")
    expect tab.count(css(".insight")) == 5
  })
}
