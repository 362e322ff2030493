import test_tabs { css }
import server/scenarios { TestClient }
import ./account { joined }
import ./main { play }
import ./stages
import ./stages { as_seen }

// Opens a copy of the worked example, and returns its id.
pub fn open_example(setter: TestClient) -> Text {
  id = setter.send(Server.example.load())
  setter.send(Server.stages.open(as_seen(setter, id)))
  id
}

test "the worked example becomes a draft of one's own" with scenarios, test_tabs {
  play(() => {
    tab = joined("ann").open_tab("/new")
    expect tab.is_visible("Anyone can copy the worked example, so its hints are no secret.")
    tab.click("Start from a worked example")
    expect tab.texts(css("h1")) == ["The hundred lockers"] and tab.is_visible("Draft")
    expect tab.count(css(".insight")) == 5
  })
}
