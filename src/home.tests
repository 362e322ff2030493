import test_tabs { css }
import server/scenarios { TestClient, wait }
import ./account { joined }
import ./asking
import ./main { play }
import ./pair { ann_and_bo, stuck }
import ./stages { as_seen }

with scenarios

fn news_for(person: TestClient) -> List<Text> { person.open_tab("/").texts(css(".card .status")) }

test "the first screen tells each person what's going on for them" with test_tabs {
  play(() => {
    bo = ann_and_bo()
    [cy, di, _] = ["cy", "di", "ed"].map(name => stuck(name, bo.setter, bo.puzzle_id)) else never
    cy.release()
    wait(1h)
    cy.ask()
    cy.release()
    di.solver.send(Server.asking.set_solved(bo.puzzle_id, true))
    wait(5m + 1s)

    expect news_for(bo.setter) == ["2 people are waiting for you"]
    expect news_for(bo.solver) == ["Waiting for ann"]
    expect news_for(cy.solver) == ["ann answered you 5 minutes ago"]
    expect news_for(di.solver) == ["You've solved it"]
    expect news_for(joined("flo")).is_empty()
  })
}

test "a closed puzzle stays at the top for as long as a request is open" with test_tabs {
  play(() => {
    bo = ann_and_bo()
    bo.setter.send(Server.stages.close(as_seen(bo.setter, bo.puzzle_id)))
    expect news_for(bo.setter) == ["1 person is waiting for you"]
    expect news_for(bo.solver) == ["Waiting for ann"]
    bo.release()
    expect news_for(bo.setter).is_empty() and news_for(bo.solver).is_empty()
  })
}

test "it stays at the top for its helpers too" with test_tabs {
  play(() => {
    bo = ann_and_bo()
    di = bo.with_helper("di")
    bo.setter.send(Server.stages.close(as_seen(bo.setter, bo.puzzle_id)))
    expect news_for(di.solver) == ["1 person is waiting for you"]
    bo.answered_by(di).release()
    expect news_for(di.solver).is_empty()
  })
}

test "an answer came “just now” for one minute, and so does the next" with test_tabs {
  play(() => {
    bo = ann_and_bo()
    tab = bo.solver.open_tab("/")
    for _ in 0..2 {
      bo.release()
      var readings = List<Text>()
      for _ in 0..130 {
        wait(1s)
        readings.append(tab.texts(css(".card .status time")))
      }

      expect readings[..59].all(it => it == "just now")
      expect readings[60..119].all(it => it == "1 minute ago")
      expect not readings.has("now") and tab.is_visible("ann answered you 2 minutes ago")
      bo.ask()
    }
  })
}

test "a helper's first screen counts the requests, and leads to the desk" with test_tabs {
  play(() => {
    bo = ann_and_bo()
    (di, cy) = (bo.with_helper("di"), stuck("cy", bo.setter, bo.puzzle_id))
    expect news_for(di.solver) == ["2 people are waiting for you"]
    expect news_for(bo.solver) == ["Waiting for an answer"]
    for waiting in [copy bo, copy cy] {
      tab = di.solver.open_tab("/")
      waiting.answered_by(di).release()
      wait(5s)
      expect tab.attribute("Go to your desk", "href") == "/desk/{bo.puzzle_id}"
    }

    expect news_for(di.solver) == ["You're helping"]
    expect news_for(cy.solver) == ["di answered you just now"]
    di.step_down()
    bo.ask()
    expect news_for(di.solver) == ["You've solved it"]
      and news_for(bo.solver) == ["Waiting for ann"]
    expect di.solver.open_tab("/").is_visible("Go to the hint desk")
  })
}
