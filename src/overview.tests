import calls { Edit }
import test_tabs { css }
import server/scenarios { wait }
import ./account
import ./account { joined, signed_in }
import ./asking
import ./insight_map { details }
import ./insights
import ./main { play }
import ./pair { Pair, ann_and_bo, ann_and_bo_on_example, stuck }
import ./stages { open_diamond }
import ./people

with scenarios

// Five people are on Ann's diamond, and a sixth is on another puzzle. This returns Bo.
// - Bo has A, has had two hints for B and one for C, and is the latest to ask.
// - Cy has leapt to B and C without A, and has waited the longest.
// - Di has had a hint for A, and then says that she's solved it.
// - Ed has A, B and C, and Flo has everything. Both have had a reply.
fn busy_lunchroom() -> Pair {
  bo = ann_and_bo()
  [cy, di, ed, flo] =
    ["cy", "di", "ed", "flo"].map(name => stuck(name, bo.setter, bo.puzzle_id)) else never
  _ = stuck("gus", bo.setter, open_diamond(bo.setter))
  bo.tick([1])
  for _ in 0..3 {
    bo.release()
    bo.ask()
  }

  cy.tick([2, 3])
  di.release()
  di.solver.send(Server.asking.set_solved(bo.puzzle_id, true))
  ed.tick([1, 2, 3])
  ed.reply("Nearly")
  flo.tick([1, 2, 3, 4])
  flo.reply("That's it")
  bo
}

test "the diagram shows where each solver is stuck" with test_tabs {
  play(() => {
    tab = busy_lunchroom().desk()
    names = [1, 2, 3, 4].map(id => tab.texts(css("[data-insight='{id}'] .name")).join(" "))
    expect names == ["cy", "bo", "bo", "ed"]
    expect tab.texts(css(".finish .name")) == ["di", "flo"]
    expect tab.texts(css(".box .waiting .name")) == ["cy", "bo", "bo"]
    expect tab.texts(css(".box .hints")) == ["2 hints", "1 hint", "1 hint"]
    expect tab.texts(css(".box small")) == [
      "Shown by 3 of 5", "Shown by 3 of 5", "Shown by 3 of 5", "Shown by 1 of 5",
      "Reached by 2 of 5",
    ]
    expect tab.count(css(".arrow")) == 5
    for ends in ["1-2", "1-3", "2-4", "3-4", "4-0"] {
      expect tab.count(css("[data-joins='{ends}']")) == 1
    }
  })
}

test "the table has each solver's status, insights and hints" with test_tabs {
  play(() => {
    cells = busy_lunchroom().desk().texts(css("tbody td")).filter(it => not it.is_empty())
    expect cells.chunks(4).map(row => row.join(", ")) == [
      "cy, Waiting, 2 of 4, 0",
      "bo, Waiting, 1 of 4, 3",
      "di, Solved, 0 of 4, 1",
      "ed, Thinking, 3 of 4, 0",
      "flo, Thinking, 4 of 4, 0",
    ]
  })
}

// At 900 pixels the desk has two columns, each of which is hardly wider than a phone.
test "all four figures are in view at any width, even beside the longest name" with test_tabs {
  set_time_limit(2m)
  play(() => {
    bo = ann_and_bo_on_example()
    bo.release()
    name = each("bo", "W".repeat(100))
    _ = bo.solver.send(Server.account.rename(Edit.of("bo", name)))
    tab = bo.desk()
    for width in [390, 700, 900, 1280] {
      tab.resize(width, 800)
      expect tab.texts(css("tbody tr")) == ["{name} Thinking 0 of 5 1"]
      expect not tab.overflows_horizontally(css("html, :has(> table)"))
      for cell in tab.bounding_boxes(css("tbody td")) {
        expect cell.x >= 0.0 and cell.x + cell.width <= F64(width)
      }
    }
  })
}

test "requests are queued from the oldest, and follow what happens" with test_tabs {
  play(() => {
    bo = busy_lunchroom()
    tab = bo.desk()
    expect tab.texts(css(".request h3")) == ["cy", "bo"] and tab.title() == "(2) Lockers"
    expect tab.texts(css(".request .written")) == ["cy is stuck", "Still stuck"]
    tab.click("Answer cy")
    tab.click("Release this hint")
    expect tab.texts(css(".request h3")) == ["bo"]
    bo.solver.send(Server.asking.withdraw(bo.seen()))
    wait(5s)
    expect tab.count(css(".request")) == 0 and tab.title() == "Lockers"
  })
}

test "a puzzle that nobody has asked about has an empty desk" with test_tabs {
  play(() => {
    ann = joined("ann")
    tab = ann.open_tab("/desk/{open_diamond(ann)}")
    expect tab.is_visible("Nobody is waiting. Requests will appear here as they come.")
    expect tab.texts(css(".finish small")) == ["Reached by nobody yet"]
    tab.click("Insights and hints")
    expect tab.count(css(".insight")) == 4
  })
}

test "the largest map is drawn whole, and a name in it leads to that solver" with test_tabs {
  set_time_limit(2m)
  play(() => {
    bo = ann_and_bo()
    for id in 5..=30 {
      insight = details("Insight {id} ".pad_end(80), List.filled_by(id - 1, i => i + 1))
      bo.setter.send(Server.insights.add(bo.puzzle_id, insight))
    }

    tab = bo.desk()
    expect tab.count(css(".box")) == 31 and tab.count(css(".arrow")) == 4 + 429 + 1
    tab.click(css(".box a"))
    expect tab.texts(css("h1")) == ["bo"] and tab.count(css(".step")) == 30
  })
}

test "anyone else who opens the desk is turned away" with test_tabs {
  play(() => {
    bo = ann_and_bo()
    expect bo.solver.open_tab("/desk/{bo.puzzle_id}")
      .is_visible("That's only for this puzzle's setter and its helpers.")
    for other in [copy bo.solver, signed_in("admin")] {
      expect other.send(Server.overview.solvers(bo.puzzle_id)) fails e and e.kind is :forbidden
    }
  })
}

test "a helper has the setter's view of the desk, and none of their controls" with test_tabs {
  set_time_limit(2m)
  play(() => {
    bo = busy_lunchroom()
    (hal, former) = (bo.with_helper("hal"), bo.with_helper("ivy"))
    former.remove()

    // Staff may close any puzzle, but not from a desk that they only help at.
    signed_in("admin").send(Server.people.set_role(hal.solver_id, :staff))
    (setters, helpers) = (bo.desk(), signed_in("hal").open_tab("/desk/{bo.puzzle_id}"))
    for part in [".request", "tbody tr", ".box"] {
      expect helpers.texts(css(part)) == setters.texts(css(part))
    }

    expect helpers.texts(css("tbody tr"))[5..] == ["hal Helping 0 of 4 0", "ivy Solved 0 of 4 0"]
    expect helpers.texts(css(".finish .name")) == ["di", "flo", "hal", "ivy"]
    expect setters.is_visible("Close the puzzle") and not helpers.is_visible("Close the puzzle")

    for tab in [copy setters, copy helpers] { tab.click("Insights and hints") }
    for part in [".insight h3", ".needs", ".insight dl", ".box"] {
      expect helpers.texts(css(part)) == setters.texts(css(part))
    }

    expect helpers.count(css(".insight")) == 4
    expect helpers.count(css("[role=tabpanel] button:not(.diagram *)")) == 0
  })
}
