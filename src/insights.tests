import server/scenarios { TestClient }
import ./account { joined }
import ./insight_map { details, diamond }
import ./main { play }
import ./puzzles { lockers }

with scenarios

// Saves a draft whose insights are the diamond's, and returns its id.
pub fn draft_diamond(setter: TestClient) -> Text {
  id = setter.send(Server.puzzles.create(lockers))
  for insight in diamond().insights { setter.send(Server.insights.add(id, insight.details)) }
  id
}

test "each puzzle keeps its own insights" {
  play(() => {
    ann = joined("ann")
    (first, second) = (draft_diamond(ann), draft_diamond(ann))
    ann.send(Server.insights.move(second, 3, 2))
    expect ann.send(Server.insights.list(first)) == diamond().insights
    expect ann.send(Server.insights.list(second)).map(it => it.id) == [1, 3, 2, 4]
  })
}

test "a screen that's out of date can't overwrite or remove an insight" {
  play(() => {
    ann = joined("ann")
    (id, seen) = (draft_diamond(ann), diamond().get(4))
    _ = ann.send(Server.insights.change(id, 4, Edit.of(seen.details, details("E"))))
    late_change = Server.insights.change(id, 4, Edit.of(seen.details, details("F")))
    expect ann.send(late_change) fails e and e.code == "changed_elsewhere"
    expect ann.send(Server.insights.remove(id, Seen.of(seen))) fails e
      and e.code == "changed_elsewhere"
  })
}
