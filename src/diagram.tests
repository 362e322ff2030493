// Both of the desk's diagrams can be read as Chromium draws them, at a desktop's width and a
// phone's.
import test_tabs { BoundingBox, BrowserTab, css }
import server/scenarios { TestClient }
import ./account { joined }
import ./example { open_example }
import ./insight_map { details }
import ./insights
import ./main { play }
import ./pair { stuck }
import ./puzzles { lockers }
import ./stages
import ./stages { as_seen }

with scenarios, test_tabs

// A name is the smallest of a box's words that have to be read. These are before any scaling.
const box_width = 236.0
const name_size = 13.0

type Shape = example | ten_and_one | thirty_apart

fn open_puzzle(setter: TestClient, shape: Shape) -> Text {
  if shape == :example { return open_example(setter) }
  puzzle_id = setter.send(Server.puzzles.create(lockers))
  for earlier in 0..(if shape == :ten_and_one { 11 } else { 30 }) {
    needs_all = shape == :ten_and_one and earlier == 10
    needs = List.filled_by(if needs_all { earlier } else { 0 }, i => i + 1)
    setter.send(Server.insights.add(puzzle_id, details("Clue {earlier + 1}", needs)))
  }

  setter.send(Server.stages.open(as_seen(setter, puzzle_id)))
  puzzle_id
}

fn is_inside(inner: BoundingBox, outer: BoundingBox) -> Bool {
  outer.x <= inner.x
    and inner.x + inner.width <= outer.x + outer.width
    and outer.y <= inner.y
    and inner.y + inner.height <= outer.y + outer.height
}

fn expect_legible(tab: BrowserTab, box_count: Int) {
  frame = tab.bounding_box(css(".diagram"))
  (boxes, buttons) = (tab.bounding_boxes(css(".box")), tab.bounding_boxes(css(".diagram button")))
  expect boxes.size == box_count and not tab.overflows_horizontally(css("html"))
  for box in boxes {
    expect name_size * box.width / box_width >= 11.0
    expect is_inside(box, frame) and not buttons.any(it => it.overlaps(box))
  }

  for button in buttons { expect is_inside(button, frame) }
}

test "titles and names are 11 pixels or more, and no box or button is cut off" {
  set_time_limit(5m)
  play(() => {
    ann = joined("ann")
    (shape, count) = each((Shape.ten_and_one, 11), (:thirty_apart, 30), (:example, 5))
    puzzle_id = open_puzzle(ann, shape)
    for name in ["bo", "cy", "di"] { _ = stuck(name, ann, puzzle_id) }
    tab = ann.open_tab("/desk/{puzzle_id}")
    for (label, box_count) in [("Solvers", count + 1), ("Insights and hints", count)] {
      tab.click(label)
      for width in [1280, 390] {
        tab.resize(width, 800)
        expect_legible(tab, box_count)
      }
    }
  })
}
