// Both of the desk's diagrams can be read as Chromium draws them, at a desktop's width and a
// phone's.
import random
import test_tabs { BoundingBox, BrowserTab, css, open_blank_tab }
import server/scenarios { TestClient, wait }
import ./account { joined }
import ./example { open_example }
import ./insight_map { details }
import ./insights
import ./main { play }
import ./pair { stuck }
import ./puzzles { lockers }
import ./stages
import ./stages { as_seen }

with scenarios, test_tabs

// A name is the smallest of a box's words that have to be read. These are before any scaling.
const box_width = 236.0
const name_size = 13.0

// There's an insight for each number, whose bits say which of the earlier ones it needs.
type Shape = List<u32> where 1 <= it.size <= 30

const needs_all = u32.max_value()

fn open_puzzle(setter: TestClient, shape: Shape, title: Str) -> Text {
  puzzle_id = setter.send(Server.puzzles.create(lockers))
  for earlier, bits in shape {
    needs = List.filled_by(earlier, i => i + 1).filter(id => (bits >> (id - 1)) & 1 == 1)
    setter.send(Server.insights.add(puzzle_id, details(title, needs)))
  }

  setter.send(Server.stages.open(as_seen(setter, puzzle_id)))
  puzzle_id
}

fn is_inside(inner: BoundingBox, outer: BoundingBox) -> Bool {
  outer.x <= inner.x
    and inner.x + inner.width <= outer.x + outer.width
    and outer.y <= inner.y
    and inner.y + inner.height <= outer.y + outer.height
}

fn expect_legible(tab: BrowserTab, box_count: Int) {
  frame = tab.bounding_box(css(".diagram"))
  (boxes, buttons) = (tab.bounding_boxes(css(".box")), tab.bounding_boxes(css(".diagram button")))
  expect boxes.size == box_count and not tab.overflows_horizontally(css("html"))
  for box in boxes {
    expect name_size * box.width / box_width >= 11.0
    expect is_inside(box, frame) and not buttons.any(it => it.overlaps(box))
  }

  for button in buttons { expect is_inside(button, frame) }
}

// Scrolling to each box has to bring all of it into the window, clear of the bars along its edges.
fn expect_reachable(tab: BrowserTab, width: Int) {
  clear = BoundingBox { x: 0.0, y: 80.0, width: F64(width), height: 640.0 }
  for at in 0..tab.count(css(".box")) {
    box = tab.bounding_boxes(css(".box"))[at]
    if is_inside(box, clear) { continue }
    tab.scroll_by(css("header .brand"), 0.0, box.y - 100.0)
    expect is_inside(tab.bounding_boxes(css(".box"))[at], clear)
  }
}

fn check_desk(setter: TestClient, puzzle_id: Str, widths: [Int]) {
  for name in ["bo", "cy", "di"] { _ = stuck(name, setter, puzzle_id) }
  count = setter.send(Server.insights.list(puzzle_id)).size
  tab = setter.open_tab("/desk/{puzzle_id}")
  for (label, box_count) in [("Solvers", count + 1), ("Insights and hints", count)] {
    tab.click(label)
    for width in widths {
      tab.resize(width, 800)
      expect_legible(tab, box_count)
      expect_reachable(tab, width)
    }
  }
}

fn check_shape(shape: Shape, title: Str = "A clue") {
  play(() => {
    ann = joined("ann")
    check_desk(ann, open_puzzle(ann, shape, title), [1280, 390])
  })
}

test "the worked example can be read at any width" {
  set_time_limit(5m)
  play(() => {
    ann = joined("ann")
    check_desk(ann, open_example(ann), [1280, 390, 700, 900, 1100, 1920])
  })
}

test "ten clues and an insight that needs them all can be read" {
  set_time_limit(5m)
  check_shape(List.filled(10, u32(0)) + [needs_all])
}

test "thirty insights can be read, whether they need nothing or everything" {
  set_time_limit(5m)
  check_shape(List.filled(30, each(u32(0), needs_all)), each("A clue", "W".repeat(80)))
}

// A run takes seconds, so there are few. diagram_layout.tests fits hundreds more to their room.
test "a puzzle of any shape can be read" {
  set_time_limit(5m)
  var rng = random.new(each(0..10))
  masks = 1 + rng.below(4)  // Each one halves the number of dependencies.
  check_shape(List.filled_by(1 + rng.below(30), _ => {
    var bits = needs_all
    for _ in 0..masks { bits &= u32(rng.below(1 << 32)) }
    bits
  }))
}

test "on a touch screen, a swipe on a tall diagram scrolls the page" {
  set_time_limit(2m)
  play(() => {
    ann = joined("ann")
    ann.open_tab("/", browser: "phone").close()  // to sign that browser in
    tab = open_blank_tab(browser: "phone")
    tab.add_touch_screen()
    tab.resize(390, 800)
    tab.visit("/desk/{open_puzzle(ann, List.filled(30, u32(0)), "A clue")}")
    expect_legible(tab, 31)
    (first, top) = (css("[data-insight='1']"), tab.bounding_box(css(".diagram")).y)
    tab.finger_down(first, 100.0, 40.0)
    tab.finger_move(first, 100.0, -200.0)
    tab.finger_up()
    expect tab.bounding_box(css(".diagram")).y < top - 100.0
  })
}

test "the diagram beside the insights stays in view until it's taller than the window" {
  set_time_limit(2m)
  play(() => {
    ann = joined("ann")
    puzzle_id = open_example(ann)
    tab = ann.open_tab("/desk/{puzzle_id}")
    tab.resize(1280, 800)
    tab.click("Insights and hints")
    tab.scroll_by(css("header .brand"), 0.0, 300.0)
    (header, pinned) = (tab.bounding_box(css(".shell > header")), tab.bounding_box(css(".diagram")))
    expect 0.0 < header.y + header.height <= pinned.y < 800.0

    for number in 1..=25 {
      ann.send(Server.insights.add(puzzle_id, details("Clue {number}")))
    }

    wait(5s)
    expect tab.count(css(".box")) == 30
    top = tab.bounding_box(css(".diagram")).y
    tab.scroll_by(css("header .brand"), 0.0, 300.0)
    expect tab.bounding_box(css(".diagram")).y == top - 300.0
  })
}
