// Works out where a diagram's boxes and arrows go. Each box is in a row below all that it needs. An
// arrow that skips a row gets a narrow lane of its own there, so it never runs behind a box.
// Boxes that don't fit side by side wrap onto further rows.

pub const box_width = 236
const column_gap = 28
const tightest_gap = 4
const row_gap = 38

pub data Node { id: Int, needs: List<Int>, height: Int }

pub data Point { x: Int, y: Int }
pub data PlacedBox { key id: Int, left: Int, top: Int, height: Int }
pub data Arrow { from: Int, to: Int, points: List<Point> }

// The diagram is centered on x = 0.
pub data Layout { width: Int, height: Int, boxes: List<PlacedBox>, arrows: List<Arrow> }

// A node's box, or a lane for the arrows from it, which has no width. `x` is its middle.
data Slot { id: Int, width: Int, x: Int }
data Row { top: Int, bottom: Int, width: Int, slots: List<Slot> }

// Each node has to come after those that it needs. The diagram is no wider than `room`, unless
// that's too little for one box and the lanes beside it.
pub fn lay_out(nodes: [Node], room: Int) -> Layout {
  depths = wrap(nodes, find_depths(nodes), room)
  rows = make_rows(nodes, depths, room)
  var boxes = Map<Int, PlacedBox>(), arrows = List<Arrow>()
  for Node { id, needs, height } in nodes {
    row = rows[depths[id]]
    boxes[id] = PlacedBox { id, left: row.x_of(id) - box_width / 2, top: row.top, height }
    for need in needs {
      arrows.push(route(boxes[need], id, rows[depths[need]..=depths[id]]))
    }
  }

  width = rows.map(row => row.width).max() else 0
  Layout { width, height: rows.last()?.bottom else 0, boxes: boxes.values(), arrows }
}

// Each node's row, by its id, if rows could be of any width.
fn find_depths(nodes: [Node]) -> Map<Int, Int> {
  var depths = Map<Int, Int>()
  for node in nodes {
    depths[node.id] = node.needs.map(need => depths[need] + 1).max() else 0
  }

  depths
}

// Splits each row that's too wide, and returns the new rows' numbers.
fn wrap(nodes: [Node], depths: Map<Int, Int>, room: Int) -> Map<Int, Int> {
  var wrapped = Map<Int, Int>(), unplaced = nodes.sorted_by(node => depths[node.id]), row = 0
  while unplaced.first()?.id is some(first) {
    // Each box above that's still needed may have a lane in this row.
    most_lanes = wrapped.count((id, _) => unplaced.any(node => node.needs.has(id)))
    fitting = boxes_that_fit(room, most_lanes)

    // A row takes a box even if none fits, and its boxes all have one depth, so none needs another.
    count = fitting.clamp(1, unplaced.count(node => depths[node.id] == depths[first]))
    for node in unplaced[..count] { wrapped[node.id] = row }
    unplaced.remove_range(0, count)
    row += 1
  }

  wrapped
}

// A lane has no width, but there's a gap after every box and every lane except the last.
fn boxes_that_fit(room: Int, lanes: Int) -> Int {
  (room - (lanes - 1) * tightest_gap) / (box_width + tightest_gap)
}

fn make_rows(nodes: [Node], depths: Map<Int, Int>, room: Int) -> List<Row> {
  var rows = List<Row>()
  var above = Row { top: 0, bottom: -row_gap, width: 0, slots: [] }
  for depth in 0..=(depths.values().max() else -1) {
    here = nodes.filter(node => depths[node.id] == depth)
    needed_below = nodes.filter(node => depths[node.id] > depth).flat_map(node => node.needs)
    lanes =
      above.slots.filter(slot => needed_below.has(slot.id)).map(slot => Slot { ..slot, width: 0 })
    boxes = here.map(node => Slot { id: node.id, width: box_width, x: above.middle_of(node.needs) })
    height = here.map(node => node.height).max() else 0
    above = pack(boxes + lanes, above.bottom + row_gap, height, room)
    rows.push(above)
  }

  rows
}

// Each slot comes in with the x that it would like. Keeping that order avoids most crossings.
fn pack(take slots: List<Slot>, top: Int, height: Int, room: Int) -> Row {
  slots.sort_by(slot => slot.x)
  spare = room - slots.sum(slot => slot.width)
  gap = (spare / max(slots.size - 1, 1)).clamp(tightest_gap, column_gap)
  width = slots.sum(slot => slot.width + gap) - gap
  var left = -width / 2
  for edit slot in slots {
    slot.x = left + slot.width / 2
    left += slot.width + gap
  }

  Row { top, bottom: top + height, width, slots }
}

fn Row.x_of(self, id: Int) -> Int {
  @slots.first_where(slot => slot.id == id)?.x else panic("whatever is needed below has a slot")
}

fn Row.middle_of(self, ids: [Int]) -> Int {
  if ids.is_empty() { 0 } else { ids.sum(id => @x_of(id)) / ids.size }
}

// `rows` goes from the row where the arrow starts to the row where it ends.
fn route(start: PlacedBox, to: Int, rows: [Row]) -> Arrow {
  var points = List<Point>()
  for i, row in rows[..rows.size - 1] {
    x = row.x_of(start.id)
    points.push(Point { x, y: if i == 0 { start.top + start.height } else { row.top } })
    points.push(Point { x, y: row.bottom })
  }

  last = rows[rows.size - 1]
  points.push(Point { x: last.x_of(to), y: last.top })
  Arrow { from: start.id, to, points }
}
