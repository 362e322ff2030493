test "an arrow that skips a row goes down a lane beside that row's box" {
  nodes = [
    Node { id: 1, needs: [], height: 50 },
    Node { id: 2, needs: [1], height: 70 },
    Node { id: 3, needs: [1, 2], height: 50 },
  ]
  layout = lay_out(nodes, room: 520)
  expect (layout.width, layout.height) == (264, 246)
  expect layout.boxes.map(it => (it.left, it.top)) == [(-118, 0), (-132, 88), (-118, 196)]
  expect layout.arrows.map(it => (it.from, it.to)) == [(1, 2), (1, 3), (2, 3)]
  expect layout.arrows[1].points.map(it => (it.x, it.y))
    == [(0, 50), (0, 50), (132, 88), (132, 158), (0, 196)]
}

test "three boxes that are side by side wrap if there's room for only two" {
  nodes = [1, 2, 3].map(id => Node { id, needs: [], height: 50 })
  expect lay_out(nodes, room: 764).boxes.map(it => (it.left, it.top))
    == [(-382, 0), (-118, 0), (146, 0)]
  expect lay_out(nodes, room: 520).boxes.map(it => (it.left, it.top))
    == [(-250, 0), (14, 0), (-118, 88)]
}

// Two boxes and three lanes have four gaps between them.
expect boxes_that_fit(2 * 236 + 4 * 4, lanes: 3) == 2
expect boxes_that_fit(2 * 236 + 4 * 4 - 1, lanes: 3) == 1

expect lay_out([], room: 520) == Layout { width: 0, height: 0, boxes: [], arrows: [] }

// Whether the inside of a box meets the rectangle that has these corners. `a` is the higher one.
fn meets(box: PlacedBox, a: Point, b: Point) -> Bool {
  min(a.x, b.x) < box.left + box_width
    and box.left < max(a.x, b.x)
    and a.y < box.top + box.height
    and box.top < b.y
}

// Each byte's bits say which of the earlier nodes this one needs.
fn nodes_from(bytes: [u8]) -> List<Node> {
  List.filled_by(bytes.size, id => Node {
    id,
    needs: List.filled_by(id, i => Int(i)).filter(need => (bytes[id] >> need) & 1 == 1),
    height: 40 + Int(bytes[id]),
  })
}

test "the boxes are inside the diagram, and never overlap" (bytes: [u8; 8], room: u16) {
  layout = lay_out(nodes_from(bytes), room)
  for box in layout.boxes {
    corner = Point { x: box.left, y: box.top }
    opposite = Point { x: box.left + box_width, y: box.top + box.height }
    expect layout.boxes.count(other => meets(other, corner, opposite)) == 1
    expect -layout.width / 2 <= corner.x and opposite.x <= layout.width / 2
    expect 0 <= corner.y and opposite.y <= layout.height
  }
}

test "each arrow joins its two boxes, going down, and crosses no box" (bytes: [u8; 8], room: u16) {
  nodes = nodes_from(bytes)
  Layout { boxes, arrows, .. } = lay_out(nodes, room)
  expect arrows.map(it => (it.from, it.to))
    == nodes.flat_map(node => node.needs.map(need => (need, node.id)))
  for Arrow { from, to, points } in arrows {
    (start, end) = (boxes[from], boxes[to])
    expect points[0] == Point { x: start.left + 118, y: start.top + start.height }
    expect points.last() == Point { x: end.left + 118, y: end.top }
    for i in 1..points.size {
      expect points[i - 1].y <= points[i].y
      expect not boxes.any(box => meets(box, points[i - 1], points[i]))
    }
  }
}

// 352 is one box and 29 lanes, which a phone has room for.
test "the largest map keeps to its room" (needs: [u32; 30], extra_room: u8) {
  var nodes = List.filled_by(30, id => Node {
    id,
    needs: List.filled_by(id, i => Int(i)).filter(need => (needs[id] >> need) & 1 == 1),
    height: 40,
  })

  nodes.push(Node { id: 30, needs: nodes.map(it => it.id), height: 40 })
  room = 352 + 4 * Int(extra_room)
  expect lay_out(nodes, room).width <= room
}
