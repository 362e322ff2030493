// Draws boxes, with an arrow to each from those that it needs.
import browser
import extra/zoomable { Zoomable }
import ./diagram_layout { Node, Point, box_width, lay_out }
import ./diagram_sizes {
  frame_width_on_a_phone, margin, picture_width, room_for_boxes, room_for_buttons,
}

// A title with unusually wide letters may be cut short, so it's a tooltip too.
pub view BoxTitle(title: Str) { <strong data-tip={title}>{title}</strong> }

// `content` draws the inside of the box that has the given id.
pub view Diagram(nodes: [Node], label: Str, content: view(Int)) {
  var frame_width = frame_width_on_a_phone  // until it has been measured

  live layout = lay_out(nodes, room: room_for_boxes(@frame_width))
  live width = picture_width(@layout.width, @frame_width)
  live height = @layout.height + 2 * margin + room_for_buttons

  fn measure(frame: HTMLElement) {
    @frame_width = frame.client_width

    // Wrapping changes the frame's height, which the browser won't allow inside its observer.
    ResizeObserver(_ => {
      _ = window.request_animation_frame(_ => @frame_width = frame.client_width)
    }).observe(frame)
  }

  <Zoomable label={label} class="diagram" on.mount={measure(element)}>
    <svg viewBox="{-@width / 2} {-margin} {@width} {@height}">
      <marker id="arrowhead" markerWidth="5" markerHeight="6" refX="2.5" refY="5">
        <path d="M0 0H5L2.5 5Z"/>
      </marker>
      for arrow in @layout.arrows key (arrow.from, arrow.to) {
        <path class="arrow" data-joins="{arrow.from}-{arrow.to}" d={path_through(arrow.points)}/>
      }
      for box in @layout.boxes {
        <foreignObject x={box.left} y={box.top} width={box_width} height={box.height}>
          content(box.id)
        </foreignObject>
      }
    </svg>
  </Zoomable>
}

// The curve is vertical at each point.
fn path_through(points: [Point]) -> Text {
  var path = "M{points[0].x} {points[0].y}"
  for i in 1..points.size {
    (from, to) = (points[i - 1], points[i])
    bend = from.y + (to.y - from.y) * 2 / 5
    path.add("C{from.x} {bend} {to.x} {bend} {to.x} {to.y}")
  }

  path
}

expect path_through([Point { x: 0, y: 10 }, Point { x: 30, y: 60 }]) == "M0 10C0 30 30 30 30 60"
