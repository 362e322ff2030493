// The sizes of a diagram and of what's in its boxes, in pixels, before it's scaled to fill its
// frame. diagram_layout.stet has a box's width and the gaps between boxes.

// ## A box
// Its height is worked out and not measured, so these have to match the style sheets.

// `.box` in diagram.css has these.
const line_height = 19
const gap_in_box = 3
const box_edges = 22  // Its padding and its border take 19 of this, and the rest is spare.

// `a` in stuck_diagram.css has these.
const name_tag_height = 24
const name_font_size = 13

const characters_per_line = 24  // This is a cautious guess.

pub fn plain_box_height(title: Str) -> Int {
  box_edges + line_height * title.char_count().ceil_div(characters_per_line)
}

// Under its title, this has a line for its tally, and then a tag for each name.
pub fn box_height_with_names(title: Str, name_count: Int) -> Int {
  plain_box_height(title) + (gap_in_box + line_height) + name_count * (gap_in_box + name_tag_height)
}

// ## The whole picture

pub const margin = 20
pub const room_for_buttons = 44
pub const frame_width_on_a_phone = 356

// A wide picture is shrunk until its names are this small, and after that its boxes wrap.
const shrunk_name_font_size = 12

// A narrow one is padded to this width, or it would be blown up along with its text.
const padded_width = 560

pub fn room_for_boxes(frame_width: Int) -> Int {
  frame_width * name_font_size / shrunk_name_font_size - 2 * margin
}

pub fn picture_width(boxes_width: Int, frame_width: Int) -> Int {
  max(boxes_width + 2 * margin, min(frame_width, padded_width))
}

expect plain_box_height("W".repeat(24)) == 41 and plain_box_height("W".repeat(25)) == 60
expect box_height_with_names("The finish", 2) == 117
expect room_for_boxes(600) == 610
expect [236, 800].map(boxes_width => picture_width(boxes_width, 600)) == [560, 840]
