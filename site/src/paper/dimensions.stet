// The layout of a sheet, in millimeters from the top left corner of its room. Whatever has to move
// with something else is worked out from it.
//
//   +-------------------------------------+
//   |  The room, where the pieces go      |
//   |                                     |
//   |  Title, 80 mm · sheet 1 of 1        |
//   |  Instructions          |__50 mm__|  |
//   +-------------------------------------+

pub const room_width = 186
pub const room_height = 236

// The title is just below the room. Its type shrinks if its ink would outgrow its box.
pub const usual_title_size = 4.2
pub const title_width = room_width - 2
pub const title_ascent = 4.5
pub const title_descent = 1.9
pub const title_baseline = F64(room_height) + 0.5 + title_ascent

// This is the type of the instructions and of the ruler's label. A digit is 0.7 of its size high.
pub const small_type = 3.0

// The ruler ends at the room's right side, and its label starts where the title's box stops.
pub const ruler_length = 50
pub const ruler_tick = 2.0
pub const ruler_left = room_width - ruler_length
pub const ruler_middle = F64(ruler_left) + F64(ruler_length) / 2.0
pub const ruler_label_baseline = title_baseline + title_descent + 0.7 * small_type

// The instructions are level with the ruler's line, and stop 10 mm short of it.
pub const last_baseline = ruler_label_baseline + 1.5
pub const instructions_width = ruler_left - 10

// The sheet has a border above and beside the room, so that no line is clipped, and goes far enough
// down for the tails of the last letters.
pub const border = 2
pub const sheet_width = room_width + 2 * border
pub const sheet_height = F64(border) + last_baseline + small_type / 2.0

// The margins are those of @page in style.css.
test "a sheet fits within margins of 10 mm, on both A4 and US Letter" {
  (width, height) = each((210.0, 297.0), (215.9, 279.4))
  expect F64(sheet_width) <= width - 20.0 and sheet_height <= height - 20.0
}
