// What a finger can make out, in dots that are 2.5 mm apart.

// A fingertip covers a square that reaches this far from its middle dot.
pub const fingertip_reach = 2
pub const fingertip = 2 * fingertip_reach + 1

// How many blank dots keep texture away from a wall.
pub const wall_margin = 1

// Fewer dots than this feel like a braille cell, and not like a texture.
pub const min_texture_dots = 3

// A gap of one dot in a wall feels like a fault of the embosser, and not like a door.
pub const min_opening = 2

// A fingertip that's in a doorway also meets a wall that's this far ahead of it or behind it.
pub const door_clearance = fingertip - 1

// A route is bolder than a wall, so a finger can tell them apart, and has blank dots on each side.
pub const route_width = 2
pub const route_margin = 2

// A label's margin is wider than the gap between its cells, so nothing reads as part of a cell.
pub const stamp_margin = 2

// To a label's left and right, texture and other labels are as far away as the next word would be.
pub const word_gap = 4
