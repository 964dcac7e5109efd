// What a finger can make out, in dots that are 2.5 mm apart.

// A fingertip covers a square that reaches this far from its middle dot.
pub const fingertip_reach = 2
pub const fingertip = 2 * fingertip_reach + 1

// How many blank dots keep texture away from a wall.
pub const wall_margin = 1

// A gap of one dot in a wall feels like a fault of the embosser, and not like a door.
pub const min_opening = 2
