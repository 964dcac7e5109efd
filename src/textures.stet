// The patterns that fill rooms. choice.stet chooses one for each.

// A tile is four dots by four, with its rows from top to bottom.
pub table Texture | tile: u16 {
  dots            | 0b0000_0100_0000_0000
  rows            | 0b0000_0000_1110_0000
  columns         | 0b0010_0010_0010_0000
  stipple         | 0b1010_0000_1010_0000
  diagonal        | 0b0001_0010_0100_1000
  smooth          | 0
}

// A room is only smooth if its plan asks for that.
pub const choices: List<Texture> = [:dots, :rows, :columns, :stipple, :diagonal]

// Returns 64 dots of the texture, as it runs along row y of the page.
pub fn Texture.pattern(self, y: Int) -> u64 {
  require y >= 0

  u64((@tile >> (12 - 4 * (y % 4))) & 0xF) * 0x1111_1111_1111_1111
}

// The textures that a room may get.
pub type Options = List<Texture> where it.size > 0

// A count for each texture, such as of rooms or of dots.
pub type Tally { counts: [Int; 6] }

pub fn Tally.new() -> Tally { Tally { counts: [0; 6] } }

pub fn Tally.get(self, texture: Texture) -> Int { @counts[Int(texture)] }

pub fn Tally.add(edit self, texture: Texture, count: Int = 1) { @counts[Int(texture)] += count }
