// The built-in font, which has the printable ASCII characters.

pub const width = 5
pub const height = 9
pub const pitch = 6  // The distance from one character to the next.

pub type Row = u8 where it < 32

pub fn has(character: u8) -> Bool { character is ' '..='~' }

// Returns one row of a character, with its leftmost dot in the highest of five bits.
pub inline fn row(character: u8, y: Size) -> Row {
  require y < height
  claim never panics

  rows[y * 256 + character]
}

// font.txt has blocks of 16 characters side by side, each under a line that names them.
const drawing: [u8] = embed "font.txt"
const rows = read_drawing()

fn read_drawing() -> List<Row> {
  lines = drawing.split('\n').list()
  var packed = List<Row>.filled(height * 256, 0)
  for index in 0..95 {
    for y in 0..height {
      line = lines[index / 16 * (height + 1) + 1 + y]
      for x in 0..width {
        if line[index % 16 * pitch + x] == '#' { packed[y * 256 + 32 + index] |= u8(16) >> x }
      }
    }
  }

  packed
}
