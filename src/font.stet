// The built-in font, which has printable ASCII, the letters from À to ÿ, and a few signs.

pub const width = 5
pub const height = 9
pub const pitch = 6  // The distance from one character to the next.

pub type Row = u8 where it < 32

// A character's number in the font, which is its byte in Windows-1252.
pub type Code = u8

// Returns none for a character that the font doesn't have.
pub fn code(character: Char) -> Code? {
  match character {
    '×' | '÷' => none
    ' '..='~' | '\u{a0}' | '£' | '§' | 'À'..='ÿ' => u8(Int(character))
    '€' => 0x80
    else => none
  }
}

// One character is never printed as another.
claim every one: Char {
  every other: Char {
    one == other or code(one) is none or code(one) != code(other)
  }
}

// Returns one row of a character, with its leftmost dot in the highest of five bits.
pub inline fn row(character: Code, y: Size) -> Row {
  require y < height
  claim never panics

  rows[y * 256 + character]
}

// font.txt has blocks of characters side by side, each under a line that names them. The no-break
// space isn't there, and so has no dots.
const drawing: [u8] = embed "font.txt"
const rows = read_drawing()

fn read_drawing() -> List<Row> {
  var packed = List<Row>.filled(height * 256, 0)
  for block in drawing.utf8_lossy().lines().chunks(height + 1) {
    names = block[0].char_list()
    for left in 0..names.size by pitch {
      character = code(names[left + width / 2]) else panic("font.txt has an unknown character")
      for y in 0..height {
        for x in 0..width {
          if block[1 + y][left + x] == '#' { packed[y * 256 + character] |= u8(16) >> x }
        }
      }
    }
  }

  packed
}
