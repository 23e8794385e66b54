// Says which dots of a page are black, one dot at a time, with no bands, buffers or words of bits.
// This is only for claims, and none of it runs.
import ./font
import ./page { Image, Mark, Shade }

// A page starts white, and its marks are drawn in order.
pub spec fn is_black(marks: [Mark], x: Int, y: Int) -> Bool { after_marks(false, marks, x, y) }

pub spec fn after_marks(was_black: Bool, marks: [Mark], x: Int, y: Int) -> Bool {
  last = marks.last() else return was_black
  after_mark(after_marks(was_black, marks[..marks.size - 1], x, y), last, x, y)
}

// A fill hides what's under it, while text and images only add black.
pub spec fn after_mark(was_black: Bool, mark: Mark, x: Int, y: Int) -> Bool {
  if not (mark.x <= x < mark.x + mark.width and mark.y <= y < mark.y + mark.height) {
    return was_black
  }

  match mark.ink {
    :fill(shade) => is_shaded(shade, x, y)
    :text(scale, characters) => {
      was_black or is_in_text(characters, (x - mark.x) / scale, (y - mark.y) / scale)
    }
    :image(scale, picture) => {
      was_black or is_in_image(picture, (x - mark.x) / scale, (y - mark.y) / scale)
    }
  }
}

// The usual ordered dither, which repeats every four dots from the paper's corner.
pub spec fn is_shaded(shade: Shade, x: Int, y: Int) -> Bool {
  4 * dither(x % 2, y % 2) + dither(x % 4 / 2, y % 4 / 2) < shade
}

spec fn dither(x: Int, y: Int) -> Int {
  if y == 0 { 2 * x } else { 3 - 2 * x }
}

// A character is five dots wide, with one blank after it.
pub spec fn is_in_text(characters: [font.Code], column: Int, row: Int) -> Bool {
  0 <= column < 6 * characters.size
    and 0 <= row < 9
    and has_bit(font.row(characters[column / 6], row), 4 - column % 6)
}

pub spec fn is_in_image(picture: Image, column: Int, row: Int) -> Bool {
  0 <= column < 4 * picture.digits_per_row
    and picture.digits.get(row * picture.digits_per_row + column / 4) is some(digit)
    and has_bit(digit, 3 - column % 4)
}

// Dots are packed as in a PBM file, with the leftmost of each eight in the highest bit.
pub spec fn is_set(row: [u8], x: Int) -> Bool {
  0 <= x < row.size * 8 and has_bit(row[x / 8], 7 - x % 8)
}

pub spec fn is_set_in(rows: [u8], row_bytes: Int, x: Int, row: Int) -> Bool {
  0 <= x < row_bytes * 8
    and rows.get(row * row_bytes + x / 8) is some(byte)
    and has_bit(byte, 7 - x % 8)
}
