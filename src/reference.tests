// A plain renderer that draws a whole page one dot at a time, and random pages to try it on. It
// knows nothing of bands, and calls none of the code that it's compared with.
import random
import ./page { Digit, Image, Mark, Paper }

const font_drawing: [u8] = embed "font.txt"

// The nine rows of each character, by its byte in Windows-1252.
pub const glyphs = read_glyphs()

fn read_glyphs() -> Map<u8, List<Text>> {
  lines = font_drawing.utf8_lossy().lines()
  var found = Map<u8, List<Text>>()
  for top in 0..lines.size by 10 {
    for column, name in lines[top].char_list() {
      if column % 6 != 2 { continue }
      byte: u8 = if name == '€' { 0x80 } else { u8(Int(name)) }
      found[byte] = lines[top + 1..top + 10].map(line => "{line[column - 2..column + 3]}")
    }
  }

  found[0xa0] = found[' ']
  found
}

// Returns the page's rows, packed as in a PBM file.
pub fn render(paper: Paper, marks: [Mark]) -> List<u8> {
  row_bytes = paper.width.ceil_div(8)
  var dots = List.filled(row_bytes * paper.height, u8(0))
  for mark in marks {
    for y in mark.y..mark.y + mark.height {
      for x in mark.x..mark.x + mark.width {
        is_black = color_at(mark, x, y) else continue
        bit = u8(128) >> (x % 8)
        edit byte = dots[y * row_bytes + x / 8]
        byte = if is_black { byte | bit } else { byte & ~bit }
      }
    }
  }

  dots
}

// Returns whether the mark makes this dot black or white, or none if it leaves it alone.
fn color_at(mark: Mark, x: Int, y: Int) -> Bool? {
  match mark.ink {
    :fill(shade) => 4 * bayer(x % 2, y % 2) + bayer(x / 2 % 2, y / 2 % 2) < shade
    :text(scale, characters) => {
      (column, row) = ((x - mark.x) / scale, (y - mark.y) / scale)
      if glyphs[characters[column / 6]][row].get(column % 6) == '#' { true } else { none }
    }
    :image(scale, picture) => {
      (column, row) = ((x - mark.x) / scale, (y - mark.y) / scale)
      digit = picture.digits[row * picture.digits_per_row + column / 4]
      if (digit >> (3 - column % 4)) & 1 == 1 { true } else { none }
    }
  }
}

fn bayer(x: Int, y: Int) -> Int { [[0, 2], [3, 1]][y][x] }

// Shows packed rows as text, with # for black.
pub fn picture(paper: Paper, dots: [u8]) -> List<Text> {
  dots.chunks(paper.width.ceil_div(8)).map(row => {
    var line = ""
    for x in 0..paper.width {
      line.add(if (row[x / 8] >> (7 - x % 8)) & 1 == 1 { "#" } else { "." })
    }

    line
  })
}

pub fn random_marks(edit rng: random.Rng, paper: Paper, count: Int) -> List<Mark> {
  var marks = List<Mark>()
  for _ in 0..count {
    stamp = if rng.chance(0.6) { random_stamp(edit rng, paper) } else { none }
    marks.push(stamp else random_fill(edit rng, paper))
  }

  marks
}

// Returns text or an image, or none if the one that it picks is too large for the paper.
fn random_stamp(edit rng: random.Rng, paper: Paper) -> Mark? {
  scale = 1 + rng.below(if rng.chance(0.7) { 2 } else { 14 })
  count = 1 + rng.below(3)
  is_text = rng.chance(0.5)
  (columns, rows) = if is_text { (6 * count - 1, 9) } else { (4 * count, 1 + rng.below(5)) }
  (width, height) = (columns * scale, rows * scale)
  if width > paper.width or height > paper.height { return none }
  x = if rng.chance(0.2) { paper.width - width } else { rng.below(paper.width - width + 1) }
  y = rng.below(paper.height - height + 1)
  if is_text {
    codes = glyphs.keys()
    var characters = List<u8>()
    for _ in 0..count { characters.push(codes[rng.below(codes.size)]) }
    return Mark { x, y, width, height, ink: :text(scale, characters) }
  }

  digits = rng.bytes(count * rows).map(byte => Digit(byte % 16))
  Mark { x, y, width, height, ink: :image(scale, Image { digits_per_row: count, digits }) }
}

fn random_fill(edit rng: random.Rng, paper: Paper) -> Mark {
  x = rng.below(paper.width)
  y = rng.below(paper.height)
  width = 1 + rng.below(paper.width - x)
  height = 1 + rng.below(if rng.chance(0.3) { paper.height - y } else { min(paper.height - y, 4) })
  Mark { x, y, width, height, ink: :fill(if rng.chance(0.5) { 16 } else { rng.below(17) }) }
}
