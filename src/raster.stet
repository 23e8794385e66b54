// Draws marks into a band buffer, many dots at a time.
part proofs/raster

import ./dots { is_set, is_set_in }
import ./font
import ./page { Band, Length, Mark, Paper, Replacements, Shade, max_dots, replaced }

// A dot of a fill is black if its number here is below the shade. The pattern is anchored to the
// paper, so that fills join without a seam.
const thresholds = [[0, 8, 2, 10], [12, 4, 14, 6], [3, 11, 1, 9], [15, 7, 13, 5]]
pub const pattern_rows = 4

// The marks that touch one band. `chosen` has their positions in `marks`, in drawing order.
pub data Selection { marks: [Mark], replacements: read Replacements, chosen: [Size] }

pub spec fn Selection.drawn(self) -> [Mark] { replaced(@marks, @replacements) }

pub fn Selection.mark(self, index: Size) -> read Mark {
  require index < @marks.size
  claim result == @drawn()[index]

  @replacements.get(index) else @marks[index]
}

pub spec fn Selection.is_on(self, paper: Paper) -> Bool {
  every index in @chosen { index < @marks.size and paper.holds(@drawn()[index]) }
}

// What a dot is after the chosen marks.
pub spec fn after_chosen(was_black: Bool, marks: [Mark], chosen: [Size], x: Int, y: Int) -> Bool {
  last = chosen.last() else return was_black
  under = after_chosen(was_black, marks, chosen[..chosen.size - 1], x, y)
  if last < marks.size { dots.after_mark(under, marks[last], x, y) } else { under }
}

// Replaces all that's in the buffer with one band of a form, and a page's own marks on top.
pub fn draw(edit buffer: [u8], paper: Paper, band: Band, form: Selection, own: Selection) {
  proved require band.rows * paper.row_bytes() <= buffer.size
    and form.is_on(paper)
    and own.is_on(paper)
  claim never panics

  // Each dot is decided by the marks alone, and not by what the buffer held, which may have been
  // another notice. Any rows below a short band are white.
  claim every row in 0..max_dots {
    every x in 0..paper.row_bytes() * 8 {
      y = band.top + row
      under = after_chosen(false, form.drawn(), form.chosen, x, y)
      is_set_in(buffer, paper.row_bytes(), x, row)
        == (row < band.rows and after_chosen(under, own.drawn(), own.chosen, x, y))
    }
  }

  buffer.fill(0)
  paint(edit buffer, paper, band, form)
  paint(edit buffer, paper, band, own)
}

simd fn paint(edit buffer: [u8], paper: Paper, band: Band, selection: Selection) {
  proved require band.rows * paper.row_bytes() <= buffer.size and selection.is_on(paper)
  claim never panics
  claim has_painted(
    buffer,
    old buffer,
    paper.row_bytes(),
    band,
    selection.drawn(),
    selection.chosen,
  )

  row_bytes = paper.row_bytes()
  var line = [u8(0); line_bytes]
  for index in selection.chosen {
    mark = selection.mark(index)
    match mark.ink {
      :fill(shade) => fill_box(edit buffer, row_bytes, band, mark, shade)
      :text(scale, characters) => {
        cells = Cells { count: characters.size, pitch: font.pitch, scale }
        stamp(edit buffer, row_bytes, band, mark, cells, edit line)
      }
      :image(scale, picture) => {
        cells = Cells { count: picture.digits_per_row, pitch: 4, scale }
        stamp(edit buffer, row_bytes, band, mark, cells, edit line)
      }
    }
  }
}

// Text and images are both rows of cells, each with up to five dots: a row of a character, or a hex
// digit. `pitch` is the distance between cells before they're scaled.
data Cells { count: Size, pitch: Length, scale: Length }

const cell_dots = 5

// Up to this scale, a cell fits in one 64-bit word wherever it starts in a byte.
const max_word_scale = 11

// Room for the widest row, and for a word that starts in its last byte.
const line_bytes = max_dots / 8 + 9

inline fn cell_at(mark: Mark, cells: Cells, row: Size, column: Size) -> Cell {
  proved require cells.are_of(mark) and row * cells.scale < mark.height and column < cells.count
  claim never panics
  claim is_cell_of(result, mark, cells, row, column)

  match mark.ink {
    :fill(_) => never
    :text(_, characters) => font.row(characters[column], row)
    :image(_, picture) => picture.digits[row * picture.digits_per_row + column] << 1
  }
}

// Scales each row of cells once, into `line`, and adds that to all the rows of dots that it covers.
inline fn stamp(
  edit buffer: [u8],
  row_bytes: Size,
  band: Band,
  mark: Mark,
  cells: Cells,
  edit line: [u8],
) {
  proved require has_room(buffer, row_bytes, band, mark)
    and cells.are_of(mark)
    and line.size == line_bytes
  claim never panics
  claim has_drawn(buffer, old buffer, row_bytes, band, mark, band.bottom())

  scale = cells.scale
  first_byte = mark.x / 8
  size = (mark.right() + 7) / 8 - first_byte
  words = scaled_cells(scale)
  bottom = min(mark.bottom(), band.bottom())
  var y = max(mark.y, band.top)
  spec under = buffer
  while y < bottom {
    invariant y >= max(mark.y, band.top) and has_drawn(buffer, under, row_bytes, band, mark, y)

    row = (y - mark.y) / scale
    scale_row(edit line, size, mark, cells, words, row)
    next_y = min(mark.y + (row + 1) * scale, bottom)
    for target in y..next_y {
      invariant has_drawn(buffer, under, row_bytes, band, mark, target)

      prove (target - mark.y) / scale == row
      prove every x in 0..row_bytes * 8 {
        was_black = is_set_in(buffer, row_bytes, x, target - band.top)
        dots.after_mark(was_black, mark, x, target)
          == (was_black or is_set(line[..size], x - first_byte * 8))
      } by {
        ink_adds_black(is_set_in(buffer, row_bytes, x, target - band.top), mark, cells, x, target)
      }

      add_line(edit buffer, row_bytes, target - band.top, first_byte, line[..size])
    }

    y = next_y
  }
}

// Replaces the line's first `size` bytes with one row of cells, from the byte that the mark is in.
inline fn scale_row(
  edit line: [u8],
  size: Size,
  mark: Mark,
  cells: Cells,
  words: Words?,
  row: Size,
) {
  proved require cells.are_of(mark) and row * cells.scale < mark.height and line.size == line_bytes
  proved require size == (mark.right() + 7) / 8 - mark.x / 8 and mark.right() <= max_dots + 1
  proved require if words is some(scaled) { are_scaled(scaled, cells.scale) }
  claim never panics
  claim every x in 0..size * 8 {
    is_set(line, x) == is_inked_at(mark, cells.scale, x - mark.x % 8, row)
  }

  step = cells.pitch * cells.scale
  line[..size].fill(0)
  for column in 0..cells.count {
    invariant every x in 0..size * 8 {
      is_set(line, x)
        == (0 <= x - mark.x % 8 < column * step
          and is_inked_at(mark, cells.scale, x - mark.x % 8, row))
    }

    left = mark.x % 8 + column * step
    cell = cell_at(mark, cells, row, column)
    proof cell_is_in_box(mark, cells, column)
    prove every x in 0..size * 8 {
      is_in_cell(cell, cells.scale, x - left)
        == (left <= x < left + step and is_inked_at(mark, cells.scale, x - mark.x % 8, row))
    } by {
      cell_is_in_place(cell, mark, cells, row, column, x - mark.x % 8)
    }

    if words is some(scaled) {
      add_word(edit line, left, scaled[cell])
    } else {
      add_large_cell(edit line, left, cell, cells.scale)
    }
  }
}

type Cell = font.Row
type Words = [u64; 32]

// Returns each possible cell at this scale, in the high bits of a word, if they fit.
fn scaled_cells(scale: Length) -> Words? {
  claim never panics
  claim if result is some(words) { are_scaled(words, scale) }

  if scale > max_word_scale { return none }
  one_dot = ~(u64.max_value() >> scale)
  var words = [u64(0); 32]
  for bit in 0..cell_dots {
    dot = one_dot >> ((cell_dots - 1 - bit) * scale)
    for rest in 0..1 << bit { words[(1 << bit) + rest] = words[rest] | dot }
  }

  words
}

// Adds a word's black dots to the line, with its highest bit at `left`.
inline fn add_word(edit line: [u8], left: Size, word: u64) {
  proved require left / 8 + 8 <= line.size and word & 0xff == 0
  claim never panics
  claim every x in 0..line.size * 8 {
    is_set(line, x) == (is_set(old line, x) or has_bit(word, 63 - (x - left)))
  }

  spec was = line
  at = left / 8
  line.store_be64(at, line.load_be64(at) | (word >> (left % 8)))
  prove every bit in 0..64 {
    has_bit(was.load_be64(at) | (word >> (left % 8)), bit)
      == (has_bit(was.load_be64(at), bit) or has_bit(word, bit + left % 8))
  }

  prove every x in at * 8..at * 8 + 64 {
    is_set(line, x) == (is_set(was, x) or has_bit(word, 63 - (x - left)))
  } by {
    word_has_dots(line, at, x - at * 8)
    word_has_dots(was, at, x - at * 8)
  }
}

fn add_large_cell(edit line: [u8], left: Size, cell: Cell, scale: Length) {
  proved require left + (if has_bit(cell, 0) { 5 } else { 4 }) * scale <= line.size * 8
    and line.size == line_bytes
  claim never panics
  claim every x in 0..line.size * 8 {
    is_set(line, x) == (is_set(old line, x) or is_in_cell(cell, scale, x - left))
  }

  spec was = line
  for dot in 0..cell_dots {
    invariant every x in 0..line.size * 8 {
      is_set(line, x)
        == (is_set(was, x) or x < left + dot * scale and is_in_cell(cell, scale, x - left))
    }

    prove every x in left + dot * scale..left + (dot + 1) * scale {
      is_in_cell(cell, scale, x - left) == has_bit(cell, 4 - dot)
    }

    if (cell >> (cell_dots - 1 - dot)) & 1 == 1 {
      fill_run(edit line, left + dot * scale, left + (dot + 1) * scale, 0xff)
    }
  }
}

// Adds a line's black dots to one row of the buffer.
inline fn add_line(edit buffer: [u8], row_bytes: Size, row: Size, first_byte: Size, line: [u8]) {
  proved require (row + 1) * row_bytes <= buffer.size and first_byte + line.size <= row_bytes
  claim never panics
  claim every other in 0..max_dots {
    every x in 0..row_bytes * 8 {
      is_set_in(buffer, row_bytes, x, other)
        == (is_set_in(old buffer, row_bytes, x, other)
          or other == row and is_set(line, x - first_byte * 8))
    }
  }

  start = row * row_bytes + first_byte
  spec under = buffer
  add_black(edit buffer[start..start + line.size], line)
  prove every other in 0..max_dots {
    every x in 0..row_bytes * 8 {
      is_set_in(buffer, row_bytes, x, other)
        == (is_set_in(under, row_bytes, x, other)
          or other == row and is_set(line, x - first_byte * 8))
    }
  } by {
    rows_are_apart(row_bytes, row, other)
  }
}

inline fn add_black(edit row: [u8], black: [u8]) {
  require row.size == black.size
  claim every i in 0..row.size { row[i] == (old row)[i] | black[i] }

  for i in 0..row.size { row[i] |= black[i] }
}

const patterns = List.filled_by(17, shade => List.filled_by(pattern_rows, y => pattern(shade, y)))

fn pattern(shade: Shade, y: Size) -> u8 {
  var byte = u8(0)
  for x in 0..8 {
    if thresholds[y][x % 4] < shade { byte |= u8(0x80) >> x }
  }

  byte
}

// Draws the part of a fill that's in the band.
inline fn fill_box(edit buffer: [u8], row_bytes: Size, band: Band, mark: Mark, shade: Shade) {
  proved require has_room(buffer, row_bytes, band, mark) and mark.ink == :fill(shade)
  claim never panics
  claim has_drawn(buffer, old buffer, row_bytes, band, mark, band.bottom())

  spec under = buffer
  for y in max(mark.y, band.top)..min(mark.bottom(), band.bottom()) {
    invariant has_drawn(buffer, under, row_bytes, band, mark, y)

    byte = patterns[shade][y % pattern_rows]
    prove every x in 0..row_bytes * 8 {
      has_bit(byte, 7 - x % 8) == dots.is_shaded(shade, x, y)
    } by {
      pattern_is_right(shade, x, y)
    }

    fill_row(edit buffer, row_bytes, y - band.top, mark.x, mark.right(), byte)
  }
}

inline fn fill_row(edit buffer: [u8], row_bytes: Size, row: Size, left: Int, right: Int, byte: u8) {
  proved require (row + 1) * row_bytes <= buffer.size and 0 <= left < right <= row_bytes * 8
  claim never panics
  claim every other in 0..max_dots {
    every x in 0..row_bytes * 8 {
      is_set_in(buffer, row_bytes, x, other)
        == if other == row and left <= x < right {
          has_bit(byte, 7 - x % 8)
        } else {
          is_set_in(old buffer, row_bytes, x, other)
        }
    }
  }

  start = row * row_bytes
  fill_run(edit buffer[start..start + row_bytes], left, right, byte)
}

// Sets the dots from `left` up to `right` to those of a pattern that repeats in each byte.
inline fn fill_run(edit row: [u8], left: Int, right: Int, byte: u8) {
  require 0 <= left < right <= row.size * 8
  claim never panics
  claim every x in 0..row.size * 8 {
    is_set(row, x) == if left <= x < right { has_bit(byte, 7 - x % 8) } else { is_set(old row, x) }
  }

  first = left / 8
  last = (right - 1) / 8
  first_mask = u8(0xff) >> (left % 8)
  last_mask = u8(0xff) <<% (7 - (right - 1) % 8)
  if first == last {
    row[first] = blend(row[first], byte, first_mask & last_mask)
  } else {
    row[first] = blend(row[first], byte, first_mask)
    row[first + 1..last].fill(byte)
    row[last] = blend(row[last], byte, last_mask)
  }
}

fn blend(under: u8, over: u8, mask: u8) -> u8 {
  claim every bit in 0..8 {
    has_bit(result, bit)
      == if has_bit(mask, bit) { has_bit(over, bit) } else { has_bit(under, bit) }
  }

  (under & ~mask) | (over & mask)
}
