// Draws marks into a band buffer, many dots at a time.
import ./font
import ./page { Band, Length, Mark, Paper, Shade, max_dots }

// A dot of a fill is black if its number here is below the shade. The pattern is anchored to the
// paper, so that fills join without a seam.
const thresholds = [[0, 8, 2, 10], [12, 4, 14, 6], [3, 11, 1, 9], [15, 7, 13, 5]]
pub const pattern_rows = 4

// The marks that touch one band. `chosen` has their positions in `marks`, in drawing order.
pub data Selection { marks: [Mark], chosen: [Size] }

// Replaces all that's in the buffer with one band of a form, and a page's own marks on top.
pub fn draw(edit buffer: [u8], paper: Paper, band: Band, form: Selection, own: Selection) {
  // Not one bit depends on what the buffer held, which may have been another notice.
  claim buffer == drawn_on_white(buffer.size, paper, band, form, own)

  buffer.fill(0)
  paint(edit buffer, paper, band, form)
  paint(edit buffer, paper, band, own)
}

// What the marks would give in a buffer that had never been used. This is only for claims.
pub fn drawn_on_white(
  size: Size,
  paper: Paper,
  band: Band,
  form: Selection,
  own: Selection,
) -> List<u8> {
  var fresh = List.filled(size, u8(0))
  paint(edit fresh, paper, band, form)
  paint(edit fresh, paper, band, own)
  fresh
}

simd fn paint(edit buffer: [u8], paper: Paper, band: Band, selection: Selection) {
  row_bytes = paper.row_bytes()
  var line = [u8(0); line_bytes]
  for index in selection.chosen {
    mark = selection.marks[index]
    match mark.ink {
      :fill(shade) => for y in max(mark.y, band.top)..min(mark.bottom(), band.bottom()) {
        row_start = (y - band.top) * row_bytes
        edit row = buffer[row_start..row_start + row_bytes]
        fill_run(edit row, mark.x, mark.right(), patterns[shade][y % pattern_rows])
      }
      :text(scale, characters) => {
        cells = Cells { count: characters.size, pitch: font.pitch, scale }
        stamp(edit buffer, row_bytes, band, mark, cells, edit line, (row, column) => {
          font.row(characters[column], row)
        })
      }
      :image(scale, picture) => {
        cells = Cells { count: picture.digits_per_row, pitch: 4, scale }
        stamp(edit buffer, row_bytes, band, mark, cells, edit line, (row, column) => {
          picture.digits[row * picture.digits_per_row + column] << 1
        })
      }
    }
  }
}

// Text and images are both rows of cells, each with up to five dots: a row of a character, or a hex
// digit. `pitch` is the distance between cells before they're scaled.
data Cells { count: Size, pitch: Length, scale: Length }

const cell_dots = 5

// Up to this scale, a cell fits in one 64-bit word wherever it starts in a byte.
const max_word_scale = 11

// Room for the widest row, and for a word that starts in its last byte.
const line_bytes = max_dots / 8 + 9

// Scales each row of cells once, into `line`, and adds that to all the rows of dots that it covers.
inline fn stamp(
  edit buffer: [u8],
  row_bytes: Size,
  band: Band,
  mark: Mark,
  cells: Cells,
  edit line: [u8],
  cell_at: fn(Int, Int) -> u8,
) {
  scale = cells.scale
  step = cells.pitch * scale
  first_byte = mark.x / 8
  size = (mark.right() + 7) / 8 - first_byte
  words = scaled_cells(scale)
  bottom = min(mark.bottom(), band.bottom())
  var y = max(mark.y, band.top)
  while y < bottom {
    row = (y - mark.y) / scale
    line[..size].fill(0)
    for column in 0..cells.count {
      x = mark.x % 8 + column * step
      cell = cell_at(row, column)
      if words is some(scaled) {
        line.store_be64(x / 8, line.load_be64(x / 8) | (scaled[cell] >> (x % 8)))
      } else {
        add_large_cell(edit line, x, cell, scale)
      }
    }

    next_y = min(mark.y + (row + 1) * scale, bottom)
    for target in y - band.top..next_y - band.top {
      start = target * row_bytes + first_byte
      add_black(edit buffer[start..start + size], line[..size])
    }

    y = next_y
  }
}

// Returns each possible cell at this scale, in the high bits of a word, if they fit.
fn scaled_cells(scale: Length) -> [u64; 32]? {
  if scale > max_word_scale { return none }
  one_dot = ~(u64.max_value() >> scale)
  var words = [u64(0); 32]
  for bit in 0..cell_dots {
    dot = one_dot >> ((cell_dots - 1 - bit) * scale)
    for rest in 0..1 << bit { words[(1 << bit) + rest] = words[rest] | dot }
  }

  words
}

fn add_large_cell(edit line: [u8], x: Int, cell: u8, scale: Length) {
  for dot in 0..cell_dots {
    if (cell >> (cell_dots - 1 - dot)) & 1 == 1 {
      fill_run(edit line, x + dot * scale, x + (dot + 1) * scale, 0xff)
    }
  }
}

inline fn add_black(edit row: [u8], dots: [u8]) {
  require row.size == dots.size

  for i in 0..row.size { row[i] |= dots[i] }
}

const patterns = List.filled_by(17, shade => List.filled_by(pattern_rows, y => pattern(shade, y)))

fn pattern(shade: Shade, y: Size) -> u8 {
  var dots = u8(0)
  for x in 0..8 {
    if thresholds[y][x % 4] < shade { dots |= u8(0x80) >> x }
  }

  dots
}

// Sets the dots from `left` up to `right` to those of a pattern that repeats in each byte.
inline fn fill_run(edit row: [u8], left: Int, right: Int, dots: u8) {
  require 0 <= left < right <= row.size * 8

  first = left / 8
  last = (right - 1) / 8
  first_mask = u8(0xff) >> (left % 8)
  last_mask = u8(0xff) <<% (7 - (right - 1) % 8)
  if first == last {
    row[first] = blend(row[first], dots, first_mask & last_mask)
  } else {
    row[first] = blend(row[first], dots, first_mask)
    row[first + 1..last].fill(dots)
    row[last] = blend(row[last], dots, last_mask)
  }
}

fn blend(under: u8, over: u8, mask: u8) -> u8 { (under & ~mask) | (over & mask) }
