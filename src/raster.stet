// Draws marks into a band buffer, many dots at a time.
import ./page { Band, Mark, Paper, Shade }

// A dot of a fill is black if its number here is below the shade. The pattern is anchored to the
// paper, so that fills join without a seam.
const thresholds = [[0, 8, 2, 10], [12, 4, 14, 6], [3, 11, 1, 9], [15, 7, 13, 5]]
pub const pattern_rows = 4

// Replaces all that's in the buffer with one band of a page. `chosen` lists the marks that touch
// the band, by their positions in `marks`.
pub fn draw(edit buffer: [u8], paper: Paper, band: Band, marks: [Mark], chosen: [Size]) {
  buffer.fill(0)
  paint(edit buffer, paper, band, marks, chosen)
}

simd fn paint(edit buffer: [u8], paper: Paper, band: Band, marks: [Mark], chosen: [Size]) {
  row_bytes = paper.row_bytes()
  for index in chosen {
    mark = marks[index]
    match mark.ink {
      :fill(shade) => for y in max(mark.y, band.top)..min(mark.bottom(), band.bottom()) {
        row_start = (y - band.top) * row_bytes
        edit row = buffer[row_start..row_start + row_bytes]
        fill_run(edit row, mark.x, mark.right(), patterns[shade][y % pattern_rows])
      }
    }
  }
}

const patterns = List.filled_by(17, shade => List.filled_by(pattern_rows, y => pattern(shade, y)))

fn pattern(shade: Shade, y: Size) -> u8 {
  var dots = u8(0)
  for x in 0..8 {
    if thresholds[y][x % 4] < shade { dots |= u8(0x80) >> x }
  }

  dots
}

// Sets the dots from `left` up to `right` to those of a pattern that repeats in each byte.
inline fn fill_run(edit row: [u8], left: Int, right: Int, dots: u8) {
  require 0 <= left < right <= row.size * 8

  first = left / 8
  last = (right - 1) / 8
  first_mask = u8(0xff) >> (left % 8)
  last_mask = u8(0xff) <<% (7 - (right - 1) % 8)
  if first == last {
    row[first] = blend(row[first], dots, first_mask & last_mask)
  } else {
    row[first] = blend(row[first], dots, first_mask)
    row[first + 1..last].fill(dots)
    row[last] = blend(row[last], dots, last_mask)
  }
}

fn blend(under: u8, over: u8, mask: u8) -> u8 { (under & ~mask) | (over & mask) }
