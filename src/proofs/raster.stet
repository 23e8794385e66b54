// Why drawing many dots at a time gives those of dots.stet.
part of raster

// The buffer has all of the band's rows, and they're wide enough for the mark.
spec fn has_room(buffer: [u8], row_bytes: Size, band: Band, mark: Mark) -> Bool {
  band.rows * row_bytes <= buffer.size
    and mark.x + mark.width <= row_bytes * 8
    and row_bytes <= 8192
}

spec fn has_painted(
  buffer: [u8],
  under: [u8],
  row_bytes: Size,
  band: Band,
  marks: [Mark],
  chosen: [Size],
) -> Bool {
  every row in 0..max_dots {
    every x in 0..row_bytes * 8 {
      was_black = is_set_in(under, row_bytes, x, row)
      is_set_in(buffer, row_bytes, x, row)
        == if row < band.rows {
          after_chosen(was_black, marks, chosen, x, band.top + row)
        } else {
          was_black
        }
    }
  }
}

// The buffer is as it was, but for the mark's dots in the band's rows that are above `bottom`.
spec fn has_drawn(
  buffer: [u8],
  under: [u8],
  row_bytes: Size,
  band: Band,
  mark: Mark,
  bottom: Int,
) -> Bool {
  buffer.size == under.size and every row in 0..max_dots {
    every x in 0..row_bytes * 8 {
      was_black = is_set_in(under, row_bytes, x, row)
      is_set_in(buffer, row_bytes, x, row)
        == if row < band.rows and band.top + row < bottom {
          dots.after_mark(was_black, mark, x, band.top + row)
        } else {
          was_black
        }
    }
  }
}

proof fn rows_are_apart(row_bytes: Size, row: Int, other: Int) {
  claim if row < other { row * row_bytes + row_bytes <= other * row_bytes }
  claim if other < row { other * row_bytes + row_bytes <= row * row_bytes }
}

proof fn pattern_is_right(shade: Shade, x: Int, y: Int) {
  require x >= 0 and y >= 0
  claim has_bit(patterns[shade][y % pattern_rows], 7 - x % 8) == dots.is_shaded(shade, x, y)
}

spec fn Cells.are_of(self, mark: Mark) -> Bool {
  match mark.ink {
    :fill(_) => false
    :text(scale, characters) => @count == characters.size and @pitch == 6 and @scale == scale
    :image(scale, picture) => @count == picture.digits_per_row and @pitch == 4 and @scale == scale
  }
}

// Whether text or an image has a black dot here, before it's scaled.
spec fn is_inked(mark: Mark, column: Int, row: Int) -> Bool {
  match mark.ink {
    :fill(_) => false
    :text(_, characters) => dots.is_in_text(characters, column, row)
    :image(_, picture) => dots.is_in_image(picture, column, row)
  }
}

// The same once it's scaled, at this distance from its left edge.
spec fn is_inked_at(mark: Mark, scale: Length, x: Int, row: Int) -> Bool {
  opaque
  x >= 0 and is_inked(mark, x / scale, row)
}

// Whether a scaled cell has a black dot at this distance from its left edge.
spec fn is_in_cell(cell: u8, scale: Length, x: Int) -> Bool {
  opaque
  x >= 0 and has_bit(cell, 4 - x / scale)
}

spec fn is_cell_of(cell: u8, mark: Mark, cells: Cells, row: Int, column: Int) -> Bool {
  (every dot in 0..cells.pitch {
    has_bit(cell, 4 - dot) == is_inked(mark, column * cells.pitch + dot, row)
  }) and (cells.pitch >= 5 or not has_bit(cell, 0))
}

// Each possible cell at this scale is in the high bits of its word, with room to shift it in a
// byte.
spec fn are_scaled(words: Words, scale: Length) -> Bool {
  scale <= max_word_scale and every cell in 0..32 {
    words[cell] & 0xff == 0 and every x in 0..64 {
      has_bit(words[cell], 63 - x) == is_in_cell(u8(cell), scale, x)
    }
  }
}

proof fn ink_adds_black(was_black: Bool, mark: Mark, cells: Cells, x: Int, y: Int) {
  require cells.are_of(mark) and mark.y <= y < mark.y + mark.height
  claim dots.after_mark(was_black, mark, x, y)
    == (was_black or is_inked_at(mark, cells.scale, x - mark.x, (y - mark.y) / cells.scale))
  claim if is_inked_at(mark, cells.scale, x - mark.x, (y - mark.y) / cells.scale) {
    mark.x <= x < mark.x + mark.width
  }
}

proof fn cell_is_in_box(mark: Mark, cells: Cells, column: Int) {
  require cells.are_of(mark) and 0 <= column < cells.count
  claim 0 <= column * (cells.pitch * cells.scale)
  claim column * (cells.pitch * cells.scale) + min(cells.pitch, 5) * cells.scale <= mark.width
}

proof fn cell_is_in_place(cell: u8, mark: Mark, cells: Cells, row: Int, column: Int, x: Int) {
  require cells.are_of(mark) and column >= 0 and is_cell_of(cell, mark, cells, row, column)
  claim {
    left = column * (cells.pitch * cells.scale)
    is_in_cell(cell, cells.scale, x - left)
      == (left <= x < left + cells.pitch * cells.scale and is_inked_at(mark, cells.scale, x, row))
  }
}

proof fn word_has_dots(line: [u8], at: Int, x: Int) {
  require 0 <= at and at + 8 <= line.size and 0 <= x < 64
  claim has_bit(line.load_be64(at), 63 - x) == is_set(line, at * 8 + x)
}
