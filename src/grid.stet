// Divides the paper into bands, and says what a buffer with one of them looks like.
import ./dots
import ./page { Band, Length, Mark, Paper }

// The last band may be shorter than the others.
pub data Grid { paper: Paper, band_rows: Length }

pub fn Grid.band_count(self) -> Size { @paper.height.ceil_div(@band_rows) }
pub fn Grid.buffer_bytes(self) -> Size { @paper.row_bytes() * @band_rows }

// The first row of a band, or the paper's height for the band after the last.
pub spec fn Grid.top(self, band: Int) -> Int { min(band * @band_rows, @paper.height) }

pub fn Grid.band(self, index: Size) -> Band {
  claim result.top == @top(index) and result.top + result.rows == @top(index + 1)

  top = index * @band_rows
  Band { top, rows: min(@band_rows, @paper.height - top) }
}

// Whether a dot of a band is black, on a page with these marks on top of a form's.
pub spec fn Grid.is_black(self, form: [Mark], own: [Mark], band: Int, x: Int, row: Int) -> Bool {
  y = @top(band) + row
  y < @top(band + 1) and dots.after_marks(dots.is_black(form, x, y), own, x, y)
}

// Whether the buffer has that band, dot for dot, and nothing else.
pub spec fn Grid.shows(self, buffer: [u8], form: [Mark], own: [Mark], band: Int) -> Bool {
  every row in 0..@band_rows {
    every x in 0..@paper.row_bytes() * 8 {
      dots.is_set_in(buffer, @paper.row_bytes(), x, row) == @is_black(form, own, band, x, row)
    }
  }
}

pub spec fn Grid.is_white(self, buffer: [u8]) -> Bool { @shows(buffer, [], [], 0) }

// Whether these are just that band's rows.
pub spec fn Grid.are_rows_of(self, rows: [u8], form: [Mark], own: [Mark], band: Int) -> Bool {
  rows.size == (@top(band + 1) - @top(band)) * @paper.row_bytes() and @shows(rows, form, own, band)
}
