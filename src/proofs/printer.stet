// Why the printer prints the page's dots.
part of printer

// Each buffer that has been drawn for this sheet alone has the band that its label names.
spec fn Printer.has_own_bands(self, library: Library, sheet: Sheet) -> Bool {
  every buffer in @buffers {
    if buffer.label is :own(number, band) and number == @sheet_count {
      library.grid.shows(buffer.dots, library.marks_of(sheet.form), sheet.own_marks(), band)
    }
  }
}

proof fn has_the_band(library: Library, sheet: Sheet, band: Size, buffer: [u8], size: Size) {
  require library.has_laid_out(sheet) and band < sheet.bands.size and size <= buffer.size
  require size
    == (library.grid.top(band + 1) - library.grid.top(band)) * library.grid.paper.row_bytes()
  require match sheet.bands[band].source {
    :blank => library.grid.is_white(buffer)
    :form(strip) => library.is_strip(buffer, strip)
    :own => library.grid.shows(buffer, library.marks_of(sheet.form), sheet.own_marks(), band)
  }

  claim library.grid.are_rows_of(
    buffer[..size],
    library.marks_of(sheet.form),
    sheet.own_marks(),
    band,
  )

  match sheet.bands[band].source {
    :blank => library.blank_is_white(buffer, sheet, band)
    :form(strip) => library.strips_are_alike(buffer, strip, sheet, band)
    :own => {}
  }

  first_rows_show_it(
    library.grid,
    buffer,
    library.marks_of(sheet.form),
    sheet.own_marks(),
    band,
    size,
  )
}

proof fn first_rows_show_it(
  grid: Grid,
  buffer: [u8],
  form: [Mark],
  own: [Mark],
  band: Size,
  size: Size,
) {
  require grid.shows(buffer, form, own, band) and size <= buffer.size
  require size == (grid.top(band + 1) - grid.top(band)) * grid.paper.row_bytes()
  claim grid.shows(buffer[..size], form, own, band)

  row_bytes = grid.paper.row_bytes()
  rows = grid.top(band + 1) - grid.top(band)
  prove every row in 0..grid.band_rows {
    every x in 0..row_bytes * 8 {
      dots.is_set_in(buffer[..size], row_bytes, x, row)
        == (row < rows and dots.is_set_in(buffer, row_bytes, x, row))
    }
  }
}
