// Draws a sheet's bands in the printer's buffers.
part of library

// Replaces all that's in the buffer with one band of a sheet.
pub fn Library.draw(self, edit buffer: [u8], sheet: Sheet, band: Size) {
  proved require @has_laid_out(sheet) and band < sheet.bands.size
  proved require buffer.size == @grid.buffer_bytes()
  claim never panics
  claim @grid.shows(buffer, @form_on(sheet), sheet.own_marks(), band)

  // A band that other notices may print has nothing in it but the form, with nothing filled in.
  claim if sheet.bands[band].source is :form(strip) { @is_strip(buffer, strip) }
  claim if sheet.bands[band].source is not :own {
    @grid.shows(buffer, @marks_of(sheet.form), [], band)
  }

  own = if sheet.bands[band].source is :own {
    sheet.own.select(no_replacements, band)
  } else {
    no_marks()
  }

  form = @form_marks(sheet.form, sheet.filled, band)
  raster.draw(edit buffer, @grid.paper, @grid.band(band), form, own)
  prove form.drawn() == @form_on(sheet)
  prove own.drawn() == own.marks
  proof only_touching_marks_matter(@form_on(sheet), @grid, band)
  proof only_touching_marks_matter(sheet.own.marks, @grid, band)
  prove @grid.shows(buffer, @form_on(sheet), sheet.own_marks(), band)
  prove if sheet.bands[band].source is not :own {
    @grid.shows(buffer, @marks_of(sheet.form), [], band)
  } by {
    filling_leaves_band(@marks_of(sheet.form), sheet.filled, @grid, band)
  }
}
