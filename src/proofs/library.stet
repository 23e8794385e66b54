// Why a band has the page's dots.
part of library

// A band that no filled-in text touches looks and costs the same on every sheet.
proof fn filling_leaves_band(marks: [Mark], filled: Replacements, grid: Grid, band: Size) {
  require keeps_rows(marks, filled, grid.paper) and not is_filled_in(filled, grid, band)
  claim are_alike_in(replaced(marks, filled), marks, grid, band)

  others_may_differ(replaced(marks, filled), marks, grid, band)
}

// A buffer that was drawn for one notice is right for any other that has the same strip.
pub proof fn Library.strips_are_alike(self, buffer: [u8], strip: Strip, sheet: Sheet, band: Size) {
  require @has_laid_out(sheet)
    and band < sheet.bands.size
    and sheet.bands[band].source == :form(strip)
  require @is_strip(buffer, strip)
  claim @grid.shows(buffer, @form_on(sheet), sheet.own_marks(), band)

  if sheet.form is some(index) {
    prove every form in @forms {
      every other_band, other in form.names {
        if is_named(other, strip) and @grid.shows(buffer, form.layer.marks, [], other_band) {
          @grid.shows(buffer, @forms[index].layer.marks, [], band)
        }
      }
    } by {
      @catalog.shows_both(@grid, buffer, strip, form, other_band, @forms[index], band)
    }
  }

  filling_leaves_band(@marks_of(sheet.form), sheet.filled, @grid, band)
  only_touching_marks_matter(sheet.own.marks, @grid, band)
}

// A band that's left blank has no black dots on the page.
pub proof fn Library.blank_is_white(self, buffer: [u8], sheet: Sheet, band: Size) {
  require @has_laid_out(sheet) and band < sheet.bands.size and sheet.bands[band].source is :blank
  claim @grid.shows(buffer, @form_on(sheet), sheet.own_marks(), band) == @grid.is_white(buffer)

  filling_leaves_band(@marks_of(sheet.form), sheet.filled, @grid, band)
  only_touching_marks_matter(@marks_of(sheet.form), @grid, band)
  only_touching_marks_matter(sheet.own.marks, @grid, band)
  prove touching(@marks_of(sheet.form), @marks_of(sheet.form).size, @grid, band).is_empty()
  prove every row in 0..@grid.band_rows {
    every x in 0..@grid.paper.row_bytes() * 8 {
      not @grid.is_black(@form_on(sheet), sheet.own_marks(), band, x, row)
    }
  }
}
