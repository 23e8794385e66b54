// Cuts pages into bands, estimates the work in each, and finds those that can be shared.
part proofs/bands

import ./catalog { BandNames, Catalog, Form, is_named }
import ./costs { Costs }
import ./grid { Grid }
import ./job { Page }
import ./layer {
  Layer, are_alike_in, cost_in, cost_of, has_row_in, only_touching_marks_cost,
  only_touching_marks_matter, others_may_differ, touching,
}
import ./page { Mark, Paper, Replacements, replaced }
import ./raster { Selection }

// Names the dots of a form's band. Bands that have the same strip look the same.
pub type Strip = Size

pub type Source =
  | blank        // Nothing is drawn, so it needs no buffer.
  | form(Strip)  // It has only a form's marks, so any notice may use it.
  | own          // It has marks of this page's, or a filled-in text, and is printed just once.

pub type Cost = Int where it >= 0
pub data Work { source: Source, cost: Cost }

// A page that's ready to be planned and drawn.
pub type Sheet {
  pub readonly bands: List<Work>,
  pub readonly form: Size?,
  filled: Replacements,
  own: Layer,
}

pub spec fn Sheet.own_marks(self) -> [Mark] { @own.marks }

pub spec fn Sheet.is_of(self, page: Page) -> Bool {
  @form == page.form and @filled == page.filled and @own.marks == page.marks
}

spec fn is_filled_in(filled: Replacements, grid: Grid, band: Int) -> Bool {
  any _, mark in filled { has_row_in(mark, grid, band) }
}

// Each filled-in text is on the paper, in the same rows as the mark that it replaces, so a form is
// only indexed once.
spec fn keeps_rows(marks: [Mark], filled: Replacements, paper: Paper) -> Bool {
  every index, mark in filled {
    index < marks.size and mark.has_rows_of(marks[index]) and paper.holds(mark)
  }
}

const no_replacements = Replacements()

// A job's forms.
pub type Library {
  pub readonly grid: Grid,
  pub readonly costs: Costs,
  forms: List<Form> = [],
  catalog: Catalog = Catalog.new(),
}
  claim every form in @forms {
    form.layer.is_indexed(@grid) and form.layer.is_priced(@grid, @costs)
  }
  claim every form in @forms { @catalog.has_named(form, @grid) }

pub spec fn Library.form_count(self) -> Size { @forms.size }

// The marks of a form, as they were added.
pub spec fn Library.marks_of(self, form: Size?) -> [Mark] {
  if form is some(index) and index < @forms.size { @forms[index].layer.marks } else { [] }
}

// The marks of a sheet's form, with its fields filled in.
pub spec fn Library.form_on(self, sheet: Sheet) -> [Mark] {
  replaced(@marks_of(sheet.form), sheet.filled)
}

// The library has one more form than before, with these marks, and the others are as they were.
pub spec fn Library.has_added(self, before: Library, marks: [Mark]) -> Bool {
  @form_count() == before.form_count() + 1
    and @marks_of(before.form_count()) == marks
    and every index in 0..before.form_count() { @marks_of(index) == before.marks_of(index) }
}

// Whether the sheet was laid out for this library.
pub spec fn Library.has_laid_out(self, sheet: Sheet) -> Bool {
  sheet.bands.size == @grid.band_count()
    and sheet.own.is_indexed(@grid)
    and (if sheet.form is some(index) { index < @forms.size })
    and keeps_rows(@marks_of(sheet.form), sheet.filled, @grid.paper)
    and every band, work in sheet.bands {
      is_own = not sheet.own.by_band[band].is_empty() or is_filled_in(sheet.filled, @grid, band)
      match work.source {
        :own => is_own
        :form(strip) => not is_own and is_named(@names_at(sheet.form, band), strip)
        :blank => not is_own and @names_at(sheet.form, band) is none
      }
    }
}

spec fn Library.names_at(self, form: Size?, band: Int) -> BandNames? {
  found = try @forms.get(try form)
  try found.names.get(band)
}

// Whether the buffer has a band of a form, and nothing else, and that band is this strip.
pub spec fn Library.is_strip(self, buffer: [u8], strip: Strip) -> Bool {
  any form in @forms {
    any band, other in form.names {
      is_named(other, strip) and @grid.shows(buffer, form.layer.marks, [], band)
    }
  }
}

// A buffer that was drawn for one notice is right for any other that has the same strip.
pub proof fn Library.strips_are_alike(self, buffer: [u8], strip: Strip, sheet: Sheet, band: Size) {
  require @has_laid_out(sheet)
    and band < sheet.bands.size
    and sheet.bands[band].source == :form(strip)
  require @is_strip(buffer, strip)
  claim @grid.shows(buffer, @form_on(sheet), sheet.own_marks(), band)

  if sheet.form is some(index) {
    prove every form in @forms {
      every other_band, other in form.names {
        if is_named(other, strip) and @grid.shows(buffer, form.layer.marks, [], other_band) {
          @grid.shows(buffer, @forms[index].layer.marks, [], band)
        }
      }
    } by {
      @catalog.shows_both(@grid, buffer, strip, form, other_band, @forms[index], band)
    }
  }

  filling_leaves_band(@marks_of(sheet.form), sheet.filled, @grid, band)
  only_touching_marks_matter(sheet.own.marks, @grid, band)
}

// A band that's left blank has no black dots on the page.
pub proof fn Library.blank_is_white(self, buffer: [u8], sheet: Sheet, band: Size) {
  require @has_laid_out(sheet) and band < sheet.bands.size and sheet.bands[band].source is :blank
  claim @grid.shows(buffer, @form_on(sheet), sheet.own_marks(), band) == @grid.is_white(buffer)

  filling_leaves_band(@marks_of(sheet.form), sheet.filled, @grid, band)
  only_touching_marks_matter(@marks_of(sheet.form), @grid, band)
  only_touching_marks_matter(sheet.own.marks, @grid, band)
  prove touching(@marks_of(sheet.form), @marks_of(sheet.form).size, @grid, band).is_empty()
  prove every row in 0..@grid.band_rows {
    every x in 0..@grid.paper.row_bytes() * 8 {
      not @grid.is_black(@form_on(sheet), sheet.own_marks(), band, x, row)
    }
  }
}

pub fn Library.new(grid: Grid, costs: Costs) -> Library { Library { grid, costs } }

pub fn Library.add_form(edit self, take marks: List<Mark>) {
  claim @has_added(old self, old marks)

  // A strip that's in a buffer is still that strip.
  claim every buffer: List<u8> {
    every strip: Strip {
      if (old self).is_strip(buffer, strip) { @is_strip(buffer, strip) }
    }
  }

  layer = Layer.new(marks, @grid, @costs)
  @forms.push(@catalog.name_bands(layer, @grid))
}

pub fn Library.lay_out(self, take page: Page) -> Sheet {
  claim @has_laid_out(result) and result.bands.size == @grid.band_count()
  claim result.is_of(old page)

  // No band that has any of the page's own marks is left blank, or taken from another notice.
  claim every band, work in result.bands {
    if (old page).marks.any(mark => has_row_in(mark, @grid, band)) { work.source is :own }
  }

  // Nor is one that has any of a filled-in text.
  claim every band, work in result.bands {
    if is_filled_in((old page).filled, @grid, band) { work.source is :own }
  }

  // A band that isn't blank costs a wipe, and what's stated for the form's marks and the page's.
  claim every band, work in result.bands {
    work.source is :blank
      or work.cost
        == @costs.stated_wipe(@grid.paper, @grid.band_rows)
          + cost_in(@form_on(result), @grid, @costs, band)
          + cost_in((old page).marks, @grid, @costs, band)
  }

  Page { form, filled, marks } = take page
  own = Layer.new(marks, @grid, @costs)
  wipe = @costs.wipe(@grid.paper, @grid.band_rows)
  var bands = List.filled_by(@grid.band_count(), band => {
    (names, form_cost) = @form_band(form, band)
    if not own.by_band[band].is_empty() {
      Work { source: :own, cost: wipe + form_cost + own.costs[band] }
    } else if names is some(both) {
      Work { source: :form(both.cut), cost: wipe + form_cost }
    } else {
      Work { source: :blank, cost: 0 }
    }
  })

  if not filled.is_empty() {
    @add_filled(edit bands, form else panic("only a form is filled in"), filled, own)
  }

  prove every band in 0..bands.size {
    if not is_filled_in(filled, @grid, band) {
      cost_in(replaced(@marks_of(form), filled), @grid, @costs, band)
        == cost_in(@marks_of(form), @grid, @costs, band)
    }
  } by {
    filling_leaves_band(@marks_of(form), filled, @grid, band)
  }

  Sheet { bands, form, filled, own }
}

// Returns the same sheet, but with an image's bands only shared where the whole image is repeated.
pub fn Library.uncut(self, take sheet: Sheet) -> Sheet {
  proved require @has_laid_out(sheet)
  claim @has_laid_out(result) and identical(result, Sheet { ..old sheet, bands: result.bands })
  claim every band, work in result.bands { work.cost == (old sheet).bands[band].cost }

  form = sheet.form else return sheet
  for band, names in @forms[form].names {
    if sheet.bands[band].source is :form(_) and names is some(both) {
      sheet.bands[band].source = :form(both.uncut)
    }
  }

  sheet
}

fn Library.form_band(self, form: Size?, band: Size) -> (BandNames?, Int) {
  index = form else return (none, 0)
  (@forms[index].names[band], @forms[index].layer.costs[band])
}

// Makes each band that a filled-in text touches the sheet's own, at its new cost.
fn Library.add_filled(self, edit bands: [Work], form: Size, filled: Replacements, own: Layer) {
  require form < @forms.size and bands.size == own.costs.size == @grid.band_count()
  require filled.all((index, mark) => mark.has_rows_of(@forms[form].layer.marks[index]))
  require filled.all((_, mark) => @grid.paper.holds(mark))
  claim every band, work in bands {
    if is_filled_in(filled, @grid, band) {
      work.source is :own
        and work.cost
          == @costs.stated_wipe(@grid.paper, @grid.band_rows)
            + cost_in(replaced(@marks_of(form), filled), @grid, @costs, band)
            + own.costs[band]
    } else {
      work == (old bands)[band]
    }
  }

  wipe = @costs.wipe(@grid.paper, @grid.band_rows)
  for band in 0..bands.size {
    if filled.any((_, mark) => mark.touches(@grid.band(band))) {
      cost = wipe + @filled_cost(form, filled, band) + own.costs[band]
      bands[band] = Work { source: :own, cost }
    }
  }
}

fn Library.filled_cost(self, form: Size?, filled: Replacements, band: Size) -> Int {
  proved require keeps_rows(@marks_of(form), filled, @grid.paper) and band < @grid.band_count()
  proved require if form is some(index) { index < @forms.size }
  claim result == cost_in(replaced(@marks_of(form), filled), @grid, @costs, band)

  selection = @form_marks(form, filled, band)
  proof only_touching_marks_cost(selection.drawn(), selection.marks.size, @grid, @costs, band)
  var cost = 0
  for done, index in selection.chosen {
    invariant cost == cost_of(selection.drawn(), selection.chosen[..done], @grid, @costs, band)

    cost += @costs.mark(selection.mark(index), @grid.band(band))
  }

  cost
}

// Replaces all that's in the buffer with one band of a sheet.
pub fn Library.draw(self, edit buffer: [u8], sheet: Sheet, band: Size) {
  proved require @has_laid_out(sheet) and band < sheet.bands.size
  proved require buffer.size == @grid.buffer_bytes()
  claim never panics
  claim @grid.shows(buffer, @form_on(sheet), sheet.own_marks(), band)

  // A band that other notices may print has nothing in it but the form, with nothing filled in.
  claim if sheet.bands[band].source is :form(strip) { @is_strip(buffer, strip) }
  claim if sheet.bands[band].source is not :own {
    @grid.shows(buffer, @marks_of(sheet.form), [], band)
  }

  own = if sheet.bands[band].source is :own {
    sheet.own.select(no_replacements, band)
  } else {
    no_marks()
  }

  form = @form_marks(sheet.form, sheet.filled, band)
  raster.draw(edit buffer, @grid.paper, @grid.band(band), form, own)
  prove form.drawn() == @form_on(sheet)
  prove own.drawn() == own.marks
  proof only_touching_marks_matter(@form_on(sheet), @grid, band)
  proof only_touching_marks_matter(sheet.own.marks, @grid, band)
  prove @grid.shows(buffer, @form_on(sheet), sheet.own_marks(), band)
  prove if sheet.bands[band].source is not :own {
    @grid.shows(buffer, @marks_of(sheet.form), [], band)
  } by {
    filling_leaves_band(@marks_of(sheet.form), sheet.filled, @grid, band)
  }
}

fn Library.form_marks(self, form: Size?, filled: Replacements, band: Size) -> Selection {
  proved require keeps_rows(@marks_of(form), filled, @grid.paper)
  claim result.chosen == touching(result.drawn(), result.marks.size, @grid, band)

  if form is some(index) { @forms[index].layer.select(filled, band) } else { no_marks() }
}

fn no_marks() -> Selection {
  Selection { marks: [], replacements: no_replacements, chosen: [] }
}
