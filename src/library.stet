// Keeps a job's forms. layout.stet lays a page out on them as a sheet, and drawing.stet draws a
// sheet's bands.
part layout, drawing, proofs/library

import ./bands { Source, Strip, Work }
import ./catalog { BandNames, Catalog, Form, is_named }
import ./costs { Costs }
import ./grid { Grid }
import ./job { Page }
import ./layer {
  Layer, are_alike_in, cost_in, cost_of, has_row_in, only_touching_marks_cost,
  only_touching_marks_matter, others_may_differ, touching,
}
import ./page { Mark, Paper, Replacements, replaced }
import ./raster { Selection }

// A page that's ready to be planned and drawn.
pub type Sheet {
  pub readonly bands: List<Work>,
  pub readonly form: Size?,
  filled: Replacements,
  own: Layer,
}

pub spec fn Sheet.own_marks(self) -> [Mark] { @own.marks }

pub spec fn Sheet.is_of(self, page: Page) -> Bool {
  @form == page.form and @filled == page.filled and @own.marks == page.marks
}

spec fn is_filled_in(filled: Replacements, grid: Grid, band: Int) -> Bool {
  any _, mark in filled { has_row_in(mark, grid, band) }
}

// Each filled-in text is on the paper, in the same rows as the mark that it replaces, so a form is
// only indexed once.
spec fn keeps_rows(marks: [Mark], filled: Replacements, paper: Paper) -> Bool {
  every index, mark in filled {
    index < marks.size and mark.has_rows_of(marks[index]) and paper.holds(mark)
  }
}

pub type Library {
  pub readonly grid: Grid,
  pub readonly costs: Costs,
  forms: List<Form> = [],
  catalog: Catalog = Catalog.new(),
}
  claim every form in @forms {
    form.layer.is_indexed(@grid) and form.layer.is_priced(@grid, @costs)
  }
  claim every form in @forms { @catalog.has_named(form, @grid) }

pub spec fn Library.form_count(self) -> Size { @forms.size }

// The marks of a form, as they were added.
pub spec fn Library.marks_of(self, form: Size?) -> [Mark] {
  if form is some(index) and index < @forms.size { @forms[index].layer.marks } else { [] }
}

// The marks of a sheet's form, with its fields filled in.
pub spec fn Library.form_on(self, sheet: Sheet) -> [Mark] {
  replaced(@marks_of(sheet.form), sheet.filled)
}

// The library has one more form than before, with these marks, and the others are as they were.
pub spec fn Library.has_added(self, before: Library, marks: [Mark]) -> Bool {
  @form_count() == before.form_count() + 1
    and @marks_of(before.form_count()) == marks
    and every index in 0..before.form_count() { @marks_of(index) == before.marks_of(index) }
}

// Whether the sheet was laid out for this library.
pub spec fn Library.has_laid_out(self, sheet: Sheet) -> Bool {
  sheet.bands.size == @grid.band_count()
    and sheet.own.is_indexed(@grid)
    and (if sheet.form is some(index) { index < @forms.size })
    and keeps_rows(@marks_of(sheet.form), sheet.filled, @grid.paper)
    and every band, work in sheet.bands {
      is_own = not sheet.own.by_band[band].is_empty() or is_filled_in(sheet.filled, @grid, band)
      match work.source {
        :own => is_own
        :form(strip) => not is_own and is_named(@names_at(sheet.form, band), strip)
        :blank => not is_own and @names_at(sheet.form, band) is none
      }
    }
}

spec fn Library.names_at(self, form: Size?, band: Int) -> BandNames? {
  found = try @forms.get(try form)
  try found.names.get(band)
}

// Whether the buffer has a band of a form, and nothing else, and that band is this strip.
pub spec fn Library.is_strip(self, buffer: [u8], strip: Strip) -> Bool {
  any form in @forms {
    any band, other in form.names {
      is_named(other, strip) and @grid.shows(buffer, form.layer.marks, [], band)
    }
  }
}

pub fn Library.new(grid: Grid, costs: Costs) -> Library { Library { grid, costs } }

pub fn Library.add_form(edit self, take marks: List<Mark>) {
  claim @has_added(old self, old marks)

  // A strip that's in a buffer is still that strip.
  claim every buffer: List<u8> {
    every strip: Strip {
      if (old self).is_strip(buffer, strip) { @is_strip(buffer, strip) }
    }
  }

  layer = Layer.new(marks, @grid, @costs)
  @forms.push(@catalog.name_bands(layer, @grid))
}

fn Library.form_marks(self, form: Size?, filled: Replacements, band: Size) -> Selection {
  proved require keeps_rows(@marks_of(form), filled, @grid.paper)
  claim result.chosen == touching(result.drawn(), result.marks.size, @grid, band)

  if form is some(index) { @forms[index].layer.select(filled, band) } else { no_marks() }
}

const no_replacements = Replacements()

fn no_marks() -> Selection {
  Selection { marks: [], replacements: no_replacements, chosen: [] }
}
