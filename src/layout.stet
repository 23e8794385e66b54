// Lays a page out: which of its bands can be shared, and what each costs to draw.
part of library

pub fn Library.lay_out(self, take page: Page) -> Sheet {
  claim @has_laid_out(result) and result.bands.size == @grid.band_count()
  claim result.is_of(old page)

  // No band that has any of the page's own marks is left blank, or taken from another notice.
  claim every band, work in result.bands {
    if (old page).marks.any(mark => has_row_in(mark, @grid, band)) { work.source is :own }
  }

  // Nor is one that has any of a filled-in text.
  claim every band, work in result.bands {
    if is_filled_in((old page).filled, @grid, band) { work.source is :own }
  }

  // A band that isn't blank costs a wipe, and what's stated for the form's marks and the page's.
  claim every band, work in result.bands {
    work.source is :blank
      or work.cost
        == @costs.stated_wipe(@grid.paper, @grid.band_rows)
          + cost_in(@form_on(result), @grid, @costs, band)
          + cost_in((old page).marks, @grid, @costs, band)
  }

  Page { form, filled, marks } = take page
  own = Layer.new(marks, @grid, @costs)
  wipe = @costs.wipe(@grid.paper, @grid.band_rows)
  var bands = List.filled_by(@grid.band_count(), band => {
    (names, form_cost) = @form_band(form, band)
    if not own.by_band[band].is_empty() {
      Work { source: :own, cost: wipe + form_cost + own.costs[band] }
    } else if names is some(both) {
      Work { source: :form(both.cut), cost: wipe + form_cost }
    } else {
      Work { source: :blank, cost: 0 }
    }
  })

  if not filled.is_empty() {
    @add_filled(edit bands, form else panic("only a form is filled in"), filled, own)
  }

  prove every band in 0..bands.size {
    if not is_filled_in(filled, @grid, band) {
      cost_in(replaced(@marks_of(form), filled), @grid, @costs, band)
        == cost_in(@marks_of(form), @grid, @costs, band)
    }
  } by {
    filling_leaves_band(@marks_of(form), filled, @grid, band)
  }

  Sheet { bands, form, filled, own }
}

// Returns the same sheet, but with an image's bands only shared where the whole image is repeated.
pub fn Library.uncut(self, take sheet: Sheet) -> Sheet {
  proved require @has_laid_out(sheet)
  claim @has_laid_out(result) and identical(result, Sheet { ..old sheet, bands: result.bands })
  claim every band, work in result.bands { work.cost == (old sheet).bands[band].cost }

  form = sheet.form else return sheet
  for band, names in @forms[form].names {
    if sheet.bands[band].source is :form(_) and names is some(both) {
      sheet.bands[band].source = :form(both.uncut)
    }
  }

  sheet
}

fn Library.form_band(self, form: Size?, band: Size) -> (BandNames?, Int) {
  index = form else return (none, 0)
  (@forms[index].names[band], @forms[index].layer.costs[band])
}

// Makes each band that a filled-in text touches the sheet's own, at its new cost.
fn Library.add_filled(self, edit bands: [Work], form: Size, filled: Replacements, own: Layer) {
  require form < @forms.size and bands.size == own.costs.size == @grid.band_count()
  require filled.all((index, mark) => mark.has_rows_of(@forms[form].layer.marks[index]))
  require filled.all((_, mark) => @grid.paper.holds(mark))
  claim every band, work in bands {
    if is_filled_in(filled, @grid, band) {
      work.source is :own
        and work.cost
          == @costs.stated_wipe(@grid.paper, @grid.band_rows)
            + cost_in(replaced(@marks_of(form), filled), @grid, @costs, band)
            + own.costs[band]
    } else {
      work == (old bands)[band]
    }
  }

  wipe = @costs.wipe(@grid.paper, @grid.band_rows)
  for band in 0..bands.size {
    if filled.any((_, mark) => mark.touches(@grid.band(band))) {
      cost = wipe + @filled_cost(form, filled, band) + own.costs[band]
      bands[band] = Work { source: :own, cost }
    }
  }
}

fn Library.filled_cost(self, form: Size?, filled: Replacements, band: Size) -> Int {
  proved require keeps_rows(@marks_of(form), filled, @grid.paper) and band < @grid.band_count()
  proved require if form is some(index) { index < @forms.size }
  claim result == cost_in(replaced(@marks_of(form), filled), @grid, @costs, band)

  selection = @form_marks(form, filled, band)
  proof only_touching_marks_cost(selection.drawn(), selection.marks.size, @grid, @costs, band)
  var cost = 0
  for done, index in selection.chosen {
    invariant cost == cost_of(selection.drawn(), selection.chosen[..done], @grid, @costs, band)

    cost += @costs.mark(selection.mark(index), @grid.band(band))
  }

  cost
}
