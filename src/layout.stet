// Lays a page out: which of its bands can be shared, and what each costs to draw.
part of library

pub fn Library.lay_out(self, take page: Page) -> Sheet {
  claim @has_laid_out(result) and result.bands.size == @grid.band_count()
  claim result.is_of(old page)

  // No band that has any of the page's own marks is left blank, or taken from another notice.
  claim every band, work in result.bands {
    if (old page).marks.any(mark => has_row_in(mark, @grid, band)) { work.source is :own }
  }

  // Nor is one that has any of a filled-in text.
  claim every band, work in result.bands {
    if is_filled_in((old page).filled, @grid, band) { work.source is :own }
  }

  // A band that isn't blank costs a wipe, and what's stated for the form's marks and the page's.
  claim every band, work in result.bands {
    work.source is :blank
      or work.cost
        == @costs.stated_wipe(@grid.paper, @grid.band_rows)
          + cost_in(@form_on(result), @grid, @costs, band)
          + cost_in((old page).marks, @grid, @costs, band)
  }

  Page { form, filled, marks } = take page
  if not filled.all((index, text) => @can_replace(form, index, text)) {
    panic("a filled-in text has to be on the paper, in the rows of the one that it replaces")
  }

  own = Layer.new(marks, @grid, @costs)
  wipe = @costs.wipe(@grid.paper, @grid.band_rows)
  bands = List.filled_by(@grid.band_count(), band => {
    under = @form_work(form, filled, band)
    source = if own.by_band[band].is_empty() { under.source } else { :own }
    Work { source, cost: if source is :blank { 0 } else { wipe + under.cost + own.costs[band] } }
  })

  Sheet { bands, form, filled, own }
}

fn Library.can_replace(self, form: Size?, index: Size, text: Mark) -> Bool {
  form is some(number)
    and text.has_rows_of(@forms[number].layer.marks[index])
    and @grid.paper.holds(text)
}

// The form's part of a band once it's filled in, without the wipe.
fn Library.form_work(self, form: Size?, filled: Replacements, band: Size) -> Work {
  proved require keeps_rows(@marks_of(form), filled, @grid.paper) and band < @grid.band_count()
  claim result.cost == cost_in(replaced(@marks_of(form), filled), @grid, @costs, band)

  index = form else return Work { source: :blank, cost: 0 }
  Form { layer, names } = @forms[index]
  if filled.any((_, text) => text.touches(@grid.band(band))) {
    return Work { source: :own, cost: @filled_cost(form, filled, band) }
  }

  proof filling_leaves_band(layer.marks, filled, @grid, band)
  source: Source = if names[band] is some(both) { :form(both.cut) } else { :blank }
  Work { source, cost: layer.costs[band] }
}

fn Library.filled_cost(self, form: Size?, filled: Replacements, band: Size) -> Int {
  proved require keeps_rows(@marks_of(form), filled, @grid.paper) and band < @grid.band_count()
  proved require if form is some(index) { index < @forms.size }
  claim result == cost_in(replaced(@marks_of(form), filled), @grid, @costs, band)

  selection = @form_marks(form, filled, band)
  proof only_touching_marks_cost(selection.drawn(), selection.marks.size, @grid, @costs, band)
  var cost = 0
  for done, index in selection.chosen {
    invariant cost == cost_of(selection.drawn(), selection.chosen[..done], @grid, @costs, band)

    cost += @costs.mark(selection.mark(index), @grid.band(band))
  }

  cost
}

// Returns the same sheet, but with an image's bands only shared where the whole image is repeated.
pub fn Library.uncut(self, take sheet: Sheet) -> Sheet {
  proved require @has_laid_out(sheet)
  claim @has_laid_out(result) and identical(result, Sheet { ..old sheet, bands: result.bands })
  claim every band, work in result.bands { work.cost == (old sheet).bands[band].cost }

  sheet.bands = @uncut_bands(sheet)
  sheet
}

pub fn Library.uncut_bands(self, sheet: Sheet) -> List<Work> {
  proved require @has_laid_out(sheet)

  var bands = sheet.bands
  form = sheet.form else return bands
  for band, names in @forms[form].names {
    if bands[band].source is :form(_) and names is some(both) {
      bands[band].source = :form(both.uncut)
    }
  }

  bands
}
