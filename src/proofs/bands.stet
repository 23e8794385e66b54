// Why a band has the page's dots.
part of bands

// A band that no filled-in text touches looks and costs the same on every sheet.
proof fn filling_leaves_band(marks: [Mark], filled: Replacements, grid: Grid, band: Size) {
  require keeps_rows(marks, filled, grid.paper) and not is_filled_in(filled, grid, band)
  claim are_alike_in(replaced(marks, filled), marks, grid, band)

  others_may_differ(replaced(marks, filled), marks, grid, band)
}
