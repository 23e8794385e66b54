// Why a band has the page's dots.
part of bands

proof fn only_touching_marks_matter(marks: [Mark], grid: Grid, band: Size) {
  require marks.size <= Size.largest()
  claim every was_black: Bool {
    every y in grid.top(band)..grid.top(band + 1) {
      every x in 0..grid.paper.row_bytes() * 8 {
        raster.after_chosen(was_black, marks, touching(marks, marks.size, grid, band), x, y)
          == dots.after_marks(was_black, marks, x, y)
      }
    }
  } by {
    skips_others(was_black, marks, marks.size, grid, band, x, y)
  }
}

proof fn skips_others(
  was_black: Bool,
  marks: [Mark],
  count: Size,
  grid: Grid,
  band: Size,
  x: Int,
  y: Int,
) {
  require count <= marks.size and grid.top(band) <= y < grid.top(band + 1)
  claim raster.after_chosen(was_black, marks, touching(marks, count, grid, band), x, y)
    == dots.after_marks(was_black, marks[..count], x, y)
  decreases count

  if count > 0 { skips_others(was_black, marks, count - 1, grid, band, x, y) }
}
