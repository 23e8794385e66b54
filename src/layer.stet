// Indexes a form's or a page's marks by the bands that they touch.
part proofs/layer

import ./costs { Costs }
import ./dots
import ./grid { Grid }
import ./page { Mark, Replacements }
import ./raster { Selection }

// Marks, and for each band, which of them touch it and what they cost there.
pub type Layer {
  pub readonly marks: List<Mark>,
  pub readonly by_band: List<List<Size>>,
  pub readonly costs: List<Int>,
}

pub spec fn has_row_in(mark: Mark, grid: Grid, band: Int) -> Bool {
  mark.y < (band + 1) * grid.band_rows and band * grid.band_rows < mark.y + mark.height
}

// The stated cost of drawing these marks in one band.
pub spec fn cost_in(marks: [Mark], grid: Grid, costs: Costs, band: Int) -> Int {
  claim result >= 0

  last = marks.last() else return 0
  cost_in(marks[..marks.size - 1], grid, costs, band)
    + costs.stated(last, grid.top(band), grid.top(band + 1))
}

// The positions of those of the first `count` marks that have a row in the band.
pub spec fn touching(marks: [Mark], count: Int, grid: Grid, band: Int) -> [Size] {
  require 0 <= count <= marks.size and count <= Size.largest()
  claim every index in result { index < count and has_row_in(marks[index], grid, band) }
  claim every index in 0..count {
    if has_row_in(marks[index], grid, band) { result.has(index) }
  }

  if count == 0 { return [] }
  above = touching(marks, count - 1, grid, band)
  if has_row_in(marks[count - 1], grid, band) { above + [count - 1] } else { above }
}

pub spec fn Layer.is_indexed(self, grid: Grid) -> Bool {
  (every mark in @marks { grid.paper.holds(mark) })
    and @by_band.size == grid.band_count()
    and every band, chosen in @by_band { chosen == touching(@marks, @marks.size, grid, band) }
}

pub spec fn Layer.is_priced(self, grid: Grid, costs: Costs) -> Bool {
  @costs.size == grid.band_count()
    and every band, cost in @costs { cost == cost_in(@marks, grid, costs, band) }
}

pub fn Layer.new(take marks: List<Mark>, grid: Grid, costs: Costs) -> Layer {
  require marks.all(mark => grid.paper.holds(mark))
  claim result.marks == old marks and result.is_indexed(grid) and result.is_priced(grid, costs)

  var by_band = List.filled(grid.band_count(), List<Size>())
  var totals = List.filled(grid.band_count(), 0)
  for index, mark in marks {
    // Each band has the cost and the positions of the marks so far.
    invariant every band, cost in totals { cost == cost_in(marks[..index], grid, costs, band) }
    invariant every band, chosen in by_band { chosen == touching(marks, index, grid, band) }

    for band in mark.y / grid.band_rows..mark.bottom().ceil_div(grid.band_rows) {
      by_band[band].push(index)
      totals[band] += costs.mark(mark, grid.band(band))
    }
  }

  Layer { marks, by_band, costs: totals }
}

pub fn Layer.select(self, replacements: Replacements, band: Size) -> Selection {
  Selection { marks: @marks, replacements, chosen: @by_band[band] }
}
