// Why only the marks that touch a band matter to its dots and its cost.
part of layer

pub proof fn only_touching_marks_matter(marks: [Mark], grid: Grid, band: Size) {
  require marks.size <= Size.largest()
  claim every was_black: Bool {
    every y in grid.top(band)..grid.top(band + 1) {
      every x in 0..grid.paper.row_bytes() * 8 {
        raster.after_chosen(was_black, marks, touching(marks, marks.size, grid, band), x, y)
          == dots.after_marks(was_black, marks, x, y)
      }
    }
  } by {
    skips_others(was_black, marks, marks.size, grid, band, x, y)
  }
}

proof fn skips_others(
  was_black: Bool,
  marks: [Mark],
  count: Size,
  grid: Grid,
  band: Size,
  x: Int,
  y: Int,
) {
  require count <= marks.size and grid.top(band) <= y < grid.top(band + 1)
  claim raster.after_chosen(was_black, marks, touching(marks, count, grid, band), x, y)
    == dots.after_marks(was_black, marks[..count], x, y)
  decreases count

  if count > 0 { skips_others(was_black, marks, count - 1, grid, band, x, y) }
}

pub spec fn cost_of(marks: [Mark], chosen: [Size], grid: Grid, costs: Costs, band: Int) -> Int {
  last = chosen.last() else return 0
  others = cost_of(marks, chosen[..chosen.size - 1], grid, costs, band)
  mark = marks.get(last) else return others
  others + costs.stated(mark, grid.top(band), grid.top(band + 1))
}

pub proof fn only_touching_marks_cost(
  marks: [Mark],
  count: Size,
  grid: Grid,
  costs: Costs,
  band: Size,
) {
  require count <= marks.size
  claim cost_in(marks[..count], grid, costs, band)
    == cost_of(marks, touching(marks, count, grid, band), grid, costs, band)
  decreases count

  if count > 0 {
    only_touching_marks_cost(marks, count - 1, grid, costs, band)
  }
}

pub spec fn are_alike_in(one: [Mark], other: [Mark], grid: Grid, band: Int) -> Bool {
  (every costs: Costs {
    cost_in(one, grid, costs, band) == cost_in(other, grid, costs, band)
  })
    and every y in grid.top(band)..grid.top(band + 1) {
      every x in 0..grid.paper.row_bytes() * 8 {
        dots.is_black(one, x, y) == dots.is_black(other, x, y)
      }
    }
}

pub proof fn others_may_differ(one: [Mark], other: [Mark], grid: Grid, band: Size) {
  require one.size == other.size and every index, mark in one {
    mark == other[index]
      or not (has_row_in(mark, grid, band) or has_row_in(other[index], grid, band))
  }

  claim are_alike_in(one, other, grid, band)
  decreases one.size

  if one.size > 0 {
    others_may_differ(one[..one.size - 1], other[..other.size - 1], grid, band)
  }
}

// A dot of a band after the first `count` of its marks. It's white if it's below a short band.
pub spec fn Layer.is_black(self, grid: Grid, band: Int, count: Int, x: Int, row: Int) -> Bool {
  require 0 <= band < @by_band.size and 0 <= count <= @by_band[band].size

  y = grid.top(band) + row
  y < grid.top(band + 1) and raster.after_chosen(false, @marks, @by_band[band][..count], x, y)
}
