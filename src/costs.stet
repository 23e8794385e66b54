// The stated costs of drawing. All times in this program are in whole microseconds.
import ./page { Band, Length, Mark, Paper }

pub type Micros = Int where 0 <= it <= 60_000_000
pub type Rate = Int where 1 <= it <= 1_000_000_000  // Dots in a microsecond.

pub data Costs {
  mark_time: Micros,
  wipe_rate: Rate,
  fill_rate: Rate,
  text_rate: Rate,
  image_rate: Rate,
}

// The whole buffer is wiped before any band is drawn in it, even for a short last band.
pub spec fn Costs.stated_wipe(self, paper: Paper, band_rows: Length) -> Int {
  (paper.width * band_rows).ceil_div(@wipe_rate)
}

// What README.md says that a mark costs in the rows from `top` up to `bottom`.
pub spec fn Costs.stated(self, mark: Mark, top: Int, bottom: Int) -> Int {
  claim result >= 0

  rows = min(mark.y + mark.height, bottom) - max(mark.y, top)
  if rows <= 0 { return 0 }
  match mark.ink {
    :fill(_) => @mark_time + (rows * mark.width).ceil_div(@fill_rate)
    :text(_, _) => @mark_time + (rows * mark.width).ceil_div(@text_rate)
    :image(_, _) => @mark_time + (rows * mark.width).ceil_div(@image_rate)
  }
}

pub fn Costs.wipe(self, paper: Paper, band_rows: Length) -> Int {
  claim result == @stated_wipe(paper, band_rows)

  (paper.width * band_rows).ceil_div(@wipe_rate)
}

// A mark is charged in each band that it touches, for the part of its box that's in the band.
pub fn Costs.mark(self, mark: Mark, band: Band) -> Int {
  require mark.touches(band)
  claim result == @stated(mark, band.top, band.top + band.rows)

  rows = min(mark.bottom(), band.bottom()) - max(mark.y, band.top)
  rate = match mark.ink {
    :fill(_) => @fill_rate
    :text(_, _) => @text_rate
    :image(_, _) => @image_rate
  }

  @mark_time + (rows * mark.width).ceil_div(rate)
}
