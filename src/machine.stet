// The printer's mechanics, and the plan that it's given for a sheet.
import ./costs { Micros }
import ./grid { Grid }

pub type RowTime = Int where 1 <= it <= 1_000_000

// A job's sheets have to end by this time, so that no sum of times comes near to overflowing.
pub const max_years = 2000
pub const max_time = max_years * 365 * 24 * 3600 * 1_000_000
pub type Time = Int where 0 <= it <= max_time

// The paper moves one row of dots in each `row_time`, and sheets are at least `gap` apart.
pub data Machine { grid: Grid, buffers: Size, row_time: RowTime, gap: Micros }

// How long after a sheet starts the paper has moved past this many bands. The last may be short.
pub spec fn Machine.time_past(self, bands: Int) -> Int { @grid.top(bands) * @row_time }

pub proof fn Machine.time_goes_on(self, earlier: Int, later: Int) {
  require 0 <= earlier <= later
  claim 0 <= @time_past(earlier) <= @time_past(later)
  claim if earlier < later and earlier < @grid.band_count() {
    @time_past(earlier) < @time_past(later)
  }
}

// How long after a sheet starts the printer begins to read a band.
pub fn Machine.due(self, band: Size) -> Int {
  claim result == @time_past(band)

  @grid.band(band).top * @row_time
}

// How long after a sheet starts the printer is done with a band.
pub fn Machine.printed(self, band: Size) -> Int {
  claim result == @time_past(band + 1)

  @grid.band(band).bottom() * @row_time
}

pub fn Machine.sheet_time(self) -> Int {
  claim result == @time_past(@grid.band_count())

  @grid.paper.height * @row_time
}

pub data Draw { band: Size, buffer: Size, begin: Int }

// `draws` is in order of time. `feeds` has the buffer that each band is printed from, or none for
// a blank one. Times count from the start of the job.
pub data Plan { start: Int, draws: List<Draw>, feeds: List<Size?> }
