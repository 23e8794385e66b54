// The printer's mechanics, and the plan that it's given for a sheet.
import ./bands { Grid }
import ./costs { Micros }

// The paper moves one row of dots in each `row_time`, and sheets are at least `gap` apart.
pub data Machine { grid: Grid, buffers: Size, row_time: Micros, gap: Micros }

// How long after a sheet starts the printer begins to read a band, and is done with it.
pub fn Machine.due(self, band: Size) -> Int { @grid.band(band).top * @row_time }
pub fn Machine.printed(self, band: Size) -> Int { @grid.band(band).bottom() * @row_time }

pub fn Machine.sheet_time(self) -> Int { @grid.paper.height * @row_time }

pub data Draw { band: Size, buffer: Size, begin: Int }

// `draws` is in order of time. `feeds` has the buffer that each band is printed from, or none for
// a blank one. Times count from the start of the job.
pub data Plan { start: Int, draws: List<Draw>, feeds: List<Size?> }
