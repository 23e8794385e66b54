import ./costs { Costs }
import ./grid { Grid }
import ./job { Page }
import ./page { Mark, Paper }

// Three bands of one row each, which take 10 to print. The first two cost 4 and the last is blank.
const three_bands = Grid { paper: Paper { width: 8, height: 3 }, band_rows: 1 }
const prices = Costs { mark_time: 2, wipe_rate: 8, fill_rate: 8, text_rate: 8, image_rate: 8 }

// Prints the same page once for each plan.
fn follow(plans: [Plan]) -> List<u8> {
  marks: List<Mark> = [
    Mark { x: 0, y: 0, width: 4, height: 1, ink: :fill(16) },
    Mark { x: 4, y: 1, width: 4, height: 1, ink: :fill(16) },
  ]
  follow_on(three_bands, marks, plans)
}

fn follow_on(grid: Grid, marks: [Mark], plans: [Plan]) -> List<u8> {
  library = Library.new(grid, prices)
  sheet = library.lay_out(Page { form: none, marks })
  var printer = Printer.new(Machine { grid, buffers: 2, row_time: 10, gap: 5 })
  var dots = List<u8>()
  for plan in plans {
    printer.print(
      library,
      sheet,
      plan,
      proof_only(safety.idle(printer.machine)),
      rows => dots.extend(rows),
    )
  }

  dots
}

// The first band goes in buffer 0, and the second in `buffer`.
fn plan_of(start: Int, first_begin: Int, second_begin: Int, buffer: Size = 1) -> Plan {
  draws: List<Draw> = [
    Draw { band: 0, buffer: 0, begin: first_begin },
    Draw { band: 1, buffer, begin: second_begin },
  ]
  Plan { start, draws, feeds: [0, buffer, none] }
}

test "plans with no time to spare are printed" {
  expect follow([plan_of(4, 0, 10), plan_of(39, 14, 24)]) == [0xf0, 0x0f, 0, 0xf0, 0x0f, 0]
}

test "a plan that's a microsecond out spoils the sheet" {
  good = plan_of(4, 0, 10)
  expect follow([plan_of(3, 0, 4)]) fails Spoiled.late_band
  expect follow([plan_of(4, 0, 11)]) fails Spoiled.late_band
  expect follow([plan_of(4, 0, 3)]) fails Spoiled.processor_busy
  expect follow([good, plan_of(38, 14, 24)]) fails Spoiled.paper_not_ready
  expect follow([good, plan_of(39, 14, 23)]) fails Spoiled.buffer_in_use
}

test "drawing over a band while it's being read spoils the sheet" {
  expect follow([plan_of(4, 0, 13, buffer: 0)]) fails Spoiled.wrong_band
}

test "a band can't be left out, or be taken from the sheet before" {
  good = plan_of(4, 0, 10)
  expect follow([Plan { ..good, feeds: [0, none, none] }]) fails Spoiled.wrong_band
  expect follow([good, Plan { ..good, start: 39, draws: [] }]) fails Spoiled.wrong_band
}

// A blank band of three rows, and then a band of one row that costs 6. The plans draw it at these
// times, for sheets that start at 0 and `second_start`.
fn follow_short_band(first_begin: Int, second_start: Int, second_begin: Int) -> List<u8> {
  grid = Grid { paper: Paper { width: 8, height: 4 }, band_rows: 3 }
  plans = [(0, first_begin), (second_start, second_begin)].map(((start, begin)) => {
    Plan { start, draws: [Draw { band: 1, buffer: 0, begin }], feeds: [none, 0] }
  })

  follow_on(grid, [Mark { x: 0, y: 3, width: 8, height: 1, ink: :fill(16) }], plans)
}

test "a short last band is due at its first row, and is done after its last" {
  expect follow_short_band(24, 45, 40) == [0, 0, 0, 0xff, 0, 0, 0, 0xff]
  expect follow_short_band(25, 45, 40) fails Spoiled.late_band
  expect follow_short_band(24, 45, 39) fails Spoiled.buffer_in_use
  expect follow_short_band(24, 44, 40) fails Spoiled.paper_not_ready
}
