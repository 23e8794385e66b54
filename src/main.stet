// bandplan [OPTIONS] [JOB]
//
// Reads a job, prints it on a simulated printer, and reports on each sheet.
import cli
import io
import system
import ./clashes
import ./costs { Costs, Micros, Rate }
import ./failure { Failure }
import ./grid { Grid }
import ./input { Changed, Input }
import ./job
import ./machine { Machine, RowTime, max_years }
import ./page { Length, Paper }
import ./press { OutOfTime, Press }
import ./problem { Mistake }
import ./reader
import ./report { Totals }
import ./saving { Ending, Files }

// These keep the planner's tables and the buffers within an ordinary computer's memory.
const max_bands = 4096
const max_buffer_bytes = 1 << 31

type BufferCount = Int where 1 <= it <= max_bands

// Plans a job's bands, and prints it on a simulated printer. Times are in microseconds, and rates
// are in dots per microsecond.
data Options {
  job: cli.File?,
  out: cli.File?,             // save the printed sheets, as PBM pictures in one file
  held: cli.File?,            // save the job without its printed notices, to run again
  plan: Bool,                 // show the plan for each band
  buffers: BufferCount = 12,  // how many band buffers the printer has
  band_rows: Length = 128,    // rows of dots in a band
  row_time: RowTime = 32,     // time for the paper to move one row
  gap: Micros = 30_000,       // least time between sheets
  mark_time: Micros = 20,     // time to set up a mark, in each band that it touches
  wipe_rate: Rate = 2000,     // speed of wiping a buffer
  fill_rate: Rate = 500,      // speed of drawing fills
  text_rate: Rate = 100,      // speed of drawing text
  image_rate: Rate = 10,      // speed of drawing images
}

Options is cli.Cli { job as "JOB", out as "-o --out", buffers as "-b --buffers" }

// The only press is the one that's made from the options, just as they were read.
claim never uses Press.new except [Options.press]

claim before Options.press(given, _) {
  any cli.read<Options>(_, _, _, _, _) returned options { identical(given, options) }
}

fn Options.press(self, paper: Paper) -> Press {
  // Each setting reaches the press just as it was given.
  claim if succeeds {
    Machine { grid, buffers, row_time, gap } = result.machine
    grid.paper == paper
      and grid.band_rows == @band_rows
      and buffers == @buffers
      and row_time == @row_time
      and gap == @gap
  }

  claim if succeeds {
    Costs { mark_time, wipe_rate, fill_rate, text_rate, image_rate } = result.library.costs
    mark_time == @mark_time
      and wipe_rate == @wipe_rate
      and fill_rate == @fill_rate
      and text_rate == @text_rate
      and image_rate == @image_rate
  }

  grid = Grid { paper, band_rows: @band_rows }
  if grid.band_count() > max_bands {
    fail Failure.bad_input("a page can't have more than {max_bands} bands, so raise --band-rows")
  }

  if grid.buffer_bytes() * @buffers > max_buffer_bytes {
    fail Failure.bad_input("the buffers would take more than 2 GiB")
  }

  costs = Costs {
    mark_time: @mark_time,
    wipe_rate: @wipe_rate,
    fill_rate: @fill_rate,
    text_rate: @text_rate,
    image_rate: @image_rate,
  }

  Press.new(Machine { grid, buffers: @buffers, row_time: @row_time, gap: @gap }, costs)
}

// Calls `handle` with each part of the job, and with that part's lines if --held needs them.
fn read_job(options: Options, handle: fn(take job.Part, [u8]) fails Failure) {
  {
    var input = Input.open(options.job?.path())
    reader.read(() => input.next(), keeps_source: options.held is not none, handle)
  } catch e {
    fail match e {
      Mistake(mistake) => Failure.bad_input(mistake.message())
      Changed(_) => Failure.bad_input("the job changed while it was being read")
      io.Error(reason) => Failure.bad_input("{reason}")
      Failure(failure) => failure
    }
  }
}

// Passes the sheets to `save` as a series of PBM pictures, and the job without its printed notices
// to `keep`.
fn print_job(
  options: Options,
  edit totals: Totals,
  save: fn([u8]) fails Failure,
  keep: fn([u8]) fails Failure,
) {
  var running: Press? = none
  read_job(options, (part, source) => {
    if part is :paper(paper) {
      running = options.press(paper)
      say(report.heading, totals)
    }

    edit press = running else panic("the paper comes first")
    run_part(edit press, part, source, options.plan, edit totals, save, keep)
  })

  say(totals.summary(), totals)
}

fn run_part(
  edit press: Press,
  take part: job.Part,
  source: [u8],
  shows_bands: Bool,
  edit totals: Totals,
  save: fn([u8]) fails Failure,
  keep: fn([u8]) fails Failure,
) {
  // A notice is printed or handed back, once, and never both. Any other part is handed back.
  claim Press.print.calls.size <= 1
  claim before Press.print(_, given, _) { old part == :notice(given) and hand_back never called }
  claim before hand_back(lines, _) {
    lines == source
      and hand_back never called
      and (old part is not :notice(_) or last Press.print returned :held(_))
  }

  claim if succeeds { hand_back called or last Press.print returned :printed(_) }

  // A notice with a mistake leaves no trace in the press, so it can't affect any other.
  claim if old part is :faulty(_) { identical(press, old press) }

  match take part {
    :paper(_) => hand_back(source, keep)
    :form(marks) => {
      press.add_form(marks)
      hand_back(source, keep)
    }
    :notice(notice) => {
      id = copy notice.id
      paper = press.machine.grid.paper
      outcome = press.print(notice, (rows, is_first) => {
        if is_first { save("P4\n{paper.width} {paper.height}\n".bytes) }
        save(rows)
      }) catch OutOfTime(_) {
        years = max_years.with_commas()
        fail Failure.bad_input("notice {id} would end more than {years} years into the job")
      }

      if outcome is :held(_) { hand_back(source, keep) }
      totals.add(outcome)
      say(report.describe(id, outcome, press.machine, shows_bands), totals)
    }
    :faulty(faulty) => {
      hand_back(source, keep)
      totals.add_faulty()
      say(report.describe_faulty(faulty), totals)
    }
  }
}

// The job's lines all leave through here, so that a claim can count them.
fn hand_back(lines: [u8], keep: fn([u8]) fails Failure) { keep(lines) }

fn run(options: Options) -> Totals {
  files = Files { sheets: options.out?.path(), held: options.held?.path() }
  clashes.refuse_any(files, options.job?.path())

  var totals = Totals.new()
  files.save((save, keep) => {
    print_job(options, edit totals, save, keep) catch failure {
      return Ending.early(failure, totals)
    }

    Ending.complete()
  })

  totals
}

// A notice is printed before it's reported, so a report that breaks off can't show how far the job
// got.
fn say(text: Str, totals: Totals) {
  io.write_stdout(text) catch e {
    sheets = totals.sheets.with_noun("sheet", "sheets")
    fail Failure.lost_report("printed {sheets}, but the report is incomplete: {e}")
  }
}

fn main() -> u8 {
  options = cli.read<Options>("bandplan") catch e { return cli.report(e) }
  totals = run(options) catch failure {
    return io.report(failure.exit_code(), "bandplan: {system.unquoted_line(failure.message())}")
  }

  if totals.held > 0 { 1 } else { 0 }
}
