// A simulated printer. It follows a plan with real buffers and its own clock, and takes nothing on
// trust: whatever would spoil a sheet on a real machine is a failure here. It counts the rows as
// they go by, and doesn't ask for the deadlines that the planner used, so one slip can't fool both.
part proofs/printer

import ./dots
import ./page { Mark }
import ./bands { Grid, Library, Sheet, Strip }
import ./machine { Draw, Machine, Plan }

pub table Spoiled | message: LogLine {
  paper_not_ready | "a sheet started too soon after the one before"
  processor_busy  | "two bands were drawn at once"
  buffer_in_use   | "a buffer was drawn in before it had been printed"
  late_band       | "a band wasn't ready when the paper reached it"
  wrong_band      | "a band was printed from a buffer that holds something else"
}

// What a buffer holds. A page's own band matches no band of any other sheet.
type Label = blank | form(Strip) | own(sheet: Int, band: Size)

type Buffer { dots: List<u8>, label: Label = :blank, drawn_at: Int = 0, read_until: Int = 0 }

pub type Printer {
  pub readonly sheet_count: Int = 0,
  pub readonly paper_ready: Int = 0,  // The next sheet can't start before this.
  pub readonly machine: Machine,
  buffers: List<Buffer>,
  blank: List<u8>,  // This stands for firing no dots, and is never written.
  processor_free: Int = 0,
}
  claim @blank.size == @machine.grid.buffer_bytes() and @buffers.size == @machine.buffers
  claim every buffer in @buffers { buffer.dots.size == @blank.size }
  claim @machine.grid.is_white(@blank)
  claim every buffer in @buffers {
    if buffer.label is :own(sheet, _) { sheet <= @sheet_count }
  }

// Each buffer that may be printed again has just a form's strip from this library, or is white.
pub spec fn Printer.has_only_forms(self, library: Library) -> Bool {
  every buffer in @buffers {
    match buffer.label {
      :blank => library.grid.is_white(buffer.dots)
      :form(strip) => library.is_strip(buffer.dots, strip)
      :own(_, _) => true
    }
  }
}

pub fn Printer.new(machine: Machine) -> Printer {
  claim every library: Library {
    if library.grid == machine.grid { result.has_only_forms(library) }
  }

  blank = List.filled(machine.grid.buffer_bytes(), u8(0))
  Printer { machine, buffers: List.filled(machine.buffers, Buffer { dots: blank }), blank }
}

// Prints one sheet, and passes each band's rows to `emit` as they reach the paper.
pub fn Printer.print<E>(
  edit self,
  library: Library,
  sheet: Sheet,
  plan: Plan,
  emit: fn([u8]) fails E,
) {
  proved require library.grid == @machine.grid and library.has_laid_out(sheet)
  proved require @has_only_forms(library)
  claim @has_only_forms(library)

  // The paper gets each band of the page once, in order, and dot for dot.
  claim before fire(rows, _) {
    library.grid.are_rows_of(rows, library.marks_of(sheet.form), sheet.own_marks(), fire.calls.size)
  }

  claim if succeeds { fire.calls.size == sheet.bands.size }

  if plan.start < @paper_ready { fail Spoiled.paper_not_ready }
  @sheet_count += 1

  var next_draw = 0, now = plan.start, rows_left: Int = @machine.grid.paper.height
  for band in 0..sheet.bands.size {
    invariant fire.calls.size == band
      and rows_left == library.grid.paper.height - library.grid.top(band)
    invariant @has_only_forms(library) and @has_own_bands(library, sheet)

    rows = min(@machine.grid.band_rows, rows_left)

    // A draw that begins while this band is being read could damage it, so that one is made too.
    read_until = now + rows * @machine.row_time
    while plan.draws.get(next_draw) is some(draw) and draw.begin < read_until {
      invariant @has_only_forms(library) and @has_own_bands(library, sheet)

      @draw(library, sheet, draw)
      next_draw += 1
    }

    size = rows * @machine.grid.paper.row_bytes()
    wanted = @label(sheet, band)
    if plan.feeds[band] is some(index) {
      edit buffer = @buffers[index]
      if buffer.label != wanted { fail Spoiled.wrong_band }
      if buffer.drawn_at > now { fail Spoiled.late_band }
      buffer.read_until = read_until
      proof has_the_band(library, sheet, band, buffer.dots, size)
      fire(buffer.dots[..size], emit)
    } else {
      if wanted is not :blank { fail Spoiled.wrong_band }
      proof has_the_band(library, sheet, band, @blank, size)
      fire(@blank[..size], emit)
    }

    now = read_until
    rows_left -= rows
  }

  if next_draw < plan.draws.size { fail Spoiled.late_band }
  @paper_ready = now + @machine.gap
}

// Every row goes to the paper through here, so that claims can say which.
fn fire<E>(rows: [u8], emit: fn([u8]) fails E) { emit(rows) }

fn Printer.draw(edit self, library: Library, sheet: Sheet, draw: Draw) {
  proved require library.grid == @machine.grid and library.has_laid_out(sheet)
  proved require @has_only_forms(library) and @has_own_bands(library, sheet)
  claim @has_only_forms(library) and @has_own_bands(library, sheet)

  if draw.begin < @processor_free { fail Spoiled.processor_busy }
  @processor_free = draw.begin + sheet.bands[draw.band].cost

  label = @label(sheet, draw.band)
  edit buffer = @buffers[draw.buffer]
  if draw.begin < buffer.read_until { fail Spoiled.buffer_in_use }
  library.draw(edit buffer.dots, sheet, draw.band)
  proof if label is :blank { library.blank_is_white(buffer.dots, sheet, draw.band) }
  buffer.label = label
  buffer.drawn_at = @processor_free
}

fn Printer.label(self, sheet: Sheet, band: Size) -> Label {
  match sheet.bands[band].source {
    :blank => :blank
    :form(strip) => :form(strip)
    :own => :own(@sheet_count, band)
  }
}
