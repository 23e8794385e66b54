// A simulated printer. It follows a plan with real buffers and its own clock, and takes nothing on
// trust: whatever would spoil a sheet on a real machine is a failure here. It counts the rows as
// they go by, and doesn't ask for the deadlines that the planner used, so one slip can't fool both.
part proofs/printer

import ./bands { Strip, Work }
import ./grid { Grid }
import ./library { Library, Sheet }
import ./machine { Draw, Machine, Plan }
import ./page { Mark }
import ./safety { BufferState, Status }

pub table Spoiled | message: LogLine {
  paper_not_ready | "a sheet started too soon after the one before"
  processor_busy  | "two bands were drawn at once"
  buffer_in_use   | "a buffer was drawn in before it had been printed"
  late_band       | "a band wasn't ready when the paper reached it"
  wrong_band      | "a band was printed from a buffer that holds something else"
}

// What a buffer holds. A page's own band matches no band of any other sheet.
type Label = blank | form(Strip) | own(sheet: Int, band: Size)

type Buffer { dots: List<u8>, label: Label = :blank, drawn_at: Int = 0, read_until: Int = 0 }

pub type Printer {
  pub readonly sheet_count: Int = 0,
  pub readonly paper_ready: Int = 0,  // The next sheet can't start before this.
  pub readonly machine: Machine,
  buffers: List<Buffer>,
  blank: List<u8>,  // This stands for firing no dots, and is never written.
  processor_free: Int = 0,
}
  claim @blank.size == @machine.grid.buffer_bytes() and @buffers.size == @machine.buffers
  claim every buffer in @buffers { buffer.dots.size == @blank.size }
  claim @machine.grid.is_white(@blank)
  claim every buffer in @buffers {
    if buffer.label is :own(sheet, _) { sheet <= @sheet_count }
  }

// Each buffer that may be printed again has just a form's strip from this library, or is white.
pub spec fn Printer.has_only_forms(self, library: Library) -> Bool {
  every buffer in @buffers {
    match buffer.label {
      :blank => library.grid.is_white(buffer.dots)
      :form(strip) => library.is_strip(buffer.dots, strip)
      :own(_, _) => true
    }
  }
}

// Whether the printer is between sheets, and they have left it like this.
pub spec fn Printer.is_at(self, status: Status) -> Bool {
  status.paper_ready == @paper_ready
    and status.processor_free == @processor_free
    and 0 <= @sheet_count <= @paper_ready
    and status.buffers.size == @buffers.size
    and every index, buffer in @buffers {
      status.buffers[index] == buffer.state() and buffer.drawn_at <= @paper_ready
    }
}

pub fn Printer.new(machine: Machine) -> Printer {
  claim result.is_at(safety.idle(machine))
  claim every library: Library {
    if library.grid == machine.grid { result.has_only_forms(library) }
  }

  blank = List.filled(machine.grid.buffer_bytes(), u8(0))
  Printer { machine, buffers: List.filled(machine.buffers, Buffer { dots: blank }), blank }
}

// Prints one sheet, and passes each band's rows to `emit` as they reach the paper.
pub fn Printer.print<E>(
  edit self,
  library: Library,
  sheet: Sheet,
  plan: Plan,
  status: ProofOnly<Status>,
  emit: fn([u8]) fails E,
) {
  proved require library.grid == @machine.grid and library.has_laid_out(sheet)
  proved require @has_only_forms(library)
  proved require @is_at(status) and safety.is_safe(@machine, status, sheet.bands, plan)
  proved require safety.status_after(@machine, status, sheet.bands, plan).paper_ready
    <= Int.max_value()
  claim @has_only_forms(library)

  // A safe plan passes all the checks below, so only `emit` can stop the sheet.
  claim never fails Spoiled
  claim never panics
  claim if succeeds {
    @is_at(safety.status_after(@machine, status, sheet.bands, plan))
  }

  // The paper gets each band of the page once, in order, and dot for dot.
  claim before fire(rows, _) {
    library.grid.are_rows_of(rows, library.form_on(sheet), sheet.own_marks(), fire.calls.size)
  }

  claim if succeeds { fire.calls.size == sheet.bands.size }

  if plan.start < @paper_ready { fail Spoiled.paper_not_ready }
  @sheet_count += 1

  var next_draw = 0, now = plan.start, rows_left: Int = @machine.grid.paper.height
  for band in 0..sheet.bands.size {
    invariant fire.calls.size == band
      and rows_left == library.grid.paper.height - library.grid.top(band)

    // A buffer that this sheet may print has nothing of another notice's.
    invariant @has_only_forms(library) and @has_own_bands(library, sheet)
    invariant now == plan.start + @machine.time_past(band) and next_draw <= plan.draws.size
    invariant @is_partway(status, sheet.bands, plan, band, next_draw)

    rows = min(@machine.grid.band_rows, rows_left)

    // A draw that begins while this band is being read could damage it, so that one is made too.
    read_until = now + rows * @machine.row_time
    prove rows == @machine.grid.top(band + 1) - @machine.grid.top(band)
    while plan.draws.get(next_draw) is some(draw) and draw.begin < read_until {
      // A draw for a later band leaves alone every buffer that's still to be printed.
      invariant @is_partway(status, sheet.bands, plan, band, next_draw)

      spec before = self
      proof @may_draw(status, sheet.bands, plan, band, next_draw)
      @draw(library, sheet, draw)
      proof @has_drawn(before, status, sheet.bands, plan, band, next_draw)
      next_draw += 1
    }

    spec before = self
    proof @may_read(status, sheet.bands, plan, band, next_draw)
    size = rows * @machine.grid.paper.row_bytes()
    wanted = @label(sheet.bands, band)
    if plan.feeds[band] is some(index) {
      edit buffer = @buffers[index]
      if buffer.label != wanted { fail Spoiled.wrong_band }
      if buffer.drawn_at > now { fail Spoiled.late_band }
      buffer.read_until = read_until
      proof has_the_band(library, sheet, band, buffer.dots, size)
      fire(buffer.dots[..size], emit)
    } else {
      if wanted is not :blank { fail Spoiled.wrong_band }
      proof has_the_band(library, sheet, band, @blank, size)
      fire(@blank[..size], emit)
    }

    proof @has_read(before, status, sheet.bands, plan, band, next_draw)
    now = read_until
    rows_left -= rows
  }

  if next_draw < plan.draws.size { fail Spoiled.late_band }
  @paper_ready = now + @machine.gap
}

// Every row goes to the paper through here, so that claims can say which.
fn fire<E>(rows: [u8], emit: fn([u8]) fails E) { emit(rows) }

fn Printer.draw(edit self, library: Library, sheet: Sheet, draw: Draw) {
  proved require library.grid == @machine.grid and library.has_laid_out(sheet)
  proved require @has_only_forms(library) and @has_own_bands(library, sheet)
  proved require @can_draw(sheet.bands, draw)
  claim @has_only_forms(library) and @has_own_bands(library, sheet)
  claim succeeds and @is_after_draw(old self, sheet.bands, draw)
  claim never panics

  if draw.begin < @processor_free { fail Spoiled.processor_busy }
  @processor_free = draw.begin + sheet.bands[draw.band].cost

  label = @label(sheet.bands, draw.band)
  edit buffer = @buffers[draw.buffer]
  if draw.begin < buffer.read_until { fail Spoiled.buffer_in_use }
  library.draw(edit buffer.dots, sheet, draw.band)
  proof if label is :blank { library.blank_is_white(buffer.dots, sheet, draw.band) }
  buffer.label = label
  buffer.drawn_at = @processor_free
}

fn Printer.label(self, bands: [Work], band: Size) -> Label {
  match bands[band].source {
    :blank => :blank
    :form(strip) => :form(strip)
    :own => :own(@sheet_count, band)
  }
}
