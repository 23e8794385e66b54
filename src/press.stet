// Takes each notice through layout, planning and the simulated printer.
import ./costs { Costs }
import ./fitting { fit }
import ./job { Notice, Page }
import ./library { Library, Sheet }
import ./machine { Machine, Plan, Time, max_time }
import ./memory
import ./page { Mark }
import ./planner { Planner }
import ./printer { Printer, Spoiled }
import ./safety { Status }

// A sheet that was printed. `pause` is how long the paper waited beyond the usual gap, and is none
// for the job's first sheet.
pub data Printed { number: Int, pause: Time?, end: Time, sheet: Sheet, plan: Plan }

// A page, counted from 1, and the number of buffers that it needs.
pub data Shortage { page: Int, buffers: Size }

// One of a notice's sheets would end after `max_time`.
pub data OutOfTime {}

pub type Outcome = printed(List<Printed>) | held(List<Shortage>)

// A sheet that's waiting for the rest of its notice to be planned, and how it should find the
// printer.
data Planned { sheet: Sheet, plan: Plan, status: ProofOnly<Status> }

pub type Press {
  pub readonly machine: Machine,
  pub readonly library: Library,
  planner: Planner,
  printer: Printer,
  is_in_notice: Bool = false,  // This stays true after a failure, and the press is then unusable.
}
  claim @is_in_notice or @printer.is_at(@planner.status())
  claim @library.grid == @machine.grid and @planner.machine == @machine
  claim @printer.machine == @machine and @printer.has_only_forms(@library)
  claim every method {
    @machine == old @machine and @library.costs == old @library.costs
  }

pub fn Press.new(machine: Machine, costs: Costs) -> Press {
  claim result.machine == machine
    and result.library.costs == costs
    and result.library.form_count() == 0

  library = Library.new(machine.grid, costs)
  Press { machine, library, planner: Planner.new(machine), printer: Printer.new(machine) }
}

pub fn Press.add_form(edit self, take marks: List<Mark>) {
  claim @library.has_added(old @library, old marks)

  @library.add_form(marks)
}

// Prints all of a notice's pages, or none of them. `emit` is given each band's rows as they reach
// the paper, and whether they're the first of a sheet.
pub fn Press.print<E>(edit self, take notice: Notice, emit: fn([u8], Bool) fails E) -> Outcome {
  require not @is_in_notice
  claim if succeeds and result is :held(_) { Printer.print never called }
  claim identical(@library, old @library)

  // It only runs out of time for a sheet that would end too late, and before the paper moves.
  claim if fails OutOfTime {
    Printer.print never called
      and last Planner.plan returned plan
      and plan.start + @machine.sheet_time() > max_time
  }

  // A notice is only held back for pages that don't fit, and each is reported with what it needs.
  claim if succeeds and result is :held(shortages) {
    not shortages.is_empty() and every shortage in shortages {
      (old notice).pages.get(shortage.page - 1) is some(page)
        and fit(@library, @machine, page) == :needs(shortage.buffers)
    }
  }

  // The printer is given each of the notice's pages once, in order, and those are what's reported.
  claim before Printer.print(_, library, sheet, _, _, _) {
    identical(library, old @library)
      and (old notice).pages.get(Printer.print.calls.size) is some(page)
      and sheet.is_of(page)
  }

  claim if succeeds and result is :printed(all) {
    Printer.print.calls.size == (old notice).pages.size
      and all.size == (old notice).pages.size
      and every index, page in (old notice).pages { all[index].sheet.is_of(page) }
  }

  // Every page is laid out and planned before the paper moves, so a fault there can't stop the
  // program with half a notice printed.
  claim before Library.lay_out { Printer.print never called }
  claim before Planner.plan { Printer.print never called }

  var sheets = List<Sheet>(), shortages = List<Shortage>()
  spec pages = notice.pages
  for index, page in take notice.pages {
    invariant if shortages.is_empty() {
      sheets.size == index and every at, sheet in sheets { sheet.is_of(pages[at]) }
    }

    invariant every sheet in sheets {
      @library.has_laid_out(sheet) and memory.fits(@machine, sheet.bands)
    }

    match fit(@library, @machine, page) {
      :fits(sheet) => sheets.push(sheet)
      :needs(buffers) => shortages.push(Shortage { page: index + 1, buffers })
    }
  }

  if not shortages.is_empty() { return :held(shortages) }

  @is_in_notice = true
  var planned = List<Planned>()
  spec first = @planner.status()
  for index, sheet in take sheets {
    invariant planned.size == index and every at, next in planned { next.sheet.is_of(pages[at]) }
    invariant @can_print(planned, @planner.status())
      and status_before(planned, 0, @planner.status()) == first

    spec status = @planner.status()
    plan = @planner.plan(sheet.bands)
    if plan.start + @machine.sheet_time() > max_time { fail OutOfTime {} }
    planned.push(Planned { sheet, plan, status: proof_only(status) })
  }

  printed = @print_sheets(planned, emit)
  @is_in_notice = false
  :printed(printed)
}

// How the printer should be before one of the sheets, or after them all.
spec fn status_before(planned: [Planned], index: Int, last: Status) -> Status {
  if planned.get(index) is some(next) { next.status } else { last }
}

// Each sheet has a safe plan, and leaves the printer as the next one expects.
spec fn Press.can_print(self, planned: [Planned], last: Status) -> Bool {
  every index, next in planned {
    @is_ready(next) and next.leaves(@machine) == status_before(planned, index + 1, last)
  }
}

spec fn Planned.leaves(self, machine: Machine) -> Status {
  safety.status_after(machine, @status, @sheet.bands, @plan)
}

spec fn Press.is_ready(self, next: Planned) -> Bool {
  @library.has_laid_out(next.sheet)
    and safety.is_safe(@machine, next.status, next.sheet.bands, next.plan)
    and next.plan.start + @machine.time_past(@machine.grid.band_count()) <= max_time
}

fn Press.print_sheets<E>(
  edit self,
  take planned: List<Planned>,
  emit: fn([u8], Bool) fails E,
) -> List<Printed> {
  proved require @is_in_notice and @can_print(planned, @planner.status())
  proved require @printer.is_at(status_before(planned, 0, @planner.status()))

  // Once a notice has begun, nothing but a failure of `emit` can stop it.
  claim never panics
  claim if succeeds {
    result.size == (old planned).size and @printer.is_at(@planner.status())
  }

  claim before Printer.print(_, library, sheet, _, _, _) {
    identical(library, old @library)
      and (old planned).get(Printer.print.calls.size) is some(next)
      and sheet == next.sheet
  }

  claim if succeeds {
    Printer.print.calls.size == result.size
      and every index, next in old planned { result[index].sheet == next.sheet }
  }

  var printed = List<Printed>()
  for index, next in take planned {
    invariant printed.size == index
      and @printer.is_at(status_before(old planned, index, @planner.status()))

    invariant Printer.print.calls.size == index
      and every at, done in printed { done.sheet == (old planned)[at].sheet }

    printed.push(@print_sheet(next, emit))
  }

  printed
}

fn Press.print_sheet<E>(edit self, take next: Planned, emit: fn([u8], Bool) fails E) -> Printed {
  proved require @is_in_notice and @is_ready(next) and @printer.is_at(next.status)
  claim never panics
  claim if succeeds { @printer.is_at((old next).leaves(@machine)) }

  // Nothing reaches the paper but the sheet's bands.
  claim if succeeds { pass_on.calls.size == (old next).sheet.bands.size }

  Planned { sheet, plan, status } = take next
  pause = if @printer.sheet_count == 0 { none } else { some(plan.start - @printer.paper_ready) }
  var is_first = true
  @printer.print(
    @library,
    sheet,
    plan,
    status,
    rows => pass_on(rows, replace(edit is_first, false), emit),
  ) catch Spoiled(reason) {
    panic("the plan is wrong: {reason.message}")
  }

  Printed {
    number: @printer.sheet_count,
    pause,
    end: plan.start + @machine.sheet_time(),
    sheet,
    plan,
  }
}

// The printer's rows all leave through here, so that a claim can count them.
fn pass_on<E>(rows: [u8], is_first: Bool, emit: fn([u8], Bool) fails E) { emit(rows, is_first) }
