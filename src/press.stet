// Takes each notice through layout, planning and the simulated printer.
import ./bands { Library, Sheet }
import ./costs { Costs }
import ./job { Notice }
import ./machine { Machine, Plan }
import ./memory
import ./page { Mark }
import ./planner { Planner }
import ./printer { Printer, Spoiled }

// A sheet that was printed. `pause` is how long the paper waited beyond the usual gap, and is none
// for the job's first sheet.
pub data Printed { number: Int, pause: Int?, end: Int, sheet: Sheet, plan: Plan }

// A page, counted from 1, and the number of buffers that it needs.
pub data Shortage { page: Int, buffers: Size }

pub type Outcome = printed(List<Printed>) | held(List<Shortage>)

// A sheet that's waiting for the rest of its notice to be planned.
data Planned { sheet: Sheet, plan: Plan }

pub type Press {
  pub readonly machine: Machine,
  pub readonly library: Library,
  planner: Planner,
  printer: Printer,
}
  claim @library.grid == @machine.grid and @planner.machine == @machine
  claim @printer.machine == @machine and @printer.has_only_forms(@library)
  claim every method {
    @machine == old @machine and @library.costs == old @library.costs
  }

pub fn Press.new(machine: Machine, costs: Costs) -> Press {
  claim result.machine == machine and result.library.costs == costs

  library = Library.new(machine.grid, costs)
  Press { machine, library, planner: Planner.new(machine), printer: Printer.new(machine) }
}

pub fn Press.add_form(edit self, take marks: List<Mark>) { @library.add_form(marks) }

// Prints all of a notice's pages, or none of them. `emit` is given each band's rows as they reach
// the paper, and whether they're the first of a sheet.
pub fn Press.print<E>(edit self, take notice: Notice, emit: fn([u8], Bool) fails E) -> Outcome {
  claim if succeeds and result is :held(_) { Printer.print never called }
  claim if succeeds and result is :printed(all) { all.size == (old notice).pages.size }

  // Every page is laid out and planned before the paper moves, so a fault there can't stop the
  // program with half a notice printed.
  claim before Library.lay_out { Printer.print never called }
  claim before Planner.plan { Printer.print never called }

  var sheets = List<Sheet>()
  for page in take notice.pages { sheets.push(@library.lay_out(page)) }

  var shortages = List<Shortage>()
  for index, sheet in sheets {
    buffers = memory.shortage(@machine, sheet.bands) else continue
    shortages.push(Shortage { page: index + 1, buffers })
  }

  if not shortages.is_empty() { return :held(shortages) }

  var planned = List<Planned>()
  for sheet in take sheets {
    plan = @planner.plan(sheet.bands)
    planned.push(Planned { sheet, plan })
  }

  var printed = List<Printed>()
  for next in take planned { printed.push(@print_sheet(next, emit)) }
  :printed(printed)
}

fn Press.print_sheet<E>(edit self, take next: Planned, emit: fn([u8], Bool) fails E) -> Printed {
  proved require @library.has_laid_out(next.sheet)

  Planned { sheet, plan } = take next
  pause = if @printer.sheet_count == 0 { none } else { some(plan.start - @printer.paper_ready) }
  var is_first = true
  @printer.print(
    @library,
    sheet,
    plan,
    rows => emit(rows, replace(edit is_first, false)),
  ) catch Spoiled(reason) {
    panic("the plan is wrong: {reason.message}")
  }

  Printed {
    number: @printer.sheet_count,
    pause,
    end: plan.start + @machine.sheet_time(),
    sheet,
    plan,
  }
}
