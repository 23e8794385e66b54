// Plans each sheet in turn: which band is drawn in which buffer, when, and when the paper starts.
import ./bands { Strip, Work }
import ./machine { Draw, Machine, Plan }
import ./memory
import ./safety { Held, Status }
import ./workload { Saving, Tasks }
import ./timing { Step }

// A form's strip isn't worth a buffer once this many sheets have gone by without it.
const max_idle_sheets = 32

// About how many choices of strips to keep are tried for a sheet, however many buffers there are.
const max_trials = 16

// A strip that's in a buffer, and the last sheet that printed it.
type Stored { saving: Saving, last_sheet: Int }
type Buffer { free_at: Int = 0, stored: Stored? = none }

pub type Planner {
  pub readonly machine: Machine,
  buffers: List<Buffer>,
  sheet_count: Int = 0,
  processor_free: Int = 0,
  paper_ready: Int = 0,
}
  claim @buffers.size == @machine.buffers

spec fn Buffer.held(self) -> Held {
  Held {
    free_at: @free_at,
    strip: if @stored is some(stored) { some(stored.saving.strip) } else { none },
  }
}

// How the planner expects the sheets that it has planned to leave the printer.
pub spec fn Planner.status(self) -> Status {
  claim result.buffers.size == @machine.buffers

  buffers = @buffers.map(buffer => buffer.held())
  Status { paper_ready: @paper_ready, processor_free: @processor_free, buffers }
}

pub fn Planner.new(machine: Machine) -> Planner {
  Planner { machine, buffers: List.filled(machine.buffers, Buffer {}) }
}

// Plans the next sheet, which must have no `memory.shortage`.
pub fn Planner.plan(edit self, bands: [Work]) -> Plan {
  claim result.feeds.size == bands.size
  claim @status() == safety.status_after(@machine, (old self).status(), bands, result)

  savings = workload.savings(bands)
  plan = @best_plan(bands, savings) else @plan_from_empty(bands)
  @commit(bands, savings, plan)
  plan
}

// Keeping a strip saves drawing it again, but leaves a smaller ring to work ahead in. This tries
// keeping fewer and fewer, and weighs each start against the delay that later sheets may pay.
fn Planner.best_plan(self, bands: [Work], savings: Map<Strip, Saving>) -> Plan? {
  var candidates = Map<Strip, Saving>(), stored_in = Map<Strip, Size>()
  for index, buffer in @buffers {
    if buffer.stored is some(stored) and @sheet_count - stored.last_sheet < max_idle_sheets {
      candidates[stored.saving.strip] = stored.saving
      stored_in[stored.saving.strip] = index
    }
  }

  // The sort is stable, so a new strip doesn't push out a stored one that's worth as much.
  for strip, saving in savings { candidates[strip] = saving }
  ranked = candidates.values().sorted_by(saving => -saving.worth())

  var best: Plan? = none, best_score = Int.max_value()
  most = min(ranked.size, @buffers.size)
  stride = max(most.ceil_div(max_trials), 1)
  for trial in reverse 0..=most.ceil_div(stride) {
    count = min(trial * stride, most)

    // A strip that's drawn faster than a band prints can usually be drawn again with no delay.
    later_delay = ranked[count..].sum(saving => max(saving.cost - @machine.printed(0), 0))
    if @paper_ready + later_delay >= best_score { break }

    kept = Set.of(ranked[..count].map(saving => saving.strip))
    plan = @propose(bands, kept, stored_in) else continue
    if plan.start + later_delay < best_score {
      best_score = plan.start + later_delay
      best = plan
    }
  }

  best
}

// The costliest strips may not be the ones that this page has to keep in order to fit.
fn Planner.plan_from_empty(self, bands: [Work]) -> Plan {
  kept = memory.strips_to_keep(@machine, bands) else panic("the page fits")
  @propose(bands, kept, Map()) else panic("a page that fits has a plan")
}

// Plans a sheet that leaves the `kept` strips in their buffers. Those in `stored_in` aren't drawn.
fn Planner.propose(self, bands: [Work], kept: Set<Strip>, stored_in: Map<Strip, Size>) -> Plan? {
  var reused = Map<Strip, Size>(), is_reserved = List.filled(@buffers.size, false)
  for strip, index in stored_in {
    if kept.has(strip) {
      reused[strip] = index
      is_reserved[index] = true
    }
  }

  var ring = List<Size>.filled_by(@buffers.size, index => index)
  ring.retain(index => not is_reserved[index])
  ring.sort_by(index => @buffers[index].free_at)

  tasks = workload.list_tasks(@machine, bands, kept, reused)
  order = try tasks.order(ring.size)

  // Each draw takes the next buffer to come free: first the ring's, and then those of this sheet's
  // own tasks, as they're printed.
  var steps = List<Step>(), draws = List<Draw>(), buffer_of = List<Size?>.filled(order.size, none)
  for turn, index in order {
    (buffer, buffer_free) = if ring.get(turn) is some(spare) {
      (spare, timing.Release.at(@buffers[spare].free_at))
    } else {
      release = tasks.releases[turn - ring.size]
      printed = buffer_of[release.task] else panic("a task is drawn before it's printed")
      (printed, timing.Release.after_start(release.delay))
    }

    task = tasks.list[index]
    buffer_of[index] = buffer
    steps.push(Step { cost: task.cost, due: task.due, buffer_free })
    draws.push(Draw { band: task.band, buffer, begin: 0 })
  }

  times = timing.schedule(steps, @processor_free, @paper_ready) else panic("the order is on time")
  for turn, begin in times.begins { draws[turn].begin = begin }

  feeds = tasks.feeds.map(feed => match feed {
    :blank => none
    :buffer(index) => some(index)
    :task(index) => buffer_of[index]
  })

  Plan { start: times.start, draws, feeds }
}

fn Planner.commit(edit self, bands: [Work], savings: Map<Strip, Saving>, plan: Plan) {
  proved require plan.feeds.size == bands.size
  proved require every strip, saving in savings { saving.strip == strip }
  claim @status() == safety.status_after(@machine, (old self).status(), bands, plan)

  spec before = @status()
  @sheet_count += 1
  if plan.draws.last() is some(draw) { @processor_free = draw.begin + bands[draw.band].cost }

  // Each buffer is left with the last band that was printed from it.
  for band, feed in plan.feeds {
    invariant @buffers.size == before.buffers.size
    invariant every index, buffer in @buffers {
      buffer.held() == safety.held_after(@machine, before, bands, plan, index, band)
    }

    index = feed else continue
    stored = if bands[band].source is :form(strip) {
      some(Stored { saving: savings[strip], last_sheet: @sheet_count })
    } else {
      none
    }

    @buffers[index] = Buffer { free_at: plan.start + @machine.printed(band), stored }
  }

  @paper_ready = plan.start + @machine.sheet_time() + @machine.gap
}
