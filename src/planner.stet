// Plans each sheet in turn: which band is drawn in which buffer, when, and when the paper starts.
part proofs/planner

import ./ahead
import ./bands { Strip, Work }
import ./machine { Draw, Machine, Plan }
import ./memory
import ./safety { BufferState, Status }
import ./workload { Saving, Tasks }
import ./timing { FreeTime, Step }

// A form's strip isn't worth a buffer once this many sheets have gone by without it.
const max_idle_sheets = 32

// Fewer pauses than this never cost a strip its buffer, so forms that take turns aren't disturbed.
const min_idle_pauses = 4

// About how many choices of strips to keep are tried for a sheet, however many buffers there are.
const max_trials = 16

// How often the paper has waited, and for how long in all.
data Pauses { count: Int = 0, time: Int = 0 }

// A strip that's in a buffer, the last sheet that printed it, and the pauses up to then.
type Stored { saving: Saving, last_sheet: Int, pauses: Pauses }
type Buffer { free_at: Int = 0, stored: Stored? = none }

pub type Planner {
  pub readonly machine: Machine,
  buffers: List<Buffer>,
  sheet_count: Int = 0,
  pauses: Pauses = Pauses {},
  processor_free: Int = 0,
  paper_ready: Int = 0,
}
  claim @buffers.size == @machine.buffers

spec fn Buffer.state(self) -> BufferState {
  BufferState {
    free_at: @free_at,
    strip: if @stored is some(stored) { some(stored.saving.strip) } else { none },
  }
}

// How the planner expects the sheets that it has planned to leave the printer.
pub spec fn Planner.status(self) -> Status {
  claim result.buffers.size == @machine.buffers and result.paper_ready <= Int.max_value()

  buffers = @buffers.map(buffer => buffer.state())
  Status { paper_ready: @paper_ready, processor_free: @processor_free, buffers }
}

pub fn Planner.new(machine: Machine) -> Planner {
  claim result.status() == safety.idle(machine)

  Planner { machine, buffers: List.filled(machine.buffers, Buffer {}) }
}

// Plans the next sheet, which has to fit in the buffers.
pub fn Planner.plan(edit self, bands: [Work]) -> Plan {
  proved require bands.size == @machine.grid.band_count()
  proved require memory.fits(@machine, bands)

  // A page that fits always gets a plan, whatever the sheets before it have left in the buffers.
  claim give_up never called

  // Every band is on time and comes from a buffer that holds it, and no buffer is touched too soon.
  claim safety.is_safe(@machine, (old self).status(), bands, result)
  claim @status() == safety.status_after(@machine, (old self).status(), bands, result)

  savings = workload.savings(bands)
  plan = @best_plan(bands, savings) else @plan_from_empty(bands)
  @commit(bands, savings, plan)
  plan
}

// Keeping a strip saves drawing it again, but leaves a smaller ring to work ahead in. This tries
// keeping fewer and fewer, and weighs each start against the delay that later sheets may pay.
fn Planner.best_plan(self, bands: [Work], savings: Map<Strip, Saving>) -> Plan? {
  proved require bands.size == @machine.grid.band_count()
  claim if result is some(plan) { safety.is_safe(@machine, @status(), bands, plan) }

  stored_in = @strips_worth_keeping(savings)
  ranked = @rank_strips(stored_in, savings)
  var best: Plan? = none, best_score = Int.max_value()
  most = min(ranked.size, @buffers.size)
  stride = max(most.ceil_div(max_trials), 1)
  for trial in reverse 0..=most.ceil_div(stride) {
    count = min(trial * stride, most)

    // A strip that's drawn faster than a band prints can usually be drawn again with no delay.
    later_delay = ranked[count..].sum(saving => max(saving.cost - @machine.printed(0), 0))
    if @paper_ready + later_delay >= best_score { break }

    kept = Set.of(ranked[..count].map(saving => saving.strip))
    plan = @propose(bands, kept, stored_in) else continue
    if plan.start + later_delay < best_score {
      best_score = plan.start + later_delay
      best = plan
    }
  }

  best
}

// Returns the buffer of each stored strip that isn't given up for being idle.
fn Planner.strips_worth_keeping(self, savings: Map<Strip, Saving>) -> Map<Strip, Size> {
  var stored_in = Map<Strip, Size>()
  idle_cost = @idle_cost(savings)
  for index, buffer in @buffers {
    stored = buffer.stored else continue
    if @has_been_idle_too_long(stored) { continue }
    if savings.has(stored.saving.strip) or not @has_paused_too_long(stored, idle_cost) {
      stored_in[stored.saving.strip] = index
    }
  }

  stored_in
}

fn Planner.has_been_idle_too_long(self, stored: Stored) -> Bool {
  @sheet_count - stored.last_sheet >= max_idle_sheets
}

// Each pause may be shorter than drawing the idle strips again, but they add up. Every pause
// counts, since a small ring can delay the next sheet without delaying this one.
fn Planner.has_paused_too_long(self, stored: Stored, idle_cost: Int) -> Bool {
  @pauses.count - stored.pauses.count >= min_idle_pauses
    and @pauses.time - stored.pauses.time >= idle_cost
}

// What it would cost to draw again all the stored strips that this sheet doesn't use.
fn Planner.idle_cost(self, savings: Map<Strip, Saving>) -> Int {
  @buffers.sum(buffer => match buffer.stored {
    some(stored) if not savings.has(stored.saving.strip) => stored.saving.cost
    else => 0
  })
}

// Returns the stored strips and this sheet's, with those that save the most first.
fn Planner.rank_strips(
  self,
  stored_in: Map<Strip, Size>,
  savings: Map<Strip, Saving>,
) -> List<Saving> {
  var candidates = Map<Strip, Saving>()
  for strip, index in stored_in {
    if @buffers[index].stored is some(stored) { candidates[strip] = stored.saving }
  }

  // The sort is stable, so a new strip doesn't push out a stored one that's worth as much.
  for strip, saving in savings { candidates[strip] = saving }
  candidates.values().sorted_by(saving => -saving.worth())
}

// The costliest strips may not be the ones that this page has to keep in order to fit.
fn Planner.plan_from_empty(self, bands: [Work]) -> Plan {
  proved require bands.size == @machine.grid.band_count()
  proved require memory.fits(@machine, bands)
  claim give_up never called
  claim safety.is_safe(@machine, @status(), bands, result)

  kept = memory.strips_to_keep(@machine, bands) else give_up("the page fits")
  @propose(bands, kept, Map()) else give_up("a page that fits has a plan")
}

// Plans a sheet that leaves the `kept` strips in their buffers. Those in `stored_in` aren't drawn.
fn Planner.propose(self, bands: [Work], kept: Set<Strip>, stored_in: Map<Strip, Size>) -> Plan? {
  proved require bands.size == @machine.grid.band_count() and is_stored(@status(), stored_in)
  claim if result is some(plan) { safety.is_safe(@machine, @status(), bands, plan) }

  claim give_up never called
  claim if stored_in.is_empty() and memory.is_feasible(@machine, bands, kept) { result is not none }

  (reused, ring) = @divide_buffers(kept, stored_in)
  tasks = workload.list_tasks(@machine, bands, kept, reused)
  order = try tasks.order(ring.size)
  prove every turn in ring.size..order.size {
    order[..turn].has(tasks.releases[turn - ring.size].task)
  } by {
    is_drawn_before_release(@machine, bands, tasks, order, ring.size, turn)
  }

  (buffers, buffer_of) = deal_buffers(tasks, order, ring)

  steps = List<Step>.filled_by(order.size, turn => {
    task = tasks.list[order[turn]]
    buffer_free: FreeTime = if turn < ring.size {
      :at(@buffers[ring[turn]].free_at)
    } else {
      :after_start(tasks.releases[turn - ring.size].delay)
    }

    Step { cost: task.cost, due: task.due, buffer_free }
  })

  prove every count in 0..steps.size + 1 {
    timing.least_delay(steps[..count])
      == if count <= ring.size {
        none
      } else {
        some(ahead.done_by(tasks.list, tasks.delays(), order[ring.size..count]))
      }
  }

  times = timing.schedule(steps, @processor_free, @paper_ready) else give_up("the order is on time")
  draws = List<Draw>.filled_by(order.size, turn => {
    Draw { band: tasks.list[order[turn]].band, buffer: buffers[turn], begin: times.begins[turn] }
  })

  feeds = tasks.feeds.map(feed => match feed {
    :blank => none
    :buffer(index) => some(index)
    :task(index) => buffer_of[index]
  })

  plan = Plan { start: times.start, draws, feeds }

  // The timetable is on time for this order. proofs/planner.stet goes from there to the bands.
  prove follows(@status(), tasks, order, ring, buffers, plan)
  proof Proposal {
    machine: @machine,
    status: @status(),
    bands,
    reused,
    tasks,
    order,
    ring,
    buffers,
    buffer_of,
    plan,
  }.is_safe()

  plan
}

// Returns the buffers of the kept strips that are drawn already, and the ring, which is the rest of
// the buffers in the order in which they come free.
fn Planner.divide_buffers(
  self,
  kept: Set<Strip>,
  stored_in: Map<Strip, Size>,
) -> (Map<Strip, Size>, List<Size>) {
  proved require is_stored(@status(), stored_in)
  claim is_stored(@status(), result.0) and is_ring(@status(), result.1, result.0)
  claim if stored_in.is_empty() {
    identical(result.0, Map()) and result.1.size == @machine.buffers
  }

  var reused = Map<Strip, Size>(), is_reserved = List.filled(@buffers.size, false)
  for strip, index in stored_in {
    invariant is_stored(@status(), reused) and every _, buffer in reused { is_reserved[buffer] }

    if kept.has(strip) {
      reused[strip] = index
      is_reserved[index] = true
    }
  }

  var ring = List<Size>.filled_by(@buffers.size, index => index)
  ring.retain(index => not is_reserved[index])
  prove has_no_repeats(ring)
  ring.sort_by(index => @buffers[index].free_at)
  (reused, ring)
}

// Each draw takes the next buffer to come free: first the ring's, and then those of this sheet's
// own tasks, as they're printed. Returns the buffers in the order of drawing, and again by task.
fn deal_buffers(tasks: Tasks, order: [Size], ring: [Size]) -> (List<Size>, List<Size?>) {
  proved require ahead.is_order(order, tasks.list.size) and has_no_repeats(ring)
  proved require every j in 0..tasks.releases.size {
    every i in 0..j { tasks.releases[i].task != tasks.releases[j].task }
  }

  proved require order.size - ring.size <= tasks.releases.size
    and every turn in ring.size..order.size {
      order[..turn].has(tasks.releases[turn - ring.size].task)
    }

  claim give_up never called
  claim result.0.size == order.size and is_dealt(tasks, order, ring, result.0)
  claim result.1.size == order.size
    and every turn, task in order { result.1[task] == result.0[turn] }

  var buffers = List<Size>(), buffer_of = List<Size?>.filled(order.size, none)
  for turn, index in order {
    invariant buffers.size == turn and is_dealt(tasks, order, ring, buffers)
    invariant every other, task in order { buffer_of[task] == buffers.get(other) }

    buffer = if ring.get(turn) is some(spare) {
      spare
    } else {
      release = tasks.releases[turn - ring.size]
      buffer_of[release.task] else give_up("a task is drawn before it's printed")
    }

    buffers.push(buffer)
    buffer_of[index] = buffer
  }

  (buffers, buffer_of)
}

fn Planner.commit(edit self, bands: [Work], savings: Map<Strip, Saving>, plan: Plan) {
  proved require plan.feeds.size == bands.size
  proved require every strip, saving in savings { saving.strip == strip }
  claim @status() == safety.status_after(@machine, (old self).status(), bands, plan)

  spec before = @status()
  @sheet_count += 1
  if plan.start > @paper_ready {
    @pauses.count += 1
    @pauses.time += plan.start - @paper_ready
  }

  if plan.draws.last() is some(draw) { @processor_free = draw.begin + bands[draw.band].cost }

  // Each buffer is left with the last band that was printed from it.
  for band, feed in plan.feeds {
    invariant every index, buffer in @buffers {
      buffer.state() == safety.buffer_after(@machine, before, bands, plan, index, band)
    }

    index = feed else continue
    stored = if bands[band].source is :form(strip) {
      some(Stored { saving: savings[strip], last_sheet: @sheet_count, pauses: @pauses })
    } else {
      none
    }

    @buffers[index] = Buffer { free_at: plan.start + @machine.printed(band), stored }
  }

  @paper_ready = plan.start + @machine.sheet_time() + @machine.gap
}

// The planner's claims prove that this is never reached.
fn give_up(assumption: Str) -> never { panic("the planner assumed that {assumption}") }
