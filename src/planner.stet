// Plans each sheet in turn: which band is drawn in which buffer, when, and when the paper starts.
import ./bands { Work }
import ./machine { Draw, Machine, Plan }
import ./timing { Step }

// Something to draw once, and print in one band or more. Its times count from the sheet's start.
// It's due at its first band, and its buffer is released after its last.
data Task { band: Size, cost: Int, due: Int, release: Int }

// A sheet's tasks in page order, and where each of its bands comes from.
data Tasks { list: List<Task>, feeds: List<Feed> }
type Feed = blank | task(Size)

fn list_tasks(machine: Machine, bands: [Work]) -> Tasks {
  var list = List<Task>(), feeds = List<Feed>()
  for band, work in bands {
    if work.source is :blank {
      feeds.push(:blank)
      continue
    }

    release = machine.printed(band)
    if work.source is :form(_) and band > 0 and bands[band - 1].source == work.source {
      list[list.size - 1].release = release
    } else {
      list.push(Task { band, cost: work.cost, due: machine.due(band), release })
    }

    feeds.push(:task(list.size - 1))
  }

  Tasks { list, feeds }
}

type Buffer { free_at: Int = 0 }

pub type Planner {
  machine: Machine,
  buffers: List<Buffer>,
  processor_free: Int = 0,
  paper_ready: Int = 0,
}

pub fn Planner.new(machine: Machine) -> Planner {
  Planner { machine, buffers: List.filled(machine.buffers, Buffer {}) }
}

// Plans the next sheet, or returns none and changes nothing if it needs more buffers.
pub fn Planner.plan(edit self, bands: [Work]) -> Plan? {
  plan = try @propose(bands)
  @commit(bands, plan)
  plan
}

fn Planner.propose(self, bands: [Work]) -> Plan? {
  tasks = list_tasks(@machine, bands)
  var ring = List<Size>.filled_by(@buffers.size, index => index)
  ring.sort_by(index => @buffers[index].free_at)

  // Each draw takes the next buffer to come free: first the ring's, and then those of this sheet's
  // own tasks, as they're printed.
  var steps = List<Step>()
  for turn, task in tasks.list {
    buffer_free: timing.Release = if ring.get(turn) is some(index) {
      :at(@buffers[index].free_at)
    } else {
      :after_start(tasks.list[turn - ring.size].release)
    }

    steps.push(Step { cost: task.cost, due: task.due, buffer_free })
  }

  times = try timing.schedule(steps, @processor_free, @paper_ready)
  var draws = List<Draw>()
  for turn, task in tasks.list {
    buffer = ring.get(turn) else draws[turn - ring.size].buffer
    draws.push(Draw { band: task.band, buffer, begin: times.begins[turn] })
  }

  feeds = tasks.feeds.map(feed => match feed {
    :blank => none
    :task(index) => some(draws[index].buffer)
  })

  Plan { start: times.start, draws, feeds }
}

fn Planner.commit(edit self, bands: [Work], plan: Plan) {
  if plan.draws.last() is some(draw) { @processor_free = draw.begin + bands[draw.band].cost }
  for band, feed in plan.feeds {
    if feed is some(index) {
      @buffers[index].free_at = plan.start + @machine.printed(band)
    }
  }

  @paper_ready = plan.start + @machine.sheet_time() + @machine.gap
}
