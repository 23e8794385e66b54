// Plans each sheet in turn: which band is drawn in which buffer, when, and when the paper starts.
import ./ahead { Task }
import ./bands { Work }
import ./machine { Draw, Machine, Plan }
import ./timing { Step }

// What a sheet needs drawn, in page order, and where each of its bands comes from. A task may be
// printed in several bands. `releases` has the tasks in the order in which they give up their
// buffers.
data Tasks { list: List<Task>, feeds: List<Feed>, releases: List<Release> }
data Release { task: Size, delay: Int }
type Feed = blank | task(Size)

fn list_tasks(machine: Machine, bands: [Work]) -> Tasks {
  var list = List<Task>(), feeds = List<Feed>(), releases = List<Release>()
  for band, work in bands {
    if work.source is :blank {
      feeds.push(:blank)
      continue
    }

    delay = machine.printed(band)
    if work.source is :form(_) and band > 0 and bands[band - 1].source == work.source {
      releases[releases.size - 1].delay = delay
    } else {
      releases.push(Release { task: list.size, delay })
      list.push(Task { band, cost: work.cost, due: machine.due(band) })
    }

    feeds.push(:task(list.size - 1))
  }

  Tasks { list, feeds, releases }
}

fn Tasks.order(self, ring: Size) -> List<Size>? {
  ahead.choose_order(@list, @releases.map(release => release.delay), ring)
}

type Buffer { free_at: Int = 0 }

pub type Planner {
  machine: Machine,
  buffers: List<Buffer>,
  processor_free: Int = 0,
  paper_ready: Int = 0,
}

pub fn Planner.new(machine: Machine) -> Planner {
  Planner { machine, buffers: List.filled(machine.buffers, Buffer {}) }
}

// Plans the next sheet, or returns none and changes nothing if it needs more buffers.
pub fn Planner.plan(edit self, bands: [Work]) -> Plan? {
  plan = try @propose(bands)
  @commit(bands, plan)
  plan
}

fn Planner.propose(self, bands: [Work]) -> Plan? {
  tasks = list_tasks(@machine, bands)
  var ring = List<Size>.filled_by(@buffers.size, index => index)
  ring.sort_by(index => @buffers[index].free_at)

  order = try tasks.order(ring.size)

  // Each draw takes the next buffer to come free: first the ring's, and then those of this sheet's
  // own tasks, as they're printed.
  var steps = List<Step>(), draws = List<Draw>(), buffer_of = List<Size?>.filled(order.size, none)
  for turn, index in order {
    (buffer, buffer_free) = if ring.get(turn) is some(spare) {
      (spare, timing.Release.at(@buffers[spare].free_at))
    } else {
      release = tasks.releases[turn - ring.size]
      printed = buffer_of[release.task] else panic("a task is drawn before it's printed")
      (printed, timing.Release.after_start(release.delay))
    }

    task = tasks.list[index]
    buffer_of[index] = buffer
    steps.push(Step { cost: task.cost, due: task.due, buffer_free })
    draws.push(Draw { band: task.band, buffer, begin: 0 })
  }

  times = timing.schedule(steps, @processor_free, @paper_ready) else panic("the order is on time")
  for turn, begin in times.begins { draws[turn].begin = begin }

  feeds = tasks.feeds.map(feed => match feed {
    :blank => none
    :task(index) => buffer_of[index]
  })

  Plan { start: times.start, draws, feeds }
}

fn Planner.commit(edit self, bands: [Work], plan: Plan) {
  if plan.draws.last() is some(draw) { @processor_free = draw.begin + bands[draw.band].cost }
  for band, feed in plan.feeds {
    if feed is some(index) {
      @buffers[index].free_at = plan.start + @machine.printed(band)
    }
  }

  @paper_ready = plan.start + @machine.sheet_time() + @machine.gap
}
