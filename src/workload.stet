// Works out what a sheet needs drawn, given which of its form's strips stay in their buffers.
import ./ahead { Task }
import ./bands { Strip, Work }
import ./machine { Machine }

// What it costs to draw a strip, and how many times a sheet would draw it if it weren't kept.
pub data Saving { strip: Strip, cost: Int, runs: Int }

pub fn Saving.worth(self) -> Int { @cost * @runs }

pub fn savings(bands: [Work]) -> Map<Strip, Saving> {
  claim every strip, saving in result { saving.strip == strip }

  var found = Map<Strip, Saving>()
  for band, work in bands {
    if work.source is :form(strip) and not continues_run(bands, band) {
      found.get_or_insert(strip, Saving { strip, cost: work.cost, runs: 0 }).runs += 1
    }
  }

  found
}

// Neighbors with the same strip always share a buffer, since that never takes more memory.
fn continues_run(bands: [Work], band: Size) -> Bool {
  bands[band].source is :form(_) and band > 0 and bands[band - 1].source == bands[band].source
}

// What to draw, in page order, and where each band comes from. A task may be printed in several
// bands. `releases` has the tasks that give up their buffers, in the order in which they do.
pub data Tasks { list: List<Task>, feeds: List<Feed>, releases: List<Release> }
pub data Release { task: Size, delay: Size }
pub type Feed = blank | buffer(Size) | task(Size)

// Whether this band is printed from the buffer that the task is drawn in.
pub spec fn Tasks.serves(self, task: Int, band: Int) -> Bool {
  0 <= band < @feeds.size and @feeds[band] is :task(index) and index == task
}

// Each band that has a feed so far is blank, or comes from a task or a buffer that has its dots.
pub spec fn Tasks.feeds_bands(self, bands: [Work], reused: Map<Strip, Size>) -> Bool {
  @feeds.size <= bands.size and every band, feed in @feeds {
    match feed {
      :blank => bands[band].source is :blank
      :buffer(index) => bands[band].source is :form(strip) and reused.get(strip) == index
      :task(index) => index < @list.size
        and @list[index].band <= band
        and bands[@list[index].band].source == bands[band].source
        and (@list[index].band == band or bands[band].source is :form(_))
    }
  }
}

// Each task has the cost and the deadline of the first band that it serves.
pub spec fn Tasks.has_true_times(self, machine: Machine, bands: [Work]) -> Bool {
  @feeds.size <= bands.size and every index, task in @list {
    @serves(index, task.band)
      and task.cost == bands[task.band].cost
      and task.due == machine.time_past(task.band)
  }
}

// A task gives up its buffer at most once, and only when all of its bands have been printed.
pub spec fn Tasks.releases_safely(self, machine: Machine) -> Bool {
  (every release in @releases {
    release.task < @list.size
      and release.delay <= machine.time_past(@feeds.size)
      and every band in 0..@feeds.size {
        if @serves(release.task, band) { machine.time_past(band + 1) <= release.delay }
      }
  })
    and every j in 0..@releases.size {
      every i in 0..j {
        @releases[i].task < @releases[j].task and @releases[i].delay <= @releases[j].delay
      }
    }
}

// A kept strip is drawn once and holds its buffer to the end. `reused` has the buffers of those
// that are drawn already.
pub fn list_tasks(
  machine: Machine,
  bands: [Work],
  kept: Set<Strip>,
  reused: Map<Strip, Size>,
) -> Tasks {
  claim result.feeds.size == bands.size
    and result.feeds_bands(bands, reused)
    and result.list.size <= bands.size
  claim result.has_true_times(machine, bands) and result.releases_safely(machine)

  var tasks = Tasks { list: [], feeds: [], releases: [] }, kept_feeds = Map<Strip, Feed>()
  tasks.feeds.reserve(bands.size)
  for strip, buffer in reused { kept_feeds[strip] = :buffer(buffer) }
  for band, work in bands {
    invariant tasks.feeds.size == band and tasks.feeds_bands(bands, reused)
    invariant tasks.has_true_times(machine, bands)
    invariant tasks.releases_safely(machine)
    invariant every strip, feed in kept_feeds {
      match feed {
        :blank => false
        :buffer(index) => reused.get(strip) == index
        :task(index) => index < tasks.list.size
          and bands[tasks.list[index].band].source == :form(strip)
          and every release in tasks.releases { release.task != index }
      }
    }

    // A run that isn't kept is the last to release its buffer.
    invariant if band > 0 and bands[band - 1].source is :form(strip) and not kept.has(strip) {
      tasks.releases.last() is some(release) and tasks.serves(release.task, band - 1)
    }

    feed: Feed = match work.source {
      :blank => :blank
      :form(strip) if kept.has(strip) =>
        kept_feeds.get_or_insert_by(strip, () => tasks.add(machine, band, work))
      else => if continues_run(bands, band) {
        tasks.releases[tasks.releases.size - 1].delay = machine.printed(band)
        tasks.feeds[band - 1]
      } else {
        tasks.releases.push(Release { task: tasks.list.size, delay: machine.printed(band) })
        tasks.add(machine, band, work)
      }
    }

    tasks.feeds.push(feed)
  }

  tasks
}

fn Tasks.add(edit self, machine: Machine, band: Size, work: Work) -> Feed {
  @list.push(Task { band, cost: work.cost, due: machine.due(band) })
  :task(@list.size - 1)
}

pub spec fn Tasks.delays(self) -> [Int] { @releases.map(release => Int(release.delay)) }

// Returns an order of drawing that can be on time with this many buffers, not counting reused ones.
pub fn Tasks.order(self, ring: Size) -> List<Size>? {
  claim if result is some(order) {
    ahead.is_order(order, @list.size)
      and ahead.keeps_up(@list, @delays(), order[min(ring, order.size)..])
  }

  ahead.choose_order(@list, @releases.map(release => Int(release.delay)), ring)
}
