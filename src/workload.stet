// Works out what a sheet needs drawn, given which of its form's strips stay in their buffers.
import ./ahead { Task }
import ./bands { Strip, Work }
import ./machine { Machine }

// What it costs to draw a strip, and how many times a sheet would draw it if it weren't kept.
pub data Saving { strip: Strip, cost: Int, runs: Int }

pub fn Saving.worth(self) -> Int { @cost * @runs }

pub fn savings(bands: [Work]) -> Map<Strip, Saving> {
  var found = Map<Strip, Saving>()
  for band, work in bands {
    if work.source is :form(strip) and not continues_run(bands, band) {
      found.get_or_insert(strip, Saving { strip, cost: work.cost, runs: 0 }).runs += 1
    }
  }

  found
}

// Neighbors with the same strip always share a buffer, since that never takes more memory.
fn continues_run(bands: [Work], band: Size) -> Bool {
  bands[band].source is :form(_) and band > 0 and bands[band - 1].source == bands[band].source
}

// What to draw, in page order, and where each band comes from. A task may be printed in several
// bands. `releases` has the tasks that give up their buffers, in the order in which they do.
pub data Tasks { list: List<Task>, feeds: List<Feed>, releases: List<Release> }
pub data Release { task: Size, delay: Int }
pub type Feed = blank | buffer(Size) | task(Size)

// A kept strip is drawn once and holds its buffer to the end. `reused` has the buffers of those
// that are drawn already.
pub fn list_tasks(
  machine: Machine,
  bands: [Work],
  kept: Set<Strip>,
  reused: Map<Strip, Size>,
) -> Tasks {
  var tasks = Tasks { list: [], feeds: [], releases: [] }, kept_feeds = Map<Strip, Feed>()
  for strip, buffer in reused { kept_feeds[strip] = :buffer(buffer) }
  for band, work in bands {
    task = Task { band, cost: work.cost, due: machine.due(band) }
    feed: Feed = match work.source {
      :blank => :blank
      :form(strip) if kept.has(strip) => kept_feeds.get_or_insert_by(strip, () => tasks.add(task))
      else => if continues_run(bands, band) {
        tasks.releases[tasks.releases.size - 1].delay = machine.printed(band)
        tasks.feeds[band - 1]
      } else {
        tasks.releases.push(Release { task: tasks.list.size, delay: machine.printed(band) })
        tasks.add(task)
      }
    }

    tasks.feeds.push(feed)
  }

  tasks
}

fn Tasks.add(edit self, task: Task) -> Feed {
  @list.push(task)
  :task(@list.size - 1)
}

// Returns an order of drawing that can be on time with this many buffers, not counting reused ones.
pub fn Tasks.order(self, ring: Size) -> List<Size>? {
  ahead.choose_order(@list, @releases.map(release => release.delay), ring)
}
