// Chooses which bands to draw before the paper moves.
//
// A ring of N buffers is filled before the sheet starts, and each later draw has to wait for a
// buffer to be printed. Filling it with the first N bands gives no band more than N - 1 bands'
// time. A heavier one has to be among the first N draws, wherever it is on the page, and that
// leaves a smaller ring for the bands above it. So the choices affect each other, and are made
// together.

// Something to draw. It's `due` this long after the sheet starts.
pub data Task { band: Size, cost: Int, due: Int }

const impossible = -1

// Each of this many tasks is drawn exactly once.
pub spec fn is_order(order: [Size], count: Int) -> Bool {
  order.size == count
    and (every task in order { task < count })
    and (every task in 0..count { order.has(task) })
    and every j in 0..count {
      every i in 0..j { order[i] != order[j] }
    }
}

// Returns the order to draw in: `ring` of the tasks, and then the rest, each part in page order.
// Of the orders that can be on time, it picks the nearest to page order, and returns none if there
// aren't any. `releases` has the times, after the start, at which buffers are printed and come
// free.
pub fn choose_order(tasks: [Task], releases: [Int], ring: Size) -> List<Size>? {
  claim if result is some(order) { is_order(order, tasks.size) }

  if tasks.size - ring > releases.size { return none }
  if fits_in_page_order(tasks, releases, ring) { return List<Size>.filled_by(tasks.size, i => i) }

  latest = latest_times(tasks, releases, ring)
  if latest[0][0] == impossible { return none }

  var before = List<Size>(), moving = List<Size>(), now = 0
  for index, task in tasks {
    if before.size < ring and now <= latest[before.size + 1][moving.size] {
      before.push(index)
    } else {
      now = max(now, releases[moving.size]) + task.cost
      moving.push(index)
    }
  }

  before + moving
}

// Most pages pass this, and need no table.
fn fits_in_page_order(tasks: [Task], releases: [Int], ring: Size) -> Bool {
  var now = 0
  for index in ring..tasks.size {
    now = max(now, releases[index - ring]) + tasks[index].cost
    if now > tasks[index].due { return false }
  }

  true
}

// Suppose that of the first tasks, `before` are drawn before the start and `moving` after it. Then
// `latest[before][moving]` is the latest time at which the processor can turn to the rest.
fn latest_times(tasks: [Task], releases: [Int], ring: Size) -> List<List<Int>> {
  require ring < tasks.size

  all_moving = tasks.size - ring
  var latest = List.filled(ring + 1, List.filled(all_moving + 1, impossible))
  latest[ring][all_moving] = Int.max_value()
  for before in reverse 0..=ring {
    for moving in reverse 0..=all_moving {
      if before < ring { latest[before][moving] = latest[before + 1][moving] }
      if moving < all_moving {
        task = tasks[before + moving]
        begin = min(task.due, latest[before][moving + 1]) - task.cost
        if begin >= releases[moving] { latest[before][moving] = max(latest[before][moving], begin) }
      }
    }
  }

  latest
}
