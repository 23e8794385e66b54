// Chooses which bands to draw before the paper moves.
//
// A ring of N buffers is filled before the sheet starts, and each later draw has to wait for a
// buffer to be printed. Filling it with the first N bands gives no band more than N - 1 bands'
// time. A heavier one has to be among the first N draws, wherever it is on the page, and that
// leaves a smaller ring for the bands above it. So the choices affect each other, and are made
// together.
import ./bands { Cost }

// Something to draw. It's `due` this long after the sheet starts.
pub data Task { band: Size, cost: Cost, due: Int }

const impossible = -1

// Each of this many tasks is drawn exactly once.
pub spec fn is_order(order: [Size], count: Int) -> Bool {
  order.size == count
    and (every task in order { task < count })
    and (every task in 0..count { order.has(task) })
    and every j in 0..count {
      every i in 0..j { order[i] != order[j] }
    }
}

// How long after the start these tasks are done, if each waits for the next release.
pub spec fn done_by(tasks: [Task], releases: [Int], moving: [Size]) -> Int {
  last = moving.last() else return 0
  if last >= tasks.size or moving.size > releases.size { return 0 }
  max(done_by(tasks, releases, moving[..moving.size - 1]), releases[moving.size - 1])
    + tasks[last].cost
}

// Each of the tasks that are drawn while the paper moves gets a buffer, and is done when it's due.
pub spec fn keeps_up(tasks: [Task], releases: [Int], moving: [Size]) -> Bool {
  moving.size <= releases.size and every turn, task in moving {
    task < tasks.size and done_by(tasks, releases, moving[..turn + 1]) <= tasks[task].due
  }
}

// Returns the order to draw in: `ring` of the tasks, and then the rest, each part in page order.
// Of the orders that can be on time, it picks the nearest to page order, and returns none if there
// aren't any. `releases` has the times, after the start, at which buffers are printed and come
// free.
pub fn choose_order(tasks: [Task], releases: [Int], ring: Size) -> List<Size>? {
  proved require every release in releases { release >= 0 }
  claim if result is some(order) { is_order(order, tasks.size) }
  claim if result is some(order) { keeps_up(tasks, releases, order[min(ring, order.size)..]) }
  claim if ring >= tasks.size { result is not none }

  if tasks.size - ring > releases.size { return none }
  if fits_in_page_order(tasks, releases, ring) { return List<Size>.filled_by(tasks.size, i => i) }

  latest = latest_times(tasks, releases, ring)
  if latest[0][0] == impossible { return none }

  var before = List<Size>(), moving = List<Size>(), now = 0
  for index, task in tasks {
    invariant before.size + moving.size == index
      and before.size <= ring
      and moving.size <= tasks.size - ring
    invariant 0 <= now <= latest[before.size][moving.size]
    invariant now == done_by(tasks, releases, moving) and keeps_up(tasks, releases, moving)

    if before.size < ring and now <= latest[before.size + 1][moving.size] {
      before.push(index)
    } else {
      now = max(now, releases[moving.size]) + task.cost
      moving.push(index)
    }
  }

  before + moving
}

// Most pages pass this, and need no table.
fn fits_in_page_order(tasks: [Task], releases: [Int], ring: Size) -> Bool {
  proved require tasks.size - ring <= releases.size
  claim if ring >= tasks.size { result }
  claim every order: List<Size> {
    if result and order.size == tasks.size and (every turn, task in order { task == turn }) {
      keeps_up(tasks, releases, order[min(ring, order.size)..])
    }
  }

  var now = 0
  for index in ring..tasks.size {
    invariant every order: List<Size> {
      if ring <= order.size == tasks.size and (every turn, task in order { task == turn }) {
        now == done_by(tasks, releases, order[ring..index])
          and keeps_up(tasks, releases, order[ring..index])
      }
    }

    now = max(now, releases[index - ring]) + tasks[index].cost
    if now > tasks[index].due { return false }
  }

  true
}

// A time in the table is only there if the next task can be drawn, in one part or the other, so as
// to meet another time in the table.
spec fn has_a_way_on(
  latest: [List<Int>],
  tasks: [Task],
  releases: [Int],
  ring: Size,
  before: Int,
  moving: Int,
) -> Bool {
  require 0 <= before <= ring and 0 <= moving <= tasks.size - ring <= releases.size
  require latest.size == ring + 1 and every row in latest { row.size == tasks.size - ring + 1 }

  time = latest[before][moving]
  if time == impossible { return true }
  time >= 0
    and (before + moving == tasks.size
      or (before < ring and time <= latest[before + 1][moving])
      or (moving < tasks.size - ring
        and releases[moving] <= time
        and time + tasks[before + moving].cost
          <= min(tasks[before + moving].due, latest[before][moving + 1])))
}

// Suppose that of the first tasks, `before` are drawn before the start and `moving` after it. Then
// `latest[before][moving]` is the latest time at which the processor can turn to the rest.
fn latest_times(tasks: [Task], releases: [Int], ring: Size) -> List<List<Int>> {
  require ring < tasks.size
  proved require tasks.size - ring <= releases.size and every release in releases { release >= 0 }
  claim result.size == ring + 1 and every row in result { row.size == tasks.size - ring + 1 }
  claim every before in 0..ring + 1 {
    every moving in 0..tasks.size - ring + 1 {
      has_a_way_on(result, tasks, releases, ring, before, moving)
    }
  }

  all_moving = tasks.size - ring
  var latest = List.filled(ring + 1, List.filled(all_moving + 1, impossible))
  latest[ring][all_moving] = Int.max_value()
  for before in reverse 0..ring + 1 {
    for moving in reverse 0..all_moving + 1 {
      invariant every row in 0..ring + 1 {
        every column in 0..all_moving + 1 {
          has_a_way_on(latest, tasks, releases, ring, row, column)
            and (row > before
              or (row == before and column >= moving)
              or latest[row][column] == impossible
              or row + column == tasks.size)
        }
      }

      if before < ring { latest[before][moving] = latest[before + 1][moving] }
      if moving < all_moving {
        task = tasks[before + moving]
        begin = min(task.due, latest[before][moving + 1]) - task.cost
        if begin >= releases[moving] { latest[before][moving] = max(latest[before][moving], begin) }
      }
    }
  }

  latest
}
