import random

// Each band takes 10 to print, and one that costs nothing is blank.
fn tasks_of(costs: [Int]) -> List<Task> {
  List
    .filled_by(costs.size, band => Task { band, cost: costs[band], due: 10 * band })
    .filter(task => task.cost > 0)
}

fn order_of(costs: [Int], ring: Size) -> List<Size>? {
  tasks = tasks_of(costs)
  choose_order(tasks, tasks.map(task => task.due + 10), ring)
}

test "a band that the ring can absorb stays in its place" {
  expect order_of([1, 1, 1, 1, 20, 1], 3) == [0, 1, 2, 3, 4, 5]
}

test "a heavier one is drawn before the paper moves" {
  expect order_of([1, 1, 1, 1, 21, 1], 3) == [0, 1, 4, 2, 3, 5]
}

test "drawing one band ahead can force another ahead too" {
  expect order_of([1, 1, 1, 1, 25, 1, 1, 99], 4) == [0, 1, 4, 7, 2, 3, 5, 6]
  expect order_of([1, 1, 1, 1, 25, 1, 1, 99], 3) is none
}

// Tries every choice of tasks to draw first, with those nearest the top of the page first.
fn search(tasks: [Task], releases: [Int], ring: Size) -> List<Size>? {
  all = List<Size>.filled_by(tasks.size, i => i)
  for choice in reverse 0..1 << tasks.size {
    before = all.filter(i => (choice >> (tasks.size - 1 - i)) & 1 == 1)
    moving = all.filter(i => not before.has(i))
    if before.size > ring or moving.size > releases.size { continue }

    var now = 0, is_late = false
    for turn, index in moving {
      now = max(now, releases[turn]) + tasks[index].cost
      if now > tasks[index].due { is_late = true }
    }

    if not is_late { return before + moving }
  }

  none
}

test "it finds the same order as a search of every choice" (seed: u32) {
  var rng = random.new(seed), costs = List<Int>()
  for _ in 0..4 + rng.below(6) {
    costs.push(rng.below(if rng.chance(0.3) { 60 } else { 12 }))
  }

  tasks = tasks_of(costs)

  // Some tasks never give up their buffers.
  var releases = List<Int>()
  for task in tasks {
    if rng.chance(0.9) { releases.push(task.due + 10) }
  }

  for ring in 0..7 {
    expect choose_order(tasks, releases, ring) == search(tasks, releases, ring)
  }
}
