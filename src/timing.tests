// Three bands that each take 10 to print, in a ring of two buffers.
fn ring_of_two(third_cost: Int) -> List<Step> {
  [
    Step { cost: 4, due: 0, buffer_free: :at(0) },
    Step { cost: 25, due: 10, buffer_free: :at(7) },
    Step { cost: third_cost, due: 20, buffer_free: :after_start(10) },
  ]
}

test "a sheet waits just long enough for its slowest band" {
  expect schedule(ring_of_two(10), 0, 0) == Timetable { start: 22, begins: [0, 7, 32] }
}

test "a sheet waits for the paper" {
  expect schedule(ring_of_two(10), 0, 50) == Timetable { start: 50, begins: [0, 7, 60] }
}

test "no wait helps a band whose buffer comes too late" {
  expect schedule(ring_of_two(11), 0, 0) is none
}

test "a blank sheet doesn't wait for the processor" {
  expect schedule([], 99, 5) == Timetable { start: 5, begins: [] }
}
