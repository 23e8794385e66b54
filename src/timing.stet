// Decides when a sheet may start, once the order of drawing has been chosen. One processor draws
// one band at a time, and doesn't leave a band half done.

// When a buffer becomes free. One that this sheet prints from first is free only once it's moving.
pub type FreeTime = at(Int) | after_start(Int)

// One band to draw. It's `due` this long after the sheet starts.
pub data Step { cost: Int, due: Int, buffer_free: FreeTime }

// When the sheet starts, and when the drawing of each step begins.
pub data Timetable { start: Int, begins: List<Int> }

spec fn time_of(free: FreeTime, start: Int) -> Int {
  match free {
    :at(time) => time
    :after_start(delay) => start + delay
  }
}

// When the steps are done, if each begins as soon as the processor and its buffer are free.
spec fn finish(steps: [Step], processor_free: Int, start: Int) -> Int {
  last = steps.last() else return processor_free
  before = finish(steps[..steps.size - 1], processor_free, start)
  max(before, time_of(last.buffer_free, start)) + last.cost
}

spec fn is_on_time(steps: [Step], processor_free: Int, start: Int) -> Bool {
  every i in 0..steps.size {
    finish(steps[..i + 1], processor_free, start) <= start + steps[i].due
  }
}

// How long after the start the steps are done at best, or none if they can be done before it.
pub spec fn least_delay(steps: [Step]) -> Int? {
  last = try steps.last()
  before = least_delay(steps[..steps.size - 1])
  match last.buffer_free {
    :at(_) => (try before) + last.cost
    :after_start(delay) => max(before else delay, delay) + last.cost
  }
}

pub spec fn waiting_helps(steps: [Step]) -> Bool {
  every i, step in steps {
    if least_delay(steps[..i + 1]) is some(delay) { delay <= step.due }
  }
}

// Returns none if some band would be late however long the sheet waited.
pub fn schedule(steps: [Step], processor_free: Int, paper_ready: Int) -> Timetable? {
  // No band is late, is drawn while another one is, or is drawn into a buffer that's still in use.
  claim if result is some(times) {
    times.start >= paper_ready and times.begins.size == steps.size and every i in 0..steps.size {
      times.begins[i] + steps[i].cost <= times.start + steps[i].due
        and times.begins[i] >= time_of(steps[i].buffer_free, times.start)
        and times.begins[i]
          >= if i == 0 { processor_free } else { times.begins[i - 1] + steps[i - 1].cost }
    }
  }

  // If any start would do, the sheet isn't refused, and doesn't wait any longer than that.
  claim every other: Int {
    if other >= paper_ready and is_on_time(steps, processor_free, other) {
      result is some(times) and times.start <= other
    }
  }

  claim if waiting_helps(steps) { result is not none }

  start = try earliest_start(steps, processor_free, paper_ready)
  var begins = List<Int>(), now = processor_free
  for i, step in steps {
    invariant now == finish(steps[..i], processor_free, start) and begins.size == i
    invariant now == if i == 0 { processor_free } else { begins[i - 1] + steps[i - 1].cost }
    invariant every j in 0..i {
      begins[j] + steps[j].cost <= start + steps[j].due
        and begins[j] >= time_of(steps[j].buffer_free, start)
        and begins[j] >= if j == 0 { processor_free } else { begins[j - 1] + steps[j - 1].cost }
    }

    now = max(now, match step.buffer_free {
      :at(time) => time
      :after_start(delay) => start + delay
    })

    begins.push(now)
    now += step.cost
  }

  Timetable { start, begins }
}

// A step ends at the later of a fixed time and a delay after the start. A later start helps with
// the first, but nothing helps with the second, so one pass finds the answer.
fn earliest_start(steps: [Step], processor_free: Int, paper_ready: Int) -> Int? {
  claim every other: Int {
    (other >= paper_ready and is_on_time(steps, processor_free, other))
      == (result is some(start) and other >= start)
  }

  claim if result is some(start) {
    start >= paper_ready and is_on_time(steps, processor_free, start)
  }

  claim if waiting_helps(steps) { result is not none }

  var start = paper_ready, fixed_end = processor_free, delayed_end: Int? = none
  for i, step in steps {
    invariant every other: Int {
      finish(steps[..i], processor_free, other)
        == if delayed_end is some(delay) { max(fixed_end, other + delay) } else { fixed_end }
    }

    invariant delayed_end == least_delay(steps[..i])

    // `start` is the earliest that suits the steps so far, and any later one suits them too.
    invariant every other: Int {
      (other >= start)
        == (other >= paper_ready and every j in 0..i {
          finish(steps[..j + 1], processor_free, other) <= other + steps[j].due
        })
    }

    match step.buffer_free {
      :at(time) => fixed_end = max(fixed_end, time)
      :after_start(delay) => delayed_end = max(delayed_end else delay, delay)
    }

    fixed_end += step.cost
    start = max(start, fixed_end - step.due)
    if delayed_end is some(delay) {
      if delay + step.cost > step.due { return none }
      delayed_end = delay + step.cost
    }
  }

  start
}
