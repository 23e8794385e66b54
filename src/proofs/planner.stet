// Why the planner's plans are safe.
part of planner

// Each of these strips is in the buffer that's given for it.
spec fn is_stored(status: Status, strips: Map<Strip, Size>) -> Bool {
  every strip, buffer in strips {
    buffer < status.buffers.size and status.buffers[buffer].strip == strip
  }
}

spec fn has_no_repeats(items: [Size]) -> Bool {
  every j in 0..items.size {
    every i in 0..j { items[i] != items[j] }
  }
}

// The ring has real buffers, each once, and none that holds a strip that's reused.
spec fn is_ring(status: Status, ring: [Size], reused: Map<Strip, Size>) -> Bool {
  has_no_repeats(ring)
    and (every buffer in ring { buffer < status.buffers.size })
    and every _, buffer in reused { not ring.has(buffer) }
}

// Each draw so far has a buffer from the ring. If an earlier draw had the same one,
// it was given up by the release that this draw waits for, or by one before that.
spec fn is_dealt(tasks: Tasks, order: [Size], ring: [Size], buffers: [Size]) -> Bool {
  buffers.size <= order.size
    and buffers.size - ring.size <= tasks.releases.size
    and (every turn, buffer in buffers {
      if turn < ring.size { buffer == ring[turn] }
    })
    and (every buffer in buffers { ring.has(buffer) })
    and every later in 0..buffers.size {
      every turn in 0..later {
        if buffers[turn] == buffers[later] {
          any release in 0..later - ring.size + 1 { tasks.releases[release].task == order[turn] }
        }
      }
    }
}

// The plan draws the tasks in this order and in these buffers, one at a time and each on time.
spec fn follows(
  status: Status,
  tasks: Tasks,
  order: [Size],
  ring: [Size],
  buffers: [Size],
  plan: Plan,
) -> Bool {
  require is_dealt(tasks, order, ring, buffers) and buffers.size == order.size
  require ahead.is_order(order, tasks.list.size)
    and every buffer in ring { buffer < status.buffers.size }

  plan.draws.size == order.size and every turn, draw in plan.draws {
    task = tasks.list[order[turn]]
    draw.band == task.band
      and draw.buffer == buffers[turn]
      and draw.begin + task.cost <= plan.start + task.due
      and draw.begin
        >= (if turn == 0 {
          status.processor_free
        } else {
          plan.draws[turn - 1].begin + tasks.list[order[turn - 1]].cost
        })
      and draw.begin
        >= if turn < ring.size {
          status.buffers[ring[turn]].free_at
        } else {
          plan.start + tasks.releases[turn - ring.size].delay
        }
  }
}

// All that went into a plan.
spec data Proposal {
  machine: Machine,
  status: Status,
  bands: List<Work>,
  reused: Map<Strip, Size>,
  tasks: Tasks,
  order: List<Size>,
  ring: List<Size>,
  buffers: List<Size>,
  buffer_of: List<Size?>,
  plan: Plan,
}

spec fn Proposal.is_sound(self) -> Bool {
  @bands.size == @machine.grid.band_count()
    and @tasks.feeds.size == @bands.size
    and @tasks.feeds_bands(@bands, @reused)
    and @tasks.has_true_times(@machine, @bands)
    and @tasks.releases_safely(@machine)
    and is_stored(@status, @reused)
    and is_ring(@status, @ring, @reused)
    and ahead.is_order(@order, @tasks.list.size)
    and @buffers.size == @order.size
    and is_dealt(@tasks, @order, @ring, @buffers)
    and follows(@status, @tasks, @order, @ring, @buffers, @plan)
    and @buffer_of.size == @order.size
    and (every turn, task in @order { @buffer_of[task] == @buffers[turn] })
    and @plan.start >= @status.paper_ready
    and @plan.feeds.size == @bands.size
    and every band, feed in @tasks.feeds {
      @plan.feeds[band] == match feed {
        :blank => none
        :buffer(index) => some(index)
        :task(index) => @buffer_of[index]
      }
    }
}

spec fn Proposal.turn_of(self, task: Size) -> Int {
  require ahead.is_order(@order, @tasks.list.size) and task < @tasks.list.size
  claim 0 <= result < @order.size and @order[result] == task

  prove @order.has(task)

  @order.find(task) else 0
}

// If two draws have the same buffer, all of the earlier one's bands are printed before the later
// one begins, and so they're above its band.
proof fn Proposal.waits_for_buffer(self, turn: Int, later: Int, band: Int) {
  require @is_sound() and 0 <= turn < later < @order.size
  require @buffers[turn] == @buffers[later] and @tasks.serves(@order[turn], band)
  claim @plan.draws[later].begin >= @plan.start + @machine.time_past(band + 1)
  claim band < @plan.draws[later].band
}

// A band that's printed from a draw's buffer belongs to that draw, or else comes wholly before it
// or after `served`, which is any band of the draw's.
proof fn Proposal.takes_turns(self, turn: Int, served: Int, band: Int) {
  require @is_sound() and 0 <= turn < @order.size and @tasks.serves(@order[turn], served)
  require 0 <= band < @bands.size and @plan.feeds[band] == @buffers[turn]
  claim @tasks.serves(@order[turn], band)
    or band > served
    or (band < @plan.draws[turn].band
      and @plan.draws[turn].begin >= @plan.start + @machine.time_past(band + 1))

  if @tasks.feeds[band] is :task(task) {
    other = @turn_of(task)
    if other < turn { @waits_for_buffer(other, turn, band) }
    if other > turn { @waits_for_buffer(turn, other, served) }
  }
}

proof fn Proposal.draw_is_safe(self, turn: Int) {
  require @is_sound() and 0 <= turn < @order.size
  claim safety.is_safe_draw(@machine, @status, @bands, @plan, @plan.draws[turn])

  draw = @plan.draws[turn]

  prove every above in 0..draw.band {
    if @plan.feeds[above] == draw.buffer {
      draw.begin >= @plan.start + @machine.time_past(above + 1)
    }
  } by {
    @takes_turns(turn, draw.band, above)
  }
}

// A buffer keeps a strip for as long as only that strip is printed from it.
proof fn Proposal.keeps_strip(self, buffer: Size, strip: Strip, from: Int, to: Int) {
  require buffer < @status.buffers.size and 0 <= from <= to <= @bands.size
  require @plan.feeds.size == @bands.size
  require safety.buffer_after(@machine, @status, @bands, @plan, buffer, from).strip == strip
  require every band in from..to {
    if @plan.feeds[band] == buffer { @bands[band].source == :form(strip) }
  }

  claim safety.buffer_after(@machine, @status, @bands, @plan, buffer, to).strip == strip
  decreases to

  if from < to { @keeps_strip(buffer, strip, from, to - 1) }
}

proof fn Proposal.band_is_supplied(self, band: Int) {
  require @is_sound() and 0 <= band < @bands.size
  claim safety.is_supplied(@machine, @status, @bands, @plan, band)

  if @tasks.feeds[band] is :buffer(buffer) and @bands[band].source is :form(strip) {
    prove every above in 0..band {
      if @plan.feeds[above] == buffer { @bands[above].source == :form(strip) }
    } by {
      if @tasks.feeds[above] is :task(task) { prove @ring.has(@buffers[@turn_of(task)]) }
    }

    @keeps_strip(buffer, strip, 0, band)
  }

  if @tasks.feeds[band] is :task(task) {
    turn = @turn_of(task)
    draw = @plan.draws[turn]
    if draw.band < band and @bands[band].source is :form(strip) {
      prove every above in draw.band + 1..band {
        if @plan.feeds[above] == draw.buffer { @bands[above].source == :form(strip) }
      } by {
        @takes_turns(turn, band, above)
      }

      @keeps_strip(draw.buffer, strip, draw.band + 1, band)
    }
  }
}

proof fn Proposal.is_safe(self) {
  require @is_sound()
  claim safety.is_safe(@machine, @status, @bands, @plan)

  prove every turn in 0..@order.size {
    safety.is_safe_draw(@machine, @status, @bands, @plan, @plan.draws[turn])
  } by {
    @draw_is_safe(turn)
  }

  prove every band in 0..@bands.size {
    safety.is_supplied(@machine, @status, @bands, @plan, band)
  } by {
    @band_is_supplied(band)
  }
}

// A task that was drawn any later would have to wait for its own buffer, and so would be late.
proof fn is_drawn_before_release(
  machine: Machine,
  bands: [Work],
  tasks: Tasks,
  order: [Size],
  ring: Size,
  turn: Size,
) {
  require tasks.has_true_times(machine, bands) and tasks.releases_safely(machine)
  require bands.size == machine.grid.band_count() and ring <= turn < order.size
  require ahead.is_order(order, tasks.list.size)
    and ahead.keeps_up(tasks.list, tasks.delays(), order[ring..])
  claim order[..turn].has(tasks.releases[turn - ring].task)

  release = tasks.releases[turn - ring]
  task = tasks.list[release.task]
  prove order.has(release.task)
  machine.time_goes_on(task.band, task.band + 1)
  prove tasks.serves(release.task, task.band) and task.due < release.delay
  prove every later in turn..order.size { order[later] != release.task } by {
    prove ahead.done_by(tasks.list, tasks.delays(), order[ring..][..later - ring + 1])
      >= release.delay
  }
}
