// Says what makes a plan safe to print. This is only for claims, and none of it runs.
import ./bands { Strip, Work }
import ./machine { Draw, Machine, Plan }

// When the printer has finished with a buffer, and the form's strip that it's left with, if any.
pub spec data BufferState { free_at: Int, strip: Strip? }

// How the sheets so far have left the printer.
pub spec data Status { paper_ready: Int, processor_free: Int, buffers: List<BufferState> }

// How the printer is before the first sheet.
pub spec fn idle(machine: Machine) -> Status {
  buffers = range_list(0, machine.buffers).map(_ => BufferState { free_at: 0, strip: none })
  Status { paper_ready: 0, processor_free: 0, buffers }
}

pub spec fn is_safe(machine: Machine, status: Status, bands: [Work], plan: Plan) -> Bool {
  plan.start >= status.paper_ready
    and plan.feeds.size == bands.size
    and (every draw in plan.draws { is_safe_draw(machine, status, bands, plan, draw) })
    and (every turn, draw in plan.draws { draw.begin >= drawn_by(status, bands, plan, turn) })
    and every band in 0..bands.size { is_supplied(machine, status, bands, plan, band) }
}

// A band is drawn in one of the printer's buffers, which is the one that it's printed from. It's
// begun when every earlier band in that buffer has been printed, and done when the paper gets to
// it.
pub spec fn is_safe_draw(
  machine: Machine,
  status: Status,
  bands: [Work],
  plan: Plan,
  draw: Draw,
) -> Bool {
  draw.band < bands.size
    and draw.buffer < status.buffers.size
    and plan.feeds.get(draw.band) == some(some(draw.buffer))
    and draw.begin >= status.buffers[draw.buffer].free_at
    and draw.begin + bands[draw.band].cost <= plan.start + machine.time_past(draw.band)
    and every above in 0..draw.band {
      if plan.feeds[above] == draw.buffer {
        draw.begin >= plan.start + machine.time_past(above + 1)
      }
    }
}

// When the processor is done with the first `count` draws.
pub spec fn drawn_by(status: Status, bands: [Work], plan: Plan, count: Int) -> Int {
  if plan.draws.get(count - 1) is some(draw) and draw.band < bands.size {
    draw.begin + bands[draw.band].cost
  } else {
    status.processor_free
  }
}

// A band is blank, or is drawn for this sheet, or is the form's strip that's left in its buffer.
pub spec fn is_supplied(
  machine: Machine,
  status: Status,
  bands: [Work],
  plan: Plan,
  band: Int,
) -> Bool {
  require 0 <= band < bands.size and plan.feeds.size == bands.size

  buffer = plan.feeds[band] else return bands[band].source is :blank
  if any draw in plan.draws { draw.band == band } { return true }
  buffer < status.buffers.size
    and bands[band].source is :form(strip)
    and buffer_after(machine, status, bands, plan, buffer, band).strip == strip
}

// A buffer, once the first `count` bands have been printed.
pub spec fn buffer_after(
  machine: Machine,
  status: Status,
  bands: [Work],
  plan: Plan,
  buffer: Int,
  count: Int,
) -> BufferState {
  require 0 <= buffer < status.buffers.size and 0 <= count <= bands.size
  require plan.feeds.size == bands.size

  if count == 0 { return status.buffers[buffer] }
  if plan.feeds[count - 1] is some(feed) and feed == buffer {
    strip = if bands[count - 1].source is :form(shared) { some(shared) } else { none }
    BufferState { free_at: plan.start + machine.time_past(count), strip }
  } else {
    buffer_after(machine, status, bands, plan, buffer, count - 1)
  }
}

// How a sheet leaves the printer.
pub spec fn status_after(machine: Machine, status: Status, bands: [Work], plan: Plan) -> Status {
  if plan.feeds.size != bands.size { return status }
  Status {
    paper_ready: plan.start + machine.time_past(machine.grid.band_count()) + machine.gap,
    processor_free: drawn_by(status, bands, plan, plan.draws.size),
    buffers: range_list(0, status.buffers.size).map(buffer => {
      buffer_after(machine, status, bands, plan, buffer, bands.size)
    }),
  }
}

pub proof fn draws_are_in_order(
  machine: Machine,
  status: Status,
  bands: [Work],
  plan: Plan,
  turn: Int,
  later: Int,
) {
  require is_safe(machine, status, bands, plan) and 0 <= turn <= later < plan.draws.size
  claim plan.draws[turn].begin <= plan.draws[later].begin
  decreases later

  if turn < later {
    draws_are_in_order(machine, status, bands, plan, turn, later - 1)
  }
}

pub proof fn draw_waits_for_buffer(
  machine: Machine,
  status: Status,
  bands: [Work],
  plan: Plan,
  draw: Draw,
  count: Size,
) {
  require plan.feeds.size == bands.size
    and is_safe_draw(machine, status, bands, plan, draw)
    and count <= draw.band
  claim draw.begin >= buffer_after(machine, status, bands, plan, draw.buffer, count).free_at
  decreases count

  if count > 0 {
    draw_waits_for_buffer(machine, status, bands, plan, draw, count - 1)
  }
}
