// Why the printer prints the page's dots, and finds nothing wrong with a safe plan.
part of printer

// Each buffer that has been drawn for this sheet alone has the band that its label names.
spec fn Printer.has_own_bands(self, library: Library, sheet: Sheet) -> Bool {
  every buffer in @buffers {
    if buffer.label is :own(number, band) and number == @sheet_count {
      library.grid.shows(buffer.dots, library.form_on(sheet), sheet.own_marks(), band)
    }
  }
}

proof fn has_the_band(library: Library, sheet: Sheet, band: Size, buffer: [u8], size: Size) {
  require library.has_laid_out(sheet) and band < sheet.bands.size and size <= buffer.size
  require size
    == (library.grid.top(band + 1) - library.grid.top(band)) * library.grid.paper.row_bytes()
  require match sheet.bands[band].source {
    :blank => library.grid.is_white(buffer)
    :form(strip) => library.is_strip(buffer, strip)
    :own => library.grid.shows(buffer, library.form_on(sheet), sheet.own_marks(), band)
  }

  claim library.grid.are_rows_of(buffer[..size], library.form_on(sheet), sheet.own_marks(), band)

  match sheet.bands[band].source {
    :blank => library.blank_is_white(buffer, sheet, band)
    :form(strip) => library.strips_are_alike(buffer, strip, sheet, band)
    :own => {}
  }
}

spec fn Buffer.state(self) -> BufferState {
  BufferState {
    free_at: @read_until,
    strip: if @label is :form(strip) { some(strip) } else { none },
  }
}

// The printer has followed a safe plan as far as this band, and has made this many of its draws.
spec fn Printer.is_partway(
  self,
  status: Status,
  bands: [Work],
  plan: Plan,
  band: Size,
  made: Int,
) -> Bool {
  safety.is_safe(@machine, status, bands, plan)
    and band <= bands.size == @machine.grid.band_count()
    and 0 <= made <= plan.draws.size
    and status.buffers.size == @buffers.size
    and @processor_free == safety.drawn_by(status, bands, plan, made)
    and (every turn in made..plan.draws.size { plan.draws[turn].band >= band })
    and (every turn in 0..made { @keeps_draw(bands, plan, band, plan.draws[turn]) })
    and every index, buffer in @buffers {
      expected = safety.buffer_after(@machine, status, bands, plan, index, band)
      buffer.read_until == expected.free_at
        and (is_waiting(plan, band, made, index)
          or (buffer.state() == expected
            and buffer.drawn_at <= plan.start + @machine.time_past(band)))
    }
}

// A draw that has been made stays in its buffer until its band has been printed.
spec fn Printer.keeps_draw(self, bands: [Work], plan: Plan, band: Size, draw: Draw) -> Bool {
  draw.band < band
    or (draw.band < bands.size
      and draw.begin < plan.start + @machine.time_past(band + 1)
      and @buffers.get(draw.buffer) is some(buffer)
      and buffer.label == @label(bands, draw.band)
      and buffer.drawn_at <= plan.start + @machine.time_past(draw.band))
}

// The buffer has been drawn in for a band that hasn't been printed.
spec fn is_waiting(plan: Plan, band: Size, made: Int, buffer: Int) -> Bool {
  any turn, draw in plan.draws { turn < made and draw.buffer == buffer and draw.band >= band }
}

spec fn Printer.can_draw(self, bands: [Work], draw: Draw) -> Bool {
  draw.band < bands.size
    and draw.buffer < @buffers.size
    and draw.begin >= @processor_free
    and draw.begin >= @buffers[draw.buffer].read_until
    and draw.begin + bands[draw.band].cost <= Int.max_value()
}

spec fn Printer.is_after_draw(self, before: Printer, bands: [Work], draw: Draw) -> Bool {
  @machine == before.machine
    and @sheet_count == before.sheet_count
    and draw.band < bands.size
    and @processor_free == draw.begin + bands[draw.band].cost
    and every index, buffer in @buffers {
      buffer.read_until == before.buffers[index].read_until
        and if index == draw.buffer {
          buffer.label == @label(bands, draw.band) and buffer.drawn_at == @processor_free
        } else {
          buffer.label == before.buffers[index].label
            and buffer.drawn_at == before.buffers[index].drawn_at
        }
    }
}

proof fn Printer.may_draw(self, status: Status, bands: [Work], plan: Plan, band: Size, made: Int) {
  require @is_partway(status, bands, plan, band, made) and made < plan.draws.size
  require plan.start + @machine.time_past(bands.size) <= Int.max_value()
  claim @can_draw(bands, plan.draws[made])

  safety.draw_waits_for_buffer(@machine, status, bands, plan, plan.draws[made], band)
}

proof fn Printer.has_drawn(
  self,
  before: Printer,
  status: Status,
  bands: [Work],
  plan: Plan,
  band: Size,
  made: Int,
) {
  require before.is_partway(status, bands, plan, band, made) and made < plan.draws.size
  require plan.draws[made].begin < plan.start + @machine.time_past(band + 1)
  require @is_after_draw(before, bands, plan.draws[made])
  claim @is_partway(status, bands, plan, band, made + 1)

  draw = plan.draws[made]
  prove every turn in 0..made + 1 { @keeps_draw(bands, plan, band, plan.draws[turn]) } by {
    other = plan.draws[turn]
    if other.band >= band and other.buffer == draw.buffer {
      @machine.time_goes_on(band + 1, min(other.band, draw.band) + 1)
    }
  }
}

// Once the draws that begin before a band's end have been made, it's ready in its buffer.
proof fn Printer.may_read(self, status: Status, bands: [Work], plan: Plan, band: Size, made: Int) {
  require @is_partway(status, bands, plan, band, made) and band < bands.size
  require made == plan.draws.size
    or plan.draws[made].begin >= plan.start + @machine.time_past(band + 1)
  claim every turn in made..plan.draws.size { plan.draws[turn].band > band }
  claim if plan.feeds[band] is some(index) {
    index < @buffers.size
      and @buffers[index].label == @label(bands, band)
      and @buffers[index].drawn_at <= plan.start + @machine.time_past(band)
  } else {
    bands[band].source is :blank
  }

  prove every turn in made..plan.draws.size { plan.draws[turn].band > band } by {
    safety.draws_are_in_order(@machine, status, bands, plan, made, turn)
  }
}

proof fn Printer.has_read(
  self,
  before: Printer,
  status: Status,
  bands: [Work],
  plan: Plan,
  band: Size,
  made: Int,
) {
  require before.is_partway(status, bands, plan, band, made) and band < bands.size
  require made == plan.draws.size
    or plan.draws[made].begin >= plan.start + @machine.time_past(band + 1)
  require @machine == before.machine
    and @sheet_count == before.sheet_count
    and @processor_free == before.processor_free
  require every index, buffer in @buffers {
    was = before.buffers[index]
    buffer.label == was.label
      and buffer.drawn_at == was.drawn_at
      and buffer.read_until
        == if plan.feeds[band] == index {
          plan.start + @machine.time_past(band + 1)
        } else {
          was.read_until
        }
  }

  claim @is_partway(status, bands, plan, band + 1, made)

  before.may_read(status, bands, plan, band, made)
  @machine.time_goes_on(band + 1, band + 2)
}
