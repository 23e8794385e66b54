// Words what happened to each notice, and adds up the job.
import ./job { Faulty }
import ./machine { Machine }
import ./press { Outcome, Printed }

pub const heading = " sheet      start ms    pause ms  drawn  shared  blank  page\n"

pub type Totals {
  pub readonly held: Int = 0,
  held_for_buffers: Int = 0,
  largest_need: Int = 0,
  pub readonly notices: Int = 0,
  pub readonly sheets: Int = 0,
  pauses: Int = 0,
  paused_time: Int = 0,
  end: Int = 0,
}

pub fn Totals.new() -> Totals { Totals {} }

pub fn Totals.add(edit self, outcome: Outcome) {
  match outcome {
    :held(shortages) => {
      @held += 1
      @held_for_buffers += 1
      for shortage in shortages { @largest_need = max(@largest_need, shortage.buffers) }
    }
    :printed(sheets) => {
      @notices += 1
      for sheet in sheets {
        @sheets += 1
        @end = sheet.end
        if sheet.pause is some(pause) and pause > 0 {
          @pauses += 1
          @paused_time += pause
        }
      }
    }
  }
}

pub fn Totals.add_faulty(edit self) { @held += 1 }

pub fn Totals.summary(self) -> Text {
  notices = @notices.with_noun("notice", "notices")
  sheets = @sheets.with_noun("sheet", "sheets")
  pauses = @pauses.with_noun("pause", "pauses")
  var text = "Printed {notices} on {sheets} in {milliseconds(@end)} ms, with {pauses}"
  text.add(if @pauses > 0 { " ({milliseconds(@paused_time)} ms).\n" } else { ".\n" })
  if @held > 0 {
    text.add("Held back {@held.with_noun("notice", "notices")}.\n")
  }

  if @held_for_buffers > 0 {
    buffers = @largest_need.with_commas()
    text.add("With {buffers} buffers, {@held_for_buffers.with_commas()} of them would print.\n")
  }

  text
}

pub fn describe(id: Str, outcome: Outcome, machine: Machine, shows_bands: Bool) -> Text {
  var text = ""
  match outcome {
    :held(shortages) => for shortage in shortages {
      text.add("  held  {id}: page {shortage.page} needs {shortage.buffers} buffers\n")
    }
    :printed(sheets) => for index, sheet in sheets {
      text.add("{columns(sheet)}  {id}/{index + 1}\n")
      if shows_bands { text.add(band_lines(sheet, machine)) }
    }
  }

  text
}

pub fn describe_faulty(faulty: Faulty) -> Text {
  "  held  {faulty.id}: {faulty.mistake.message()}\n"
}

fn columns(printed: Printed) -> Text {
  plan = printed.plan
  drawn = plan.draws.size
  blank = plan.feeds.count(feed => feed is none)
  pause = if printed.pause is some(time) { milliseconds(time) } else { "-" }
  cells = [
    "{printed.number}".pad_start(6),
    milliseconds(plan.start).pad_start(12),
    pause.pad_start(10),
    "{drawn}".pad_start(5),
    "{plan.feeds.size - drawn - blank}".pad_start(6),
    "{blank}".pad_start(5),
  ]
  cells.join("  ")
}

// A line for each band that isn't blank.
fn band_lines(printed: Printed, machine: Machine) -> Text {
  plan = printed.plan
  var begins = List<Int?>.filled(plan.feeds.size, none), text = ""
  for draw in plan.draws { begins[draw.band] = draw.begin }
  for band, feed in plan.feeds {
    buffer = feed else continue
    work = printed.sheet.bands[band]
    kind = if work.source is :own { "own" } else { "form" }
    due = milliseconds(plan.start + machine.due(band))
    text.add("        band {band}: {kind}, buffer {buffer}, due {due}, ")
    if begins[band] is some(begin) {
      text.add("drawn {milliseconds(begin)} to {milliseconds(begin + work.cost)}\n")
    } else {
      text.add("shared\n")
    }
  }

  text
}

fn milliseconds(micros: Size) -> Text { "{micros / 1000}.{(micros % 1000).zero_pad(3)}" }

expect milliseconds(12_005) == "12.005" and milliseconds(0) == "0.000"
