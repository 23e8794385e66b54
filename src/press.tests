import random
import ./grid { Grid }
import ./job { Page }
import ./page { Paper }
import ./reference

data RandomJob { machine: Machine, costs: Costs, forms: List<List<Mark>>, notices: List<Notice> }

// The costs and the paper's speed are close enough that some pages pause, and some don't fit.
fn random_job(seed: u32) -> RandomJob {
  var rng = random.new(seed)
  paper = Paper { width: 8 + rng.below(30), height: 1 + rng.below(48) }
  grid = Grid { paper, band_rows: 1 + rng.below(6) }
  machine = Machine {
    grid,
    buffers: 1 + rng.below(6),
    row_time: 1 + rng.below(12),
    gap: rng.below(20),
  }

  costs = Costs {
    mark_time: rng.below(9),
    wipe_rate: 60,
    fill_rate: 8,
    text_rate: 2,
    image_rate: 1,
  }

  var forms = List<List<Mark>>(), notices = List<Notice>()
  for _ in 0..2 { forms.push(reference.random_marks(edit rng, paper, 4)) }
  for number in 0..4 {
    var pages = List<Page>()
    for _ in 0..1 + rng.below(2) {
      form = if rng.chance(0.8) { some(rng.below(2)) } else { none }
      count = rng.below(3)
      pages.push(Page { form, marks: reference.random_marks(edit rng, paper, count) })
    }

    notices.push(Notice { id: "{number}", pages })
  }

  RandomJob { machine, costs, forms, notices }
}

fn RandomJob.press(self) -> Press {
  var press = Press.new(@machine, @costs)
  for marks in @forms { press.add_form(marks) }
  press
}

fn RandomJob.render(self, page: Page) -> List<u8> {
  marks = if page.form is some(index) { @forms[index] + page.marks } else { page.marks }
  reference.render(@machine.grid.paper, marks)
}

// The reference sees one page at a time, so a dot left from another notice would differ from it. A
// spoiled sheet would panic.
test "each notice is printed exactly as if it were alone, or not at all" (seed: u32) {
  job = random_job(seed)
  var press = job.press()
  for notice in job.notices {
    var sheets = List<List<u8>>()
    outcome = press.print(notice, (rows, is_first) => {
      if is_first { sheets.push([]) }
      sheets[sheets.size - 1].extend(rows)
    })

    match outcome {
      :printed(_) => expect sheets == notice.pages.map(page => job.render(page))
      :held(shortages) => expect sheets.is_empty() and not shortages.is_empty()
    }
  }
}

test "the pauses account for all the time between sheets" (seed: u32) {
  job = random_job(seed)
  var press = job.press(), last_end: Int? = none
  for notice in job.notices {
    :printed(sheets) = press.print(notice, (_, _) => {}) else continue
    for sheet in sheets {
      expect sheet.end == sheet.plan.start + job.machine.grid.paper.height * job.machine.row_time
      expect sheet.pause == last_end.map(end => sheet.plan.start - end - job.machine.gap)
      last_end = sheet.end
    }
  }
}

fn RandomJob.prints(self, page: Page, buffers: Size) -> Bool {
  var press = RandomJob { ..self, machine: Machine { ..@machine, buffers } }.press()
  press.print(Notice { id: "alone", pages: [page] }, (_, _) => {}) is :printed(_)
}

test "a page prints with the buffers that it's said to need, and with no fewer" (seed: u32) {
  job = random_job(seed)
  var press = job.press()
  for notice in job.notices {
    :held(shortages) = press.print(notice, (_, _) => {}) else continue
    for index, page in notice.pages {
      shortage = shortages.first_where(shortage => shortage.page == index + 1)
      if shortage?.buffers is some(needed) {
        for buffers in 1..=needed + 1 { expect job.prints(page, buffers) == (buffers >= needed) }
      } else {
        expect job.prints(page, job.machine.buffers)
      }
    }
  }
}

test "the random jobs have pauses, held notices and bands that are drawn ahead or reused" {
  var pauses = 0, held = 0, ahead = 0, reused = 0
  for seed in 0..100 {
    job = random_job(u32(seed))
    var press = job.press()
    for notice in job.notices {
      match press.print(notice, (_, _) => {}) {
        :held(_) => held += 1
        :printed(sheets) => for sheet in sheets {
          draws = sheet.plan.draws
          pauses += Int(sheet.pause is some(pause) and pause > 0)
          ahead += Int(not draws.map(draw => draw.band).is_sorted())
          reused += Int(sheet.plan.feeds.any(feed => {
            feed is some(buffer) and not draws.any(draw => draw.buffer == buffer)
          }))
        }
      }
    }
  }

  expect pauses > 10 and held > 10 and ahead > 10 and reused > 10
}
