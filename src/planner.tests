import random
import ./bands { blank, form, own }
import ./grid { Grid }
import ./page { Paper }

// Each band takes 10 to print, and the gap between sheets is 5.
fn machine_of(band_count: Int, buffers: Size) -> Machine {
  grid = Grid { paper: Paper { width: 8, height: band_count }, band_rows: 1 }
  Machine { grid, buffers, row_time: 10, gap: 5 }
}

fn plan_all(buffers: Size, sheets: [List<Work>]) -> List<Plan> {
  var planner = Planner.new(machine_of(sheets[0].size, buffers))
  sheets.map(bands => planner.plan(bands))
}

fn Plan.order(self) -> List<Size> { @draws.map(draw => draw.band) }

test "light bands go round the ring, and the next sheet follows with no pause" {
  bands: List<Work> = [own(4), own(4), own(4), own(4)]
  plans = plan_all(2, [bands, bands])
  expect plans[0].draws.map(draw => (draw.buffer, draw.begin)) == [(0, 0), (1, 4), (0, 14), (1, 24)]
  expect plans.map(plan => plan.start) == [4, 49]
}

test "a heavy first band is drawn while the sheet before is printed" {
  plans = plan_all(2, [[own(4), own(4)], [own(20), own(4)]])
  expect plans[1].draws[0].begin == 14 and plans[1].start == 34
}

test "blank bands need no buffer, and a run of one strip needs one" {
  plan = plan_all(1, [[blank, form(0, 4), form(0, 4), blank, own(10)]])[0]
  expect plan.order() == [1, 4] and plan.feeds == [none, 0, 0, none, 0] and plan.start == 0
}

test "a heavy band near the bottom is drawn first, and the paper pauses for it" {
  bands: List<Work> = [own(1), own(1), own(1), own(1), own(1), own(60)]
  plans = plan_all(3, [bands, bands])
  expect plans[0].order() == [0, 1, 5, 2, 3, 4] and plans[0].feeds == [0, 1, 0, 1, 0, 2]
  expect plans.map(plan => plan.start) == [43, 144]
}

test "a form's strips are drawn for the first sheet alone" {
  bands: List<Work> = [form(0, 90), own(2), form(1, 3), own(2), form(1, 3)]
  plans = plan_all(4, [bands, bands, bands])
  expect plans.map(plan => plan.order()) == [[0, 1, 2, 3], [1, 3], [1, 3]]
  expect plans.map(plan => plan.start) == [90, 145, 200]
}

test "the costliest strip is kept when there isn't room for all" {
  bands: List<Work> = [form(0, 2), own(2), own(2), form(1, 90), form(2, 2), own(2)]
  expect plan_all(3, [bands, bands])[1].order() == [0, 1, 2, 4, 5]
}

test "strips are kept while another form is printed" {
  front: List<Work> = [form(0, 90), own(2), own(2)]
  back: List<Work> = [own(2), own(2), form(1, 90)]
  plans = plan_all(4, [front, back, front, back])
  expect plans[2].order() == [1, 2] and plans[3].order() == [0, 1]
}

test "a kept strip gives way to a page that needs its buffer" {
  letter: List<Work> = [form(0, 90), blank, blank]
  plans = plan_all(2, [letter, [own(2), own(2), own(2)], letter])
  expect plans[2].order() == [0]
}

test "a form that's no longer used makes room for a lighter one" {
  var sheets: List<List<Work>> = [[form(0, 90), blank, blank]]
  sheets.grow_by(34, [form(1, 5), own(2), own(2)])
  plans = plan_all(3, sheets)
  expect plans[33].order() == [0, 1, 2]
  expect plans[2].order() == [0, 1, 2] and plans[plans.size - 1].order() == [1, 2]
}

test "a page that must keep its own strip does so, though another form's is worth more" {
  var seal = List.filled(7, blank)
  seal[0] = form(0, 999)
  rules: List<Work> = [form(1, 99), own(1), form(1, 99), own(1), form(1, 99), own(1), form(1, 99)]
  expect plan_all(2, [seal, rules])[1].order() == [0, 1, 3, 5]
}

test "a sheet waits for a short last band, whose buffer is free as soon as its rows are printed" {
  grid = Grid { paper: Paper { width: 8, height: 4 }, band_rows: 3 }
  var planner = Planner.new(Machine { grid, buffers: 1, row_time: 10, gap: 5 })
  expect planner.plan([blank, own(100)]).start == 70
  expect planner.plan([blank, own(100)]).draws[0].begin == 110
}

// Strips of all weights that come back further down the page, among a few bands of its own.
fn random_page(edit rng: random.Rng) -> List<Work> {
  costs = List.filled_by(2 + rng.below(14), _ => 1 + rng.below([5, 30, 300][rng.below(3)]))
  List.filled_by(8 + rng.below(48), _ => {
    strip = rng.below(costs.size)
    if rng.chance(0.9) { form(strip, costs[strip]) } else { own(rng.below(12)) }
  })
}

test "a page is never held back if the planner could print it" (seed: u32) {
  var rng = random.new(seed)
  bands = random_page(edit rng)
  smallest = machine_of(bands.size, 1)
  if memory.fits(smallest, bands) { return }
  needed = memory.fewest_buffers(smallest, bands.size, larger => memory.fits(larger, bands))
  for buffers in 1..needed {
    planner = Planner.new(machine_of(bands.size, buffers))
    expect planner.best_plan(bands, workload.savings(bands)) is none
  }
}

// The pause before each sheet but the first.
fn pauses_in(buffers: Size, sheets: [List<Work>]) -> List<Int> {
  plans = plan_all(buffers, sheets)
  List.filled_by(
    plans.size - 1,
    at => plans[at + 1].start - plans[at].start - 10 * sheets[0].size - 5,
  )
}

// Light and heavy bands, of which some may be a form's.
fn uneven_page(edit rng: random.Rng, size: Int) -> List<Work> {
  form_share = [0.0, 0.4][rng.below(2)]
  List.filled_by(size, band => {
    cost = 1 + rng.below(if rng.chance(0.2) { 60 } else { 4 })
    if rng.chance(form_share) { form(size + band, cost) } else { own(cost) }
  })
}

test "sheets that can keep up stop pausing once they've lost what an idle form is worth" {
  var delayed = 0
  for seed in 0..1000 {
    var rng = random.new(u32(seed))
    (size, buffers) = (12 + rng.below(12), 4 + rng.below(8))
    page = uneven_page(edit rng, size)
    if not memory.fits(machine_of(size, buffers), page) { continue }
    run = List.filled(40, page)
    if pauses_in(buffers, run).sum() > 0 { continue }

    (strips, cost) = (1 + rng.below(buffers), 20 + rng.below(60))
    idle = List.filled_by(size, band => if band < strips { form(band, cost) } else { blank })
    pauses = pauses_in(buffers, [idle] + run).filter(pause => pause > 0)
    delayed += Int(pauses.size >= 4)

    // The sheet that gives the form up may have to pause too.
    if pauses.size > 5 { expect pauses[..pauses.size - 2].sum() < strips * cost }
  }

  expect delayed > 30
}

test "a form stays through a few long pauses, or many short ones, that it didn't cause" {
  (cost, count) = each((500, 4), (27, 30))
  letter: List<Work> = [form(0, 90), blank, blank]
  sheets = [letter] + List<List<Work>>.filled(count, [own(cost + 10), blank, blank]) + [letter]
  expect pauses_in(4, sheets).count(pause => pause > 0) == count
  expect plan_all(4, sheets)[count + 1].draws.is_empty()
}
