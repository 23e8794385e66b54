import random
import ./bands { Grid }
import ./page { Paper }

const blank = Work { source: :blank, cost: 0 }

fn own(cost: Int) -> Work { Work { source: :own, cost } }
fn form(strip: Size, cost: Int) -> Work { Work { source: :form(strip), cost } }

// Each band takes 10 to print, and the gap between sheets is 5.
fn machine_of(band_count: Int, buffers: Size) -> Machine {
  grid = Grid { paper: Paper { width: 8, height: band_count }, band_rows: 1 }
  Machine { grid, buffers, row_time: 10, gap: 5 }
}

fn plan_all(buffers: Size, sheets: [List<Work>]) -> List<Plan> {
  var planner = Planner.new(machine_of(sheets[0].size, buffers))
  sheets.map(bands => planner.plan(bands))
}

fn Plan.order(self) -> List<Size> { @draws.map(draw => draw.band) }

test "light bands go round the ring, and the next sheet follows with no pause" {
  bands: List<Work> = [own(4), own(4), own(4), own(4)]
  plans = plan_all(2, [bands, bands])
  expect plans[0].draws.map(draw => (draw.buffer, draw.begin)) == [(0, 0), (1, 4), (0, 14), (1, 24)]
  expect plans.map(plan => plan.start) == [4, 49]
}

test "a heavy first band is drawn while the sheet before is printed" {
  plans = plan_all(2, [[own(4), own(4)], [own(20), own(4)]])
  expect plans[1].draws[0].begin == 14 and plans[1].start == 34
}

test "blank bands need no buffer, and a run of one strip needs one" {
  plan = plan_all(1, [[blank, form(0, 4), form(0, 4), blank, own(10)]])[0]
  expect plan.order() == [1, 4] and plan.feeds == [none, 0, 0, none, 0] and plan.start == 0
}

test "a heavy band near the bottom is drawn first, and the paper pauses for it" {
  bands: List<Work> = [own(1), own(1), own(1), own(1), own(1), own(60)]
  plans = plan_all(3, [bands, bands])
  expect plans[0].order() == [0, 1, 5, 2, 3, 4] and plans[0].feeds == [0, 1, 0, 1, 0, 2]
  expect plans.map(plan => plan.start) == [43, 144]
}

test "a form's strips are drawn for the first sheet alone" {
  bands: List<Work> = [form(0, 90), own(2), form(1, 3), own(2), form(1, 3)]
  plans = plan_all(4, [bands, bands, bands])
  expect plans.map(plan => plan.order()) == [[0, 1, 2, 3], [1, 3], [1, 3]]
  expect plans.map(plan => plan.start) == [90, 145, 200]
}

test "the costliest strip is kept when there isn't room for all" {
  bands: List<Work> = [form(0, 2), own(2), own(2), form(1, 90), form(2, 2), own(2)]
  expect plan_all(3, [bands, bands])[1].order() == [0, 1, 2, 4, 5]
}

test "strips are kept while another form is printed" {
  front: List<Work> = [form(0, 90), own(2), own(2)]
  back: List<Work> = [own(2), own(2), form(1, 90)]
  plans = plan_all(4, [front, back, front, back])
  expect plans[2].order() == [1, 2] and plans[3].order() == [0, 1]
}

test "a kept strip gives way to a page that needs its buffer" {
  letter: List<Work> = [form(0, 90), blank, blank]
  plans = plan_all(2, [letter, [own(2), own(2), own(2)], letter])
  expect plans[2].order() == [0]
}

test "a form that's no longer used makes room for a lighter one" {
  var sheets: List<List<Work>> = [[form(0, 90), blank, blank]]
  sheets.grow_by(34, [form(1, 5), own(2), own(2)])
  plans = plan_all(3, sheets)
  expect plans[33].order() == [0, 1, 2]
  expect plans[2].order() == [0, 1, 2] and plans[plans.size - 1].order() == [1, 2]
}

test "a page that must keep its own strip does so, though another form's is worth more" {
  var seal = List.filled(7, blank)
  seal[0] = form(0, 999)
  rules: List<Work> = [form(1, 99), own(1), form(1, 99), own(1), form(1, 99), own(1), form(1, 99)]
  expect plan_all(2, [seal, rules])[1].order() == [0, 1, 3, 5]
}

test "a sheet waits for a short last band, whose buffer is free as soon as its rows are printed" {
  grid = Grid { paper: Paper { width: 8, height: 4 }, band_rows: 3 }
  var planner = Planner.new(Machine { grid, buffers: 1, row_time: 10, gap: 5 })
  expect planner.plan([blank, own(100)]).start == 70
  expect planner.plan([blank, own(100)]).draws[0].begin == 110
}

// Strips of all weights that come back further down the page, among a few bands of its own.
fn random_page(edit rng: random.Rng) -> List<Work> {
  costs = List.filled_by(2 + rng.below(14), _ => 1 + rng.below([5, 30, 300][rng.below(3)]))
  List.filled_by(8 + rng.below(48), _ => {
    strip = rng.below(costs.size)
    if rng.chance(0.9) { form(strip, costs[strip]) } else { own(rng.below(12)) }
  })
}

test "a page is never held back if the planner could print it" (seed: u32) {
  var rng = random.new(seed)
  bands = random_page(edit rng)
  needed = memory.shortage(machine_of(bands.size, 1), bands) else return
  for buffers in 1..needed {
    planner = Planner.new(machine_of(bands.size, buffers))
    expect planner.best_plan(bands, workload.savings(bands)) is none
  }
}
