import ./bands { form, own }
import ./grid { Grid }
import ./page { Paper }

// Each band takes 10 to print.
fn needed(bands: [Work]) -> Size {
  grid = Grid { paper: Paper { width: 8, height: bands.size }, band_rows: 1 }
  machine = Machine { grid, buffers: 1, row_time: 10, gap: 0 }
  if fits(machine, bands) {
    1
  } else {
    fewest_buffers(machine, bands.size, larger => fits(larger, bands))
  }
}

expect needed([own(99)]) == 1
expect needed([own(10), own(10), own(10), own(10)]) == 2
expect needed([own(1), own(1), own(1), own(99)]) == 3
expect needed([own(99), own(99), own(99), own(99)]) == 4

test "a heavy strip that repeats takes one buffer" {
  expect needed([form(0, 99), own(1), form(0, 99), own(1), form(0, 99), own(1), form(0, 99)]) == 2
}

test "light strips are drawn again, if keeping them would take more buffers" {
  expect needed([form(0, 1), form(1, 1), form(2, 1), form(0, 1), form(1, 1), form(2, 1)]) == 2
}

// The ten heavy strips are all drawn ahead, while the light ones take turns in two more buffers.
test "heavy strips are kept without the light ones that also repeat" {
  var bands = List<Work>()
  for band in 0..14 { bands.push(form(10 + band % 7, 1)) }
  for band in 0..40 { bands.push(form(band % 10, 150)) }
  expect needed(bands) == 12
}
