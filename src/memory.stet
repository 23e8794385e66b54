// Decides how many buffers a page needs. That depends only on the page, and never on what earlier
// sheets left in the buffers, so a notice that prints in one job prints in any other.
import ./bands { Strip, Work }
import ./machine { Machine }
import ./workload

// Every number of strips to keep is tried up to this, and then it's doubled, to save time on a page
// that has thousands.
const max_exact_count = 32

// Returns strips to keep with which the page can be printed from empty buffers, if there are any.
// Only a strip that comes back further down the page can save memory. The sets that are tried don't
// depend on the number of buffers, so more buffers never make a page fail.
pub fn strips_to_keep(machine: Machine, bands: [Work]) -> Set<Strip>? {
  claim if result is some(kept) { is_feasible(machine, bands, kept) }
  claim if machine.buffers >= bands.size { result is not none }

  if is_feasible(machine, bands, Set()) { return Set<Strip>() }

  var repeated = workload.savings(bands).values().filter(saving => saving.runs > 1), count = 0
  repeated.sort_by(saving => -saving.worth())
  while count < repeated.size {
    count = if count < max_exact_count { count + 1 } else { min(2 * count, repeated.size) }
    kept = Set.of(repeated[..count].map(saving => saving.strip))
    if is_feasible(machine, bands, kept) { return kept }
  }

  none
}

pub fn is_feasible(machine: Machine, bands: [Work], kept: Set<Strip>) -> Bool {
  workload.list_tasks(machine, bands, kept, Map()).order(machine.buffers) is not none
}

pub fn fits(machine: Machine, bands: [Work]) -> Bool { strips_to_keep(machine, bands) is not none }

// Returns how many buffers a page needs, given that the machine has too few. `fits_in` says whether
// the page fits in a machine that has more.
pub fn fewest_buffers(machine: Machine, band_count: Size, fits_in: fn(Machine) -> Bool) -> Size {
  proved require machine.buffers < band_count

  // With a buffer for each band, the whole page is drawn before it starts.
  var too_few = machine.buffers, enough = band_count
  while enough - too_few > 1 {
    buffers = (too_few + enough) / 2
    if fits_in(Machine { ..machine, buffers }) { enough = buffers } else { too_few = buffers }
  }

  enough
}
