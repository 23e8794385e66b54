// Decides how many buffers a page needs. That depends only on the page, and never on what earlier
// sheets left in the buffers, so a notice that prints in one job prints in any other.
import ./bands { Strip, Work }
import ./machine { Machine }
import ./workload

// Every number of strips to keep is tried up to this, and then it's doubled, to save time on a page
// that has thousands.
const max_exact_count = 32

// Returns strips to keep with which the page can be printed from empty buffers, if there are any.
// Only a strip that comes back further down the page can save memory. The sets that are tried don't
// depend on the number of buffers, so more buffers never make a page fail.
pub fn strips_to_keep(machine: Machine, bands: [Work]) -> Set<Strip>? {
  claim if result is some(kept) { is_feasible(machine, bands, kept) }
  claim if machine.buffers >= bands.size { result is not none }

  if is_feasible(machine, bands, Set()) { return Set<Strip>() }

  var repeated = workload.savings(bands).values().filter(saving => saving.runs > 1), count = 0
  repeated.sort_by(saving => -saving.worth())
  while count < repeated.size {
    count = if count < max_exact_count { count + 1 } else { min(2 * count, repeated.size) }
    kept = Set.of(repeated[..count].map(saving => saving.strip))
    if is_feasible(machine, bands, kept) { return kept }
  }

  none
}

pub fn is_feasible(machine: Machine, bands: [Work], kept: Set<Strip>) -> Bool {
  workload.list_tasks(machine, bands, kept, Map()).order(machine.buffers) is not none
}

pub fn fits(machine: Machine, bands: [Work]) -> Bool { strips_to_keep(machine, bands) is not none }

fn either_fits(machine: Machine, bands: [Work], other: [Work]) -> Bool {
  claim result == (fits(machine, bands) or fits(machine, other))

  fits(machine, bands) or (other != bands and fits(machine, other))
}

// Returns how many buffers a page needs, given two ways to share its bands that both don't fit.
pub fn buffers_needed(machine: Machine, bands: [Work], other: [Work]) -> Size {
  proved require not fits(machine, bands) and not fits(machine, other)
  proved require machine.buffers < bands.size

  // The page fits in the number that's reported, and doesn't fit in one fewer. That it fits with a
  // buffer for each band is a claim of `strips_to_keep`.
  claim result > machine.buffers
    and (result == bands.size or either_fits(Machine { ..machine, buffers: result }, bands, other))
    and not either_fits(Machine { ..machine, buffers: result - 1 }, bands, other)

  // With a buffer for each band, the whole page is drawn before it starts.
  var too_few = machine.buffers, enough = bands.size
  while enough - too_few > 1 {
    buffers = (too_few + enough) / 2
    if either_fits(Machine { ..machine, buffers }, bands, other) {
      enough = buffers
    } else {
      too_few = buffers
    }
  }

  enough
}
