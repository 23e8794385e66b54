// Lays a page out so that it fits in the printer's buffers, or says how many it needs.
import ./job { Page }
import ./library { Library, Sheet }
import ./machine { Machine }
import ./memory

pub type Fit = fits(Sheet) | needs(Size)

pub fn fit(library: Library, machine: Machine, take page: Page) -> Fit {
  claim match result {
    :fits(sheet) =>
      sheet.is_of(old page) and library.has_laid_out(sheet) and memory.fits(machine, sheet.bands)
    :needs(buffers) => {
      sheet = library.lay_out(old page)
      images_that_fit(library, machine, sheet) is none
        and buffers == buffers_needed(library, machine, sheet)
    }
  }

  sheet = library.lay_out(page)
  match images_that_fit(library, machine, sheet) {
    some(:cut) => :fits(sheet)
    some(:uncut) => :fits(library.uncut(sheet))
    none => :needs(buffers_needed(library, machine, sheet))
  }
}

// Whether a form's images are shared as if they were cut into one for each band.
type Images = cut | uncut

// Cutting nearly always helps. But the costliest strips that come back are kept first, so finding
// more of those can crowd out the ones that the page has to keep. It may then still fit uncut.
fn images_that_fit(library: Library, machine: Machine, sheet: Sheet) -> Images? {
  proved require library.has_laid_out(sheet)
  claim (result is not none)
    == (memory.fits(machine, sheet.bands) or memory.fits(machine, library.uncut_bands(sheet)))

  if memory.fits(machine, sheet.bands) { return :cut }
  uncut = library.uncut_bands(sheet)
  if uncut != sheet.bands and memory.fits(machine, uncut) { :uncut } else { none }
}

fn buffers_needed(library: Library, machine: Machine, sheet: Sheet) -> Size {
  proved require library.has_laid_out(sheet) and images_that_fit(library, machine, sheet) is none
  proved require machine.buffers < sheet.bands.size

  // The page fits in the number that's reported, and doesn't fit in one fewer. That it fits with a
  // buffer for each band is a claim of `memory.strips_to_keep`.
  claim result > machine.buffers
    and (result == sheet.bands.size
      or images_that_fit(library, Machine { ..machine, buffers: result }, sheet) is not none)
    and images_that_fit(library, Machine { ..machine, buffers: result - 1 }, sheet) is none

  memory.fewest_buffers(machine, sheet.bands.size, larger => {
    images_that_fit(library, larger, sheet) is not none
  })
}
