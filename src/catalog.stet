// Names each band of a form with a strip, so that bands which look the same can share a buffer.
part proofs/catalog

import ./bands { Strip }
import ./dots
import ./grid { Grid }
import ./image_rows { ImageRow }
import ./layer { Layer, only_touching_marks_matter }
import ./page { Band, Ink, Length, Mark }
import ./raster

// A form's marks, and the names of each band that isn't blank.
pub data Form { layer: Layer, names: List<BandNames?> }

// A band's two names. `cut` goes by just the rows of each image that are in the band, and `uncut`
// by the whole image and where it began, so that fewer bands share it.
pub data BandNames { cut: Strip, uncut: Strip }

pub spec fn is_named(names: BandNames?, strip: Strip) -> Bool {
  names is some(both) and (both.cut == strip or both.uncut == strip)
}

// All that decides what one mark draws in a band, wherever that band is on the paper.
data Piece { look: Look, x: Int, width: Int, top: Int, bottom: Int, pattern_row: Int }
type Look = ink(Size) | image_rows(scale: Length, rows: List<ImageRow>)

// The inks and the strips of all the forms so far.
pub type Catalog { inks: Map<Ink, Size> = Map(), strips: Map<List<Piece>, Strip> = Map() }
  claim is_numbered(@inks) and is_numbered(@strips)

pub fn Catalog.new() -> Catalog { Catalog {} }

// Whether each of the form's names stands for the pieces in its band.
pub spec fn Catalog.has_named(self, form: Form, grid: Grid) -> Bool {
  form.names.size == grid.band_count()
    and every band, both in form.names { has_names(form.layer, grid, band, both, @inks, @strips) }
}

pub fn Catalog.name_bands(edit self, take layer: Layer, grid: Grid) -> Form {
  proved require layer.is_indexed(grid)
  claim identical(result.layer, old layer) and @has_named(result, grid)

  // The names of earlier forms keep their meanings.
  claim has_grown(@inks, old @inks) and has_grown(@strips, old @strips)

  inks = number_inks(edit @inks, layer.marks)
  var names = List<BandNames?>()
  spec before = @strips
  for band, chosen in layer.by_band {
    invariant is_numbered(@strips) and has_grown(@strips, before) and names.size == band
    invariant every done, both in names { has_names(layer, grid, done, both, @inks, @strips) }

    if chosen.is_empty() {
      names.push(none)
      continue
    }

    pieces = chosen.map(index => piece(layer.marks[index], inks[index], grid.band(band)))
    uncut = @strips.get_or_insert(pieces, @strips.size)
    cut = if chosen.any(index => layer.marks[index].ink is :image(_, _)) {
      cut_pieces = chosen.map(index => cut_piece(layer.marks[index], inks[index], grid.band(band)))
      @strips.get_or_insert(cut_pieces, @strips.size)
    } else {
      uncut
    }

    names.push(BandNames { cut, uncut })
  }

  Form { layer, names }
}

// Returns the number of each mark's ink, and gives new numbers to those that have none.
fn number_inks(edit numbers: Map<Ink, Size>, marks: [Mark]) -> List<Size> {
  proved require is_numbered(numbers)
  claim is_numbered(numbers) and has_grown(numbers, old numbers)
  claim result.size == marks.size
    and every index, mark in marks { numbers.get(mark.ink) == result[index] }

  marks.map(mark => numbers.get_or_insert(mark.ink, numbers.size))
}

fn piece(mark: Mark, ink: Size, band: Band) -> Piece {
  claim result.look == :ink(ink) and result.describes(mark, band.top, band.top + band.rows)

  top = mark.y - band.top
  bottom = min(mark.bottom() - band.top, band.rows)
  whole = Piece { look: :ink(ink), x: mark.x, width: mark.width, top, bottom, pattern_row: 0 }
  match mark.ink {
    // It doesn't matter how far above the band a fill began, but a gray's pattern has to line up.
    :fill(0) | :fill(16) => Piece { ..whole, top: max(top, 0) }
    :fill(_) => Piece { ..whole, top: max(top, 0), pattern_row: band.top % raster.pattern_rows }
    :text(_, _) | :image(_, _) => whole
  }
}

// Like `piece`, but as if an image had been cut into one for each band.
fn cut_piece(mark: Mark, ink: Size, band: Band) -> Piece {
  claim result.look is :image_rows(_, _) or result.look == :ink(ink)
  claim result.describes(mark, band.top, band.top + band.rows)

  uncut = piece(mark, ink, band)
  :image(scale, picture) = mark.ink else return uncut
  look = Look.image_rows(scale, image_rows.cut(picture, scale, uncut.top, uncut.bottom))
  Piece { ..uncut, look, top: max(uncut.top, 0) }
}
