// Why bands that have the same strip have the same dots.
part of catalog

// Each key's number is its position, so no two have the same.
spec fn is_numbered<K: Key>(numbers: Map<K, Size>) -> Bool {
  every index, entry in numbers.entry_list() { entry.value == index }
}

spec fn has_grown<K: Key>(numbers: Map<K, Size>, before: Map<K, Size>) -> Bool {
  before.entry_list().is_prefix_of(numbers.entry_list())
    and every key, number in before { numbers.get(key) == number }
}

// The piece has where the mark is in the rows from `top` to `bottom`, and as much as matters of
// where it began and of where those rows are on the paper.
spec fn Piece.describes(self, mark: Mark, top: Int, bottom: Int) -> Bool {
  @x == mark.x
    and @width == mark.width
    and @bottom == min(mark.y + mark.height, bottom) - top
    and match (@look, mark.ink) {
      (:ink(_), :fill(shade)) =>
        @top == max(mark.y - top, 0) and (shade == 0 or shade == 16 or @pattern_row == top % 4)
      (:ink(_), _) => @top == mark.y - top
      (:image_rows(scale, cut), :image(image_scale, picture)) => @top == max(mark.y - top, 0)
        and scale == image_scale
        and image_rows.show(cut, picture, scale, mark.y - top, @bottom)
      (:image_rows(_, _), _) => false
    }
}

spec fn is_described_by(
  layer: Layer,
  pieces: [Piece],
  grid: Grid,
  band: Int,
  inks: Map<Ink, Size>,
) -> Bool {
  0 <= band < layer.by_band.size
    and pieces.size == layer.by_band[band].size
    and every at, index in layer.by_band[band] {
      index < layer.marks.size
        and (if pieces[at].look is :ink(number) { inks.get(layer.marks[index].ink) == number })
        and pieces[at].describes(layer.marks[index], grid.top(band), grid.top(band + 1))
    }
}

spec fn has_names(
  layer: Layer,
  grid: Grid,
  band: Int,
  named: BandNames?,
  inks: Map<Ink, Size>,
  strips: Map<List<Piece>, Strip>,
) -> Bool {
  both = named else return layer.by_band.get(band) is some(chosen) and chosen.is_empty()
  both.cut < strips.size
    and both.uncut < strips.size
    and is_described_by(layer, strips.entry_list()[both.cut].key, grid, band, inks)
    and is_described_by(layer, strips.entry_list()[both.uncut].key, grid, band, inks)
}

// Two marks that give the same piece do the same to a dot.
proof fn Piece.draws_alike(
  self,
  grid: Grid,
  one: Mark,
  band: Size,
  other: Mark,
  other_band: Size,
  x: Size,
  row: Size,
) {
  require @describes(one, grid.top(band), grid.top(band + 1))
    and @describes(other, grid.top(other_band), grid.top(other_band + 1))
  require @look is :image_rows(_, _) or one.ink == other.ink
  claim every was_black: Bool {
    if row < @bottom {
      dots.after_mark(was_black, one, x, grid.top(band) + row)
        == dots.after_mark(was_black, other, x, grid.top(other_band) + row)
    }
  }

  if @look is :image_rows(scale, cut) and @x <= x < @x + @width and @top <= row < @bottom {
    column = (x - @x) / scale
    prove dots.after_mark(false, one, x, grid.top(band) + row)
      == image_rows.is_black(cut, column, row)
  }
}

proof fn same_pieces_draw_alike(
  pieces: [Piece],
  inks: Map<Ink, Size>,
  grid: Grid,
  one: Layer,
  band: Size,
  other: Layer,
  other_band: Size,
  count: Size,
  x: Size,
  row: Size,
) {
  require is_numbered(inks) and count <= pieces.size
  require is_described_by(one, pieces, grid, band, inks)
    and is_described_by(other, pieces, grid, other_band, inks)
  claim one.is_black(grid, band, count, x, row) == other.is_black(grid, other_band, count, x, row)
  decreases count

  if count > 0 {
    same_pieces_draw_alike(pieces, inks, grid, one, band, other, other_band, count - 1, x, row)
    mark = one.marks[one.by_band[band][count - 1]]
    other_mark = other.marks[other.by_band[other_band][count - 1]]
    pieces[count - 1].draws_alike(grid, mark, band, other_mark, other_band, x, row)
  }
}

pub proof fn Catalog.shows_both(
  self,
  grid: Grid,
  buffer: [u8],
  strip: Strip,
  one: Form,
  band: Size,
  other: Form,
  other_band: Size,
) {
  require one.layer.is_indexed(grid) and @has_named(one, grid)
  require other.layer.is_indexed(grid) and @has_named(other, grid)
  require band < one.names.size and other_band < other.names.size
  require is_named(one.names[band], strip) and is_named(other.names[other_band], strip)
  require grid.shows(buffer, one.layer.marks, [], band)
  claim grid.shows(buffer, other.layer.marks, [], other_band)

  pieces = @strips.entry_list()[strip].key
  only_touching_marks_matter(one.layer.marks, grid, band)
  only_touching_marks_matter(other.layer.marks, grid, other_band)
  prove every row in 0..grid.band_rows {
    every x in 0..grid.paper.row_bytes() * 8 {
      grid.is_black(one.layer.marks, [], band, x, row)
        == grid.is_black(other.layer.marks, [], other_band, x, row)
    }
  } by {
    same_pieces_draw_alike(
      pieces, @inks, grid, one.layer, band, other.layer, other_band, pieces.size, x, row,
    )
  }
}
