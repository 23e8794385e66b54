import random
import ./page { Image }
import ./reference

// Draws each band in turn in one buffer, which starts out black, and joins them.
fn draw_by_bands(paper: Paper, band_rows: Int, marks: [Mark]) -> List<u8> {
  var buffer = List.filled(band_rows * paper.row_bytes(), u8(0xff)), dots = List<u8>()
  for top in 0..paper.height by band_rows {
    band = Band { top, rows: min(band_rows, paper.height - top) }
    chosen = List<Size>.filled_by(marks.size, i => i).filter(i => marks[i].touches(band))
    replacements = Replacements()
    form = Selection { marks, replacements, chosen }
    draw(edit buffer, paper, band, form, Selection { ..form, chosen: [] })
    dots.extend(buffer[..band.rows * paper.row_bytes()])
  }

  dots
}

test "a later fill hides an earlier one" {
  paper = Paper { width: 12, height: 4 }
  marks = [
    Mark { x: 1, y: 0, width: 10, height: 3, ink: :fill(16) },
    Mark { x: 2, y: 1, width: 2, height: 1, ink: :fill(0) },
    Mark { x: 6, y: 1, width: 6, height: 3, ink: :fill(8) },
  ]
  expect reference.picture(paper, draw_by_bands(paper, 3, marks))
    == [".##########.", ".#..##.#.#.#", ".######.#.#.", ".......#.#.#"]
}

test "text and an image, across the edges of bands" {
  paper = Paper { width: 20, height: 9 }
  corner = Image { digits_per_row: 1, digits: [0xf, 0x8] }
  marks = [
    Mark { x: 0, y: 0, width: 11, height: 9, ink: :text(1, "Ty".bytes) },
    Mark { x: 12, y: 1, width: 8, height: 4, ink: :image(2, corner) },
  ]
  expect reference.picture(paper, draw_by_bands(paper, 2, marks)) == [
    "#####...............",
    "..#.........########",
    "..#...#...#.########",
    "..#...#...#.##......",
    "..#...#...#.##......",
    "..#...#...#.........",
    "..#....####.........",
    "..........#.........",
    ".......###..........",
  ]
}

test "each way of scaling, at each place in a byte, up to the edge of the widest paper" {
  scale = each(1, 11, 12)
  paper = Paper { width: max_dots - each(0..8), height: 9 * scale }
  width = 11 * scale
  marks = [
    Mark { x: paper.width - width, y: 0, width, height: 9 * scale, ink: :text(scale, "gW".bytes) },
  ]
  expect draw_by_bands(paper, 7, marks) == reference.render(paper, marks)
}

// The proofs take the font's table as given, so this compares all of it with font.txt.
test "every character of the font" {
  characters = reference.glyphs.keys()
  expect characters.size == 95 + 62 + 4
  paper = Paper { width: characters.size * 6 - 1, height: 9 }
  marks = [Mark { x: 0, y: 0, width: paper.width, height: 9, ink: :text(1, characters) }]
  expect draw_by_bands(paper, 4, marks) == reference.render(paper, marks)
}

test "the bands of a random page match a rendering of all of it" (seed: u32) {
  var rng = random.new(seed)
  paper = Paper { width: 1 + rng.below(200), height: 1 + rng.below(130) }
  marks = reference.random_marks(edit rng, paper, 6)
  expect draw_by_bands(paper, 1 + rng.below(20), marks) == reference.render(paper, marks)
}
