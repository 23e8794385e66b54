import random
import ./bands { Source }
import ./page { Digit, Image, Ink }
import ./reference

const prices = Costs { mark_time: 10, wipe_rate: 100, fill_rate: 4, text_rate: 2, image_rate: 1 }

fn fill(y: Int, height: Int, shade: Int = 16) -> Mark {
  Mark { x: 0, y, width: 5, height, ink: :fill(shade) }
}

// The paper has six bands of 10 rows, and one of 4.
fn library_of(forms: [List<Mark>]) -> Library {
  var library = Library.new(Grid { paper: Paper { width: 45, height: 64 }, band_rows: 10 }, prices)
  for marks in forms { library.add_form(marks) }
  library
}

fn Library.sources(self, form: Size?, marks: [Mark] = []) -> List<Source> {
  @lay_out(Page { form, marks }).bands.map(work => work.source)
}

test "a band costs a wipe, and each mark's part in it" {
  words = Mark { x: 0, y: 18, width: 11, height: 9, ink: :text(1, "ab".bytes) }
  sheet = library_of([[fill(7, 13)]]).lay_out(Page { form: 0, marks: [words] })
  expect sheet.bands.map(work => work.cost) == [5 + 14, 5 + 23 + 21, 5 + 49, 0, 0, 0, 0]
}

test "a band is shared unless the page draws in it" {
  library = library_of([[fill(10, 54)]])
  expect library.sources(0, [fill(30, 10)])
    == [:blank, :form(0), :form(0), :own, :form(0), :form(0), :form(1)]
  expect library.sources(none, [fill(9, 2)]) == [:own, :own, :blank, :blank, :blank, :blank, :blank]
}

// A text in the second and third bands.
fn text(words: Str) -> Mark {
  Mark { x: 0, y: 18, width: 6 * words.size - 1, height: 9, ink: :text(1, words.bytes) }
}

test "a filled-in text is drawn and charged in its place, and only its bands aren't shared" {
  (under, over, own) = (fill(0, 60, 3), fill(21, 30, 0), fill(25, 1))
  library = library_of([[under, text("?"), over], [under, text("A-17"), over]])
  sheet = library.lay_out(Page { form: 0, filled: Map.of_pairs([(1, text("A-17"))]), marks: [own] })
  typed = library.lay_out(Page { form: 1, marks: [own] })
  expected = reference.render(library.grid.paper, [under, text("A-17"), over, own])
  for band, rows in expected.chunks(library.grid.buffer_bytes()).list() {
    var buffer = List.filled(library.grid.buffer_bytes(), u8(0xff))
    library.draw(edit buffer, sheet, band)
    expect buffer[..rows.size] == rows
    expect sheet.bands[band].cost == typed.bands[band].cost
    expect sheet.bands[band].source == if band is 1 | 2 { :own } else { typed.bands[band].source }
  }
}

test "rules that repeat share a strip, even between forms" {
  library = library_of([[fill(2, 1), fill(13, 1), fill(22, 1)], [fill(53, 1)]])
  expect library.sources(0)[..3] == [:form(0), :form(1), :form(0)]
  expect library.sources(1)[5] == :form(1)
}

test "grays share a strip only where their patterns line up" {
  expect library_of([[fill(0, 40, 5)]]).sources(0)[..4] == [:form(0), :form(1), :form(0), :form(1)]
}

test "each band matches the whole page, and so does any band with the same strip" (seed: u32) {
  var rng = random.new(seed)
  paper = Paper { width: 1 + rng.below(60), height: 1 + rng.below(60) }
  grid = Grid { paper, band_rows: 1 + rng.below(9) }
  var library = Library.new(grid, prices), seen = Map<Strip, List<u8>>()
  for form in 0..3 {
    form_marks = reference.random_marks(edit rng, paper, 3)
    marks = reference.random_marks(edit rng, paper, 1)
    library.add_form(form_marks)
    sheet = library.lay_out(Page { form, marks })
    for band, expected in reference.render(paper, form_marks + marks)
        .chunks(grid.buffer_bytes())
        .list() {
      var buffer = List.filled(grid.buffer_bytes(), u8(0xff))
      library.draw(edit buffer, sheet, band)
      expect buffer[..expected.size] == expected
      match sheet.bands[band].source {
        :blank => expect expected.all(byte => byte == 0)
        :form(strip) => expect seen.get_or_insert(strip, buffer) == buffer
        :own => {}
      }
    }
  }
}

test "an image's bands share a strip just when they have the same dots, at any scale" (seed: u32) {
  var rng = random.new(seed)
  (scale, y, row_count) = (1 + rng.below(9), rng.below(9), 1 + rng.below(12))

  // No row is white, so the dots also show which rows of a band the image is in.
  pattern = List<Digit>.filled_by(1 + rng.below(3), _ => Digit(1 + rng.below(2)))
  var digits = List<Digit>()
  for row in 0..row_count {
    digits.extend([9, if rng.chance(0.1) { 3 } else { pattern[row % pattern.size] }])
  }

  ink = Ink.image(scale, Image { digits_per_row: 2, digits })
  mark = Mark { x: 0, y, width: 8 * scale, height: row_count * scale, ink }
  paper = Paper { width: mark.width, height: mark.bottom() + rng.below(3) }
  grid = Grid { paper, band_rows: each(1..=8) }
  var library = Library.new(grid, prices), rendered = reference.render(paper, [mark])
  library.add_form([mark])
  rendered.grow_to(grid.band_count() * grid.buffer_bytes(), 0)
  (sources, rows) = (library.sources(0), rendered.chunks(grid.buffer_bytes()).list())
  for band in 0..rows.size {
    for above in 0..band {
      expect (sources[above] == sources[band]) == (rows[above] == rows[band])
    }
  }
}
