// Reads a fill, a text or an image from the words after its line's first.
import ./fields
import ./font
import ./page { Digit, Image, Ink, Length, Mark, Paper, Position, Shade }
import ./problem { Problem }
import ./words { Words }

pub fn read_fill(edit words: Words, paper: Paper) -> Mark {
  (x, y) = (words.position(:bad_fill), words.position(:bad_fill))
  (width, height) = (words.length(:bad_fill), words.length(:bad_fill))
  number = if words.is_done() { 16 } else { words.number(:bad_fill) }
  shade = Shade.of(number) else fail Problem.bad_fill
  if not words.is_done() { fail Problem.extra_words }
  place(paper, x, y, width, height, :fill(shade))
}

pub fn read_text(edit words: Words, paper: Paper) -> Mark {
  (x, y) = (words.position(:bad_text), words.position(:bad_text))
  scale = words.length(:bad_text)
  characters = fields.collapse(in_font(words.remainder()))
  if characters.is_empty() { fail Problem.bad_text }
  columns = Length.of((characters.size - 1) * font.pitch + font.width) else fail Problem.off_paper
  place(paper, x, y, columns * scale, font.height * scale, :text(scale, characters))
}

pub fn read_image(edit words: Words, paper: Paper) -> Mark {
  (x, y) = (words.position(:bad_image), words.position(:bad_image))
  scale = words.length(:bad_image)
  var rows = List<[u8]>()
  while words.next() is some(row) { rows.push(row) }
  first_row = rows.first() else fail Problem.bad_image
  digits_per_row = Length.of(first_row.size) else fail Problem.off_paper
  row_count = Length.of(rows.size) else fail Problem.off_paper

  var digits = List<Digit>()
  for row in rows {
    if row.size != digits_per_row { fail Problem.bad_image }
    for digit in row {
      digits.push(u8(digit.to_digit(16) else fail Problem.bad_image))
    }
  }

  ink = Ink.image(scale, Image { digits_per_row, digits })
  place(paper, x, y, 4 * digits_per_row * scale, row_count * scale, ink)
}

// A mark that overhangs the paper is refused and not cut, since that could drop a digit of an
// amount.
fn place(paper: Paper, x: Position, y: Position, width: Int, height: Int, take ink: Ink) -> Mark {
  claim if succeeds { paper.holds(result) }

  if width > paper.width - x or height > paper.height - y { fail Problem.off_paper }
  Mark { x, y, width, height, ink }
}

fn in_font(bytes: [u8]) -> List<font.Code> {
  text = bytes.utf8() else fail Problem.not_utf8
  var codes = List<font.Code>()
  codes.reserve(text.size)
  for character in text.chars {
    codes.push(font.code(character) else fail Problem.not_in_font(character))
  }

  codes
}
