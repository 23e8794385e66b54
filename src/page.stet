// What a page is made of. Positions and sizes are in printer dots, from the top left corner.
import ./font

pub const max_dots = 65_535

pub type Position = Int where 0 <= it <= max_dots
pub type Length = Int where 1 <= it <= max_dots

pub data Paper { width: Length, height: Length }

// A row of dots is packed into whole bytes, with the leftmost dot in the highest bit.
pub fn Paper.row_bytes(self) -> Size { (@width + 7) / 8 }

// A horizontal strip of the paper.
pub data Band { top: Position, rows: Length }

pub fn Band.bottom(self) -> Int { @top + @rows }

// How many dots in each square of 16 are black.
pub type Shade = Int where 0 <= it <= 16

// A picture in black and white. Each item of `digits` is four of its dots, row after row.
pub data Image { digits_per_row: Length, digits: List<Digit> }
pub type Digit = u8 where it < 16

// A fill hides what's under it, while text and images only add black. Each of their dots is drawn
// as a square whose side is `scale`.
pub type Ink =
  | fill(Shade)
  | text(scale: Length, characters: List<font.Code>)
  | image(scale: Length, picture: Image)

// Something to draw, and the box that it stays in.
pub data Mark { x: Position, y: Position, width: Length, height: Length, ink: Ink }
  where ink.fills_box(width, height)

// Text or an image is exactly as large as its box.
pub fn Ink.fills_box(self, width: Length, height: Length) -> Bool {
  match self {
    :fill(_) => true
    :text(scale, characters) => {
      characters.size <= max_dots
        and width == (characters.size * font.pitch - 1) * scale
        and height == font.height * scale
    }
    :image(scale, picture) => {
      width == 4 * picture.digits_per_row * scale
        and height % scale == 0
        and picture.digits.size == height / scale * picture.digits_per_row
    }
  }
}

pub fn Mark.right(self) -> Int { @x + @width }
pub fn Mark.bottom(self) -> Int { @y + @height }

pub fn Mark.touches(self, band: Band) -> Bool { @y < band.bottom() and band.top < @bottom() }

pub fn Mark.has_rows_of(self, other: Mark) -> Bool { @y == other.y and @height == other.height }

pub fn Paper.holds(self, mark: Mark) -> Bool { mark.right() <= @width and mark.bottom() <= @height }

// Marks that stand in for some of a list's, by their positions in it.
pub type Replacements = Map<Size, Mark>

pub spec fn replaced(marks: [Mark], replacements: Replacements) -> [Mark] {
  claim result.size == marks.size
  claim every index, mark in result { mark == (replacements.get(index) else marks[index]) }

  range_list(0, marks.size).map(index => replacements.get(index) else marks[index])
}
