// A plain renderer that draws a whole page one dot at a time, and random pages to try it on. It
// knows nothing of bands, and calls none of the code that it's compared with.
import random
import ./page { Mark, Paper }

// Returns the page's rows, packed as in a PBM file.
pub fn render(paper: Paper, marks: [Mark]) -> List<u8> {
  row_bytes = paper.width.ceil_div(8)
  var dots = List.filled(row_bytes * paper.height, u8(0))
  for mark in marks {
    for y in mark.y..mark.y + mark.height {
      for x in mark.x..mark.x + mark.width {
        is_black = color_at(mark, x, y) else continue
        bit = u8(128) >> (x % 8)
        edit byte = dots[y * row_bytes + x / 8]
        byte = if is_black { byte | bit } else { byte & ~bit }
      }
    }
  }

  dots
}

// Returns whether the mark makes this dot black or white, or none if it leaves it alone.
fn color_at(mark: Mark, x: Int, y: Int) -> Bool? {
  match mark.ink {
    :fill(shade) => 4 * bayer(x % 2, y % 2) + bayer(x / 2 % 2, y / 2 % 2) < shade
  }
}

fn bayer(x: Int, y: Int) -> Int { [[0, 2], [3, 1]][y][x] }

// Shows packed rows as text, with # for black.
pub fn picture(paper: Paper, dots: [u8]) -> List<Text> {
  dots.chunks(paper.width.ceil_div(8)).map(row => {
    var line = ""
    for x in 0..paper.width {
      line.add(if (row[x / 8] >> (7 - x % 8)) & 1 == 1 { "#" } else { "." })
    }

    line
  })
}

pub fn random_marks(edit rng: random.Rng, paper: Paper, count: Int) -> List<Mark> {
  var marks = List<Mark>()
  for _ in 0..count { marks.push(random_fill(edit rng, paper)) }
  marks
}

fn random_fill(edit rng: random.Rng, paper: Paper) -> Mark {
  x = rng.below(paper.width)
  y = rng.below(paper.height)
  width = 1 + rng.below(paper.width - x)
  height = 1 + rng.below(if rng.chance(0.3) { paper.height - y } else { min(paper.height - y, 4) })
  Mark { x, y, width, height, ink: :fill(if rng.chance(0.5) { 16 } else { rng.below(17) }) }
}
