// Describes the part of an image that's in one band, with no trace of where the image began.
import ./dots
import ./page { Image, Length, max_dots }

// A picture of one row, which is repeated from the band's row `top` down to the next such row.
pub data ImageRow { top: Int, picture: Image }

pub spec fn is_black(rows: [ImageRow], column: Int, y: Int) -> Bool {
  last = rows.last() else return false
  if last.top <= y { return dots.is_in_image(last.picture, column, 0) }
  is_black(rows[..rows.size - 1], column, y)
}

pub spec fn show(rows: [ImageRow], picture: Image, scale: Length, top: Int, bottom: Int) -> Bool {
  every y in max(top, 0)..bottom {
    every column in 0..max_dots {
      is_black(rows, column, y) == dots.is_in_image(picture, column, (y - top) / scale)
    }
  }
}

// Cuts out a band's rows above `bottom`. The image begins at the band's row `top`, which is
// negative if that's in an earlier band. Equal neighbors are merged, so the same dots give the
// same result.
pub fn cut(picture: Image, scale: Length, top: Int, bottom: Int) -> List<ImageRow> {
  claim show(result, picture, scale, top, bottom)

  var rows = List<ImageRow>(), y = max(top, 0)
  while y < bottom {
    // The image's rows so far cover the band down to y.
    invariant y >= max(top, 0) and show(rows, picture, scale, top, y)
    invariant every above in rows { above.top <= y }

    index = (y - top) / scale
    row = row_of(picture, index)
    is_repeat = rows.last() is some(last) and last.picture == row
    if not is_repeat { rows.push(ImageRow { top: y, picture: row }) }
    y = top + (index + 1) * scale
  }

  rows
}

fn row_of(picture: Image, index: Size) -> Image {
  claim every column in 0..max_dots {
    dots.is_in_image(result, column, 0) == dots.is_in_image(picture, column, index)
  }

  digits_per_row = picture.digits_per_row
  Image { digits_per_row, digits: picture.digits[index * digits_per_row..][..digits_per_row] }
}

test "a band's rows don't depend on where the image's equal rows meet" {
  picture = Image { digits_per_row: 1, digits: [5, 5, 5, 7] }
  five = ImageRow { top: 0, picture: row_of(picture, 0) }
  expect cut(picture, 3, each(0, -4), 4) == [five]
  expect cut(picture, 3, -8, 4) == [five, ImageRow { top: 1, picture: row_of(picture, 3) }]
}
