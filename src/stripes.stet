// Describes the part of an image that's in one band, with no trace of where the image began.
import ./dots
import ./page { Image, Length, max_dots }

// A picture of one row, which is repeated from the band's row `top` down to the next stripe.
pub data Stripe { top: Int, picture: Image }

pub spec fn is_black(stripes: [Stripe], column: Int, y: Int) -> Bool {
  last = stripes.last() else return false
  if last.top <= y { return dots.is_in_image(last.picture, column, 0) }
  is_black(stripes[..stripes.size - 1], column, y)
}

pub spec fn show(stripes: [Stripe], picture: Image, scale: Length, top: Int, bottom: Int) -> Bool {
  every y in max(top, 0)..bottom {
    every column in 0..max_dots {
      is_black(stripes, column, y) == dots.is_in_image(picture, column, (y - top) / scale)
    }
  }
}

// Cuts out a band's rows above `bottom`. The image begins at the band's row `top`, which is
// negative if that's in an earlier band. Neighboring stripes differ, so the same dots give the same
// stripes.
pub fn cut(picture: Image, scale: Length, top: Int, bottom: Int) -> List<Stripe> {
  claim show(result, picture, scale, top, bottom)

  var stripes = List<Stripe>(), y = max(top, 0)
  while y < bottom {
    // The stripes so far have the rows above y.
    invariant y >= max(top, 0) and show(stripes, picture, scale, top, y)
    invariant every stripe in stripes { stripe.top <= y }

    index = (y - top) / scale
    row = row_of(picture, index)
    is_repeat = stripes.last() is some(last) and last.picture == row
    if not is_repeat { stripes.push(Stripe { top: y, picture: row }) }
    y = top + (index + 1) * scale
  }

  stripes
}

fn row_of(picture: Image, index: Size) -> Image {
  claim every column in 0..max_dots {
    dots.is_in_image(result, column, 0) == dots.is_in_image(picture, column, index)
  }

  digits_per_row = picture.digits_per_row
  Image { digits_per_row, digits: picture.digits[index * digits_per_row..][..digits_per_row] }
}

test "a band's stripes don't depend on where the image's equal rows meet" {
  picture = Image { digits_per_row: 1, digits: [5, 5, 5, 7] }
  five = Stripe { top: 0, picture: row_of(picture, 0) }
  expect cut(picture, 3, each(0, -4), 4) == [five]
  expect cut(picture, 3, -8, 4) == [five, Stripe { top: 1, picture: row_of(picture, 3) }]
}
