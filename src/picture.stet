// A grid of square pixels, two to a terminal cell. (0, 0) is the top left, and whatever is painted
// outside the grid is left out.
import extra/tui { Frame, Style }

// One of the terminal's 256 numbered colors.
pub type Paint = u8

pub type Picture { pub readonly width: Size, pub readonly height: Size, pixels: List<Paint?> }

pub fn Picture.new(width: Size, height: Size) -> Picture {
  Picture { width, height, pixels: List.filled(width * height, none) }
}

fn Picture.index_of(self, x: Int, y: Int) -> Int? {
  if 0 <= x < @width and 0 <= y < @height { y * @width + x } else { none }
}

pub fn Picture.at(self, x: Int, y: Int) -> Paint? { @pixels[try @index_of(x, y)] }

pub fn Picture.dot(edit self, x: Int, y: Int, paint: Paint) {
  if @index_of(x, y) is some(index) { @pixels[index] = paint }
}

pub fn Picture.fill(edit self, left: Int, top: Int, width: Int, height: Int, paint: Paint) {
  for y in top..top + height {
    for x in left..left + width { @dot(x, y, paint) }
  }
}

// A sprite has a letter for each pixel, and `paint_of` returns none for those that are clear.
pub fn Picture.stamp(edit self, left: Int, top: Int, sprite: [Str], paint_of: fn(u8) -> Paint?) {
  for y, row in sprite {
    for x, letter in row.bytes {
      if paint_of(letter) is some(paint) { @dot(left + x, top + y, paint) }
    }
  }
}

// Fills the frame with the picture, at `zoom` times its size. `backdrop` has a paint for each
// column and row of the frame. It's shown by blank cells, so a terminal with no color still shows
// the silhouettes.
pub fn Picture.show(self, edit frame: Frame, zoom: Int, backdrop: fn(Int, Int) -> Paint) {
  for row in 0..frame.rows {
    for column in 0..frame.columns {
      behind = backdrop(column, row)
      upper = @at(column / zoom, 2 * row / zoom)
      lower = @at(column / zoom, (2 * row + 1) / zoom)
      (glyph, color, background) = match (upper, lower) {
        (none, none) => (" ", behind, behind)
        (none, some(paint)) => ("▄", paint, behind)
        (some(paint), none) => ("▀", paint, behind)
        (some(top), some(bottom)) => if top == bottom {
          ("█", top, top)
        } else {
          ("▀", top, bottom)
        }
      }

      frame.put(column, row, glyph, Style {
        color: :numbered(color),
        background: :numbered(background),
      })
    }
  }
}
