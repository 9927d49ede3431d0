// Helpers that several modules' tests share.
import extra/tui { Color, Frame }
import ./course { Course }
import ./lion { Lion }
import ./picture { Paint, Picture }

// Returns a level course. After the two starting poles, each - is a narrow gap and each = a wide
// one.
pub fn course_of(gaps: Str) -> Course {
  var made = Course.new()
  for gap in gaps.chars { made.add_pole(2, is_wide_gap: gap == '=') }
  made
}

// Reads back the pixels that a player would see in the frame's half blocks.
pub fn pixels_of(frame: Frame) -> Picture {
  var picture = Picture.new(frame.columns, 2 * frame.rows)
  for row, runs in frame.runs() {
    var x = 0
    for run in runs {
      (color, background) = (paint_in(run.style.color), paint_in(run.style.background))
      for glyph in run.text.chars {
        picture.dot(x, 2 * row, if glyph is '▀' | '█' { color } else { background })
        picture.dot(x, 2 * row + 1, if glyph is '▄' | '█' { color } else { background })
        x += 1
      }
    }
  }

  picture
}

fn paint_in(color: Color) -> Paint {
  if color is :numbered(paint) { return paint }
  first_eight: List<Color> = [:black, :red, :green, :yellow, :blue, :magenta, :cyan, :white]
  u8(first_eight.find(color) else panic("a cell was left unpainted"))
}

const readme: [u8] = embed "../README.md"

// Says whether README.md's advice for a wide gap lets the head leap now, and the tail follow this
// many ticks later. At the fastest tempo, two taps that are made together can be 49 ticks apart.
pub fn readme_allows(lion: Lion, delay: Int) -> Bool {
  (_, some(rest)) = readme.cut_bytes("**At a wide gap") else panic("README.md has no advice")
  (advice, _) = rest.cut_bytes("- **")
  is_airborne = lion.head.is_airborne() or lion.tail.is_airborne()
  if is_airborne and advice.contains("let both dancers land") { return false }
  delay <= if advice.contains("a beat") { 100 } else { 49 }
}
