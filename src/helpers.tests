// Helpers that several modules' tests share.
import extra/tui { Color, Frame }
import ./course { Course }
import ./picture { Paint, Picture }

// Returns a level course. After the two starting poles, each - is a narrow gap and each = a wide
// one.
pub fn course_of(gaps: Str) -> Course {
  var made = Course.new()
  for gap in gaps.chars { made.add_pole(2, is_wide_gap: gap == '=') }
  made
}

// Reads back the pixels that a player would see in the frame's half blocks.
pub fn pixels_of(frame: Frame) -> Picture {
  var picture = Picture.new(frame.columns, 2 * frame.rows)
  for row, runs in frame.runs() {
    var x = 0
    for run in runs {
      (color, background) = (paint_in(run.style.color), paint_in(run.style.background))
      for glyph in run.text.chars {
        picture.dot(x, 2 * row, if glyph is '▀' | '█' { color } else { background })
        picture.dot(x, 2 * row + 1, if glyph is '▄' | '█' { color } else { background })
        x += 1
      }
    }
  }

  picture
}

fn paint_in(color: Color) -> Paint {
  if color is :numbered(paint) { return paint }
  first_eight: List<Color> = [:black, :red, :green, :yellow, :blue, :magenta, :cyan, :white]
  u8(first_eight.find(color) else panic("a cell was left unpainted"))
}

// These have to stand out from the scenery: a pole's top and its lit side, a spark, and the cloth
// from gold to red. They're written out, so that they share no mistake with the game's own.
pub const contrasting_paints: [Paint] = [153, 67, 227, 220, 214, 208, 202, 196]

// The first 16 paints, as xterm shows them.
const xterm_colors: [Int] = [
  0x000000, 0xcd0000, 0x00cd00, 0xcdcd00, 0x0000ee, 0xcd00cd, 0x00cdcd, 0xe5e5e5, 0x7f7f7f,
  0xff0000, 0x00ff00, 0xffff00, 0x5c5cff, 0xff00ff, 0x00ffff, 0xffffff,
]

// How much light a paint gives, from 0 to 1, as the Web Content Accessibility Guidelines measure
// it.
fn luminance(paint: Paint) -> F64 {
  (number, steps) = (Int(paint), [0, 95, 135, 175, 215, 255])
  channels = if number >= 232 {
    [8 + 10 * (number - 232); 3]
  } else if number < 16 {
    color = xterm_colors[number]
    [color >> 16, (color >> 8) & 0xff, color & 0xff]
  } else {
    [steps[(number - 16) / 36], steps[(number - 16) / 6 % 6], steps[(number - 16) % 6]]
  }

  light = channels.map(channel => ((F64(channel) / 255.0 + 0.055) / 1.055).pow(2.4))
  0.2126 * light[0] + 0.7152 * light[1] + 0.0722 * light[2]
}

// Those guidelines ask for a contrast of 3 to 1 in graphics.
pub fn stands_out(paint: Paint, background: Paint) -> Bool {
  (luminance(paint) + 0.05) / (luminance(background) + 0.05) >= 3.0
}
