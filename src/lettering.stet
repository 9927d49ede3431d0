// Colored text, for the captions and the overlays.
import extra/tui { Style }
import ./picture { Paint }
import ./scenery { night }

// Some text in one style. The library calls it a run, but here a run is a series of courses.
pub type Phrase = tui.Run

pub const white: Paint = 231
pub const gray: Paint = 246
pub const gold: Paint = 220
pub const red: Paint = 203
pub const green: Paint = 118

pub fn style_of(paint: Paint, background: Paint) -> Style {
  Style { color: :numbered(paint), background: :numbered(background) }
}

pub fn colored(text: Str, paint: Paint, background: Paint = night) -> Phrase {
  Phrase { text, style: style_of(paint, background) }
}
