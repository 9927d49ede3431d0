// All that the game draws differently on a terminal with 16 colors, or with none. Any other paint
// is turned into the nearest one that the terminal has, or left out, as the frame is sent.
import colors { ColorSupport }
import ./lion { Strain }
import ./picture { Paint }

pub data Palette {
  pole_top: Paint,
  pole_lit_side: Paint,
  pole_shaded_side: Paint,
  // The paints of the cloth and its meter, from slack to tearing.
  cloth: [Paint; 5],
  has_scenery: Bool,
  // These go before and after a lit key's letter.
  lit_key_marks: (Char, Char),
}

// The poles are steel blue, and the cloth goes from gold through orange to red.
const full_color = Palette {
  pole_top: 153,
  pole_lit_side: 67,
  pole_shaded_side: 60,
  cloth: [220, 214, 208, 202, 196],
  has_scenery: true,
  lit_key_marks: (' ', ' '),
}

const bright_red: Paint = 9
const bright_yellow: Paint = 11
const bright_blue: Paint = 12
const bright_cyan: Paint = 14

const sixteen_colors = Palette {
  ..full_color,
  pole_top: bright_cyan,
  pole_lit_side: bright_blue,
  pole_shaded_side: bright_blue,
  // There's no orange.
  cloth: [bright_yellow, bright_yellow, bright_red, bright_red, bright_red],
  // Only black is dark enough to go behind the dance.
  has_scenery: false,
}

// No background can be seen. So the scenery vanishes by itself, and a lit key needs another sign.
const no_color = Palette { ..full_color, lit_key_marks: ('[', ']') }

pub table palette_for(support: ColorSupport) -> Palette {
  :ansi256 or :true_color => full_color
  :ansi16                 => sixteen_colors
  :plain or :no_color     => no_color
}

pub fn Palette.cloth_paint(self, strain: Strain) -> Paint {
  match strain {
    0..=19 => @cloth[0]
    20..=44 => @cloth[1]
    45..=69 => @cloth[2]
    70..=84 => @cloth[3]
    85..=100 => @cloth[4]
  }
}
