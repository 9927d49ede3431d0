test "every row of a skyline is as long as the first, so that it repeats with no seam" {
  skyline = scene_at(each(1..=8)).skyline
  expect skyline.all(row => row.size == skyline[0].size)
}

// How much light a paint gives, from 0 to 1, as the Web Content Accessibility Guidelines measure
// it.
fn luminance(paint: Paint) -> F64 {
  (number, steps) = (Int(paint), [0, 95, 135, 175, 215, 255])
  channels = if number >= 232 {
    [8 + 10 * (number - 232); 3]
  } else {
    [steps[(number - 16) / 36], steps[(number - 16) / 6 % 6], steps[(number - 16) % 6]]
  }

  light = channels.map(channel => ((F64(channel) / 255.0 + 0.055) / 1.055).pow(2.4))
  0.2126 * light[0] + 0.7152 * light[1] + 0.0722 * light[2]
}

// A pole's top and its lit side, a spark, and the cloth from gold to red.
const dance_paints: [Paint] = [153, 67, 227, 220, 214, 208, 202, 196]

test "the poles, the sparks and the cloth stand out from all that can be behind them" {
  level = each(1..=8)
  var behind = Set<Paint>()
  for scroll in 0..600 by 30 {
    for row in 0..21 {
      for column in 0..80 {
        // Neither the lion nor a pole reaches the top left corner.
        if column >= 33 or row >= 10 { behind.add(paint_at(level, column, row, 21, scroll)) }
      }
    }
  }

  // Those guidelines ask for a contrast of 3 to 1 in graphics.
  for background in behind {
    for paint in dance_paints {
      expect (luminance(paint) + 0.05) / (luminance(background) + 0.05) >= 3.0
    }
  }
}
