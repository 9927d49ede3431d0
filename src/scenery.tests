import ./helpers { contrasting_paints, stands_out }

test "every row of a skyline is as long as the first, so that it repeats with no seam" {
  skyline = scene_at(each(1..=8)).skyline
  expect skyline.all(row => row.size == skyline[0].size)
}

test "the poles, the sparks and the cloth stand out from all that can be behind them" {
  level = each(1..=8)
  var behind = Set<Paint>()
  for scroll in 0..600 by 30 {
    for row in 0..21 {
      for column in 0..80 {
        // Neither the lion nor a pole reaches the top left corner.
        if column >= 33 or row >= 10 { behind.add(paint_at(level, column, row, 21, scroll)) }
      }
    }
  }

  for background in behind {
    for paint in contrasting_paints { expect stands_out(paint, background) }
  }
}
