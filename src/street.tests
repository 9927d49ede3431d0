import ./crowd { timing_at }

fn painted_pixels(picture: Picture) -> Int {
  var count = 0
  for y in 0..picture.height {
    for x in 0..picture.width {
      if picture.at(x, y) is not none { count += 1 }
    }
  }

  count
}

fn drum_size(tick: Size) -> Int {
  var picture = Picture.new(80, 10)
  paint_drum(edit picture, tick)
  painted_pixels(picture)
}

test "the drum swells on the very tick that the crowd counts as the beat" {
  beat = each(1, 2, 50) * ticks_per_beat
  expect drum_size(beat) > drum_size(beat - 1) and drum_size(beat) > drum_size(beat + 50)
  expect timing_at(beat) is :on_beat
}

fn crowd_size(streak: Size) -> Int {
  var picture = Picture.new(80, 10), crowd = Crowd.new(0)
  for _ in 0..streak { crowd.watch(0, [:short, none]) }
  paint_crowd(edit picture, scroll: 0, tick: 0, crowd: crowd, has_won: false)
  painted_pixels(picture)
}

test "more of the crowd jumps up as the streak grows" {
  expect crowd_size(0) < crowd_size(1) < crowd_size(12) < crowd_size(24)
}
