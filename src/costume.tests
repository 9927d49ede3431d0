import ./palette { palette_for }

fn pose_at(strain: Strain) -> Pose {
  Pose {
    head: Stance { x: 10, y: 20, legs: :standing },
    tail: Stance { x: 30, y: 20, legs: :standing },
    strain,
  }
}

// Returns the row and the paint of the cloth's top edge, halfway between the dancers.
fn middle_of_cloth(pose: Pose) -> (Int, Paint)? {
  var picture = Picture.new(40, 20)
  paint_lion(edit picture, pose, palette_for(:ansi256))
  for y in 0..picture.height {
    if picture.at(20, y) is some(paint) { return (y, paint) }
  }

  none
}

test "slack cloth sags and is gold, and taut cloth is straight and red" {
  expect middle_of_cloth(pose_at(0)) == (14, 220)
  expect middle_of_cloth(pose_at(40)) == (12, 214)
  expect middle_of_cloth(pose_at(99)) == (11, 196)
}

test "more strain never makes the cloth sag lower or look less red" {
  strain = each(0..99)
  (row, paint) = middle_of_cloth(pose_at(strain)) else panic("there's no cloth")
  (next_row, next_paint) = middle_of_cloth(pose_at(strain + 1)) else panic("there's no cloth")

  // In this part of the palette, a lower number has less green in it.
  expect next_row <= row and next_paint <= paint
}

test "the cloth is drawn torn at full strain, and at no other" {
  strain = each(0..=100)
  expect (middle_of_cloth(pose_at(strain)) is none) == (strain == 100)
}
