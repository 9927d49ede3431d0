const at_end = Pose {
  head: Stance { x: 20, y: 20, legs: :leaping },
  tail: Stance { x: 44, y: 20, legs: :standing },
  strain: 66,
}

test "a fall brings both dancers to the ground, however long the player watches" {
  outcome = each(Outcome.tripped, :missed_pole(:head), :missed_pole(:tail))
  pose = pose_after(outcome, at_end, ticks: each(200, 1_000_000_000), ground: 40)
  expect (pose.head.y, pose.tail.y) == (40, 40)
}

test "a tear leaves a standing tail on its pole" {
  pose = pose_after(:torn, at_end, ticks: 200, ground: 40)
  expect (pose.head.y, pose.tail.y) == (40, 20)
}

test "a winning head is lifted above the tail, and the cloth goes slack" {
  pose = pose_after(:won, at_end, ticks: 200, ground: 40)
  expect pose.head.y < pose.tail.y and pose.strain == 0
}
