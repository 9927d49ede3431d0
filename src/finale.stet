// What the lion does once its dance is over. Each function is given the ticks since the end.
import random
import ./costume { Pose, Stance, arch, pixels }
import ./dancer { ticks_per_beat, units_per_slot }
import ./lion { Outcome, Strain }
import ./picture { Paint, Picture }

// After a win the head springs back onto the tail's shoulders, chews, and then scatters the leaves.
const spring_ticks = ticks_per_beat
const chewed_ticks = 3 * ticks_per_beat
const spring_units = units_per_slot * 3 / 2
const shoulder_pixels = 5

const confetti: [Paint] = [118, 34, 118, 220, 196, 154]

// Returns how far the head has come back from the lettuce.
pub fn units_sprung_back(ticks: Size) -> Int {
  spring_units * min(ticks, spring_ticks) / spring_ticks
}

pub fn is_chewing(ticks: Size) -> Bool { ticks < chewed_ticks }

// `last` is where the dancers were at the end, and `ground` is the row that a fall stops at.
pub fn pose_after(outcome: Outcome, last: Pose, ticks: Size, ground: Int) -> Pose {
  // The one who made the mistake drags the other down a moment later.
  dragged = max(ticks - ticks_per_beat / 5, 0)
  (head_ticks, tail_ticks) = match outcome {
    :won => return celebration(last, ticks)
    :torn => (ticks, if last.tail.legs is :leaping { ticks } else { 0 })
    :missed_pole(:head) => (ticks, dragged)
    :missed_pole(:tail) | :tripped => (dragged, ticks)
  }

  Pose {
    head: fallen(last.head, head_ticks, ground),
    tail: fallen(last.tail, tail_ticks, ground),
    strain: last.strain,
    is_blinking: true,
    is_mouth_open: true,
  }
}

fn fallen(stance: Stance, ticks: Size, ground: Int) -> Stance {
  if ticks == 0 { return stance }
  y = stance.y + pixels(F64(ticks).powi(2) / 400.0)
  if y < ground {
    Stance { ..stance, y, legs: :leaping }
  } else {
    Stance { ..stance, y: ground, legs: :crouching }
  }
}

fn celebration(last: Pose, ticks: Size) -> Pose {
  ticks_left = max(spring_ticks - ticks, 0)
  sprung = 1.0 - F64(ticks_left) / F64(spring_ticks)
  is_bowing = last.tail.legs is :crouching
  lift = F64(shoulder_pixels) * (sprung + arch(sprung) / 2.0)
  Pose {
    ..last,
    head: Stance {
      ..last.head,
      y: last.head.y - pixels(lift) + if is_bowing { 1 } else { 0 },
      legs: :leaping,
    },
    strain: Strain(last.strain * ticks_left / spring_ticks),
    is_blinking: not is_chewing(ticks) and is_bowing,
    is_mouth_open: not is_chewing(ticks) or ticks % 50 < 25,
    is_wagging: ticks % 40 < 20,
  }
}

// Paints a fountain of leaves and red paper that starts at the lion's mouth.
pub fn paint_confetti(edit picture: Picture, x: Int, y: Int, ticks: Size) {
  flight_ticks = 3 * ticks_per_beat

  // With a fixed seed, each piece has the same path in every frame.
  var rng = random.new(0)
  for piece in 0..60 {
    age = ticks - chewed_ticks - rng.below(flight_ticks)
    across = -34.0 + 44.0 * rng.float()
    up = 30.0 + 40.0 * rng.float()
    if age < 0 { continue }

    flown = F64(age % flight_ticks) / F64(flight_ticks)
    rise = up * flown - 80.0 * flown * flown
    picture.dot(x + pixels(across * flown * 1.5), y - pixels(rise), confetti[piece % confetti.size])
  }
}
