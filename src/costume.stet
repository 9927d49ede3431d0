// Paints the lion. It faces left, so that the head is on the side of the hand that works it.
import ./lion { Strain, tearing_strain }
import ./palette { Palette }
import ./picture { Paint, Picture }

pub type Legs = standing | crouching | leaping

// `x` is the dancer's middle, and `y` is the row below their feet.
pub data Stance { x: Int, y: Int, legs: Legs }

pub data Pose {
  head: Stance,
  tail: Stance,
  strain: Strain,
  is_blinking: Bool = false,
  is_mouth_open: Bool = false,
  is_wagging: Bool = false,
}

const fur: Paint = 231
const trim: Paint = 29
const cloth_depth = 4

table paint_of(letter: u8) -> Paint? {
  'Y'  => 220
  'O'  => 172
  'R'  => 160
  'W'  => fur
  'G'  => trim
  'K'  => 16
  'M'  => 52
  else => none
}

const crown: [Str] = [
  "......R......",
  ".....YRY..WW.",
  "...WWWWWYWRW.",
]

const open_eye: [Str] = [
  "..YYGGGGYYWY.",
  "RRYGKKWWGYYYW",
  "RRYGKKWWGYOYW",
  ".YYYGGGGYOYYW",
]

const closed_eye: [Str] = [
  "..YYWWWWYYWY.",
  "RRYOOOOOOYYYW",
  "RRYKOOOOKYOYW",
  ".YYYKKKKYOYYW",
]

const closed_mouth: [Str] = [
  "WWWWWWWYYYOW.",
  ".RRRRRRWYYW..",
  ".WWWWWWWWW...",
  "..W.W........",
]

const open_mouth: [Str] = [
  "WWWWWWWYYYOW.",
  "..MMMMMWYYW..",
  "...MRRRWWW...",
  ".WWWWWWW.....",
  ".W.W.........",
]

table leg_sprite(legs: Legs) -> [Str; 6] {
  :standing  => [".YYYY.", "YYYYYY", "WW..WW", "YY..YY", "WW..WW", "RR..RR"]
  :crouching => ["......", ".YYYY.", "YYYYYY", "WW..WW", "YW..WY", "RR..RR"]
  :leaping   => [".YYYY.", "YYYYYY", "WW..WW", "RY...YW", "R.....R", "......"]
}

table tail_sprite(is_wagging: Bool) -> [Str; 4] {
  false => [".WW.", "WRRW", "WRW.", "YY.."]
  true  => ["....", "..WW", ".WRRW", "YYWW"]
}

// How far the middle of the cloth hangs below a straight line.
fn sag(strain: Strain) -> F64 {
  slack = F64(tearing_strain - strain) / F64(tearing_strain)
  3.0 * slack * slack
}

// The row of the cloth's top edge, where it lies on this dancer.
fn Stance.back(self) -> Int {
  @y - if @legs is :crouching { 8 } else { 9 }
}

pub fn paint_lion(edit picture: Picture, pose: Pose, palette: Palette) {
  for stance in [pose.tail, pose.head] {
    picture.stamp(stance.x - 3, stance.y - 6, leg_sprite(stance.legs), paint_of)
  }

  paint_cloth(edit picture, pose, palette.cloth_paint(pose.strain))
  picture.stamp(pose.tail.x + 2, pose.tail.back() - 3, tail_sprite(pose.is_wagging), paint_of)
  paint_head(edit picture, pose)
}

fn paint_cloth(edit picture: Picture, pose: Pose, paint: Paint) {
  from = pose.head.x + 1
  to = pose.tail.x - 1
  for x in from..to {
    along = F64(x - from) / F64(to - from)
    if cloth_top(pose, along) is some(top) {
      paint_cloth_strip(edit picture, x, top, x - from, paint)
    }
  }

  // The rest lies on the tail dancer's back.
  for x in to..to + 5 {
    paint_cloth_strip(edit picture, x, pose.tail.back(), x - from, paint)
  }
}

// `along` runs from 0 at the head to 1 at the tail. Returns none where the cloth is torn away.
fn cloth_top(pose: Pose, along: F64) -> Int? {
  (head, tail) = (pose.head.back(), pose.tail.back())
  if pose.strain < tearing_strain {
    return head + pixels(F64(tail - head) * along + sag(pose.strain) * arch(along))
  }

  // A rag hangs from each dancer.
  (back, rag) = if along < 0.5 { (head, along) } else { (tail, 1.0 - along) }
  if rag < 0.3 { back + pixels(70.0 * rag * rag) } else { none }
}

// Paints one column of the cloth, with its share of the green scales and the white fringe.
fn paint_cloth_strip(edit picture: Picture, x: Int, top: Int, along: Int, paint: Paint) {
  picture.fill(x, top, 1, cloth_depth - 1, paint)
  if along % 4 == 1 { picture.dot(x, top + 1, trim) }
  picture.dot(x, top + cloth_depth - 1, if along % 4 == 1 { paint } else { fur })
}

fn paint_head(edit picture: Picture, pose: Pose) {
  left = pose.head.x - 10
  top = pose.head.back() - 6
  eye = if pose.is_blinking { closed_eye } else { open_eye }
  mouth = if pose.is_mouth_open { open_mouth } else { closed_mouth }
  picture.stamp(left, top, crown, paint_of)
  picture.stamp(left, top + crown.size, eye, paint_of)
  picture.stamp(left, top + crown.size + eye.size, mouth, paint_of)
}

// A parabola that is 0 at 0 and 1, and 1 halfway between.
pub fn arch(along: F64) -> F64 { 4.0 * along * (1.0 - along) }

pub fn pixels(length: F64) -> Int { length.round().to_int() else panic("a length isn't finite") }
