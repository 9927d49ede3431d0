// Paints a performance from the side. The course runs from right to left, and the view follows the
// lion's head.
import extra/tui { Frame }
import ./costume { Legs, Pose, Stance, arch, paint_lion, pixels }
import ./course { Course }
import ./dancer { Dancer, ticks_per_beat, units_per_slot }
import ./finale
import ./palette { Palette }
import ./performance { Performance }
import ./picture { Paint, Picture }
import ./scenery
import ./street

const pixels_per_slot = 12
const pixels_per_height_step = 2

// The room that the scene is designed for, in cells. A frame with twice as much shows it twice as
// large.
const design_columns = 80
const design_rows = 21

// The room that a leaping lion needs above the lowest pole.
const headroom = 28

// The lion's mouth is this far in front of the head dancer's feet, and this far above them.
const mouth_offset = 9

table paint_of(letter: u8) -> Paint? {
  'L'  => 118
  'l'  => 34
  'R'  => 160
  else => none
}

const lettuce: [Str] = [
  "..R..",
  ".lLl.",
  "lLLLl",
  "LlLlL",
  "L.L.L",
]

// Turns places on the course into pixels.
type Camera { head_position: Int, head_x: Int, lowest_pole_y: Int }

fn Camera.new(picture: Picture, head_position: Int) -> Camera {
  Camera {
    head_position,
    // This leaves room on the right for the tail at full stretch.
    head_x: min(picture.width - 3 * pixels_per_slot, picture.width * 2 / 3),
    lowest_pole_y: min(max(headroom, picture.height * 3 / 5), picture.height - 2),
  }
}

fn Camera.x(self, position: Int) -> Int {
  @head_x + ((@head_position - position) * pixels_per_slot).floor_div(units_per_slot)
}

// Returns the top of this slot's pole. Where there's none, it's the top of the pole before.
fn Camera.y(self, course: Course, slot: Int) -> Int {
  nearest = slot.clamp(0, course.last_pole())
  height =
    course.height_at(nearest) else course.height_at(nearest - 1) else panic("a gap is too wide")
  @lowest_pole_y - height * pixels_per_height_step
}

pub fn draw(edit frame: Frame, performance: Performance, palette: Palette) {
  // The cloth is painted with the strain that decides a tear, until a win lets it go slack.
  claim paint_lion.calls.size == 1
  claim before paint_lion(_, painted, _) {
    performance.lion.outcome == :won or painted.strain == performance.lion.strain()
  }

  zoom = max(1, min(frame.columns / design_columns, frame.rows / design_rows))
  var picture = Picture.new(frame.columns.ceil_div(zoom), (2 * frame.rows).ceil_div(zoom))
  lion = performance.lion
  has_won = lion.outcome == :won
  sprung_back = if has_won { finale.units_sprung_back(performance.ticks_since_end) } else { 0 }
  camera = Camera(picture, lion.head.position() - sprung_back)

  street.paint_lanterns(edit picture, scroll: camera.x(0))
  paint_poles(edit picture, camera, lion.course, palette)
  street.paint_crowd(edit picture, camera.x(0), performance.tick, performance.crowd, has_won)
  street.paint_drum(edit picture, performance.tick)

  var pose = dancing_pose(camera, performance)
  if lion.outcome is some(outcome) {
    pose = finale.pose_after(outcome, pose, performance.ticks_since_end, ground: picture.height)
  }

  paint_lettuce(edit picture, camera, lion.course, is_taken: has_won)
  paint_lion(edit picture, pose, palette)
  if has_won {
    paint_feast(edit picture, pose.head, performance.ticks_since_end)
  }

  if palette.has_scenery {
    (rows, scroll) = (frame.rows.ceil_div(zoom), camera.x(0))
    picture.show(edit frame, zoom, (column, row) => {
      scenery.paint_at(performance.level, column / zoom, row / zoom, rows, scroll)
    })
  } else {
    picture.show(edit frame, zoom, (_, _) => scenery.night)
  }
}

fn paint_poles(edit picture: Picture, camera: Camera, course: Course, palette: Palette) {
  for slot in 0..=course.last_pole() {
    if not course.has_pole(slot) { continue }
    x = camera.x(slot * units_per_slot)
    top = camera.y(course, slot)
    picture.fill(x - 3, top, 6, 1, palette.pole_top)
    picture.fill(x - 1, top + 1, 1, picture.height - top, palette.pole_lit_side)
    picture.fill(x, top + 1, 1, picture.height - top, palette.pole_shaded_side)
  }
}

// The lettuce hangs on a string, where the lion's mouth will be.
fn paint_lettuce(edit picture: Picture, camera: Camera, course: Course, is_taken: Bool) {
  x = camera.x(course.lettuce() * units_per_slot) - mouth_offset
  y = camera.y(course, course.lettuce()) - mouth_offset
  picture.fill(x, 0, 1, y, 137)
  if not is_taken { picture.stamp(x - 2, y, lettuce, paint_of) }
}

fn paint_feast(edit picture: Picture, head: Stance, ticks: Size) {
  (x, y) = (head.x - mouth_offset, head.y - mouth_offset)
  if finale.is_chewing(ticks) { picture.stamp(x - 2, y, lettuce, paint_of) }
  finale.paint_confetti(edit picture, x, y + 2, ticks)
}

fn dancing_pose(camera: Camera, performance: Performance) -> Pose {
  lion = performance.lion
  tick = performance.tick
  Pose {
    head: Stance { ..stance_of(camera, lion.course, lion.head, tick), x: camera.head_x },
    tail: stance_of(camera, lion.course, lion.tail, tick),
    strain: lion.strain(),
    // The lion blinks twice at the end of every fourth beat.
    is_blinking: tick % (4 * ticks_per_beat) is 330..=349 | 370..=389,
    is_mouth_open: lion.head.is_airborne(),
    is_wagging: tick % ticks_per_beat < ticks_per_beat / 2,
  }
}

fn stance_of(camera: Camera, course: Course, dancer: Dancer, tick: Size) -> Stance {
  from_y = camera.y(course, dancer.slot - dancer.leap.slots)
  to_y = camera.y(course, dancer.slot)
  remaining = F64(dancer.units_to_go()) / F64(dancer.leap.slots * units_per_slot)
  lift = F64(2 + 2 * dancer.leap.slots) * arch(remaining)
  Stance {
    x: camera.x(dancer.position()),
    y: to_y + pixels(F64(from_y - to_y) * remaining - lift),
    legs: legs_of(dancer, tick),
  }
}

// A dancer who is standing dips on each beat.
fn legs_of(dancer: Dancer, tick: Size) -> Legs {
  if dancer.is_airborne() { return :leaping }
  if tick % ticks_per_beat < ticks_per_beat / 4 { :crouching } else { :standing }
}
