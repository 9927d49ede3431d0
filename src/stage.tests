// These tests read the drawn stage back, pixel by pixel, and compare it with the dance. Their
// paints and distances are written out, so that they share no mistake with the code that draws.
import ./helpers { course_of, pixels_of }

// At level 4 a beat is half a second.
const tick_time = 5ms

// The view follows the head, which stays in this column.
const head_column = 44

// From gold to red.
const cloth_paints: [Paint] = [220, 214, 208, 202, 196]

fn started(gaps: Str) -> Performance {
  Performance.new(:player, course_of(gaps), level: 4, applause: 0, now: 0s)
}

// Returns the stage as it looks on a terminal of 80 by 24.
fn seen(performance: Performance) -> Picture {
  var frame = Frame.new((80, 21))
  draw(edit frame, performance)
  pixels_of(frame)
}

// Returns the column where a place on the course belongs, at 12 pixels to a slot.
fn column_of(performance: Performance, position: Int) -> Int {
  head_column + ((performance.lion.head.position() - position) * 12).floor_div(100)
}

// Returns the row and the paint of the cloth's top edge, halfway between the dancers.
fn middle_of_cloth(performance: Performance) -> (Int, Paint)? {
  picture = seen(performance)
  x = (head_column + column_of(performance, performance.lion.tail.position())) / 2
  for y in 0..28 {
    if picture.at(x, y) is some(paint) and cloth_paints.has(paint) { return (y, paint) }
  }

  none
}

test "the cloth tightens as the head leaps away, and sags again as the tail comes up" {
  var performance = started("--")
  performance.advance_to(250ms)
  expect middle_of_cloth(performance) == (18, 220)
  performance.tap(:head, :short, 250ms)
  performance.advance_to(1250ms)
  expect middle_of_cloth(performance) == (15, 208)
  performance.tap(:tail, :short, 1250ms)
  performance.advance_to(2250ms)
  expect middle_of_cloth(performance) == (18, 220)
}

test "the cloth reddens with the lion's strain, and parts on the very tick that it tears" {
  var performance = started("=")
  performance.tap(:head, :long, 0s)
  for tick in 0..150 {
    performance.advance_to(tick_time * tick)
    (_, paint) = middle_of_cloth(performance) else panic("the cloth parted at tick {tick}")
    expect paint == cloth_paints[[20, 45, 70, 85].count(step => performance.lion.strain() >= step)]
  }

  performance.advance_to(tick_time * 150)
  expect performance.lion.outcome == :torn and middle_of_cloth(performance) is none
}
