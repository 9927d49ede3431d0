// These tests read the drawn stage back, pixel by pixel, and compare it with the dance. Their
// paints and distances are written out, so that they share no mistake with the code that draws.
import random
import ./course { Level, lay_out }
import ./dancer { Leap }
import ./helpers { course_of, pixels_of }
import ./palette { palette_for }

// At level 4 a beat is half a second.
const tick_time = 5ms

// The view follows the head, which stays in this column.
const head_column = 44

// From gold to red.
const cloth_paints: [Paint] = [220, 214, 208, 202, 196]
const shoe_paint: Paint = 160
const horn_paint: Paint = 160
const open_eye_paint: Paint = 29
const pole_paint: Paint = 60
const pole_top_paint: Paint = 153
const leaf_paints: [Paint] = [118, 34]
const struck_drum_paint: Paint = 196
const spark_paint: Paint = 227
const confetti_paint: Paint = 154
const quiet_face_paint: Paint = 95

fn started(gaps: Str) -> Performance {
  Performance.new(:player, course_of(gaps), level: 4, applause: 0, now: 0s)
}

// Returns the stage as it looks on a terminal of 80 by 24.
fn seen(performance: Performance) -> Picture {
  var frame = Frame.new((80, 21))
  draw(edit frame, performance, palette_for(:ansi256))
  pixels_of(frame)
}

// Returns the column where a place on the course belongs, at 12 pixels to a slot.
fn column_of(performance: Performance, position: Int) -> Int {
  head_column + ((performance.lion.head.position() - position) * 12).floor_div(100)
}

// Returns the row and the paint of the cloth's top edge, halfway between the dancers.
fn middle_of_cloth(performance: Performance) -> (Int, Paint)? {
  picture = seen(performance)
  x = (head_column + column_of(performance, performance.lion.tail.position())) / 2
  for y in 0..28 {
    if picture.at(x, y) is some(paint) and cloth_paints.has(paint) { return (y, paint) }
  }

  none
}

test "the cloth tightens as the head leaps away, and sags again as the tail comes up" {
  var performance = started("--")
  performance.advance_to(250ms)
  expect middle_of_cloth(performance) == (18, 220)
  performance.tap(:head, :short, 250ms)
  performance.advance_to(1250ms)
  expect middle_of_cloth(performance) == (15, 208)
  performance.tap(:tail, :short, 1250ms)
  performance.advance_to(2250ms)
  expect middle_of_cloth(performance) == (18, 220)
}

test "the cloth reddens with the lion's strain, and parts on the very tick that it tears" {
  var performance = started("=")
  performance.tap(:head, :long, 0s)
  for tick in 0..150 {
    performance.advance_to(tick_time * tick)
    (_, paint) = middle_of_cloth(performance) else panic("the cloth parted at tick {tick}")
    expect paint == cloth_paints[[20, 45, 70, 85].count(step => performance.lion.strain() >= step)]
  }

  performance.advance_to(tick_time * 150)
  expect performance.lion.outcome == :torn and middle_of_cloth(performance) is none
}

// Returns the columns that have one of these paints, somewhere from the top row to the bottom one.
fn columns_with(picture: Picture, paints: [Paint], top: Int, bottom: Int) -> List<Int> {
  var columns = List<Int>()
  for x in 0..picture.width {
    for y in top..=bottom {
      if picture.at(x, y) is some(paint) and paints.has(paint) { columns.push_unique(x) }
    }
  }

  columns
}

// Returns the teacher at the start of one of this level's courses, but at level 4's tempo.
fn demonstrated(seed: Int, level: Level) -> Performance {
  var rng = random.new(seed)
  Performance.new(:teacher, lay_out(edit rng, level), level: 4, applause: 0, now: 0s)
}

test "every pole is drawn where the course has it, and none in a gap" (seed: Int, level: Level) {
  var performance = demonstrated(seed, level)
  while performance.lion.outcome is none {
    var expected = List<Int>()
    for slot, height in reverse performance.lion.course.slots {
      x = column_of(performance, slot * 100)
      if height is not none and 0 <= x < 80 { expected.push(x) }
    }

    // These rows are below the lion, and above the crowd and the drum.
    expect columns_with(seen(performance), [pole_paint], top: 29, bottom: 33) == expected
    performance.advance_to(tick_time * (performance.tick + 237))
  }
}

test "a dancer who is standing has both feet on a pole of the course's height" (
  seed: Int,
  level: Level,
) {
  var performance = demonstrated(seed, level)
  for beat in 0..12 {
    performance.advance_to(500ms * beat)
    picture = seen(performance)
    for dancer in [performance.lion.head, performance.lion.tail] {
      if dancer.is_airborne() { continue }
      x = column_of(performance, dancer.slot * 100)
      top = 28 - 2 * (performance.lion.course.slots[dancer.slot] else panic("there's no pole"))
      for foot in [x - 3, x + 2] {
        expect picture.at(foot, top) == pole_top_paint and picture.at(foot, top - 1) == shoe_paint
      }
    }
  }
}

fn leaf_columns(performance: Performance) -> List<Int> {
  columns_with(seen(performance), leaf_paints, top: 0, bottom: 41)
}

test "the lettuce hangs where a long leap from the last pole takes the lion's mouth" {
  var performance = started("")
  expect leaf_columns(performance) == [9, 10, 11, 12, 13]
  performance.tap(:head, :long, 0s)
  performance.tap(:tail, :short, 500ms)
  expect leaf_columns(performance) == [21, 22, 23, 24, 25]

  performance.advance_to(1s)
  expect performance.lion.outcome == :won and leaf_columns(performance) == [33, 34, 35, 36, 37]

  // The head has sprung back with it, and left none on the string.
  performance.advance_to(2s)
  expect leaf_columns(performance) == [33, 34, 35, 36, 37]
}

test "the lettuce stays on its string after a fall" {
  var performance = started("")
  performance.tap(:tail, :short, 0s)
  performance.advance_to(10s)
  expect performance.lion.outcome == :tripped and leaf_columns(performance) == [9, 10, 11, 12, 13]
}

// Says whether a tap made at this tick earns applause when it lands.
fn is_applauded(tick: Int) -> Bool {
  var performance = started("--")
  performance.tap(:head, :short, tick_time * tick)
  performance.advance_to(tick_time * tick + 1s)
  performance.crowd.applause > 0
}

test "the drum swells on each beat, and a tap while it's swollen is applauded" {
  var performance = started("--")
  for tick in 0..=300 {
    performance.advance_to(tick_time * tick)
    is_swollen = columns_with(seen(performance), [struck_drum_paint], top: 35, bottom: 41).size > 0
    expect is_swollen == (is_applauded(tick) and tick % 100 < 50)
  }
}

test "the sparks close in steadily, and a tap as they reach the drum is applauded" {
  var performance = started("--")
  for tick in 0..=300 {
    performance.advance_to(tick_time * tick)

    // The drum takes up columns 36 to 44, and the sparks come a pixel nearer in every five ticks.
    away = (100 - tick % 100) / 5
    expect columns_with(seen(performance), [spark_paint], top: 34, bottom: 35)
      == [34 - away, 35 - away, 45 + away, 46 + away]
    if away <= 2 { expect is_applauded(tick) }
  }
}

test "the cloth is as long as the dancers are apart, even in the air" {
  var performance = started("=-")
  performance.tap(:head, :long, 0s)
  for tick in 0..=240 by 5 {
    performance.advance_to(tick_time * tick)
    if tick == 140 { performance.tap(:tail, :short, tick_time * tick) }
    end = columns_with(seen(performance), cloth_paints, top: 0, bottom: 27).last()
    expect end == column_of(performance, performance.lion.tail.position()) + 3
  }
}

// Returns the row of the tip of the lion's horn.
fn horn_row(performance: Performance) -> Int? {
  picture = seen(performance)
  for y in 0..picture.height {
    if picture.at(head_column - 4, y) == horn_paint { return y }
  }

  none
}

test "the head rises as it leaps, and drops to the ground if it misses the pole" {
  (gaps, last_row) = each(("-", 9), ("=", 28))
  var performance = started(gaps)
  performance.tap(:head, :short, 250ms)
  expect horn_row(performance) == 9
  performance.advance_to(500ms)
  expect horn_row(performance) == 5
  performance.advance_to(2250ms)
  expect horn_row(performance) == last_row
}

test "the lion blinks twice at the end of the fourth beat" {
  (tick, is_open) = each((325, true), (340, false), (360, true), (380, false), (395, true))
  var performance = started("-")
  performance.advance_to(tick_time * tick)
  expect (seen(performance).at(head_column - 6, 12) == open_eye_paint) == is_open
}

test "confetti flies and the whole crowd cheers for a win, and not for a fall" {
  leap = each(Leap.all)
  var performance = started("")
  performance.tap(:head, leap, 0s)
  performance.tap(:tail, :short, 0s)
  performance.advance_to(5s)
  picture = seen(performance)
  expect columns_with(picture, [confetti_paint], top: 0, bottom: 41).is_empty() == (leap is :short)
  expect columns_with(picture, [quiet_face_paint], top: 0, bottom: 41).is_empty() == (leap is :long)
}

test "a terminal with twice the room shows the same scene, twice as large" {
  var performance = started("=-"), frame = Frame.new((160, 42))
  performance.tap(:head, :long, 0s)
  performance.advance_to(600ms)
  draw(edit frame, performance, palette_for(:ansi256))
  (small, large) = (seen(performance), pixels_of(frame))
  for y in 0..large.height {
    for x in 0..large.width { expect large.at(x, y) == small.at(x / 2, y / 2) }
  }
}

fn opening_frame(level: Level) -> Frame {
  var frame = Frame.new((80, 21))
  draw(
    edit frame,
    Performance.new(:player, course_of("-=-"), level, applause: 0, now: 0s),
    palette_for(:ansi256),
  )
  frame
}

test "any two levels differ in a tenth of the stage or more, even on the same course" {
  level = each(2..=8)
  (one, other) = (pixels_of(opening_frame(level)), pixels_of(opening_frame(each(1..level))))
  var differences = 0
  for y in 0..42 {
    for x in 0..80 {
      if one.at(x, y) != other.at(x, y) { differences += 1 }
    }
  }

  expect differences >= 80 * 42 / 10
}

test "with no color, the scenery doesn't clutter the silhouettes" {
  expect opening_frame(each(2..=8)).text() == opening_frame(1).text()
}
