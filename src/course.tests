import ./helpers { course_of }

fn laid_out(seed: Int, level: Level) -> Course {
  var rng = random.new(seed)
  lay_out(edit rng, level)
}

// Returns a | for each pole and a space for each empty slot.
fn Course.sketch(self) -> Text {
  @slots.map(slot => if slot is none { " " } else { "|" }).join("")
}

expect course_of("-=-").sketch() == "||| ||"

test "the lettuce hangs beyond the last pole" {
  course = course_of("-=")
  expect course.last_pole() == 4 and course.lettuce() == 6
  slot = each(-1..8)
  expect course.has_pole(slot) == [0, 1, 2, 4].has(slot)
}

test "the next pole is a short or a long leap away, and the lettuce comes after the last" {
  course = course_of("-=")
  (slot, leap, next) = each((1, Leap.short, 2), (2, Leap.long, 4), (4, Leap.long, 6))
  expect course.leap_from(slot) == leap and course.next_pole(slot) == next
}

test "poles are numbered from 1, and gaps aren't" {
  course = course_of("-==-")
  expect [0, 1, 2, 4, 6, 7].map(slot => course.pole_number(slot)) == [1, 2, 3, 4, 5, 6]
  expect course.pole_count() == 6
}

test "every course starts gently, and has wide gaps" (seed: Int, level: Level) {
  sketch = laid_out(seed, level).sketch()
  expect sketch.starts_with("|||||") and sketch.contains(" ")
  expect sketch.count("|") == 12 + 4 * level
}

test "a course has at most five narrow gaps in a row" (seed: Int, level: Level) {
  ahead_of_tail = laid_out(seed, level).sketch()[1..]
  expect not ahead_of_tail.contains("|".repeat(7))
}

test "poles come in every height" { expect laid_out(1, top_level).slots.has(Height(each(0..=4))) }

test "wide gaps don't follow each other in the first two levels" (seed: Int) {
  expect not laid_out(seed, each(1, 2)).sketch().contains(" | ")
}

test "a seed repeats its course, and another seed gives another" {
  expect laid_out(1, 3).slots == laid_out(1, 3).slots
  expect laid_out(1, 3).slots != laid_out(2, 3).slots
}
