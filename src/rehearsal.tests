import ./helpers { course_of }
import ./teacher

// The poles are in slots 0, 1, 2, 4, 6, 7 and 8.
const gaps = "-==--"

// The teacher dances from the mark until the tail lands in this slot, and then the tail goes alone.
fn tripped_at(place: Size, mark: Size) -> Lion {
  var lion = Lion.new(course_of(gaps), mark)
  while lion.place < place or lion.head.is_airborne() {
    teacher.lead(edit lion)
    _ = lion.tick()
  }

  lion.tap(:tail, :long)
  while lion.outcome is none { _ = lion.tick() }
  lion
}

test "a fall moves the mark to two poles before the tail's place, whatever the gaps" {
  (place, mark) = each((0, 0), (1, 0), (2, 0), (4, 1), (6, 2), (7, 4))
  expect next_mark(tripped_at(place, mark: 0), 0) == mark
}

test "the mark never moves back after a fall" {
  expect next_mark(tripped_at(each(4, 6, 7), mark: 4), 4) == 4
}

test "the lettuce puts the mark back on the first pole" {
  expect next_mark(teacher.cross(course_of(gaps), 4), 4) == 0
}

test "the mark stays where it is in mid-attempt" {
  expect next_mark(Lion.new(course_of(gaps), 4), 4) == 4
}
