// A course is a row of evenly spaced slots. Most hold a pole, and an empty one makes a wide gap.
import random
import ./dancer { Leap }

// In steps above the lowest pole.
pub type Height = Int where 0 <= it <= 4

const starting_height: Height = 2

// The lettuce is a wide gap away from the last pole.
const slots_to_lettuce = 2

pub type Course { pub readonly slots: List<Height?> }
  // Each dancer has a pole to start on, and the course ends with one.
  claim @slots.size >= 2 and @slots[0] is not none and @slots[1] is not none
  claim @slots[@slots.size - 1] is not none
  // No gap is wider than one empty slot.
  claim every i in 1..@slots.size { @slots[i - 1] is not none or @slots[i] is not none }

// Returns the two poles that the lion starts on.
pub fn Course.new() -> Course { Course { slots: [starting_height, starting_height] } }

pub fn Course.add_pole(edit self, height: Height, is_wide_gap: Bool) {
  if is_wide_gap { @slots += [none, height] } else { @slots.push(height) }
}

pub fn Course.height_at(self, slot: Int) -> Height? { try @slots.get(slot) }

pub fn Course.has_pole(self, slot: Int) -> Bool { @height_at(slot) is not none }

pub fn Course.last_pole(self) -> Int { @slots.size - 1 }

// Poles are numbered from 1, and an empty slot has no number of its own.
pub fn Course.pole_number(self, slot: Size) -> Size {
  @slots[..slot + 1].count(height => height is not none)
}

pub fn Course.pole_count(self) -> Size { @pole_number(@last_pole()) }

// A lion can begin with its tail on any pole but the last.
pub spec fn Course.can_begin_at(self, slot: Int) -> Bool { @has_pole(slot) and slot < @last_pole() }

pub fn Course.lettuce(self) -> Int { @last_pole() + slots_to_lettuce }

// Returns the leap from this pole to the next one, or to the lettuce.
pub fn Course.leap_from(self, slot: Int) -> Leap {
  if @has_pole(slot + 1) { :short } else { :long }
}

// Returns the slot of the pole after this one. After the last, that's the lettuce's.
pub fn Course.next_pole(self, slot: Int) -> Int { slot + @leap_from(slot).slots }

// Claims use this in place of `next_pole`, so that they share no mistake with it.
pub spec fn pole_after(course: Course, slot: Int) -> Int {
  if course.has_pole(slot + 1) { slot + 1 } else { slot + 2 }
}

// Courses get longer and have more wide gaps up to this level.
pub const top_level = 8

pub type Level = Int where 1 <= it <= top_level

// The first leaps are always short, so that the player can find the beat.
const warm_up_leaps = 3

pub fn lay_out(edit rng: random.Rng, level: Level) -> Course {
  claim never panics

  var course = Course.new(), height = starting_height, short_in_a_row = 0
  for leap in 0..10 + 4 * level {
    is_wide_gap = leap >= warm_up_leaps and picks_wide_gap(edit rng, level, short_in_a_row)
    short_in_a_row = if is_wide_gap { 0 } else { short_in_a_row + 1 }
    height = next_height(edit rng, height)
    course.add_pole(height, is_wide_gap)
  }

  course
}

// Early levels leave room to recover after a wide gap, and no level goes long without one.
fn picks_wide_gap(edit rng: random.Rng, level: Level, short_in_a_row: Int) -> Bool {
  if short_in_a_row < 3 - level { return false }
  short_in_a_row >= 5 or rng.below(100) < 26 + 3 * level
}

fn next_height(edit rng: random.Rng, height: Height) -> Height {
  change = rng.between(-2, 2)
  Height.of(height + change) else Height.of(height - change) else height
}
