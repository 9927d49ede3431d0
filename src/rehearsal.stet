// A rehearsal is a series of attempts at one course. Each begins with the tail on the mark.
import ./course { Course, Level }
import ./lion { Lion }

// A share of the level's tempo.
pub table Speed  | percent: Int {
  half           | 50
  three_quarters | 75
  full           | 100
}

pub type Step = slower | faster

// Returns none for a step past either end.
pub table speed_after(speed: Speed, step: Step) -> Speed? {
  :full           | :slower => :three_quarters
  :three_quarters | :slower => :half
  :half           | :slower => none
  :half           | :faster => :three_quarters
  :three_quarters | :faster => :full
  :full           | :faster => none
}

// `mark` is the slot where this attempt's tail began.
pub data Rehearsal { mark: Size, speed: Speed }

// What the player can ask for with the rehearsal keys.
pub type Request = fresh_course(Level) | lost_course | change_speed(Step) | leave

// Returns the slot where the tail begins next, after a dance that it began on `mark`.
pub fn next_mark(lion: Lion, mark: Size) -> Size {
  proved require lion.course.can_begin_at(mark)
  claim lion.course.can_begin_at(result) and follows_mark(lion, mark, result)

  match lion.outcome {
    none => mark
    some(:won) => 0
    some(:torn | :tripped | :missed_pole(_)) =>
      max(mark, pole_before(lion.course, pole_before(lion.course, lion.place)))
  }
}

// There's nothing before the first pole, so that one stands in.
fn pole_before(course: Course, slot: Size) -> Size {
  proved require course.has_pole(slot)
  claim course.has_pole(result)
  claim course.pole_number(result) == max(course.pole_number(slot) - 1, 1)

  if slot == 0 { return 0 }
  if course.has_pole(slot - 1) { slot - 1 } else { slot - 2 }
}

// The rule for the mark, in the pole numbers that the player sees.
pub spec fn follows_mark(lion: Lion, mark: Size, next: Size) -> Bool {
  course = lion.course
  course.pole_number(next)
    == if lion.has_lost() {
      max(course.pole_number(mark), course.pole_number(lion.place) - 2)
    } else if lion.outcome == :won {
      1
    } else {
      course.pole_number(mark)
    }
}
