// A dancer who makes no mistakes. It's the proof that every course can be crossed.
import ./course { Course, pole_after }
import ./dancer { is_unhurried, units_per_slot }
import ./lion { Half, Lion }

// Whenever both dancers are standing, each leaps to its next pole.
pub fn lead(edit lion: Lion) {
  if lion.head.is_airborne() or lion.tail.is_airborne() { return }
  lion.tap(:head, lion.course.leap_from(lion.head.slot))
  lion.tap(:tail, lion.course.leap_from(lion.tail.slot))
}

// Dances the course from the mark on, with the same taps and ticks that a player has.
pub fn cross(take course: Course, mark: Size = 0) -> Lion {
  proved require course.can_begin_at(mark)
  claim terminates
  claim never panics
  claim result.outcome == :won and result.course.slots == old course.slots

  var lion = Lion.new(course, mark)
  while lion.outcome is none {
    // This is the whole argument: a lion in step is safe, and stays in step as it moves forward.
    invariant lion.course.slots == old course.slots and is_in_step(lion)
    decreases 2 * lion.course.lettuce() * units_per_slot
      - lion.head.position()
      - lion.tail.position()

    dance_one_tick(edit lion)
  }

  lion
}

fn dance_one_tick(edit lion: Lion) {
  proved require is_in_step(lion) and lion.outcome is none
  claim never panics
  claim is_in_step(lion) and identical(lion.course, old lion.course)
  claim lion.head.position() + lion.tail.position()
    > (old lion).head.position() + (old lion).tail.position()

  lead(edit lion)
  prove is_in_step(lion) and (lion.head.is_airborne() or lion.tail.is_airborne())
  _ = lion.tick()
}

// The dancers are bound for neighboring poles, and are from one to two slots apart.
pub spec fn is_in_step(lion: Lion) -> Bool {
  lion.course.has_pole(lion.tail.slot)
    and lion.head.slot == pole_after(lion.course, lion.tail.slot)
    and units_per_slot <= lion.span() <= 2 * units_per_slot
    and is_unhurried(lion.head)
    and is_unhurried(lion.tail)
}

// The dancers stand on neighboring poles, or the head has the lettuce.
pub spec fn is_poised(lion: Lion) -> Bool {
  is_in_step(lion) and not lion.head.is_airborne() and not lion.tail.is_airborne()
}
