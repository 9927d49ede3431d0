// Helpers that several modules' tests share.
import ./course { Course }

// Returns a level course. After the two starting poles, each - is a narrow gap and each = a wide
// one.
pub fn course_of(gaps: Str) -> Course {
  var made = Course.new()
  for gap in gaps.chars { made.add_pole(0, is_wide_gap: gap == '=') }
  made
}
