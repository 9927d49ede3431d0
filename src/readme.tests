// Ties README.md's advice for a wide gap to the tests that follow it. A test can't tell what prose
// means, so the advice is quoted here, beside what it lets a player do.
import ./lion { Lion }

const advised_ms = 190

const tested_advice = """
  **At a wide gap, let both dancers land on neighboring poles, and then tap both hands at once,** at
  most {advised_ms} ms apart. Do that for the head's leap over it, and again for the tail's. It's
  safe at every wide gap, and for the leap to the lettuce.
  """

// The most ticks that can pass between those taps, which is at 152 beats a minute.
pub const advised_ticks = (advised_ms * 152 * 100).ceil_div(60_000)

// Says whether that advice lets the head leap now, and the tail follow this many ticks later.
pub fn readme_allows(lion: Lion, delay: Int) -> Bool {
  not lion.head.is_airborne() and not lion.tail.is_airborne() and delay <= advised_ticks
}

const page: [u8] = embed "../README.md"

test "README.md's advice for a wide gap must match tested_advice, or it may not be safe" {
  text = page.utf8_lossy()
  (_, rest) = text.cut_text("<!-- tested advice -->")
  marked = rest else panic("README.md has lost the mark before its advice for a wide gap")
  (advice, _) = marked.cut_text("<!-- end of tested advice -->")

  // If this fails, copy the new advice to `tested_advice`, and make `readme_allows` say the same.
  // coach.tests will then try it at every wide gap.
  expect advice.words().list().join(" ") == tested_advice.words().list().join(" ")
}
