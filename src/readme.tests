// Ties two passages of README.md to the tests: its advice for a wide gap, and its first dance.
import ./lion { Lion }
import ./playtests/player { Player }
import ./playtests/script { beat }

const page: [u8] = embed "../README.md"

// Returns what README.md has between the two marks with this name.
fn passage(name: Str) -> Text {
  text = page.utf8_lossy()
  (_, rest) = text.cut_text("<!-- {name} -->")
  marked = rest else panic("README.md has lost the mark before its {name}")
  marked.cut_text("<!-- end of {name} -->").0.trim()
}

const advised_ms = 190

// A test can't tell what prose means, so the advice is quoted here, beside what it allows.
const tested_advice = """
  **At a wide gap, let both dancers land on neighboring poles, and then tap both hands at once,** at
  most {advised_ms} ms apart. Do that for the head's leap over it, and again for the tail's. It's
  safe at every wide gap, and for the leap to the lettuce.
  """

// The most ticks that can pass between those taps, which is at 152 beats a minute.
pub const advised_ticks = (advised_ms * 152 * 100).ceil_div(60_000)

// Says whether that advice lets the head leap now, and the tail follow this many ticks later.
pub fn readme_allows(lion: Lion, delay: Int) -> Bool {
  not lion.head.is_airborne() and not lion.tail.is_airborne() and delay <= advised_ticks
}

test "README.md's advice for a wide gap must match tested_advice, or it may not be safe" {
  advice = passage("tested advice")

  // If this fails, copy the new advice to `tested_advice`, and make `readme_allows` say the same.
  // coach.tests will then try it at every wide gap.
  expect advice.words().list().join(" ") == tested_advice.words().list().join(" ")
}

// Presses what a cell of the table names: Space, or a key for each hand, this far apart.
fn Player.press_named(edit self, named: Str, apart: Duration) {
  if named == "Space" { return @press(" ") }
  (head, some(tail)) = named.cut('+') else panic("{named} isn't a key for each hand")
  @press(head, then: apart)
  @press(tail)
}

test "README.md's first dance must run as its table shows, on the beat and off it" {
  (pause, apart, ending) =
    each((3 * beat, 0ms, "Red envelope: +100"), (4100ms, 60ms, "Good fortune to all!"))

  var player = Player()
  dance = passage("tested dance")
  for row in dance.lines()[2..] {
    cells = row.trim_chars("|").split('|').map(cell => cell.trim())
    [named, times, place, words] = cells else panic("{row} doesn't have four cells")
    for _ in 0..(times.to_int() else panic("{times} isn't a number of times")) {
      player.press_named(named, apart)
      player.wait(pause)
    }

    player.expect_shown([place, words])
  }

  player.expect_shown([ending])
}
