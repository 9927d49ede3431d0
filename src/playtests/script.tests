// How the tests write down a dance. In the script "1-3:fj 4:d 4.5:j", F and J are tapped together
// on each of beats 1 to 3, D on beat 4, and J half a beat later. Beat 0 is the start of the dance.

// This wins the first course of a run with seed 7, with every landing on the beat. The head leaps
// wide gaps on beats 6 and 14, and to the lettuce on beat 19.
pub const first_course = "1-5:fj 6:dj 8:fk 10-13:fj 14:dj 16:fk 18:fj 19:dj"

// A beat at level 1.
pub const beat = 625ms

// Returns how long after the start of a dance the drum reaches this beat.
pub fn time_of(beats: F64, beats_per_minute: Int) -> Duration {
  ticks = (100.0 * beats).round().to_int() else panic("it isn't a number")
  1ms * (600 * ticks).ceil_div(beats_per_minute)
}

// Returns the beat and the keys of each of the script's taps, up to and including the beat `until`.
pub fn taps_in(script: Str, until: F64) -> List<(F64, Text)> {
  var taps = List<(F64, Text)>()
  for word in script.words() {
    (beats, some(typed)) = word.cut(':') else panic("{word} has no keys")
    (first, last) = beats.cut('-')
    var at = beat_in(first)
    while at <= min(beat_in(last else first), until) {
      taps.push((at, typed))
      at += 1.0
    }
  }

  taps
}

fn beat_in(text: Str) -> F64 { text.to_float() else panic("{text} isn't a beat") }

test "a script has a tap on each beat of a range, and stops after the beat that's asked for" {
  taps = taps_in("1-2:fj 3.5:d 4-6:j", until: 4.0)
  expect taps.map(((at, typed)) => "{at}:{typed}").join(" ") == "1:fj 2:fj 3.5:d 4:j"
}
