// Lets time pass, and returns the tick and the slot of each landing.
fn Dancer.landings_in(edit self, ticks: Int) -> List<(Int, Int)> {
  var landings = List<(Int, Int)>()
  for tick in 1..=ticks {
    if @fly() is not none { landings.push((tick, @slot)) }
    @take_off()
  }

  landings
}

test "a short leap covers one slot in a beat, and a long one two slots in two" {
  (leap, landing) = each((Leap.short, (100, 4)), (Leap.long, (200, 5)))
  var dancer = Dancer.new(3)
  dancer.tap(leap)
  expect dancer.landings_in(1000) == [landing]
}

test "a tap in the last half beat of a leap lands one beat after that tap" {
  ticks = each(50..100)
  var dancer = Dancer.new(0)
  dancer.tap(:short)
  _ = dancer.landings_in(ticks)
  dancer.tap(:short)
  expect dancer.landings_in(1000) == [(100 - ticks, 1), (100, 2)]
}

test "a key that bounces makes only one leap" {
  var dancer = Dancer.new(0)
  dancer.tap(:short)
  _ = dancer.landings_in(each(0, 1, 49))
  dancer.tap(:short)
  _ = dancer.landings_in(1000)
  expect dancer.slot == 1
}

test "a dancer never jerks forward or slides back" (taps: List<(Leap, u8)>) {
  var dancer = Dancer.new(0)
  for (leap, wait) in taps {
    dancer.tap(leap)
    for _ in 0..Int(wait) {
      before = dancer.position()
      _ = dancer.landings_in(1)
      expect 0 <= dancer.position() - before <= 2
    }
  }
}
