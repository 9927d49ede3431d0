import ./helpers { course_of }

// At level 4 a beat is half a second.
fn started(performer: Performer) -> Performance {
  Performance.new(performer, course_of("--=-"), level: 4, applause: 0, now: 10s)
}

test "a tap on the drumbeat is applauded when it lands, and one between beats isn't" {
  (delay, applause) = each((0ms, 10), (90ms, 10), (95ms, 0), (250ms, 0), (410ms, 10))
  var performance = started(:player)
  performance.tap(:head, :short, 11s + delay)
  performance.advance_to(11499ms + delay)
  expect performance.crowd.applause == 0
  performance.advance_to(11500ms + delay)
  expect performance.crowd.applause == applause
}

test "a fall on the beat isn't applauded" {
  var performance = Performance.new(:player, course_of("="), level: 4, applause: 0, now: 0s)
  performance.tap(:head, :short, 0s)
  performance.advance_to(1s)
  expect performance.crowd.applause == 0 and performance.ticks_since_end == 100
}

test "a safe landing isn't applauded if the other dancer falls at the same moment" {
  var performance = Performance.new(:player, course_of("="), level: 4, applause: 0, now: 0s)
  performance.tap(:head, :short, 0s)
  performance.tap(:tail, :short, 0s)
  performance.advance_to(1s)
  expect performance.lion.outcome == :missed_pole(:head) and performance.crowd.applause == 0
}

test "the leap that wins the lettuce is applauded" {
  var performance = Performance.new(:player, course_of(""), level: 4, applause: 0, now: 0s)
  performance.tap(:head, :long, 0s)
  performance.tap(:tail, :short, 0s)
  performance.advance_to(5s)
  expect performance.lion.outcome == :won and performance.crowd.applause == 10 + 25
}

test "the frame rate makes no difference" (frames: List<u8>) {
  var smooth = started(:teacher), jerky = started(:teacher), now = 10s
  for frame in frames {
    now += Duration.from_ms(frame)
    smooth.advance_to(now)
  }

  jerky.advance_to(now)
  expect smooth.tick == jerky.tick and smooth.crowd.applause == jerky.crowd.applause
  expect smooth.lion.head.position() == jerky.lion.head.position()
}

test "the teacher lands every leap on the beat" {
  var performance = started(:teacher)
  performance.advance_to(14s)
  expect performance.lion.outcome == :won and performance.crowd.streak == 10
}
