import ./course { Height }
import ./keys { request_for }
import ./lion { Outcome }

fn started() -> Game {
  var game = Game.new(7)
  game.go_on(0s)
  game
}

// Taps with both hands every 15 seconds, which is on the beat at every tempo, until the dance ends.
fn Game.dance_well(edit self, edit now: Duration) {
  while @performance.lion.outcome is none {
    for half in Half.all {
      @tap(half, @performance.lion.course.leap_from(@performance.lion.dancer(half).slot), now)
    }

    now += 15s
    @advance_to(now)
  }
}

test "the demonstration ignores taps, repeats, and sets no record" {
  var game = Game.new(7)
  game.tap(:tail, :long, 0s)
  game.advance_to(17s)
  expect game.performance.lion.outcome == :won and game.best() == 0
  game.advance_to(30s)
  expect game.is_demonstration() and game.performance.lion.outcome is none
}

test "a win leads to a longer, faster course, up to the top level, and keeps the applause" {
  var game = started(), now = 0s
  for level in [2, 3, 4, 5, 6, 7, 8, 8] {
    game.dance_well(edit now)
    applause = game.performance.crowd.applause
    game.go_on(now)
    expect game.performance.level == level and game.performance.crowd.applause == applause
    expect game.performance.lion.course.slots.count(slot => slot is not none) == 12 + 4 * level
  }

  expect game.performance.beats_per_minute() == 152
}

test "a tear or a fall ends the run, and only its record is kept" {
  var game = started(), now = 0s
  game.dance_well(edit now)
  game.go_on(now)
  applause = game.performance.crowd.applause
  game.tap(each(Half.all), :long, now)
  game.advance_to(now + 2s)
  game.go_on(now + 2s)
  expect game.performance.level == 1 and game.performance.crowd.applause == 0
  expect game.best() == applause and applause > 0

  // A worse run doesn't replace the record.
  game.tap(:tail, :short, now + 2s)
  game.advance_to(now + 4s)
  game.go_on(now + 4s)
  expect game.courses_played == 4 and game.best() == applause
}

fn first_course(seed: Int) -> Course {
  var game = Game.new(seed)
  game.go_on(0s)
  game.performance.lion.course
}

test "the seed chooses the player's courses" {
  expect first_course(1).slots == first_course(1).slots
  expect first_course(1).slots != first_course(2).slots
}

test "an attempt at the slowest drum is won with the hands as far apart as the proof allows" {
  var game = Game.new(7)
  game.obey(:fresh_course(each(1, 8)), 0s)
  game.obey(:change_speed(:slower), 0s)
  moves = List.filled_by(100, index => {
    at = 2690ms * index
    taps = Taps { first: Half.all[index % 2], first_at: at, frame_at: at, second_at: at + 190ms }
    Move { taps, rests_until: at + 2690ms }
  })

  every_attempt_can_be_danced(edit game, :change_speed(:slower), 0s, moves)
  expect game.performance.speed() == :half and game.performance.lion.outcome == :won
}

test "a new run has a new course" {
  var game = started()
  first = game.performance.lion.course
  game.tap(:tail, :short, 0s)
  game.advance_to(1s)
  game.go_on(1s)
  expect game.performance.level == 1 and game.performance.lion.course.slots != first.slots
}

test "a dance can't be restarted by accident" {
  var game = started()
  game.tap(:head, :short, 0s)
  game.go_on(1s)
  expect game.performance.lion.head.slot == 2
}

test "both hands count when one tap comes just before the landing, and one just after" {
  var game = started()
  both_hands_count(
    edit game,
    Taps { first: :head, first_at: 0s, frame_at: 0s, second_at: 0s },
    :short,
    :short,
  )
  taps = Taps { first: each(Half.all), first_at: 610ms, frame_at: 625ms, second_at: 640ms }
  both_hands_count(edit game, taps, :short, :short)
  one_tap_is_a_whole_move(edit game, :head, :short, now: 2s, later: 2625ms)
  lion = game.performance.lion
  expect (lion.head.position(), lion.tail.position()) == (400, 200) and lion.outcome is none
}

test "the proof about pairs covers a dancer with more than half a beat to fly" {
  var game = started()
  game.tap(:head, :short, 0s)
  taps = Taps { first: each(Half.all), first_at: 200ms, frame_at: 225ms, second_at: 300ms }
  a_pair_is_never_split(edit game, taps, :short, :short, later: 3s)
  lion = game.performance.lion
  expect (lion.head.position(), lion.tail.position()) == (300, 100) and lion.outcome is none
}

test "every level is won with the hands as far apart as the proof allows" (seed: Int) {
  var game = Game.new(seed), rng = random.new(seed)
  for level in 1..=top_level {
    start = 1h * level
    moves = List.filled_by(100, index => {
      at = start + 1440ms * index
      first = Half.all[rng.below(2)]
      taps = Taps { first, first_at: at, frame_at: at + 25ms, second_at: at + 190ms }
      Move { taps, rests_until: at + 1440ms }
    })

    uneven_hands_can_cross(edit game, start, moves)
    expect game.performance.level == level and game.performance.lion.outcome == :won
  }
}

// Returns the courses of three rehearsals in a row.
fn rehearsed_courses(seed: Int) -> List<List<Height?>> {
  var game = Game.new(seed), courses = List<List<Height?>>()
  for _ in 0..3 {
    game.obey(:fresh_course(1), 0s)
    courses.push(game.performance.lion.course.slots)
  }

  courses
}

test "each rehearsal has a fresh course, which follows the seed and isn't one of the runs'" {
  courses = rehearsed_courses(7)
  expect courses == rehearsed_courses(7) and courses != rehearsed_courses(8)
  expect courses[0] != courses[1] and courses[1] != courses[2]
  var game = Game.new(7)
  for run in 0..4 {
    game.go_on(2s * run)
    expect not courses.has(game.performance.lion.course.slots)
    game.tap(:tail, :short, 2s * run)
    game.advance_to(2s * run + 1s)
  }
}

// The rest is a plain model of README.md's rules for rehearsals. It counts in poles and not in
// slots.

type Screen = title | run | rehearsal

type Model { screen: Screen = :title, level: Int = 1, mark: Int = 1, percent: Int = 100 }

// `key` is Space or a rehearsal key, with x for Esc. Returns true if it begins a dance.
fn Model.press(edit self, key: Char, outcome: Outcome?, place: Int) -> Bool {
  is_won = outcome == :won
  is_lost = outcome is not none and not is_won
  next_mark = if is_won { 1 } else if is_lost { max(@mark, place - 2) } else { @mark }
  match (@screen, key) {
    (:title, ' ') => (@screen, @level, @mark) = (:run, 1, 1)
    (:run, ' ') if outcome is not none => @level = if is_won { min(@level + 1, 8) } else { 1 }
    (:run, 'r') if is_lost => (@screen, @mark) = (:rehearsal, next_mark)
    (_, '1'..='8') if @screen is not :run or is_lost =>
      (@screen, @level, @mark) = (:rehearsal, Int(key) - Int('0'), 1)
    (:rehearsal, ' ') if outcome is not none => @mark = next_mark
    (:rehearsal, '-') if @percent > 50 => (@percent, @mark) = (@percent - 25, next_mark)
    (:rehearsal, '+') if @percent < 100 => (@percent, @mark) = (@percent + 25, next_mark)
    (:rehearsal, 'x') => @screen = :title
    else => return false
  }

  true
}

fn Game.press(edit self, key: Char, now: Duration) {
  if key == ' ' { return @go_on(now) }
  request = request_for(if key == 'x' { :escape } else { :char(key) }) else panic("it has no job")
  @obey(request, now)
}

// Makes so many good moves, and then perhaps lets the tail go alone. Each takes 15 seconds.
fn Game.dance(edit self, edit now: Duration, moves: Int, slips: Bool) {
  for _ in 0..moves {
    if @performance.lion.outcome is not none { return }
    for half in Half.all { @tap(half, @next_leap(half), now) }
    now += 15s
    @advance_to(now)
  }

  if slips { @tap(:tail, :long, now) }
  now += 15s
  @advance_to(now)
}

test "any keys lead where the rules say, and the runs go as they would with no rehearsals" (
  seed: Int,
) {
  var game = Game.new(seed), unrehearsed = Game.new(seed)
  var model = Model {}, rng = random.new(seed), now = 0s
  keys = "    rrr138--++xx".char_list()
  for _ in 0..40 {
    (key, last) = (keys[rng.below(keys.size)], game.performance)
    place = last.lion.course.slots[..last.lion.place + 1].count(slot => slot is not none)
    begins = model.press(key, last.lion.outcome, place)
    now += 1s
    game.press(key, now)
    expect (game.performance.start == now) == begins
    expect game.is_run() == (model.screen is :run)
    expect game.is_rehearsal() == (model.screen is :rehearsal)
    expect game.best() == unrehearsed.best()
    if model.screen is :title { continue }

    lion = game.performance.lion
    percent = if model.screen is :run { 100 } else { model.percent }
    expect game.performance.beats_per_minute() * 100 == (88 + 8 * model.level) * percent
    if begins { expect lion.course.pole_number(lion.tail.slot) == model.mark }
    if model.screen is :rehearsal and not key.is_digit() {
      expect lion.course.slots == last.lion.course.slots
    }

    (moves, slips) = ([0, 3, 7, 44][rng.below(4)], rng.below(3) > 0)
    if model.screen is :run {
      var same_now = now
      if begins { unrehearsed.go_on(now) }
      expect unrehearsed.performance.lion.course.slots == lion.course.slots
      unrehearsed.dance(edit same_now, moves, slips)
    }

    game.dance(edit now, moves, slips)
  }
}
