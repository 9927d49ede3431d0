// The lines of text above and below the stage.
import extra/tui { Frame, Run, Style }
import ./coach { advice, hint_for }
import ./crowd { Crowd, Tally, timing_at }
import ./dancer { Leap, ticks_per_beat }
import ./game { Game }
import ./keys { key_for }
import ./lion { Half, Lion, Outcome, Strain, tearing_strain }
import ./palette { Palette }
import ./performance { Performance }
import ./picture { Paint }
import ./rehearsal { Request }
import ./scenery { night }

const meter_cells = 16

const white: Paint = 231
const gray: Paint = 246
const gold: Paint = 220
const red: Paint = 203
const green: Paint = 118

fn style_of(paint: Paint, background: Paint) -> Style {
  Style { color: :numbered(paint), background: :numbered(background) }
}

fn run(text: Str, paint: Paint, background: Paint = night) -> Run {
  Run { text, style: style_of(paint, background) }
}

// Fills the frame's row. If it's too narrow for all three parts, the middle one is kept whole.
fn put_line(edit frame: Frame, left: [Run], middle: [Run], right: [Run]) {
  frame.put(0, 0, " ".repeat(frame.columns), style_of(white, night))
  if 2 * max(tui.row_width(left), tui.row_width(right)) + tui.row_width(middle) + 4
      <= frame.columns {
    frame.put_row(1, 0, left)
    frame.put_row(frame.columns - 1 - tui.row_width(right), 0, right)
  }

  frame.put_row(max(0, (frame.columns - tui.row_width(middle)) / 2), 0, middle)
}

pub fn draw_status(edit frame: Frame, game: Game, palette: Palette) {
  // Until a win there's always a meter, and it's given the strain that decides a tear.
  claim if game.performance.lion.outcome != :won { strain_meter called }
  claim before strain_meter(strain, _) { strain == game.performance.lion.strain() }

  lion = game.performance.lion
  put_line(
    edit frame,
    billing(game),
    // After a win the lion only poses, and nothing can tear.
    if lion.outcome == :won { [] } else { strain_meter(lion.strain(), palette) },
    score(game),
  )
}

// At 80 columns, this and the score each have room for 24 cells.
fn billing(game: Game) -> List<Run> {
  if game.is_demonstration() { return [run("Demonstration", white)] }
  level = run("Level {game.performance.level}", white)
  if game.is_rehearsal() { return [run("Rehearsal  ", green), level] }
  [level, run("  Best {game.best()}", gray)]
}

fn score(game: Game) -> List<Run> {
  if game.is_demonstration() { return [run("Best {game.best()}", gray)] }
  crowd = game.performance.crowd
  [run("Applause {crowd.applause}", gold), run(" ×{crowd.multiplier()}", white)]
}

fn strain_meter(strain: Strain, palette: Palette) -> List<Run> {
  filled = filled_cells(strain)
  [
    run("Strain ", gray),
    run("█".repeat(filled), palette.cloth_paint(strain)),
    run("░".repeat(meter_cells - filled), 239),
    run("{strain}%".pad_start(5), palette.cloth_paint(strain)),
  ]
}

fn filled_cells(strain: Strain) -> Size {
  // Rounding never makes the meter look full while the cloth is whole.
  claim (result == meter_cells) == (strain == tearing_strain)

  strain * meter_cells / tearing_strain
}

pub fn draw_message(edit frame: Frame, game: Game) {
  // An envelope is announced just if the player has been given one, and with its own amount.
  spec envelope = game.performance.crowd.envelope
  claim envelope_news.calls.size == if envelope is none { 0 } else { 1 }
  claim before envelope_news(amount) { envelope == amount }

  put_line(edit frame, [], message(game), [])
}

fn message(game: Game) -> List<Run> {
  if game.is_demonstration() {
    return [run("Lion Dance on Poles", gold), run("  Space: start  1-8: rehearse a level", white)]
  }

  outcome = game.performance.lion.outcome else return [run(advice(game.performance), white)]
  next = if game.is_rehearsal() {
    "another attempt"
  } else if outcome is :won {
    "next course"
  } else {
    "new run"
  }

  news = if game.performance.crowd.envelope is some(amount) {
    envelope_news(amount)
  } else {
    run(news_of(outcome), if outcome is :won { gold } else { red })
  }

  [news, run("  Space: {next}", white)]
}

fn envelope_news(amount: Size) -> Run {
  run("The lion has the lettuce! Red envelope: +{amount}", gold)
}

table news_of(outcome: Outcome) -> Str {
  :won                => "The lion has the lettuce! Good fortune to all!"
  :torn               => "The cloth tore! The tail was left behind."
  :tripped            => "The tail ran into the head, and down they went!"
  :missed_pole(:head) => "The head leapt where there's no pole!"
  :missed_pole(:tail) => "The tail leapt where there's no pole!"
}

// Each hand's keys are on that hand's side. Between them, under the drum, is how the last landing
// was timed.
pub fn draw_keys(edit frame: Frame, performance: Performance, palette: Palette) {
  var line: List<Run> = [run("HEAD ", gold)]
  for leap in [Leap.long, :short] { line += key_label(performance, :head, leap, palette) }
  line.push(timing_label(performance))
  line.push(run(" ", white))
  for leap in [Leap.short, :long] { line += key_label(performance, :tail, leap, palette) }
  line.push(run("TAIL", gold))
  put_line(edit frame, [], line, [run("Q quit", gray)])
}

fn key_label(performance: Performance, half: Half, leap: Leap, palette: Palette) -> List<Run> {
  key = key_for(half, leap).upper_ascii()
  cap = if hint_for(performance, half) == leap {
    (left, right) = palette.lit_key_marks
    run("{left}{key}{right}", night, gold)
  } else {
    run(" {key} ", white, 238)
  }

  [cap, run(" {leap.name} ", gray)]
}

fn timing_label(performance: Performance) -> Run {
  blank = run("             ", white)
  landed = performance.crowd.last_landing_tick else return blank
  if performance.tick - landed > ticks_per_beat * 3 / 4 { return blank }
  match timing_at(landed) {
    :early => run("    early    ", red)
    :on_beat => run(" on the beat ", green)
    :late => run("    late     ", red)
  }
}

// These words go in the stage's last row, which has only the crowd, above that hand's keys.
pub fn draw_too_soon(edit frame: Frame, performance: Performance) {
  words = " too soon "
  from_middle = min(frame.columns / 4, 17)
  for half in Half.all {
    if not performance.says_too_soon(half) { continue }
    middle = frame.columns / 2 + if half is :head { -from_middle } else { from_middle }
    frame.put(middle - words.size / 2, frame.rows - 1, words, style_of(night, red))
  }
}

const instructions: [Str] = [
  "Your left hand is the head,",
  "and your right is the tail.",
  "A short leap spans one gap,",
  "and a long leap a wide one.",
  "Tap on the drumbeat, and",
  "don't overstretch the cloth!",
]

// At 80 by 24, the stage's first 33 columns are clear of the lion, and its first 10 rows are clear
// of the poles. Text in that corner hides neither.
pub fn draw_corner(edit frame: Frame, game: Game) {
  // The counts are drawn once the player's dance has ended, and are that dance's own.
  spec has_ended = not game.is_demonstration() and game.performance.lion.outcome is not none
  claim counts_table.calls.size == if has_ended { 1 } else { 0 }
  claim before counts_table(crowd) { crowd.tallies == game.performance.crowd.tallies }

  if game.is_demonstration() {
    for row, line in instructions {
      frame.put(1, row + 1, " {line.pad_end(29)}", style_of(white, 52))
    }

    return
  }

  performance = game.performance
  var lines: List<List<Run>> = [[place_label(performance.lion)]]
  if game.is_rehearsal() {
    lines[0].push(run("   Speed {performance.speed().percent}%", green))
  }

  lines += request_labels(game)
  if performance.lion.outcome is not none { lines += counts_table(performance.crowd) }
  put_panel(edit frame, lines)
}

// Puts the lines at the frame's top left, on a plain patch that's just large enough for them.
fn put_panel(edit frame: Frame, lines: [List<Run>]) {
  width = lines.map(line => tui.row_width(line)).max() else return
  for row, line in lines {
    frame.put(0, row, " ".repeat(width + 2), style_of(white, night))
    frame.put_row(1, row, line)
  }
}

fn place_label(lion: Lion) -> Run {
  run("Pole {lion.course.pole_number(lion.place)} of {lion.course.pole_count()}", white)
}

// Names the rehearsal keys that work now.
fn request_labels(game: Game) -> List<List<Run>> {
  rows: List<List<(Request, Str)>> = [
    [(:lost_course, "R: rehearse this course")],
    [(:change_speed(:slower), "-: slower"), (:change_speed(:faster), "+: faster")],
    if game.is_rehearsal() {
      [(:fresh_course(1), "1-8: new course"), (:leave, "Esc: leave")]
    } else {
      [(:fresh_course(1), "1-8: rehearse a level")]
    },
  ]

  var lines = List<List<Run>>()
  for row in rows {
    labels = row.filter(((request, _)) => game.allows(request)).map(((_, label)) => label)
    if not labels.is_empty() { lines.push([run(labels.join("  "), gray)]) }
  }

  lines
}

fn counts_table(crowd: Crowd) -> List<List<Run>> {
  [
    [run("      early  on the beat  late", gray)],
    counts_row("Head", crowd.tally(:head)),
    counts_row("Tail", crowd.tally(:tail)),
  ]
}

fn counts_row(title: Str, tally: Tally) -> List<Run> {
  [
    run(title, gold),
    run("{tally.early}".pad_start(5), red),
    run("{tally.on_beat}".pad_start(10), green),
    run("{tally.late}".pad_start(10), red),
  ]
}
