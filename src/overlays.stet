// The text that's drawn over the stage: "too soon", and a panel in the top left corner. At 80 by
// 24, the stage's first 33 columns are clear of the lion, and its first 10 rows are clear of the
// poles, so a panel there hides neither.
import extra/tui { Frame }
import ./crowd { Crowd, Tally }
import ./game { Game }
import ./lettering { Phrase, colored, gold, gray, green, red, style_of, white }
import ./lion { Half, Lion }
import ./performance { Performance }
import ./rehearsal { Request }
import ./scenery { night }

pub fn draw(edit frame: Frame, game: Game) {
  // The counts are drawn once the player's dance has ended, and are that dance's own.
  spec has_ended = not game.is_demonstration() and game.performance.lion.outcome is not none
  claim counts_table.calls.size == if has_ended { 1 } else { 0 }
  claim before counts_table(crowd) { crowd.tallies == game.performance.crowd.tallies }

  draw_too_soon(edit frame, game.performance)
  if game.is_demonstration() {
    draw_instructions(edit frame)
  } else {
    draw_progress(edit frame, game)
  }
}

// These words go in the stage's last row, which has only the crowd, above that hand's keys.
fn draw_too_soon(edit frame: Frame, performance: Performance) {
  words = " too soon "
  from_middle = min(frame.columns / 4, 17)
  for half in Half.all {
    if not performance.says_too_soon(half) { continue }
    middle = frame.columns / 2 + if half is :head { -from_middle } else { from_middle }
    frame.put(middle - words.size / 2, frame.rows - 1, words, style_of(night, red))
  }
}

const instructions: [Str] = [
  "Your left hand is the head,",
  "and your right is the tail.",
  "A short leap spans one gap,",
  "and a long leap a wide one.",
  "Tap on the drumbeat, and",
  "don't overstretch the cloth!",
]

fn draw_instructions(edit frame: Frame) {
  for row, line in instructions {
    frame.put(1, row + 1, " {line.pad_end(29)}", style_of(white, 52))
  }
}

// Draws the tail's place, a rehearsal's speed, the rehearsal keys and, at the end, the counts.
fn draw_progress(edit frame: Frame, game: Game) {
  performance = game.performance
  var lines: List<List<Phrase>> = [[place_label(performance.lion)]]
  if game.is_rehearsal() {
    lines[0].push(colored("   Speed {performance.speed().percent}%", green))
  }

  lines += request_labels(game)
  if performance.lion.outcome is not none { lines += counts_table(performance.crowd) }
  put_panel(edit frame, lines)
}

// Puts the lines at the frame's top left, on a plain patch that's just large enough for them.
fn put_panel(edit frame: Frame, lines: [List<Phrase>]) {
  width = lines.map(line => tui.row_width(line)).max() else return
  for row, line in lines {
    frame.put(0, row, " ".repeat(width + 2), style_of(white, night))
    frame.put_row(1, row, line)
  }
}

fn place_label(lion: Lion) -> Phrase {
  colored("Pole {lion.course.pole_number(lion.place)} of {lion.course.pole_count()}", white)
}

// The keys 1 to 8 all work at the same times, so level 1 stands for any of them.
const any_fresh_course: Request = :fresh_course(1)

// Names the rehearsal keys that work now.
fn request_labels(game: Game) -> List<List<Phrase>> {
  rows: List<List<(Request, Str)>> = [
    [(:lost_course, "R: rehearse this course")],
    [(:change_speed(:slower), "-: slower"), (:change_speed(:faster), "+: faster")],
    if game.is_rehearsal() {
      [(any_fresh_course, "1-8: new course"), (:leave, "Esc: leave")]
    } else {
      [(any_fresh_course, "1-8: rehearse a level")]
    },
  ]

  var lines = List<List<Phrase>>()
  for row in rows {
    labels = row.filter(((request, _)) => game.allows(request)).map(((_, label)) => label)
    if not labels.is_empty() { lines.push([colored(labels.join("  "), gray)]) }
  }

  lines
}

fn counts_table(crowd: Crowd) -> List<List<Phrase>> {
  [
    [colored("      early  on the beat  late", gray)],
    counts_row("Head", crowd.tally(:head)),
    counts_row("Tail", crowd.tally(:tail)),
  ]
}

fn counts_row(title: Str, tally: Tally) -> List<Phrase> {
  [
    colored(title, gold),
    colored("{tally.early}".pad_start(5), red),
    colored("{tally.on_beat}".pad_start(10), green),
    colored("{tally.late}".pad_start(10), red),
  ]
}
