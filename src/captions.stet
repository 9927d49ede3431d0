// The lines of text above and below the stage.
import extra/tui { Frame }
import ./coach { advice, hint_for }
import ./crowd { timing_at }
import ./dancer { Leap, ticks_per_beat }
import ./game { Game }
import ./keys { key_for }
import ./lettering { Phrase, colored, gold, gray, green, red, style_of, white }
import ./lion { Half, Lion, Outcome, Strain, tearing_strain }
import ./palette { Palette }
import ./performance { Performance }
import ./scenery { night }

const meter_cells = 16

// Fills the frame's row. If it's too narrow for all three parts, the middle one is kept whole.
fn put_line(edit frame: Frame, left: [Phrase], middle: [Phrase], right: [Phrase]) {
  frame.put(0, 0, " ".repeat(frame.columns), style_of(white, night))
  if 2 * max(tui.row_width(left), tui.row_width(right)) + tui.row_width(middle) + 4
      <= frame.columns {
    frame.put_row(1, 0, left)
    frame.put_row(frame.columns - 1 - tui.row_width(right), 0, right)
  }

  frame.put_row(max(0, (frame.columns - tui.row_width(middle)) / 2), 0, middle)
}

pub fn draw_status(edit frame: Frame, game: Game, palette: Palette) {
  // Until a win there's always a meter, and it's given the strain that decides a tear.
  claim if game.performance.lion.outcome != :won { strain_meter called }
  claim before strain_meter(strain, _) { strain == game.performance.lion.strain() }

  lion = game.performance.lion
  put_line(
    edit frame,
    billing(game),
    // After a win the lion only poses, and nothing can tear.
    if lion.outcome == :won { [] } else { strain_meter(lion.strain(), palette) },
    score(game),
  )
}

// At 80 columns, this and the score each have room for 24 cells.
fn billing(game: Game) -> List<Phrase> {
  if game.is_demonstration() { return [colored("Demonstration", white)] }
  level = colored("Level {game.performance.level}", white)
  if game.is_rehearsal() { return [colored("Rehearsal  ", green), level] }
  [level, colored("  Best {game.best()}", gray)]
}

fn score(game: Game) -> List<Phrase> {
  if game.is_demonstration() { return [colored("Best {game.best()}", gray)] }
  crowd = game.performance.crowd
  [colored("Applause {crowd.applause}", gold), colored(" ×{crowd.multiplier()}", white)]
}

fn strain_meter(strain: Strain, palette: Palette) -> List<Phrase> {
  filled = filled_cells(strain)
  [
    colored("Strain ", gray),
    colored("█".repeat(filled), palette.cloth_paint(strain)),
    colored("░".repeat(meter_cells - filled), 239),
    colored("{strain}%".pad_start(5), palette.cloth_paint(strain)),
  ]
}

fn filled_cells(strain: Strain) -> Size {
  // Rounding never makes the meter look full while the cloth is whole.
  claim (result == meter_cells) == (strain == tearing_strain)

  strain * meter_cells / tearing_strain
}

pub fn draw_message(edit frame: Frame, game: Game) {
  // An envelope is announced just if the player has been given one, and with its own amount.
  spec envelope = game.performance.crowd.envelope
  claim envelope_news.calls.size == if envelope is none { 0 } else { 1 }
  claim before envelope_news(amount) { envelope == amount }

  put_line(edit frame, [], message(game), [])
}

fn message(game: Game) -> List<Phrase> {
  if game.is_demonstration() {
    return [
      colored("Lion Dance on Poles", gold),
      colored("  Space: start  1-8: rehearse a level", white),
    ]
  }

  outcome = game.performance.lion.outcome else return [colored(advice(game.performance), white)]
  next = if game.is_rehearsal() {
    "another attempt"
  } else if outcome is :won {
    "next course"
  } else {
    "new run"
  }

  news = if game.performance.crowd.envelope is some(amount) {
    envelope_news(amount)
  } else {
    colored(news_of(outcome), if outcome is :won { gold } else { red })
  }

  [news, colored("  Space: {next}", white)]
}

fn envelope_news(amount: Size) -> Phrase {
  colored("The lion has the lettuce! Red envelope: +{amount}", gold)
}

table news_of(outcome: Outcome) -> Str {
  :won                => "The lion has the lettuce! Good fortune to all!"
  :torn               => "The cloth tore! The tail was left behind."
  :tripped            => "The tail ran into the head, and down they went!"
  :missed_pole(:head) => "The head leapt where there's no pole!"
  :missed_pole(:tail) => "The tail leapt where there's no pole!"
}

// Each hand's keys are on that hand's side. Between them, under the drum, is how the last landing
// was timed.
pub fn draw_keys(edit frame: Frame, performance: Performance, palette: Palette) {
  var line: List<Phrase> = [colored("HEAD ", gold)]
  for leap in [Leap.long, :short] { line += key_label(performance, :head, leap, palette) }
  line.push(timing_label(performance))
  line.push(colored(" ", white))
  for leap in [Leap.short, :long] { line += key_label(performance, :tail, leap, palette) }
  line.push(colored("TAIL", gold))
  put_line(edit frame, [], line, [colored("Q quit", gray)])
}

fn key_label(performance: Performance, half: Half, leap: Leap, palette: Palette) -> List<Phrase> {
  key = key_for(half, leap).upper_ascii()
  cap = if hint_for(performance, half) == leap {
    (left, right) = palette.lit_key_marks
    colored("{left}{key}{right}", night, gold)
  } else {
    colored(" {key} ", white, 238)
  }

  [cap, colored(" {leap.name} ", gray)]
}

fn timing_label(performance: Performance) -> Phrase {
  blank = colored("             ", white)
  landed = performance.crowd.last_landing_tick else return blank
  if performance.tick - landed > ticks_per_beat * 3 / 4 { return blank }
  match timing_at(landed) {
    :early => colored("    early    ", red)
    :on_beat => colored(" on the beat ", green)
    :late => colored("    late     ", red)
  }
}
