// Leads from one performance to the next. A run is a series of courses, and lasts until a tear or a
// fall. Between runs the player can rehearse, and on the title screen the teacher gives a
// demonstration.
part promises

import random
import ./course { Course, Level, lay_out, top_level }
import ./dancer { Leap, ticks_per_beat }
import ./lion { Half, Lion }
import ./performance { Performance, has_tapped, has_waited, is_later }
import ./rehearsal { Rehearsal, Request, Speed, Step, follows_mark, next_mark, speed_after }
import ./teacher { is_poised }

const demonstration_level = 2
const demonstration_encore_ticks = 8 * ticks_per_beat

pub type Game {
  seed: Int,
  // How many courses have been laid out for runs, and how many for rehearsals.
  courses_played: Size = 0,
  courses_rehearsed: Size = 0,
  best_earlier_run: Size = 0,
  // This is kept from one rehearsal to the next.
  rehearsal_speed: Speed = :full,
  pub readonly performance: Performance,
}
  claim if @performance.rehearsal is some(rehearsal) {
    @performance.performer is :player and rehearsal.speed == @rehearsal_speed
  }

  // Rehearsing leaves alone all that later runs depend on, and a run that it has followed is over.
  claim every pub method {
    @seed == old @seed
      and if not @is_run() {
        @best() == (old self).best() and @courses_played == old @courses_played
      } else if not (old self).is_run() {
        @performance.level == 1
          and @performance.crowd.applause == 0
          and @best() == (old self).best()
      }
  }

pub fn Game.new(seed: Int) -> Game { Game { seed, performance: demonstration(seed, 0s) } }

fn demonstration(seed: Int, now: Duration) -> Performance {
  var rng = random.new(seed)
  Performance.new(:teacher, lay_out(edit rng, demonstration_level), demonstration_level, 0, now)
}

pub fn Game.is_demonstration(self) -> Bool { @performance.performer is :teacher }

pub fn Game.is_rehearsal(self) -> Bool { @performance.rehearsal is not none }

pub fn Game.is_run(self) -> Bool { not @is_demonstration() and not @is_rehearsal() }

// Returns the most applause that any of the player's runs has had, including this one.
pub fn Game.best(self) -> Size {
  if @is_run() { max(@best_earlier_run, @performance.crowd.applause) } else { @best_earlier_run }
}

pub fn Game.advance_to(edit self, now: Duration) {
  claim if old @performance.performer is :player { has_waited(old @performance, @performance, now) }

  @performance.advance_to(now)
  if @is_demonstration() and @performance.ticks_since_end > demonstration_encore_ticks {
    @performance = demonstration(@seed, now)
  }
}

pub fn Game.tap(edit self, half: Half, leap: Leap, now: Duration) {
  claim if old @performance.performer is :player {
    has_tapped(old @performance, @performance, half, leap, now)
  }

  if not @is_demonstration() { @performance.tap(half, leap, now) }
}

// Starts a rehearsal's next attempt, a run's next course after a win, or else a new run. It does
// nothing in the middle of a dance.
pub fn Game.go_on(edit self, now: Duration) {
  spec last = old @performance
  claim if last.performer is :player and last.lion.outcome is none { identical(self, old self) }

  claim if last.performer is :teacher or last.lion.outcome is not none {
    @performance.has_just_begun() and @performance.start == now
  }

  claim @is_rehearsal() == (old self).is_rehearsal()
  claim if last.rehearsal is not none and last.lion.outcome is not none {
    is_next_attempt(last, @performance) and @performance.speed() == last.speed()
  }

  // A run's course follows from the seed, its level and the number of runs' courses before it.
  claim if @is_run() and (last.performer is :teacher or last.lion.outcome is not none) {
    @courses_played == old @courses_played + 1
      and @performance.lion.course.slots
        == course_for(@seed, old @courses_played, @performance.level).slots
  }

  // Only a win of the player's own carries a run on.
  claim if last.performer is :teacher or (last.rehearsal is none and last.lion.has_lost()) {
    @performance.level == 1 and @performance.crowd.applause == 0
  }

  claim if (old self).is_run() and last.lion.outcome == :won {
    @performance.level == min(last.level + 1, top_level)
      and @performance.crowd.applause == last.crowd.applause
  }

  if @is_demonstration() { return @start_course(level: 1, applause: 0, now: now) }
  outcome = @performance.lion.outcome else return
  if @is_rehearsal() { return @try_again(@rehearsal_speed, now) }
  match outcome {
    :won => @start_course(min(@performance.level + 1, top_level), @performance.crowd.applause, now)
    :torn | :tripped | :missed_pole(_) => @start_course(level: 1, applause: 0, now: now)
  }
}

fn Game.start_course(edit self, level: Level, applause: Size, now: Duration) {
  course = course_for(@seed, @courses_played, level)
  @courses_played += 1
  @begin(Performance.new(:player, course, level, applause, now))
}

// Runs count their streams up from 0, and rehearsals down from -1. So a rehearsal neither uses up
// a run's course nor gives one away.
fn course_for(seed: Int, stream: Int, level: Level) -> Course {
  var rng = random.stream(seed, stream)
  lay_out(edit rng, level)
}

fn Game.begin(edit self, take performance: Performance) {
  proved require if performance.rehearsal is not none { performance.performer is :player }

  @best_earlier_run = @best()
  if performance.rehearsal is some(rehearsal) { @rehearsal_speed = rehearsal.speed }
  @performance = performance
}

// Says whether this request would do anything now.
pub fn Game.allows(self, request: Request) -> Bool {
  outcome = @performance.lion.outcome
  has_lost_run = @is_run() and outcome is not none and outcome != :won
  match request {
    :fresh_course(_) => has_lost_run or not @is_run()
    :lost_course => has_lost_run
    :change_speed(step) => @is_rehearsal() and speed_after(@rehearsal_speed, step) is not none
    :leave => @is_rehearsal()
  }
}

pub fn Game.obey(edit self, request: Request, now: Duration) {
  claim if not (old self).allows(request) { identical(self, old self) }
  claim if (old self).allows(request) and request != :leave {
    @is_rehearsal() and @performance.has_just_begun() and @performance.start == now
  }

  // No request begins a run, or touches one until it's lost.
  claim if @is_run() or ((old self).is_run() and not (old @performance).lion.has_lost()) {
    identical(self, old self)
  }

  claim if (old self).allows(request) and request is :lost_course | :change_speed(_) {
    is_next_attempt(old @performance, @performance)
  }

  if not @allows(request) { return }
  match request {
    :fresh_course(level) => @rehearse_fresh_course(level, now)
    :lost_course => @try_again(@rehearsal_speed, now)
    :change_speed(step) => @change_speed(step, now)
    :leave => @begin(demonstration(@seed, now))
  }
}

fn Game.rehearse_fresh_course(edit self, level: Level, now: Duration) {
  @courses_rehearsed += 1
  course = course_for(@seed, -@courses_rehearsed, level)
  rehearsal = Rehearsal { mark: 0, speed: @rehearsal_speed }
  @begin(Performance.new(:player, course, level, 0, now, rehearsal))
}

fn Game.change_speed(edit self, step: Step, now: Duration) {
  speed = speed_after(@rehearsal_speed, step) else panic("the step wasn't allowed")
  @try_again(speed, now)
}

// Begins an attempt at the course that's on the stage.
fn Game.try_again(edit self, speed: Speed, now: Duration) {
  last = @performance
  rehearsal = Rehearsal { mark: next_mark(last.lion, last.mark()), speed }
  @begin(Performance.new(:player, last.lion.course, last.level, 0, now, rehearsal))
}

// This is the same course at the same level, from the mark that the last dance left.
spec fn is_next_attempt(last: Performance, next: Performance) -> Bool {
  identical(next.lion.course, last.lion.course)
    and next.level == last.level
    and follows_mark(last.lion, last.mark(), next.mark())
}
