// Keeps a slow terminal from holding up the game. What's drawn is left in an outbox, and a task of
// its own waits for the terminal to take it. So keys are read, and timed, as they arrive.
import screen_io { ScreenIo }
import tasks

const changed = tasks.Notify.new()

pub shared port Outbox = Backlog {
  is_empty,
  add_frame,
  add_command,
  take_unsent,
  sent,
  take_redraw,
}

// This has one frame at most, however long the terminal takes.
pub type Backlog {
  unsent: Text = "",
  is_sending: Bool = false,
  // A frame only has what differs from the one before. So once one has been dropped, the rest are
  // no use until the whole screen is redrawn.
  needs_redraw: Bool = false,
}

pub fn Backlog.new() -> Backlog { Backlog {} }

fn Backlog.is_empty(self) -> Bool { @unsent.is_empty() and not @is_sending }

fn Backlog.add_frame(edit self, frame: Str) {
  if not @is_empty() { @needs_redraw = true }
  if not @needs_redraw { @unsent = frame }
  changed.wake_all()
}

// A command clears the screen or resets a mode, so there's no need for the same one twice in a row.
fn Backlog.add_command(edit self, command: Str) {
  if not @unsent.ends_with(command) { @unsent.add(command) }
  changed.wake_all()
}

fn Backlog.take_unsent(edit self) -> Text? {
  if @unsent.is_empty() { return none }
  @is_sending = true
  replace(edit @unsent, "")
}

fn Backlog.sent(edit self) {
  @is_sending = false
  changed.wake_all()
}

// Returns true, once, when the terminal has caught up after a frame was dropped.
fn Backlog.take_redraw(edit self) -> Bool { @is_empty() and replace(edit @needs_redraw, false) }

// A screen that never waits for the terminal to take what's drawn.
pub data ThroughOutbox {}

pub ThroughOutbox is ScreenIo {
  forward size, palette, is_full_screen, hold, release, read

  fn draw(self, text: Str) -> ScreenIo.draw {
    Outbox.add_frame(text)
    :done
  }

  fn write(self, text: Str) { Outbox.add_command(text) }

  // A resize is what makes the caller redraw the whole screen.
  fn wait_for_resize(self) -> ScreenIo.wait_for_resize {
    (resize, is_due) = tasks.race(
      () => ScreenIo.wait_for_resize(),
      () => changed.wait_until(() => Outbox.take_redraw()),
    )

    if is_due { :resized } else { resize }
  }

  // No part of a frame may land on the shell's screen.
  fn suspend(self) -> ScreenIo.suspend {
    if changed.wait_until(() => Outbox.is_empty()) { ScreenIo.suspend() } else { :canceled }
  }
}

// Sends the terminal all that `work` leaves in the outbox, and returns its result.
pub fn send_during<R: Plain>(work: fn() -> R) -> R {
  ending = tasks.cancel_when(work, () => {
    while changed.wait_for_item(() => Outbox.take_unsent()) is :ok(text) {
      if ScreenIo.draw(text) is not :done { return }
      Outbox.sent()
    }
  })

  if Outbox.take_unsent() is some(rest) { ScreenIo.write(rest) }
  ending
}
