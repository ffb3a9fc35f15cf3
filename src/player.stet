// Plays a recording into the oscilloscope in real time, on the terminal's full screen.
import colors { ColorSupport }
import io
import tasks
import terminal
import ./display { Rows }
import ./scope { Scope }
import ./wav { Recording }

pub type Speed = F64 where it > 0.0 and it.is_finite(), "must be more than 0"
pub type Fade = Duration where it > 0s, "must be more than 0s"

pub data Knobs {
  speed: Speed,  // 1 is real time
  fade: Fade,    // how long the trace takes to lose half of its brightness
  rows: Rows?,   // the most that the screen takes of the terminal
}

const frame_time = 33ms

// Returns true if the sound played to its end, and false if the viewer quit or a signal came.
pub fn play(recording: Recording, knobs: Knobs) -> Bool {
  palette = terminal.palette(:output)
  (has_ended, received) = terminal.full_screen(1s, window => {
    tasks.cancel_when(() => animate(recording, knobs, palette, window), wait_for_quit)
  })

  if received is some(signal) { Signals.exit_with_signal(signal) }
  has_ended
}

// In raw mode, Ctrl-C arrives as a key. A keyboard that's gone also ends the show.
fn wait_for_quit() {
  loop {
    keys = (io.read_stdin_chunk() catch _ { return }) else return
    if keys.any(key => key is 'q' | 'Q' | 3) { return }
  }
}

// Each frame plays what the clock says is due, so a slow terminal gets fewer frames and keeps time.
fn animate(
  recording: Recording,
  knobs: Knobs,
  palette: ColorSupport,
  window: terminal.Screen,
) -> Bool {
  var screen = Scope.new(side_in(window.size(), knobs), recording)
  var played: Size = 0, elapsed = 0s, last_size = (0, 0)
  start = Clock.monotonic()
  while played < recording.size() {
    if tasks.sleep(frame_time) is not :woke { return false }
    size = window.size()
    is_resized = replace(edit last_size, size) != size
    if is_resized { screen = Scope.new(side_in(size, knobs), recording) }

    now = Clock.monotonic() - start
    due = max(samples_due(recording, knobs.speed, now), played)
    screen.fade(remaining_after(now - elapsed, knobs.fade))
    screen.play(recording, played, due)
    (played, elapsed) = (due, now)

    lines = display.as_lines(screen, palette, caption(recording, played))
    frame = "{if is_resized { erase_all } else { "" }}{centered(lines, size)}"
    io.write_stdout(frame) catch io.Error { reason: :canceled, .. } { return false }
  }

  true
}

fn side_in(size: (Int, Int), knobs: Knobs) -> scope.Side {
  fitting = display.rows_to_fit(size.0, size.1)
  display.side_for(min(knobs.rows else fitting, fitting))
}

// Returns how many samples have been played by this time.
fn samples_due(recording: Recording, speed: Speed, time: Duration) -> Size {
  (time.float_seconds() * speed * F64(recording.rate)).to_int_clamped(0, recording.size())
}

fn remaining_after(time: Duration, fade: Fade) -> F32 {
  F32((-time.float_seconds() / fade.float_seconds()).exp2())
}

fn caption(recording: Recording, played: Size) -> Text {
  rate = F64(recording.rate)
  "{(F64(played) / rate).to_fixed(2)}s of {(F64(recording.size()) / rate).to_fixed(2)}s, q quits"
}

const erase_all = "\u{1b}[2J"

// Returns text that draws the screen's lines in the middle of a terminal of this size.
fn centered(lines: [Text], size: (Int, Int)) -> Text {
  width = lines[0].char_count()
  (left, top) = (max(size.0 - width, 0) / 2, max(size.1 - lines.size, 0) / 2)
  var text = ""
  for i, line in lines { text.add("\u{1b}[{top + i + 1};{left + 1}H{line}") }
  text
}
