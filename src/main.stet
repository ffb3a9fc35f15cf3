// The four commands. Only this module and output.stet read or write files.
import cli
import io
import system
import terminal
import ./card
import ./command_line { CardOptions, Command, ShowOptions, SoundOptions, default_fade }
import ./display
import ./drawing { Drawing, Polyline }
import ./failure { Failure }
import ./output
import ./player
import ./scope { Scope }
import ./sound { Sound, Timing }
import ./svg
import ./wav { Recording }

// The screen's height when there's no terminal to fit.
const default_rows = 32

fn main() -> u8 {
  command = command_line.parse() catch e { return cli.report(e) }
  run(command) catch e {
    return match e {
      :bad_input(message) => report(1, message)
      :write_failed(message) => report(3, message)
    }
  }

  0
}

fn report(exit_code: u8, message: Str) -> u8 {
  io.report(exit_code, "valentine: {system.unquoted_line(message)}")
}

fn run(command: Command) fails Failure {
  match command {
    :draw(options) => draw(options)
    :trace(file) => Console.print(drawing.format(trace_picture(file, read_input(file))).trim_end())
    :sound(file, options) => write_sound(file, options)
    :show(file, options) => show(file, options)
  }
}

fn draw(options: CardOptions) fails Failure {
  (paths, seed) = make_card(options)
  Console.print("# A valentine, from seed {seed}\n{drawing.format(paths).trim_end()}")
}

// Returns the card, and the seed that it came from.
fn make_card(options: CardOptions) -> (List<Polyline>, Int) fails Failure {
  seed = options.seed else Random.below(1_000_000)
  paths = card.make(options.message else "BE MINE", seed) catch e { fail :bad_input(e.text()) }
  (paths, seed)
}

fn trace_picture(file: cli.FileOrDash, bytes: [u8]) -> List<Polyline> fails Failure {
  svg.trace(bytes) catch e { fail :bad_input("{file.text()}: {e.text()}") }
}

// Of several reasons to refuse, the user is given the first that's met here.
fn write_sound(file: cli.FileOrDash?, options: SoundOptions) fails Failure {
  output.check_not_terminal(options.out)
  if file is some(input) {
    check_no_card_options(options)
    output.check_not_input(options.out, input)
  }

  source = if file is some(input) { read_drawing(input) } else { card_drawing(options) }
  rendered = render(source, options)
  stopped_by = output.save(rendered, options.out)
  if stopped_by is some(signal) { return Signals.exit_with_signal(signal) }

  print_summary(rendered)
}

fn check_no_card_options(options: SoundOptions) fails Failure {
  if options.message is not none or options.seed is not none {
    fail :bad_input("--message and --seed make up a drawing, so they can't be used with one")
  }
}

fn read_drawing(file: cli.FileOrDash) -> Drawing fails Failure {
  bytes = read_input(file)
  if svg.is_picture(bytes) {
    return Drawing.of(trace_picture(file, bytes)) else panic("a traced picture has a stroke")
  }

  drawing.parse(bytes) catch e { fail :bad_input("{file.text()}: {e.text()}") }
}

fn card_drawing(options: SoundOptions) -> Drawing fails Failure {
  (paths, seed) = make_card(CardOptions { message: options.message, seed: options.seed })
  if options.seed is none { io.print_error("a valentine, from seed {seed}") }
  Drawing.of(paths) else panic("a card has a heart")
}

fn render(source: Drawing, options: SoundOptions) -> Sound fails Failure {
  timing = Timing { rate: options.rate, refresh: options.refresh, length: options.length }
  var rendered = sound.render(source, timing) catch _ {
    fail :bad_input("the sound would be over 4 GB, which is more than a WAV file can hold")
  }

  if options.flip is some(flip) { rendered.flip(flip) }
  rendered
}

fn print_summary(rendered: Sound) {
  strokes = rendered.stroke_count.with_noun("stroke", "strokes")
  jumps = rendered.jump_count.with_noun("jump", "jumps")
  samples = rendered.one_loop.size.with_noun("sample", "samples")
  loops = rendered.loops.with_noun("loop", "loops")
  milliseconds = (rendered.loop_seconds() * 1000.0).to_fixed(1)
  io.print_error("{strokes} and {jumps}, in {loops} of {samples} ({milliseconds} ms)")

  if rendered.loop_seconds() > default_fade.float_seconds() {
    fade = (3.0 * rendered.loop_seconds()).to_fixed(1)
    io.print_error("a loop outlasts the glow, so show it with --still or --fade {fade}s")
  }
}

fn show(file: cli.FileOrDash, options: ShowOptions) fails Failure {
  bytes = read_input(file)
  recording = wav.read(bytes) catch e { fail :bad_input("{file.text()}: {e.message}") }

  // A live show needs the keyboard, which it can't have while other input is waiting to be read.
  has_keyboard = file.path() is none or Terminal.is_terminal(:input)
  if has_keyboard and not options.still {
    knobs = player.Knobs { speed: options.speed, fade: options.fade, rows: options.rows }
    has_ended = player.play(recording, knobs) catch e {
      match e {
        terminal.NoTerminal(_) => return print_still(recording, options.rows)
        io.Error(reason) => fail :write_failed(reason.unquoted())
        system.FsError(reason) => fail :write_failed("the terminal failed: {reason}")
      }
    }

    if not has_ended { return }
  }

  // After a live show, this leaves a still in the terminal.
  print_still(recording, options.rows)
}

// Prints a long exposure of the whole sound, in which nothing fades.
fn print_still(recording: Recording, rows: display.Rows?) {
  var screen = Scope.new(display.side_for(rows else still_rows()), recording)
  screen.play(recording, 0, recording.size())
  for line in display.as_lines(screen, terminal.palette(:output), "") { Console.print(line) }
}

// Leaves a line for the shell's prompt.
fn still_rows() -> display.Rows {
  if Terminal.is_terminal(:output) and Terminal.size(:output) is :ok(columns, lines) {
    display.rows_to_fit(columns, lines - 1)
  } else {
    default_rows
  }
}

fn read_input(file: cli.FileOrDash) -> List<u8> fails Failure {
  io.reader_or_stdin(file.path()).read_all() catch e { fail :bad_input(e.unquoted()) }
}
