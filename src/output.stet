// Where a sound may go, and how it's saved. These are all of the rules for `--out`.
//
// Three places are refused, each as soon as it matters:
// 1. A terminal, before anything else, by `check_not_terminal`.
// 2. The file that the sound is made from, before that's read, by `check_not_input`.
// 3. Any other file that isn't a sound, once there's a sound to put there, by `save`.
import cli { FileOrDash }
import io
import sockets
import tasks
import unix
import ./failure { Failure }
import ./sound { Sound }
import ./wav

// A save looks for a signal this often, which is about every millisecond.
const bytes_between_checks = 1 << 20

// If the disk is so stuck that a stopped save takes longer than this, the signal ends it anyway.
const cleanup_time = 30s

pub fn check_not_terminal(out: FileOrDash) fails Failure {
  is_refused = may_be_terminal(out) catch e { fail :write_failed(e.unquoted()) }
  if is_refused {
    fail :bad_input("a WAV file would garble the terminal, so name a file or use a pipe")
  }
}

// A terminal has many names, so any device but /dev/null is taken for one.
fn may_be_terminal(out: FileOrDash) -> Bool fails io.Error {
  path = out.path() else return Terminal.is_terminal(:output)
  io.stat(path)?.kind is some(:char_device) and not io.is_same_file(path, "/dev/null")
}

// `-` may be redirected to a file, so it's compared too. Only a regular file can be lost, and not a
// socket that's used in both directions.
pub fn check_not_input(out: FileOrDash, input: FileOrDash) fails Failure {
  source = io.stat(input.path() else "/dev/stdin") catch e { fail :bad_input(e.unquoted()) }
  target = io.stat(out.path() else "/dev/stdout") catch e { fail :write_failed(e.unquoted()) }
  if source is some(from) and target is some(to) and from.kind is :file and from.is_same_file(to) {
    fail :bad_input("the sound would overwrite the drawing")
  }
}

// A regular file may be replaced only if it's empty or begins as a WAV does. This isn't asked of
// `-`, where the shell decides.
fn check_replaceable(path: Path, name: Str) fails Failure | io.Error {
  if io.stat(path) is some(found)
      and found.kind is :file
      and found.size > 0
      and not is_sound(path) {
    fail Failure.bad_input("{name}: saving would overwrite a file that isn't a sound")
  }
}

fn is_sound(path: Path) -> Bool fails io.Error {
  io.open(path).read_exact(0, wav.signature_size) is some(start) and wav.has_signature(start)
}

// Returns the signal that came during the save, if any. The file is then whole, or as it was.
pub fn save(sound: Sound, out: FileOrDash) -> unix.SignalKind? fails Failure {
  save_or_stream(sound, out) catch io.Error(e) { fail :write_failed(e.unquoted()) }
}

fn save_or_stream(sound: Sound, out: FileOrDash) -> unix.SignalKind? fails Failure | io.Error {
  if out.path() is some(path) and io.stat(path)?.kind is none | some(:file) {
    (_, received) = sockets.until_signal([:int, :term, :hup], cleanup_time, () => {
      save_until_canceled(sound, path, out.text()) catch io.Error { reason: :canceled, .. } {}
    })

    return received
  }

  // A pipe leaves nothing to remove. It can also block, and a signal that's caught would then wait.
  io.save_or_print(out.path(), add => sound.write(add))
  none
}

// A write doesn't notice a cancel, so this looks for one between pieces. A save that fails removes
// its unfinished file.
fn save_until_canceled(sound: Sound, path: Path, name: Str) fails Failure | io.Error {
  check_replaceable(path, name)
  var unchecked_bytes = 0
  io.save_or_print(path, add => {
    sound.write(bytes => {
      for piece in bytes.chunks(bytes_between_checks) {
        add(piece)
        unchecked_bytes += piece.size
        if unchecked_bytes >= bytes_between_checks {
          if not tasks.yield_now() { fail io.error(path, :canceled) }
          unchecked_bytes = 0
        }
      }
    })

    // A long save gives another program time to put a file there.
    check_replaceable(path, name)
  })
}
