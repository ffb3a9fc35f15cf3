// The commands and their options. The comments on those are the text of `--help`.
import cli
import ./display
import ./mirror { Flip }
import ./player
import ./wav

// Turns a line drawing into a sound that draws it on an oscilloscope.
pub type Command =
  | draw(CardOptions)               // make up a valentine, and print it as a drawing
  | trace(picture: cli.FileOrDash)  // print an SVG picture's outlines as a drawing
  // write a drawing, an SVG picture or a new valentine, as a WAV file
  | sound(drawing: cli.FileOrDash?, SoundOptions)
  | show(sound: cli.FileOrDash, ShowOptions)  // play a WAV file into the oscilloscope

Command is cli.Cli

pub data CardOptions {
  message: Text?,  // the words in the heart, in place of BE MINE
  seed: Int?,      // which card to make, in place of one at random
}

CardOptions is cli.Cli { message as "-m --message TEXT" }

pub data SoundOptions {
  message: Text?,           // with no drawing, the words in the heart
  seed: Int?,               // with no drawing, which card to make
  out: cli.FileOrDash,      // the WAV file to write
  length: Length = 10s,     // how long it lasts, rounded up to whole loops
  rate: wav.Rate = 96_000,  // samples in a second
  refresh: Refresh = 50,    // loops in a second, or fewer if the drawing needs longer
  flip: Flip?,              // mirror the picture: x is left to right, and y is top to bottom
}

SoundOptions is cli.Cli {
  message as "-m --message TEXT", out as "-o --out FILE", flip as "--flip AXIS"
}

pub data ShowOptions {
  still: Bool,  // print one picture of the whole sound, as happens when there's no terminal
  speed: player.Speed = 1.0,  // try 0.005 to follow the beam
  fade: player.Fade = default_fade,  // how long the trace takes to lose half of its brightness
  rows: display.Rows?,  // the screen's height in lines, if it isn't to fit the terminal
}

ShowOptions is cli.Cli

pub const default_fade = 150ms

type Length = Duration where it > 0s, "must be more than 0s"
type Refresh = Int where it >= 1

pub fn parse() -> Command fails cli.Error {
  command = cli.read<Command>("valentine")
  if flip_count() > 1 {
    fail cli.invalid("valentine", "--flip can be given only once, as x, y or both")
  }

  command
}

// A repeated option has its last value, so `--flip x --flip y` would seem to flip both axes, and
// flip only one. It's counted by hand because cli can refuse every repeated option or none, and if
// `flip` were a List, the help would say that it can be repeated.
fn flip_count() -> Int {
  var count = 0
  for argument in Env.args() {
    if argument == "--" { break }
    if argument == "--flip" or argument.starts_with("--flip=") { count += 1 }
  }

  count
}
