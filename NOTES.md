# Notes

## Open questions
- **What about a stroke that's shorter than the distance between two samples?** It can't both be
  traced and get only its share of the light. Here tracing wins: it's stretched to take up one step
  of the loop, and gets one or two samples, never more. The second fits if the first is close to
  the stroke's start, since the samples can be slightly less than a step apart. To keep the
  picture even, the samples move closer together, and the loop slows down, until the stretching adds
  at most 1% to the loop's length. That can make the picture flicker: a heart with 200 dots around
  it takes 190 ms a loop, and not 20. Allowing more than 1% would trade evenness for speed.
- **Is a stroke that's listed twice one stroke or two?** Here it's one, in either direction, so the
  wall between two squares is no brighter than the rest. Strokes that only partly overlap are
  separate, and get twice the light where they do. That shows on a real oscilloscope, but not on
  the simulated one.
- **Should `show` play a WAV file whose header doesn't give its true length?** A program that writes
  to a pipe can't go back to fill that in, and often puts a huge number there. Here such a file is
  refused as cut short. Playing whatever is there would also let damaged files through.
- **Should Ctrl-C clean up a sound that's being saved?** Here it leaves a hidden file beside the
  output, which can be gigabytes, until the next save to that name removes it.

## Rules that must always hold
1. Each loop traces every stroke of my drawing exactly once.
2. Each loop closes where it began, so the picture never drifts.
3. Every sample is in range, and within rounding error of a stroke.
4. The strokes are evenly bright: samples are equally far apart along them.
5. The sound file reads back exactly as it was written.
6. A damaged drawing or sound file is refused with a reason, and never crashes the command.
7. A few thousand strokes and a minute of sound take seconds.

## Other rules
- Strokes meet only where they share an end point. Strokes that cross are separate pieces.
- A drawing's lines may end in LF, CR LF or CR.
- A point that's repeated in a path is ignored. A path with no two different points is refused, and
  so is a drawing with no strokes.
- A drawing is magnified by a whole number, so that nothing is rounded. It fills at least half of
  the screen's width or height.
- Each stroke gets its share of a loop's samples, rounded up or down. A stretched stroke's share is
  that of a step.
- Before they're rounded, samples are never more than 1/128 of the screen apart along a stroke. A
  drawing that's too long for that at `--refresh` gets a slower loop, and `sound` reports how slow
  on standard error.
- A sound is a whole number of loops, and at least as long as `--length`. One that would be over a
  WAV file's 4 GB is refused.
- The sound file is saved whole or not at all, and never over the drawing that it's made from. It
  isn't written to a terminal, and `--out` can name no device but /dev/null.
- A message is drawn in capitals, and broken only at spaces. One that doesn't fit, or has a
  character that the font lacks, is refused. With no `--seed`, the card is random and its seed is
  reported.
- `show` takes 16-bit stereo PCM WAV files from any program, and holds all of one in memory. It
  plays no audio. It plays as many samples as the header gives, and ignores what follows them. A
  file is refused if it has fewer, or if its header gives none and the file goes on.
- `show` plays the sound once, and then prints a still picture, unless the viewer quit. With no
  terminal, or with standard input redirected and the sound not given as `-`, it prints only that
  picture. In a pipe it's 32 lines high inside its border.
- On the screen, every stroke is fully bright, and crossings are no brighter. A jump is fainter the
  longer it is, but one of up to 1/128 of the screen looks like a stroke. With fewer than 256
  colors, faint marks aren't shown.
- The exit code is 1 for input that's refused, 2 for a command line that can't be read, and 3 if
  the sound can't be saved or the terminal fails. It's 101 if a drawing or a still picture can't be
  printed, as on a full disk.
