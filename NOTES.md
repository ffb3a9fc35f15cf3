# Notes

## Open questions
- **Should jumps keep away from the middle of a line?** A jump can leave from any point that's
  listed on a line, and ends the run there. So dots that are closer to a finely cut line than to
  each other, and less than a step apart, chop it into short runs, and each of those counts as a
  step. A line with 300 dots beside it, 100 units apart, needs 418 samples when it's whole, and 658
  when it's cut every 100 units. That follows the rule for runs, but strains rule 9. Avoiding it
  would take longer jumps, so the route is still planned with no regard to it.

## Rules that must always hold
A *run* is all that the beam traces between one jump and the next, or the whole loop if there's no
jump. A *step* is the distance between two samples along a run.

1. Each loop goes along every stroke of my drawing exactly once.
2. Each loop closes where it began, so the picture never drifts.
3. Every sample is in range, and within rounding error of a stroke.
4. The strokes are evenly bright: samples are equally far apart along the runs, through corners and
   through strokes however short.
5. The sound file reads back exactly as it was written.
6. A damaged drawing or sound file is refused with a reason, and never crashes the command.
7. A few thousand strokes and a minute of sound take seconds.
8. Nothing that I drew is left dark: every point of every stroke is within one step of a sample,
   measured along its run.
9. Cutting a line into more strokes doesn't make it brighter, beyond rounding. Only the length of
   the runs, and how many are shorter than a step, can slow the loop.
10. A save that I stop leaves the folder with the whole new sound or just as it was.

## Other rules
- Strokes meet only where they share an end point. Strokes that cross are separate pieces.
- A stroke that's listed twice, in either direction, is one stroke. Strokes that only partly overlap
  are separate, and get twice the light there on a real oscilloscope.
- A drawing's lines may end in LF, CR LF or CR.
- A point that's repeated in a path is ignored. A path with no two different points is refused, and
  so is a drawing with no strokes.
- A drawing is magnified by a whole number, so that nothing is rounded. It fills at least half of
  the screen's width or height.
- A short stroke counts for its true length, so it may have no sample of its own. Each stroke is
  measured as the first multiple of 1/256 of a unit that's above its exact length.
- A whole run that's shorter than the spacing, such as a dot, counts as one step. It gets one
  sample, or two if rounding makes room. Other runs get their share, rounded up or down.
- Jumps that lead straight back to where they began don't end a run, since the beam never leaves.
- A loop has `rate / refresh` samples, rounded up, unless they would then be more than 512 units
  apart, which is 1/128 of the screen. In that case it has the fewest that are no further apart: the
  runs' lengths added up, each as at least 512, divided by 512 and rounded up. `sound` reports how
  long a loop takes on standard error.
- A sound is a whole number of loops, and at least as long as `--length`. One that would be over a
  WAV file's 4 GB is refused.
- The sound file is saved whole or not at all, and never over the drawing that it's made from. It
  isn't written to a terminal, and `--out` can name no device but /dev/null.
- Ctrl-C, a request to terminate or a hangup ends `sound` at any time, quietly and by that signal,
  unless it was ignored at the start, as under nohup. During a save it first removes the unfinished
  file. If the disk is already flushing that, the command ends when the flush does. What has gone to
  a pipe or to standard output isn't taken back.
- A save that's killed outright, or by a second Ctrl-C while the disk is stuck, leaves a hidden file
  until the next save to that name.
- A message is drawn in capitals, and broken only at spaces. One that doesn't fit, or has a
  character that the font lacks, is refused. With no `--seed`, the card is random and its seed is
  reported.
- `show` takes 16-bit stereo PCM WAV files from any program, and holds all of one in memory. It
  plays no audio. It plays as many samples as the header gives, and ignores what follows them. A
  file is refused if it has fewer, even from a pipe, or if its header gives none and the file goes
  on.
- `show` plays the sound once, and then prints a still picture, unless the viewer quit. With no
  terminal, or with standard input redirected and the sound not given as `-`, it prints only that
  picture. In a pipe it's 32 lines high inside its border.
- On the screen, every stroke and dot is fully bright, fine curves are unbroken, and crossings are
  no brighter. A jump is fainter the longer it is, but one of up to 1/128 of the screen looks like a
  stroke. With fewer than 256 colors, faint marks aren't shown.
- The exit code is 1 for input that's refused, 2 for a command line that can't be read, and 3 if
  the sound can't be saved or the terminal fails. It's 101 if a drawing or a still picture can't be
  printed, as on a full disk.
