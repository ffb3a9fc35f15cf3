# Notes

## Open questions
- **Should rule 17 cover `-o -` too?** It's taken to cover only a file that `--out` names. So
  `-o - >> log` still adds to a file, and `-o - 1<> notes` writes over one, unless it's the drawing.
  The command doesn't know which way the shell opened it, so it would have to refuse both.

## Rules that must always hold
A *run* is all that the beam traces between one jump and the next, or the whole loop if there's no
jump. A *step* is the distance between two samples along a run.

1. Each loop goes along every stroke of my drawing exactly once.
2. Each loop closes where it began, so the picture never drifts.
3. Every sample is in range, and within rounding error of a stroke.
4. The strokes are evenly bright: samples are equally far apart along the runs, through corners and
   through strokes however short.
5. The sound file reads back exactly as it was written.
6. A damaged drawing or sound file is refused with a reason, and never crashes the command.
7. A few thousand strokes and a minute of sound take seconds.
8. Nothing that I drew is left dark: every point of every stroke is within one step of a sample,
   measured along its run.
9. Cutting a line into more strokes doesn't make it brighter, beyond rounding, unless jumps break
   it into short runs. So jumps may brighten a finely cut line. Only the length of the runs, and how
   many are shorter than a step, can slow the loop.
10. A save that I stop leaves the folder with the whole new sound or just as it was.
11. A traced drawing is my picture, with nothing lost or added: after scaling, every point of a
    drawn outline is within 8 units of a stroke, and every point of a stroke is within 8 units of
    such an outline.
12. An outline is never broken: a closed one closes exactly, and no gap opens where two of its
    curves meet.
13. Whatever `trace` prints is a drawing that `sound` accepts, with every rule for sounds kept.
    Given the picture itself, `sound` writes the same bytes.
14. No picture crashes or hangs the command, however deeply it's nested, and no other file is read
    for it. A few thousand curves take seconds at most.
15. A flipped sound draws the exact mirror image of the plain one, sample for sample, at the same
    size. The rules above hold of it and the mirrored drawing. In a flipped channel that has a
    sample of -32768, every `v` becomes `-1 - v`.
16. A channel that I don't flip is just as it was.
17. Saving a sound by `--out` never destroys a file that holds anything but a sound.
18. On the screen, a jump of over 1/128 of its width is fainter than a stroke, whatever else is in
    the drawing.
19. A picture traces the same in every encoding that's accepted.

## Other rules
- Strokes meet only where they share an end point. Strokes that cross are separate pieces.
- A stroke that's listed twice, in either direction, is one stroke. Strokes that only partly overlap
  are separate, and get twice the light there on a real oscilloscope.
- A drawing's lines may end in LF, CR LF or CR.
- A point that's repeated in a path is ignored. A path with no two different points is refused, and
  so is a drawing with no strokes.
- A drawing is magnified by a whole number, so that nothing is rounded. It fills at least half of
  the screen's width or height.
- A short stroke counts for its true length, so it may have no sample of its own. Each stroke is
  measured as the first multiple of 1/256 of a unit that's above its exact length.
- A whole run that's shorter than the spacing, such as a dot, counts as one step. It gets one
  sample, or two if rounding makes room. Other runs get their share, rounded up or down.
- Jumps may cut a line into short runs, and each counts as a step. A jump can leave from any point
  that's listed on a line, so close dots beside a finely cut line can make it brighter.
- Jumps that lead straight back to where they began don't end a run, since the beam never leaves.
- A loop has `rate / refresh` samples, rounded up, unless they would then be more than 512 units
  apart, which is 1/128 of the screen. In that case it has the fewest that are no further apart: the
  runs' lengths added up, each as at least 512, divided by 512 and rounded up. `sound` reports how
  long a loop takes on standard error.
- A sound is a whole number of loops, and at least as long as `--length`. One that would be over a
  WAV file's 4 GB is refused.
- `sound --flip` turns the sign round in the left channel for `x`, the right for `y`, or `both`.
  The route, the rate, the loops and the report are the plain sound's. No other command takes it.
- A repeated `--flip` exits with 2, even with the same value. Any other option has its last value.
- The sound file is saved whole or not at all, and never over the drawing that it's made from. It
  isn't written to a terminal, and `--out` can name no device but /dev/null.
- `--out` replaces a regular file, also through a link such as /dev/stdout, only if it's empty or
  begins with `RIFF`, any four bytes and `WAVE`. Otherwise the exit code is 1, or 3 if the file
  can't be read to find out. It's looked at before the sound is written and again after, so only a
  file that's put there during the last flush goes unnoticed.
- Ctrl-C, a request to terminate or a hangup ends `sound` at any time, quietly and by that signal,
  unless it was ignored at the start, as under nohup. During a save it first removes the unfinished
  file. If the disk is already flushing that, the command ends when the flush does. What has gone to
  a pipe or to standard output isn't taken back.
- A save that's killed outright, or by a second Ctrl-C while the disk is stuck, leaves a hidden file
  until the next save to that name.
- A message is drawn in capitals, and broken only at spaces. One that doesn't fit, or has a
  character that the font lacks, is refused. With no `--seed`, the card is random and its seed is
  reported.
- `show` takes 16-bit stereo PCM WAV files from any program, and holds all of one in memory. It
  plays no audio. It plays as many samples as the header gives, and ignores what follows them. A
  file is refused if it has fewer, even from a pipe, or if its header gives none and the file goes
  on.
- `show` plays the sound once, and then prints a still picture, unless the viewer quit. With no
  terminal, or with standard input redirected and the sound not given as `-`, it prints only that
  picture. In a pipe it's 32 lines high inside its border.
- On the screen, every stroke and dot is fully bright, fine curves are unbroken, and crossings are
  no brighter. In any program's sound, a move of up to 512 units looks like a stroke, and rounding
  may add 1.42 to that. A longer one is a jump, which is under half as bright, and fainter the
  longer it is. With fewer than 256 colors, a jump lights only its ends.
- The exit code is 1 for input that's refused, 2 for a command line that can't be read, and 3 if
  the sound can't be saved or the terminal fails. It's 101 if a drawing or a still picture can't be
  printed, as on a full disk.

## Other rules for pictures
- Each outline, which is a shape or one subpath, is one line of the drawing. They're in the file's
  order, and each runs from its start and in its direction, as SVG defines them.
- Every corner is kept as the nearest whole point, and a half rounds away from 0. A point that
  equals the one before is left out. A circle that fills the picture takes at most 400 strokes.
- An outline that shrinks to one point X,Y is the dot `X,Y X+1,Y`, even if it's closed. `M1 1z`, a
  polygon of one point and a shape under `scale(0)` are dots.
- A move alone draws nothing. Nor does a polyline of one point, a second `z`, an arc that ends where
  it starts, or a rectangle, circle or ellipse with a size that's zero or missing.
- An arc's ends are compared by the decimals as written, so `.1` and a step of `.2` is `.3`. A
  number or a difference that's too small for any float, such as 1e-999, is 0.
- A large arc whose ends match on just one axis is nearly a whole ellipse, however close they are
  on the other, down to about 1e-300. If they differ on both by so little that rounding could place
  the ellipse, it's refused, or draws nothing if they round to the same point.
- Where versions of SVG differ, 1.1 decides, so `rx="auto"` is refused. An arc's negative radius
  counts as positive. But `transform="none"` and a transform on the outer `svg` are accepted.
- Only a shape is skipped for having no fill or stroke, so `text` or `use` with none is refused.
  Any value but `none` counts as paint. Whatever is inside a shape is skipped.
- A shape that's hidden only by `visibility` or opacity is drawn.
- Nothing in a skipped element is checked, except that it's XML. A group's bad transform is refused
  only if there's a shape in it that isn't skipped.
- Numbers are too large if a point is beyond 1e300, or if their rounding might move an outline by
  more than a unit of the drawing. That happens to a picture that's about ten billion times its own
  size from 0,0, or that's stretched one way by that much in all, even if it's then squeezed back.
  Half of an ellipse between absolute ends that aren't whole is refused from about a million times.
- A byte order mark decides a picture's encoding, and otherwise its declaration does. Bytes that
  don't fit that are read as UTF-8 if they can be. In Shift_JIS, 0x5C by itself is a backslash.
- An encoding that README.md doesn't list may still be read, if the picture is all in ASCII, with no
  control code and none of `+~[\]{|}`, which some encodings use for other things.
- An element's prefix has to be declared. What a DOCTYPE has in brackets is passed over unchecked.
- A picture that uses its DOCTYPE's own entities is refused.
