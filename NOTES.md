# Notes

## Rules that must always hold
A *run* is all that the beam traces between one jump and the next, or the whole loop if there's no
jump. A *step* is the distance between two samples along a run.

1. Each loop goes along every stroke of my drawing exactly once.
2. Each loop closes where it began, so the image never drifts.
3. Every sample is in range, and within rounding error of a stroke.
4. The strokes are evenly bright: samples are equally far apart along the runs, through corners and
   through strokes however short.
5. The sound file reads back exactly as it was written.
6. A damaged drawing or sound file is refused with a reason, and never crashes the command.
7. A few thousand strokes and a minute of sound take seconds.
8. Nothing that I drew is left dark: every point of every stroke is within one step of a sample,
   measured along its run.
9. Cutting a line into more strokes doesn't make it brighter, beyond rounding, unless jumps break it
   into runs that are shorter than a step. Each of those counts as one step, as a dot does. Only the
   length of the runs, and how many are that short, can slow the loop.
10. A save by `--out` never destroys a file that holds anything but a sound. Even if it fails or I
    stop it, it leaves the folder with the whole new sound or just as it was. This doesn't cover
    `-o -`, where the shell decides.
11. A traced drawing is my picture, with nothing lost or added: after scaling, every point of a
    drawn outline is within 8 units of a stroke, and every point of a stroke is within 8 units of
    such an outline.
12. An outline is never broken: a closed one closes exactly, and no gap opens where two of its
    curves meet.
13. Whatever `trace` prints is a drawing that `sound` accepts, with every rule for sounds kept.
    Given the picture itself, `sound` writes the same bytes.
14. No picture crashes or hangs the command, however deeply it's nested, and no other file is read
    for it. A few thousand curves take seconds at most.
15. A flipped sound draws the exact mirror image of the plain one, sample for sample, at the same
    size, and a channel that I don't flip is the same in both. The rules above hold of it and the
    mirrored drawing.
16. On the screen, a jump of over 1/128 of its width is under half as bright as a stroke, whatever
    else is in the drawing. That length is 512 units, and rounding may add 1.42 to it.
17. A picture traces the same in every encoding that's accepted.

## Other rules
### Drawings and cards
- Strokes meet only where they share an end point. Strokes that cross are separate pieces.
- A drawing's lines may end in LF, CR LF or CR.
- A point that's repeated in a path is ignored. A path with no two different points is refused, and
  so is a drawing with no strokes.
- A drawing is magnified by a whole number, so that nothing is rounded.
- A jump can leave from any point that's listed on a line. Jumps that lead straight back to where
  they began don't end a run, since the beam never leaves.
- A message is drawn in capitals, and broken only at spaces. One that doesn't fit, or has a
  character that the font lacks, is refused. With no `--seed`, the card is random and its seed is
  reported.

### The command line
- Only `sound` takes `--flip`, and a second one exits with 2, even with the same value. Any other
  option that's repeated has its last value.
- `sound` reports how long a loop takes on standard error.
- The exit code is 1 for input that's refused, 2 for a command line that can't be read, and 3 if
  the sound can't be saved or the terminal fails. It's 101 if a drawing or a still can't be printed,
  as on a full disk.

### Saving
- Even with `-o -`, a sound isn't written to a terminal, or over the drawing that it's made from.
  `--out` can name no device but /dev/null.
- For rule 10, a sound is a file that begins with `RIFF`, any four bytes and `WAVE`. Any other
  regular file that isn't empty is refused, also through a link such as /dev/stdout. The exit code
  is then 1, or 3 if the file can't be read to find out. It's looked at before the sound is written
  and again after, so only a file that's put there during the last flush goes unnoticed.
- Ctrl-C, a request to terminate or a hangup ends `sound` at any time, quietly and by that signal,
  unless it was ignored at the start, as under nohup. If the disk is already flushing the file, the
  command ends when the flush does. What has gone to a pipe or to standard output isn't taken back.
  A save that's killed outright, or by a second Ctrl-C while the disk is stuck, leaves a hidden file
  until the next save to that name.

### Showing
- `show` takes 16-bit stereo PCM WAV files from any program, and holds all of one in memory. It
  plays no audio. It plays as many samples as the header gives, and ignores what follows them, but
  refuses a file whose header gives none if the file goes on.
- `show` plays the sound once, and then prints a still, unless the viewer quit. With no terminal, or
  with standard input redirected and the sound not given as `-`, it prints only that still. In a
  pipe it's 32 lines high inside its border.
- Every stroke and dot is fully bright, and crossings are no brighter. A longer jump is fainter.

### SVG pictures
- An outline is a shape or one subpath. They're traced in the file's order, and each runs from its
  start and in its direction, as SVG defines them.
- Every corner is kept as the nearest whole point, and a half rounds away from 0. A circle that
  fills the picture takes at most 400 strokes.
- An outline that shrinks to one point X,Y is the dot `X,Y X+1,Y`, even if it's closed. `M1 1z`, a
  polygon of one point and a shape under `scale(0)` are dots.
- A move alone draws nothing. Nor does a polyline of one point, a second `z`, or a rectangle, circle
  or ellipse with a size that's zero or missing.
- An arc that ends where it starts draws nothing. Its ends are compared by the decimals as written,
  so `.1` and a step of `.2` is `.3`. A number or a difference that's too small for any float, such
  as 1e-999, is 0.
- A large arc whose ends match on just one axis is nearly a whole ellipse, however close they are
  on the other, down to about 1e-300. If they differ on both by so little that rounding could place
  the ellipse, it's refused, or draws nothing if they round to the same point.
- Where versions of SVG differ, 1.1 decides, so `rx="auto"` is refused. An arc's negative radius
  counts as positive. But `transform="none"` and a transform on the outer `svg` are accepted.
- Only a shape is skipped for having no fill or stroke, so `text` or `use` with none is refused.
  Any value but `none` counts as paint. Whatever is inside a shape is skipped.
- Nothing in a skipped element is checked, except that it's XML. A group's bad transform is refused
  only if there's a shape in it that isn't skipped.
- Numbers are too large if a point is beyond 1e300, or if their rounding might move an outline by
  more than a unit of the drawing. That happens to a picture that's about ten billion times its own
  size from 0,0, or that's stretched one way by that much in all, even if it's then squeezed back.
  Half of an ellipse between absolute ends that aren't whole is refused from about a million times.
- A byte order mark decides a picture's encoding, and otherwise its declaration does. Bytes that
  don't fit that are read as UTF-8 if they can be. In Shift_JIS, 0x5C by itself is a backslash.
- An encoding that README.md doesn't list may still be read, if the picture is all in ASCII, with no
  control code and none of `+~[\]{|}`, which some encodings use for other things.
- An element's prefix has to be declared. What a DOCTYPE has in brackets isn't checked.
