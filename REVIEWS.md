# Reviews

## 2027-01-06, at 9586c98
I found three small bugs, all in reading unusual SVG pictures. I found none in making, flipping,
saving or showing a sound, and nothing panicked or hung.

### Bugs, worst first
Put each input inside `<svg>…</svg>`, and give it to `trace -`.

1. **A circle that a script draws as one arc is refused, for numbers that are "too large".**
   - Input: `<path d="M90 50A40 40 0 1 1 90 49.99999999999999"/>`. That end is what a script prints
     for `50 + 40 * sin(2 * pi)`, as in a full ring or a pie of one slice. Five other centers and
     radii failed in the same way.
   - Right: a circle that fills the drawing, as `M90 50a40 40 0 1 1 0 -1e-14` gives. The path is
     valid, and isn't far from 0,0, stretched or half an ellipse, which are the cases in NOTES.md.
     src/svg.tests refuses a similar arc on purpose, but there the ends differ on both axes, so
     their last digits decide where the circle is. Here they don't.
   - Seen: exit 1, with "the picture's numbers are too large, for its size, to work with".
2. **A `style` is misread after an unquoted URL that has `/*` in it, with no warning.**
   - Input: `<rect width="5" height="5" style="mask:url(data:image/*;base64,AAAA);display:none"/>`
     and then `<line x2="1" y2="1"/>`.
   - Right: the line alone, `-32000,32000 32000,-32000`, as it is with `image/png`. CSS has no
     comments inside `url(…)`, and README.md says that anything with `display` `none` is skipped.
   - Seen: exit 0, and the square is drawn too. With
     `style="fill:none;mask:url(data:image/*;base64,AAAA);stroke:red"`, a visible square is lost.
     Both break rule 11 of NOTES.md.
3. **An arc that ends where it starts isn't always left out, after a relative step in decimals.**
   - Input: `<path d="M.1 .1m.2 .2A5 5 0 0 1 .3 .3M5 5L9 9"/>`.
   - Right: just `-32000,32000 32000,-32000`, since NOTES.md says that such an arc draws nothing.
     That's the answer for the same picture at ten times the size, or beginning with `M.3 .3`.
   - Seen: exit 0, with a stray dot, `-32000,32000 -31999,32000`, and the line at under half of its
     size. With the large-arc flag, as in `M.1 .1l.2 .2A5 5 0 1 1 .3 .3L9 9`, the picture is refused
     as in bug 1.

### For the owner to decide
Most of these are known or look deliberate, but each could hurt a user.

- **`cat kite.txt | valentine sound - -o kite.txt` replaces the drawing with its sound,** and exits
  with 0. NOTES.md says "never over the drawing", but a pipe hides where a drawing came from. Should
  `sound` refuse to replace a file that isn't a WAV?
- **Small, ordinary drawings get the `-1 - v` flip,** which is the open question in NOTES.md. For
  the triangle `0,0 3,0 1,2 0,0`, `--flip x` turns -20458 into 20457, where the ticket asks for
  20458. The shape is exact.
- **Only the last `--flip` counts.** `--flip x --flip y` flips y alone, with no warning, and
  `--flip z --flip y` exits with 0, though the ticket asks for 2 on any other value.
- **Cutting a line made it 15 times as bright.** Put `0,0 2000,0` in a square from -32000 to 32000,
  with a dot `X,3 X,4` at every tenth X from 0 to 2000. The line gets 13 samples as one stroke, and
  200 if it's cut at each dot. You chose to keep that route, but rule 9 still says that it can't be.
- **Some pictures come out wrong with no warning.** A shape with `fill="none"` whose stroke comes
  from a style sheet is lost. So is Inkscape's old `flowRoot` text, though `text` is refused.
  `transform-origin`, and a `transform` in `style`, are ignored, so the shape is in the wrong place.
- **Two sounds that are joined by `cat` show as the first alone,** with no warning.

### What I tried
- **Sounds:** 600 random drawings, with repeated strokes, judged by a separate model for stray
  samples and dark gaps, and each against its three flips. The limits of `--rate`, `--refresh` and
  `--length`, and both sides of 4 GB. Odd and overlong messages.
- **Pictures:** about 110 by hand, for numbers, arcs, styles, transforms, namespaces, encodings, one
  document after another and attributes of megabytes. 6,000 more with extreme numbers, for crashes.
- **Speed:** thousands of nested, touching and overlapping circles, and stars, grids and scrawls of
  up to 250,000 strokes. The slowest minute of sound took 3.6 s, for 952,952 traced strokes.
- **Files:** links, odd names, descriptors, closed and full streams, the program piped into itself,
  four saves to one name at once, and each signal during a save through a link.
- **`show`:** 1,000 noisy or damaged WAV files, and one cut short. On a terminal, quitting, signals,
  resizing and piped input. The terminal was always restored.
- **Not tried:** a disk's own device as `--out`. NOTES.md rules that out, but src/main.stet only
  looks for character devices.

## 2027-01-06, at 6bcdd56
A second look at the same code, in places that the review above didn't try. I found one bug in
`show` and a rare one in reading SVG. Nothing panicked or hung, and no data was lost.

### Bugs, worst first
1. **`show` joins a few thousand separate dots into solid lines.**
   - Input: a grid of 65 by 65 dots, 1,000 units apart.

         python3 -c 'for i in range(4225): x, y = i % 65 * 1000 - 32000, i // 65 * 1000 - 32000; print(f"{x},{y} {x + 1},{y}")' > dots.txt
         valentine sound dots.txt -o dots.wav
         valentine show dots.wav --still --rows 100

   - Right: separate dots, with at most faint marks between them. SPEC.md lets jumps leave *faint*
     marks, and NOTES.md says that a jump looks like a stroke only up to 1/128 of the screen, which
     is 512 units. These are about twice that. With `sound --refresh 5`, `show` does give the dots.
   - Seen: a maze of unbroken lines, in which no dot can be told from a jump. In 24-bit color, every
     lit character has the brightest shade. 25,543 Braille dots are lit, against 4,290 with
     `--refresh 5`. In a pipe, 45 by 45 dots that are 1,400 apart are solid lines too, and so is a
     heart that's stippled with 2,871 dots.
2. **A `style` in a Shift_JIS picture is misread after some Japanese letters, with no warning.**
   - Input: this, passed through `iconv -t Shift_JIS` to `trace -`.

         <?xml version="1.0" encoding="Shift_JIS"?>
         <svg><rect width="5" height="5" style="fill:url(#グラデーション);display:none"/><line x2="1" y2="1"/></svg>

   - Right: the line alone, `-32000,32000 32000,-32000`, as in UTF-8 and EUC-JP. NOTES.md allows a
     declared encoding that extends ASCII. If Shift_JIS doesn't count as one, it should be refused.
   - Seen: exit 0, and the hidden square is drawn too. With
     `style="fill:none;font-family:'表';stroke:red"`, a visible square is lost. Both break rule 11.
     A picture with `<metadata><データ/></metadata>` is refused as damaged XML, which it isn't.

Bug 2 of the review above has another input, in any encoding: `style="mask:url(#a[1);display:none"`
is drawn, and so is the same with `{` for `[`.

### For the owner to decide
- **A curved edge that two shapes share gets twice the light,** as between regions of a map. In
  `<path d="M0 0C40 30 -10 70 20 100"/><path d="M20 100C-10 70 40 30 0 0"/>`, the curve is one
  thing listed in both directions, but it becomes two sets of strokes, and gets twice the samples
  for its length. A shared straight edge is drawn once, and so is a curve that's repeated in the
  same direction. README.md warns of strokes that partly overlap, but a user didn't draw any.
- **Arrowheads and dashes are lost with no warning.** A line with `marker-end` or `stroke-dasharray`
  comes out plain and solid. README.md's list of what's ignored names neither.
- **Some shapes that a browser hides are drawn:** one with `fill:transparent` and no stroke, and one
  whose `systemLanguage` or `requiredExtensions` doesn't hold.

### What I tried
- **Real pictures:** 654 SVG files, nearly all desktop icons, against a separate model. 653 were
  within 8 units both ways, and one was rightly refused for its text. The same model agreed on 5,896
  random paths with round numbers, repeated points, cusps and flattening transforms. Another 104
  were refused as empty or all at one point.
- **Odd pictures:** about 80 by hand, for Japanese encodings, CSS, number spellings and DOCTYPE
  defaults. Hundreds of thousands of shapes, prefixes, transforms or declarations took under 1 s.
- **`show`:** brightness in color and in a pipe, for fields of dots, and for long sounds.
  Terminals from 0 by 0 to 2,400 by 1,200, `NO_COLOR`, and extreme `--speed` and `--fade`. The
  longest sound, of 4 GB, showed in 29 s as the same picture as a short one.
- **Cards and options:** `draw` piped into `sound` against `sound` alone, an empty message, and odd
  spellings of `--length` and `--seed`.
- **Saving:** names of 255 bytes, hard, dangling and looping links, file modes, a limit on file size,
  and a save after one that was killed.
- **Not tried:** a real disk as `--out`. A block device with no driver was refused, with exit 3.
