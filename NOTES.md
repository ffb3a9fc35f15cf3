# Notes

## Open questions
- **What about a stroke that's shorter than the distance between two samples?** It can't both be
  traced and get only its share of the light. Here tracing wins: it gets one sample. To keep the
  picture even, the samples move closer together, and the loop slows down, until such strokes take
  at most 1% of extra light between them.
- **Is a stroke that's listed twice one stroke or two?** Here it's one, in either direction, so the
  wall between two squares is no brighter than the rest. Strokes that only partly overlap are
  separate, and are brighter where they do.

## Rules that must always hold
1. Each loop traces every stroke of my drawing exactly once.
2. Each loop closes where it began, so the picture never drifts.
3. Every sample is in range, and within rounding error of a stroke.
4. The strokes are evenly bright: samples are equally far apart along them.
5. The sound file reads back exactly as it was written.
6. A damaged drawing or sound file is refused with a reason, and never crashes the command.
7. A few thousand strokes and a minute of sound take seconds.
