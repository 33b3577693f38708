# Notes

## Rules that must always hold
1. Every sample that's kept lands in exactly one pixel, whatever the delay. So a pixel's total is exactly
   the one that a plain, sample-by-sample version gets.
2. Nothing from one detector channel ever shows up in another channel's picture.
3. A delay that's reported as measured or pooled makes the specimen's lines mesh, and not those of
   something that the instrument added, however small, sparse or grainy the specimen is, and wherever
   it is in the picture. That's only promised if the true delay is within the search, and within the
   limits that README.md gives.
4. A channel that can't show the delay never spoils one that can, in a frame or in a pool.
5. A frame that's too blank to measure, alone or in its pool, takes the delay of the nearest frame
   that's measured or pooled, and is flagged. That includes one with nothing to line up, and one that
   several delays fit equally well.
6. A pool's frames share one delay, which is worked out from their samples and no others, and they're
   flagged as pooled. A clear frame is never pooled, so its delay and pictures are the same with any `--pool`.
7. Each page of a stack is exactly what `--delay` gives with that frame's reported delay, and has no other
   frame's light in it, even if the frame was pooled.
8. A projection shows each frame as it is in the finished stack, on any number of cores, and asking for
   one changes none of the other files.
9. The recording and earlier results are never overwritten, and a failed run leaves nothing that looks
   like a finished picture.

## Other rules that a user would notice

### The stream and the settings
- The stream has to be a file and not a pipe, since parts of it are read twice.
- A last frame that's cut short is left out, with a warning, and the run still succeeds.
- The return sweep is taken to mirror the outward one.
- A sweep file may have blank lines, and comments that start with `#`.
- Directions alternate through the flyback too, so a frame may start either way.
- A line with a fractional length starts at the sample in which its true start falls. A measured
  delay makes up for that, so it may be up to two samples more than the signal's own.
- A delay can't exceed twice the shorter turnaround, and a search can't exceed a quarter of a line.
- A width that would leave a pixel with no sample is refused. So is one that would give a pixel over
  32,768, since its total has to fit in 32 bits.
- A line has at most 2^24 samples, a frame 2^24 lines and a stream 256 channels, so that sizes can't
  overflow. Each core holds a frame's pictures in memory, and sums of its lines. Those take about
  half as much as a 512-line frame, and up to twice as much as a short one.

### Measuring a frame
- A frame of under three lines is too blank.
- What's steady from top to bottom and is its own mirror image can't be told from a glitch or a ripple
  in the electronics. So a frame of nothing but a glow in the exact middle of the picture is too blank,
  and a short frame of one dim cell there may be.
- A frame of nothing but streaks that are steady for 13 lines from its top is measured as fibres are,
  and may borrow.
- A bead has to be brighter than its background, and under about an eighth of a line across. It lights
  a line if that has a fifth of its peak. Beads aren't looked for in a line whose dark things stand
  out more than its bright ones.
- Stray photons count as noise. A bead slide may borrow if they're as wide and as bright as its beads,
  and far outnumber them.
- Where a channel's beads and the rest of its picture disagree about the delay, the beads decide only
  if they're smooth and account for nearly all that stands out, streaks included. Otherwise they may be
  grain.
- Grainy beads count only if the whole frame bears out their delay, or they're small and nearly all
  mesh. Then they also decide over a channel that's less clear than theirs. They only show that the delay
  is beyond the search if the whole frame matches there too.
- If the brightest beads all trail the same way in time, as with a close echo or a slow amplifier, it's
  their tops that are lined up, and not their centers.
- If part of a channel's lines is left out as the instrument's, its beads only count if two that are
  clear of that part agree.

### Measuring a pool
- A pool is measured as well whichever way its frames start, and with fractional lines. But if frames of
  just three lines start both ways, it's measured from those that start as its first one does. They all
  share that delay.
- A specimen that moves between frames isn't taken for a delay. So a channel shows none if a pool's odd
  frames only mesh with its even ones, and not by themselves, as may two frames with a jump between them.

### The results
- A delay is applied in whole samples, half to each direction, and leftward lines take the odd one.
  Samples are never split or interpolated. All channels of a frame share its delay.
- A stack's mean is rounded to the nearest whole number, and a half upward.
- A projection's total is only refused if the whole recording's doesn't fit: in 0 to 2^32 - 1, or
  -2^31 to 2^31 - 1 if it's signed.
- The correlation in delays.csv is that of the whole frame, less what was left out as the instrument's.
  So it may be low for a few beads on a noisy background, even though they were measured well. A pool's
  is that of its frames' sum, so it may be above 0.7, or below their own.
- Frames and channels are numbered from 1. A stack of 4 GiB or more is a BigTIFF.
- If no frame is measured or pooled, the message suggests `--delay`. With more than one group, it also
  suggests `--pool`, or a larger one.
- If someone else puts a file in the folder during a run, it's left alone. If it has the name of one
  of the results, the run fails.
- A run that's killed leaves files that end in `.partial`. Empty the folder before using it again.
