# Notes

## Open questions about the spec
- **What do the facility's files look like?** The spec names no format. The stream is taken to be
  bare 16-bit little-endian samples with the channels interleaved, and the pictures are TIFF stacks.
- **What if no frame is reliable?** There's nothing to borrow, so the run fails, writes no pictures
  and suggests `--delay`. It doesn't guess zero.
- **Is the return sweep the mirror of the outward one?** It's taken to be: one shape serves both.
- **How blank is too blank?** The thresholds in src/measure.stet were chosen on simulated
  recordings, and haven't met a real microscope.

## Rules that must always hold
1. Every sample that's kept lands in exactly one pixel. None is lost or counted twice, whatever
   the delay.
2. My pixel totals are exactly those that a plain, sample-by-sample version gets.
3. Nothing from one detector channel ever shows up in another channel's picture.
4. When a frame's delay is reported as measured, it's the delay that makes its lines mesh.
5. A frame that's too blank to measure takes the delay of the nearest reliable frame, and I'm told.
6. My recording and my earlier results are never overwritten, and a failed run leaves nothing that
   looks like a finished picture.
