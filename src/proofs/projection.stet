// What a projection has to be, said a pixel at a time. It must share no logic with the code.
part of projection

// With no more frames than this, no sum can wrap.
const max_frames = 1 << 32

// A pixel's total over the first `frames` frames, each at its own delay.
spec fn total_of(
  source: Recording,
  layout: Layout,
  stream: [u8],
  choices: [Choice],
  frames: Int,
  row: Int,
  channel: Int,
  p: Int,
) -> Int {
  decreases frames
  claim if frames >= 0 { -frames * (1 << 31) <= result <= frames * ((1 << 31) - 1) }

  if not (0 < frames <= choices.size and 0 <= p < layout.width()) { return 0 }
  frame = frames - 1
  direction = source.timing.direction_of(frame, row)
  window = kept_of(layout, source, stream, frame, row, choices[frame].delay())
  proof model.pixel_is_kept(layout, direction, p)
  total_of(source, layout, stream, choices, frame, row, channel, p)
    + model.of_pixel(layout, direction, window, source.format, channel, p)
}

spec fn has_shape(sums: [List<List<Int>>], channels: Int, width: Int) -> Bool {
  every row in sums {
    row.size == channels and every own in row { own.size == width }
  }
}

spec fn has_totals(
  sums: [List<Int>],
  source: Recording,
  layout: Layout,
  stream: [u8],
  choices: [Choice],
  frames: Int,
  row: Int,
) -> Bool {
  every channel, own in sums {
    every p, sum in own {
      sum == total_of(source, layout, stream, choices, frames, row, channel, p)
    }
  }
}
