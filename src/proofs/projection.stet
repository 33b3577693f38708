// What a projection has to be, said a pixel at a time. It must share no logic with the code.
part of projection

// With no more frames than this, no sum can wrap.
const max_frames = 1 << 32

// A pixel's total over the first `frames` frames, each at its own delay.
spec fn total_of(
  source: Recording,
  layout: Layout,
  stream: [u8],
  choices: [Choice],
  frames: Int,
  row: Int,
  channel: Int,
  p: Int,
) -> Int {
  decreases frames
  claim if frames >= 0 { -frames * (1 << 31) <= result <= frames * ((1 << 31) - 1) }

  if not (0 < frames <= choices.size and 0 <= p < layout.width()) { return 0 }
  frame = frames - 1
  direction = source.timing.direction_of(frame, row)
  window = kept_of(layout, source, stream, frame, row, choices[frame].delay())
  proof model.pixel_is_kept(layout, direction, p)
  total_of(source, layout, stream, choices, frame, row, channel, p)
    + model.of_pixel(layout, direction, window, source.format, channel, p)
}

spec fn totals_of(
  source: Recording,
  layout: Layout,
  stream: [u8],
  choices: [Choice],
  row: Int,
  channel: Int,
) -> [Int] {
  range_list(0, layout.width())
    .map(p => total_of(source, layout, stream, choices, choices.size, row, channel, p))
}

// The first `count` pixels of a row of means. Each is the nearest whole number, and a half goes up.
spec fn mean_bytes(totals: [Int], layout: Layout, frames: Int, count: Int) -> [u8] {
  decreases count

  if not (0 < count <= min(totals.size, layout.width()) and frames > 0) { return [] }
  samples = frames * (layout.edges[count] - layout.edges[count - 1])
  mean = (2 * totals[count - 1] + samples).floor_div(2 * samples)
  mean_bytes(totals, layout, frames, count - 1) + u16.wrap(mean).le_bytes()
}

spec fn fits_32_bits(total: Int, is_signed: Bool) -> Bool {
  if is_signed { -(1 << 31) <= total < 1 << 31 } else { 0 <= total < 1 << 32 }
}

// The first `count` pixels of a row of totals. No bytes can stand for one that doesn't fit.
spec fn total_bytes(totals: [Int], is_signed: Bool, count: Int) -> [u8] {
  decreases count

  if not (0 < count <= totals.size and fits_32_bits(totals[count - 1], is_signed)) { return [] }
  total_bytes(totals, is_signed, count - 1) + u32.wrap(totals[count - 1]).le_bytes()
}

// The rows in `top..end` of a channel's projection.
spec fn rows_of(
  source: Recording,
  layout: Layout,
  value: PixelValue,
  stream: [u8],
  choices: [Choice],
  channel: Int,
  top: Int,
  end: Int,
) -> [u8] {
  decreases end - top

  if end <= top { return [] }
  totals = totals_of(source, layout, stream, choices, end - 1, channel)
  rows_of(source, layout, value, stream, choices, channel, top, end - 1) + match value {
    :mean => mean_bytes(totals, layout, choices.size, totals.size)
    :total => total_bytes(totals, source.format.is_signed, totals.size)
  }
}

proof fn rounds_to_nearest(total: Int, count: Int) {
  require count > 0
  claim (total + count / 2).floor_div(count) == (2 * total + count).floor_div(2 * count)
}

proof fn rows_join(
  source: Recording,
  layout: Layout,
  value: PixelValue,
  choices: [Choice],
  channel: Int,
  middle: Int,
  end: Int,
) {
  require 0 <= middle <= end
  claim every stream: List<u8> {
    rows_of(source, layout, value, stream, choices, channel, 0, middle)
        + rows_of(source, layout, value, stream, choices, channel, middle, end)
      == rows_of(source, layout, value, stream, choices, channel, 0, end)
  }

  if middle < end {
    rows_join(source, layout, value, choices, channel, middle, end - 1)
  }
}

spec fn has_shape(sums: [List<List<Int>>], channels: Int, width: Int) -> Bool {
  every row in sums {
    row.size == channels and every own in row { own.size == width }
  }
}

spec fn has_totals(
  sums: [List<Int>],
  source: Recording,
  layout: Layout,
  stream: [u8],
  choices: [Choice],
  frames: Int,
  row: Int,
) -> Bool {
  every channel, own in sums {
    every p, sum in own {
      sum == total_of(source, layout, stream, choices, frames, row, channel, p)
    }
  }
}
