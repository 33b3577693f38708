// What a projection has to be, said a pixel at a time. It must share no logic with the code.
part of projection

// With no more frames than this, no sum can wrap.
const max_frames = 1 << 32

// A pixel's total over the frames in `from..to`, each at its own delay.
spec fn total_of(
  source: Recording,
  layout: Layout,
  stream: [u8],
  choices: [Choice],
  from: Int,
  to: Int,
  row: Int,
  channel: Int,
  p: Int,
) -> Int {
  decreases to - from
  claim if from <= to {
    (from - to) * (1 << 31) <= result <= (to - from) * ((1 << 31) - 1)
  }

  if not (0 <= from < to <= choices.size and 0 <= p < layout.width()) { return 0 }
  frame = to - 1
  direction = source.timing.direction_of(frame, row)
  window = kept_of(layout, source, stream, frame, row, choices[frame].delay())
  proof model.pixel_is_kept(layout, direction, p)
  total_of(source, layout, stream, choices, from, frame, row, channel, p)
    + model.of_pixel(layout, direction, window, source.format, channel, p)
}

spec fn totals_of(
  source: Recording,
  layout: Layout,
  stream: [u8],
  choices: [Choice],
  row: Int,
  channel: Int,
) -> [Int] {
  range_list(0, layout.width())
    .map(p => total_of(source, layout, stream, choices, 0, choices.size, row, channel, p))
}

// The first `count` pixels of a row of means. Each is the nearest whole number, and a half goes up.
spec fn mean_bytes(totals: [Int], layout: Layout, frames: Int, count: Int) -> [u8] {
  decreases count

  if not (0 < count <= min(totals.size, layout.width()) and frames > 0) { return [] }
  samples = frames * (layout.edges[count] - layout.edges[count - 1])
  mean = (2 * totals[count - 1] + samples).floor_div(2 * samples)
  mean_bytes(totals, layout, frames, count - 1) + u16.wrap(mean).le_bytes()
}

spec fn fits_32_bits(total: Int, is_signed: Bool) -> Bool {
  if is_signed { -(1 << 31) <= total < 1 << 31 } else { 0 <= total < 1 << 32 }
}

// The first `count` pixels of a row of totals. No bytes can stand for one that doesn't fit.
spec fn total_bytes(totals: [Int], is_signed: Bool, count: Int) -> [u8] {
  decreases count

  if not (0 < count <= totals.size and fits_32_bits(totals[count - 1], is_signed)) { return [] }
  total_bytes(totals, is_signed, count - 1) + u32.wrap(totals[count - 1]).le_bytes()
}

// The rows in `top..end` of a channel's projection.
spec fn rows_of(
  source: Recording,
  layout: Layout,
  value: PixelValue,
  stream: [u8],
  choices: [Choice],
  channel: Int,
  top: Int,
  end: Int,
) -> [u8] {
  decreases end - top

  if end <= top { return [] }
  totals = totals_of(source, layout, stream, choices, end - 1, channel)
  rows_of(source, layout, value, stream, choices, channel, top, end - 1) + match value {
    :mean => mean_bytes(totals, layout, choices.size, totals.size)
    :total => total_bytes(totals, source.format.is_signed, totals.size)
  }
}

proof fn rounds_to_nearest(total: Int, count: Int) {
  require count > 0
  claim (total + count / 2).floor_div(count) == (2 * total + count).floor_div(2 * count)
}

proof fn rows_join(
  source: Recording,
  layout: Layout,
  value: PixelValue,
  choices: [Choice],
  channel: Int,
  middle: Int,
  end: Int,
) {
  require 0 <= middle <= end
  claim every stream: List<u8> {
    rows_of(source, layout, value, stream, choices, channel, 0, middle)
        + rows_of(source, layout, value, stream, choices, channel, middle, end)
      == rows_of(source, layout, value, stream, choices, channel, 0, end)
  }

  if middle < end {
    rows_join(source, layout, value, choices, channel, middle, end - 1)
  }
}

// The sums of two runs of frames that meet add up to those of both.
proof fn totals_add_up(
  early: [List<List<Int>>],
  late: [List<List<Int>>],
  sums: [List<List<Int>>],
  source: Recording,
  layout: Layout,
  choices: [Choice],
  middle: Int,
  to: Int,
  top: Int,
) {
  require 0 <= middle <= to <= choices.size
  require has_shape(early, sums.size, source.format.channels, layout.width()),
    has_shape(late, sums.size, source.format.channels, layout.width()),
    has_shape(sums, sums.size, source.format.channels, layout.width())
  require every at, row in sums {
    every channel, own in row {
      every p, sum in own { sum == early[at][channel][p] + late[at][channel][p] }
    }
  }

  claim every stream: List<u8> {
    if has_totals(early, source, layout, stream, choices, 0, middle, top, ahead: 0)
        and has_totals(late, source, layout, stream, choices, middle, to, top, ahead: 0) {
      has_totals(sums, source, layout, stream, choices, 0, to, top, ahead: 0)
    }
  } by {
    prove every at, row in sums {
      every channel, own in row {
        every p in 0..own.size {
          total_of(source, layout, stream, choices, 0, middle, top + at, channel, p)
              + total_of(source, layout, stream, choices, middle, to, top + at, channel, p)
            == total_of(source, layout, stream, choices, 0, to, top + at, channel, p)
        }
      }
    }
  }
}

spec fn has_shape(sums: [List<List<Int>>], rows: Int, channels: Int, width: Int) -> Bool {
  sums.size == rows and every row in sums {
    row.size == channels and every own in row { own.size == width }
  }
}

// The rows from `top` down have the frames in `from..to`. The first `ahead` have the next one too.
spec fn has_totals(
  sums: [List<List<Int>>],
  source: Recording,
  layout: Layout,
  stream: [u8],
  choices: [Choice],
  from: Int,
  to: Int,
  top: Int,
  ahead: Int,
) -> Bool {
  every at, row in sums {
    is_row_total(row, source, layout, stream, choices, from, to + Int(at < ahead), top + at)
  }
}

spec fn is_row_total(
  sums: [List<Int>],
  source: Recording,
  layout: Layout,
  stream: [u8],
  choices: [Choice],
  from: Int,
  to: Int,
  row: Int,
) -> Bool {
  every channel, own in sums {
    every p, sum in own {
      sum == total_of(source, layout, stream, choices, from, to, row, channel, p)
    }
  }
}
