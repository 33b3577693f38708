// Turns a frame into a straight picture for each channel.
import ./frame { Frame }
import ./gather { Gatherer, Plan }
import ./sweep { Layout }
import ./timing

// What a pixel holds. Pixels near the edges gather more samples, so their totals look brighter.
pub table PixelValue | bytes: Size {
  mean               | 2
  total              | 4
}

// All that's worked out once, and used for every frame.
pub type Straightener {
  layout: Layout,
  value: PixelValue,
  rightward: Plan,
  leftward: Plan,
  counts: List<F64>,
  reciprocals: List<F64>,
}

pub fn Straightener.new(layout: Layout, value: PixelValue) -> Straightener {
  counts = List.filled_by(layout.width(), pixel => F64(layout.samples_in(pixel)))
  reciprocals = counts.map(count => 1.0 / count)
  Straightener {
    layout,
    value,
    rightward: Plan(layout, :rightward),
    leftward: Plan(layout, :leftward),
    counts,
    reciprocals,
  }
}

// Returns each channel's pixels, row after row, as little-endian numbers that are signed if the
// samples are.
pub fn Straightener.pictures(self, frame: Frame, delay: Int) -> List<List<u8>> {
  row_bytes = @layout.width() * @value.bytes
  var pictures =
    List.filled_by(frame.format.channels, _ => { List.filled(frame.lines.size * row_bytes, u8(0)) })
  var gatherer = Gatherer(@layout.width())
  for row, line in frame.lines {
    plan = if line.direction is :rightward { @rightward } else { @leftward }
    window = frame.ticks(row, timing.window_start(@layout, line.direction, delay), @layout.kept())
    for channel in 0..frame.format.channels {
      gatherer.gather(plan, window, frame.format, channel)
      edit pixels = pictures[channel][row * row_bytes..(row + 1) * row_bytes]
      match @value {
        :mean => store_means(gatherer.totals, @counts, @reciprocals, edit pixels)
        :total => store_totals(gatherer.totals, edit pixels)
      }
    }
  }

  pictures
}

// Rounds each mean to the nearest whole number, and a half upward. Multiplying is much faster than
// dividing, and just as exact here: the extra quarter keeps the quotient at least 1/131,072 from a
// whole number, and the product is off by less than a billionth.
simd fn store_means(totals: [i32], counts: [F64], reciprocals: [F64], edit pixels: [u8]) {
  require counts.size == totals.size, reciprocals.size == totals.size
  require pixels.size == 2 * totals.size

  for p in 0..totals.size {
    mean = ((F64(totals[p]) + 0.5 * counts[p] + 0.25) * reciprocals[p]).floor()

    // The low 16 bits are right for signed samples and for unsigned ones.
    pixels.store_le16(2 * p, u16.wrap(mean.to_int_clamped(-32_768, 65_535)))
  }
}

simd fn store_totals(totals: [i32], edit pixels: [u8]) {
  require pixels.size == 4 * totals.size

  for p in 0..totals.size { pixels.store_le32(4 * p, u32.wrap(totals[p])) }
}
