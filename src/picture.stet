// Turns a frame's lines into a straight picture for each channel.
import ./gather { Gatherer, Plan }
import ./samples { Format }
import ./sweep { Layout }
import ./timing { Direction }

// What a pixel holds. Pixels near the edges gather more samples, so their totals look brighter.
pub table PixelValue | bytes: Size {
  mean               | 2
  total              | 4
}

// All that's worked out once, and used for every frame.
pub type Straightener {
  pub readonly layout: Layout,
  format: Format,
  value: PixelValue,
  rightward: Plan,
  leftward: Plan,
  counts: List<F64>,
  reciprocals: List<F64>,
}

pub fn Straightener.new(layout: Layout, format: Format, value: PixelValue) -> Straightener {
  counts = List.filled_by(layout.width(), pixel => F64(layout.samples_in(pixel)))
  reciprocals = counts.map(count => 1.0 / count)
  Straightener {
    layout,
    format,
    value,
    rightward: Plan(layout, :rightward),
    leftward: Plan(layout, :leftward),
    counts,
    reciprocals,
  }
}

// Each channel's pixels, row after row, as little-endian numbers that are signed if the samples
// are.
pub type Canvas { pub readonly pictures: List<List<u8>>, gatherer: Gatherer }

pub fn Straightener.canvas(self, rows: Size) -> Canvas {
  Canvas {
    pictures: List.filled_by(@format.channels, _ => List.filled(rows * @row_bytes(), u8(0))),
    gatherer: Gatherer(@layout.width()),
  }
}

fn Straightener.row_bytes(self) -> Size { @layout.width() * @value.bytes }

// Draws a row of every channel's picture. `window` is its line's kept samples.
pub fn Straightener.draw(self, row: Size, direction: Direction, window: [u8], edit canvas: Canvas) {
  plan = if direction is :rightward { @rightward } else { @leftward }
  for channel, edit picture in canvas.pictures {
    canvas.gatherer.gather(plan, window, @format, channel)
    edit pixels = picture.chunk(row, @row_bytes())
    match @value {
      :mean => store_means(canvas.gatherer.totals, @counts, @reciprocals, edit pixels)
      :total => store_totals(canvas.gatherer.totals, edit pixels)
    }
  }
}

// Rounds each mean to the nearest whole number, and a half upward. Multiplying is much faster than
// dividing, and just as exact here: the extra quarter keeps the quotient at least 1/131,072 from a
// whole number, and the product is off by less than a billionth.
simd fn store_means(totals: [i32], counts: [F64], reciprocals: [F64], edit pixels: [u8]) {
  require counts.size == totals.size, reciprocals.size == totals.size
  require pixels.size == 2 * totals.size

  for p in 0..totals.size {
    mean = ((F64(totals[p]) + 0.5 * counts[p] + 0.25) * reciprocals[p]).floor()

    // The low 16 bits are right for signed samples and for unsigned ones.
    pixels.store_le16(2 * p, u16.wrap(mean.to_int_clamped(-32_768, 65_535)))
  }
}

simd fn store_totals(totals: [i32], edit pixels: [u8]) {
  require pixels.size == 4 * totals.size

  for p in 0..totals.size { pixels.store_le32(4 * p, u32.wrap(totals[p])) }
}
