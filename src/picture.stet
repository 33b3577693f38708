// Turns a frame's lines into a straight picture for each channel.
import cpu/simd512
import ./gather { Gatherer }
import ./samples { Format }
import ./sweep { Layout }
import ./timing { Direction }
import ./wide_gather { lines_at_once }

// What a pixel holds. Pixels near the edges gather more samples, so their totals look brighter.
pub table PixelValue | bytes: Size {
  mean               | 2
  total              | 4
}

type Plan = narrow(gather.Plan) | wide(wide_gather.Plan)

// All that's worked out once, and used for every frame.
pub type Straightener {
  pub readonly layout: Layout,
  format: Format,
  value: PixelValue,
  rightward: Plan,
  leftward: Plan,
  divisors: Divisors,
}
  claim is_plan(@rightward, @layout, :rightward, @format)
  claim is_plan(@leftward, @layout, :leftward, @format)

spec fn is_plan(plan: Plan, layout: Layout, direction: Direction, format: Format) -> Bool {
  match plan {
    :narrow(narrow) => narrow.layout == layout and narrow.direction == direction
    :wide(wide) => wide.layout == layout and wide.direction == direction and wide.format == format
  }
}

pub fn Straightener.new(layout: Layout, format: Format, value: PixelValue) -> Straightener {
  Straightener {
    layout,
    format,
    value,
    rightward: plan_for(layout, :rightward, format),
    leftward: plan_for(layout, :leftward, format),
    divisors: Divisors(List.filled_by(layout.width(), pixel => layout.samples_in(pixel))),
  }
}

fn plan_for(layout: Layout, direction: Direction, format: Format) -> Plan {
  if wide_gather.suits(layout, format) {
    :wide(wide_gather.Plan(layout, direction, format))
  } else {
    :narrow(gather.Plan(layout, direction))
  }
}

// Each channel's pixels, row after row, as little-endian numbers that are signed if the samples
// are.
pub type Canvas { pub readonly pictures: List<List<u8>>, gatherer: Gatherer, totals: List<i32> }

pub fn Straightener.canvas(self, rows: Size) -> Canvas {
  Canvas {
    pictures: List.filled_by(@format.channels, _ => List.filled(rows * @row_bytes(), u8(0))),
    gatherer: Gatherer(@layout.width()),
    totals: List.filled(lines_at_once * @format.channels * wide_gather.padded(@layout.width()), 0),
  }
}

fn Straightener.row_bytes(self) -> Size { @layout.width() * @value.bytes }

// Draws every other row of each channel's picture, from `top` down. A window is a line's kept
// samples.
pub fn Straightener.draw(
  self,
  top: Size,
  direction: Direction,
  windows: [[u8]],
  edit canvas: Canvas,
) {
  match if direction is :rightward { @rightward } else { @leftward } {
    :narrow(plan) => for line, window in windows {
      for channel, edit picture in canvas.pictures {
        canvas.gatherer.gather(plan, window, @format, channel)
        @store(canvas.gatherer.totals, edit picture.chunk(top + 2 * line, @row_bytes()))
      }
    }
    :wide(plan) => for first in 0..windows.size by lines_at_once {
      lines = windows[first..].first_items(lines_at_once)
      stride = wide_gather.padded(@layout.width())
      plan.gather(lines, edit canvas.totals[..lines.size * @format.channels * stride])
      for line in 0..lines.size {
        for channel, edit picture in canvas.pictures {
          totals = canvas.totals.chunk(line * @format.channels + channel, stride)[..@layout.width()]
          @store(totals, edit picture.chunk(top + 2 * (first + line), @row_bytes()))
        }
      }
    }
  }
}

fn Straightener.store(self, totals: [i32], edit pixels: [u8]) {
  match @value {
    :mean => @divisors.store_means(totals, edit pixels)
    :total => store_totals(totals, edit pixels)
  }
}

// A mean is rounded to the nearest whole number, and a half upward. Multiplying is much faster than
// dividing, and just as exact here. Each offset keeps the quotient at least 1 / (2 * count) from a
// whole number, and the product is off by less than a billionth, or by 1/170 in single precision.
type Divisors = single(Factors<F32>) | double(Factors<F64>)
type Factors<T> { reciprocals: List<T>, offsets: List<T> }

const max_single_count = 64

fn Divisors.new(counts: [Int]) -> Divisors {
  reciprocals = counts.map(count => 1.0 / F64(count))
  offsets = counts.map(count => (F64(count / 2) + 0.5) / F64(count))
  if counts.any(count => count > max_single_count) {
    return :double(Factors { reciprocals, offsets })
  }

  :single(Factors { reciprocals: reciprocals.map(x => F32(x)), offsets: offsets.map(x => F32(x)) })
}

// The low 16 bits of a mean are right for signed samples and for unsigned ones.
simd fn Divisors.store_means(self, totals: [i32], edit pixels: [u8]) {
  require pixels.size == 2 * totals.size

  simd512.enable()
  match self {
    :single(factors) => {
      (reciprocals, offsets) = (factors.reciprocals[..totals.size], factors.offsets[..totals.size])
      for p in 0..totals.size {
        mean = F32(totals[p]).mul_add(reciprocals[p], offsets[p]).floor()
        pixels.store_le16(2 * p, u16.wrap(mean.to_int_clamped(-32_768, 65_535)))
      }
    }
    :double(factors) => {
      (reciprocals, offsets) = (factors.reciprocals[..totals.size], factors.offsets[..totals.size])
      for p in 0..totals.size {
        mean = (F64(totals[p]) * reciprocals[p] + offsets[p]).floor()
        pixels.store_le16(2 * p, u16.wrap(mean.to_int_clamped(-32_768, 65_535)))
      }
    }
  }
}

simd fn store_totals(totals: [i32], edit pixels: [u8]) {
  require pixels.size == 4 * totals.size

  for p in 0..totals.size { pixels.store_le32(4 * p, u32.wrap(totals[p])) }
}
