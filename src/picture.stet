// Turns a frame's lines into a straight picture for each channel.
import cpu/simd512
import ./gather { Gatherer }
import ./samples { Format }
import ./sweep { Layout }
import ./timing { Direction }
import ./totals as model
import ./wide_gather { lines_at_once }

// What a pixel holds. Pixels near the edges gather more samples, so their totals look brighter.
pub table PixelValue | bytes: Size {
  mean               | 2
  total              | 4
}

type Plan = narrow(gather.Plan) | wide(wide_gather.Plan)

// All that's worked out once, and used for every frame.
pub type Straightener {
  pub readonly layout: Layout,
  pub readonly format: Format,
  value: PixelValue,
  rightward: Plan,
  leftward: Plan,
  divisors: Divisors,
}
  claim is_plan(@rightward, @layout, :rightward, @format)
  claim is_plan(@leftward, @layout, :leftward, @format)

spec fn is_plan(plan: Plan, layout: Layout, direction: Direction, format: Format) -> Bool {
  match plan {
    :narrow(narrow) => narrow.layout == layout and narrow.direction == direction
    :wide(wide) => wide.layout == layout and wide.direction == direction and wide.format == format
  }
}

pub fn Straightener.new(layout: Layout, format: Format, value: PixelValue) -> Straightener {
  claim result.layout == layout and result.format == format and result.value == value

  Straightener {
    layout,
    format,
    value,
    rightward: plan_for(layout, :rightward, format),
    leftward: plan_for(layout, :leftward, format),
    divisors: Divisors(List.filled_by(layout.width(), pixel => layout.samples_in(pixel))),
  }
}

fn plan_for(layout: Layout, direction: Direction, format: Format) -> Plan {
  if wide_gather.suits(layout, format) {
    :wide(wide_gather.Plan(layout, direction, format))
  } else {
    :narrow(gather.Plan(layout, direction))
  }
}

// Each channel's pixels, row after row, as little-endian numbers that are signed if the samples
// are.
pub type Canvas { pub readonly pictures: List<List<u8>>, gatherer: Gatherer, totals: List<i32> }

pub fn Straightener.canvas(self, rows: Size) -> Canvas {
  claim result.pictures.size == @format.channels

  Canvas {
    pictures: List.filled_by(@format.channels, _ => List.filled(rows * @row_bytes(), u8(0))),
    gatherer: Gatherer(@layout.width()),
    totals: List.filled(lines_at_once * @format.channels * wide_gather.padded(@layout.width()), 0),
  }
}

fn Straightener.row_bytes(self) -> Size { @layout.width() * @value.bytes }

spec fn Straightener.row_of(self, picture: [u8], row: Int) -> [u8] {
  opaque

  size = @layout.width() * @value.bytes
  if 0 <= row and (row + 1) * size <= picture.size {
    picture[row * size..(row + 1) * size]
  } else {
    []
  }
}

spec fn Straightener.has_pixel(self, pixels: [u8], p: Int, total: Int) -> Bool {
  i32.min_value() <= total <= i32.max_value() and match @value {
    :mean => pixels.le16(2 * p) == @divisors.mean(p, i32(total))
    :total => pixels.le32(4 * p) == u32.wrap(total)
  }
}

spec fn Straightener.is_row(
  self,
  pixels: [u8],
  direction: Direction,
  window: [u8],
  channel: Int,
) -> Bool {
  every p in 0..@layout.width() {
    @has_pixel(pixels, p, model.of_pixel(@layout, direction, window, @format, channel, p))
  }
}

// In a row of each channel's picture, every pixel has the plain total of that channel, or its mean.
pub spec fn Straightener.shows(
  self,
  pictures: [List<u8>],
  row: Int,
  direction: Direction,
  window: [u8],
) -> Bool {
  opaque

  every channel, picture in pictures { @is_row(@row_of(picture, row), direction, window, channel) }
}

pub spec fn Straightener.same_row(
  self,
  before: [List<u8>],
  pictures: [List<u8>],
  row: Int,
) -> Bool {
  pictures.size == before.size and every channel in 0..pictures.size {
    @row_of(pictures[channel], row) == @row_of(before[channel], row)
  }
}

// Nothing has changed but `count` alternate rows, from `top` down.
pub spec fn Straightener.keeps_others(
  self,
  before: [List<u8>],
  pictures: [List<u8>],
  top: Int,
  count: Int,
) -> Bool {
  every row: Int {
    (top <= row < top + 2 * count and (row - top) % 2 == 0) or @same_row(before, pictures, row)
  }
}

// Draws every other row of each channel's picture, from `top` down. A window is a line's kept
// samples.
pub fn Straightener.draw(
  self,
  top: Size,
  direction: Direction,
  windows: [[u8]],
  edit canvas: Canvas,
) {
  require canvas.pictures.size == @format.channels
  claim every line, window in windows { @shows(canvas.pictures, top + 2 * line, direction, window) }
  claim @keeps_others(old canvas.pictures, canvas.pictures, top, windows.size)

  match if direction is :rightward { @rightward } else { @leftward } {
    :narrow(plan) => for line, window in windows {
      @draw_narrow(plan, window, top + 2 * line, edit canvas)
    }
    :wide(plan) => for first in 0..windows.size by lines_at_once {
      invariant every done in 0..min(first, windows.size) {
        @shows(canvas.pictures, top + 2 * done, direction, windows[done])
      }

      @draw_wide(plan, windows[first..].first_items(lines_at_once), top + 2 * first, edit canvas)
    }
  }
}

fn Straightener.draw_narrow(self, plan: gather.Plan, window: [u8], row: Size, edit canvas: Canvas) {
  proved require plan.layout == @layout
  claim @shows(canvas.pictures, row, plan.direction, window)
  claim @keeps_others(old canvas.pictures, canvas.pictures, row, 1)

  for channel in 0..canvas.pictures.size {
    invariant every done in 0..channel {
      @is_row(@row_of(canvas.pictures[done], row), plan.direction, window, done)
    }

    canvas.gatherer.gather(plan, window, @format, channel)
    @store(canvas.gatherer.totals, row, edit canvas.pictures[channel])
  }
}

fn Straightener.draw_wide(
  self,
  plan: wide_gather.Plan,
  windows: [[u8]],
  top: Size,
  edit canvas: Canvas,
) {
  proved require plan.layout == @layout,
    plan.format == @format,
    canvas.pictures.size == @format.channels
  claim every line, window in windows {
    @shows(canvas.pictures, top + 2 * line, plan.direction, window)
  }

  claim @keeps_others(old canvas.pictures, canvas.pictures, top, windows.size)

  stride = wide_gather.padded(@layout.width())
  edit totals = canvas.totals[..windows.size * @format.channels * stride]
  plan.gather(windows, edit totals)
  for line in 0..windows.size {
    for channel in 0..@format.channels {
      invariant every done in 0..channel {
        @is_row(@row_of(canvas.pictures[done], top + 2 * line), plan.direction, windows[line], done)
      }

      own = totals.chunk(line * @format.channels + channel, stride)[..@layout.width()]
      prove every p in 0..own.size {
        own[p] == model.of_pixel(@layout, plan.direction, windows[line], @format, channel, p)
      }

      @store(own, top + 2 * line, edit canvas.pictures[channel])
    }
  }
}

fn Straightener.store(self, totals: [i32], row: Size, edit picture: [u8]) {
  claim totals.size == @layout.width()
    and every p, total in totals { @has_pixel(@row_of(picture, row), p, total) }
  claim every other: Int {
    other == row or @row_of(picture, other) == @row_of(old picture, other)
  }

  edit pixels = picture.chunk(row, @row_bytes())
  match @value {
    :mean => @divisors.store_means(totals, edit pixels)
    :total => store_totals(totals, edit pixels)
  }
}

pub spec fn is_sum(sum: Int, before: Int, more: Int) -> Bool {
  if Int.min_value() <= before + more <= Int.max_value() { sum == before + more } else { true }
}

// Adds a row of a canvas of totals to each channel's sums.
pub fn Straightener.add_row(self, canvas: Canvas, row: Size, edit sums: [List<Int>]) {
  require @value is :total, sums.size == canvas.pictures.size
  claim every channel, own in sums { own.size == (old sums)[channel].size }
  claim every direction: Direction {
    every window: List<u8> {
      if @shows(canvas.pictures, row, direction, window) {
        every channel, own in sums {
          every p, sum in own {
            is_sum(
              sum,
              (old sums)[channel][p],
              model.of_pixel(@layout, direction, window, @format, channel, p),
            )
          }
        }
      }
    }
  }

  for channel, picture in canvas.pictures {
    add_totals(picture.chunk(row, @row_bytes()), edit sums[channel])
  }
}

// It takes 2^47 samples to make a sum wrap, and a test for that would stop this being vectorized.
simd fn add_totals(pixels: [u8], edit sums: [Int]) {
  require pixels.size == 4 * sums.size
  claim every p, sum in sums {
    is_sum(sum, (old sums)[p], i32.wrap(pixels.load_le32(4 * p)))
  }

  for p in 0..sums.size { sums[p] = sums[p] +% Int(i32.wrap(pixels.load_le32(4 * p))) }
}

// A mean is rounded to the nearest whole number, and a half upward. Multiplying is much faster than
// dividing, and just as exact here. Each offset keeps the quotient at least 1 / (2 * count) from a
// whole number, and the product is off by less than a billionth, or by 1/170 in single precision.
type Divisors = single(Factors<F32>) | double(Factors<F64>)
type Factors<T> { reciprocals: List<T>, offsets: List<T> }

const max_single_count = 64

fn Divisors.new(counts: [Int]) -> Divisors {
  reciprocals = counts.map(count => 1.0 / F64(count))
  offsets = counts.map(count => (F64(count / 2) + 0.5) / F64(count))
  if counts.any(count => count > max_single_count) {
    return :double(Factors { reciprocals, offsets })
  }

  :single(Factors { reciprocals: reciprocals.map(x => F32(x)), offsets: offsets.map(x => F32(x)) })
}

// The low 16 bits of a mean are right for signed samples and for unsigned ones.
inline fn single_mean(total: i32, reciprocal: F32, offset: F32) -> u16 {
  u16.wrap(F32(total).mul_add(reciprocal, offset).floor().to_int_clamped(-32_768, 65_535))
}

inline fn double_mean(total: i32, reciprocal: F64, offset: F64) -> u16 {
  u16.wrap((F64(total) * reciprocal + offset).floor().to_int_clamped(-32_768, 65_535))
}

// A pixel's mean comes from its own total and nothing else. That it's rounded right is only tested.
spec fn Divisors.mean(self, p: Int, total: i32) -> u16 {
  match self {
    :single(factors) =>
      single_mean(total, factors.reciprocals.get(p) else 0.0, factors.offsets.get(p) else 0.0)
    :double(factors) =>
      double_mean(total, factors.reciprocals.get(p) else 0.0, factors.offsets.get(p) else 0.0)
  }
}

simd fn Divisors.store_means(self, totals: [i32], edit pixels: [u8]) {
  require pixels.size == 2 * totals.size
  claim every p, total in totals { pixels.load_le16(2 * p) == @mean(p, total) }

  simd512.enable()
  match self {
    :single(factors) => {
      (reciprocals, offsets) = (factors.reciprocals[..totals.size], factors.offsets[..totals.size])
      for p in 0..totals.size {
        pixels.store_le16(2 * p, single_mean(totals[p], reciprocals[p], offsets[p]))
      }
    }
    :double(factors) => {
      (reciprocals, offsets) = (factors.reciprocals[..totals.size], factors.offsets[..totals.size])
      for p in 0..totals.size {
        pixels.store_le16(2 * p, double_mean(totals[p], reciprocals[p], offsets[p]))
      }
    }
  }
}

simd fn store_totals(totals: [i32], edit pixels: [u8]) {
  require pixels.size == 4 * totals.size
  claim every p, total in totals { pixels.load_le32(4 * p) == u32.wrap(total) }

  for p in 0..totals.size { pixels.store_le32(4 * p, u32.wrap(totals[p])) }
}
