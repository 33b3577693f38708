// What a pixel's total has to be, said a sample at a time. Both sets of shuffles are proved to give
// this, so it must share no logic with them. None of it is built into the program.
import ./samples { Format }
import ./sweep { Layout }
import ./timing { Direction }

// A window is a line's kept samples. This is one of its 16-bit words, or 0 beyond its ends.
pub spec fn word(window: [u8], index: Int) -> u16 {
  if 0 <= index < window.size / 2 { window.load_le16(2 * index) } else { 0 }
}

pub spec fn value(raw: u16, format: Format) -> Int {
  if format.is_signed and raw >= 32_768 { Int(raw) - 65_536 } else { Int(raw) }
}

pub spec fn sample(window: [u8], format: Format, channel: Int, tick: Int) -> Int {
  value(word(window, tick * format.channels + channel), format)
}

// The sum of one channel's samples at the ticks in `from..to`.
pub spec fn sum(window: [u8], format: Format, channel: Int, from: Int, to: Int) -> Int {
  decreases to - from
  claim if from <= to { -32_768 * (to - from) <= result <= 65_535 * (to - from) }

  if to <= from { return 0 }
  sum(window, format, channel, from, to - 1) + sample(window, format, channel, to - 1)
}

// The tick at which the beam crosses the left edge of a pixel. One past the last pixel, it's the
// picture's right edge.
pub spec fn crossing(layout: Layout, direction: Direction, pixel: Int) -> Int {
  edge = layout.edges.get(pixel) else 0
  match direction {
    :rightward => edge - layout.edges[0]
    :leftward => layout.edges[layout.edges.size - 1] - edge
  }
}

// A pixel has the ticks in `first_tick..end_tick`.
pub spec fn first_tick(layout: Layout, direction: Direction, pixel: Int) -> Int {
  crossing(layout, direction, if direction is :rightward { pixel } else { pixel + 1 })
}

pub spec fn end_tick(layout: Layout, direction: Direction, pixel: Int) -> Int {
  crossing(layout, direction, if direction is :rightward { pixel + 1 } else { pixel })
}

pub spec fn of_pixel(
  layout: Layout,
  direction: Direction,
  window: [u8],
  format: Format,
  channel: Int,
  pixel: Int,
) -> Int {
  (from, to) = (first_tick(layout, direction, pixel), end_tick(layout, direction, pixel))
  sum(window, format, channel, from, to)
}

// In either direction, each tick of a window is in one pixel, and only one.
pub proof fn each_tick_has_one_pixel(layout: Layout, direction: Direction, tick: Int) {
  require 0 <= tick < layout.kept()
  claim range_list(0, layout.width())
      .count(p => first_tick(layout, direction, p) <= tick < end_tick(layout, direction, p))
    == 1

  pixels_with_tick(layout, direction, tick, layout.width())
}

proof fn pixels_with_tick(layout: Layout, direction: Direction, tick: Int, pixels: Int) {
  require 0 <= tick < layout.kept(), 0 <= pixels <= layout.width()
  claim range_list(0, pixels)
      .count(p => first_tick(layout, direction, p) <= tick < end_tick(layout, direction, p))
    == Int((tick < crossing(layout, direction, pixels)) == (direction is :rightward))

  if pixels > 0 { pixels_with_tick(layout, direction, tick, pixels - 1) }
}

// No light is lost or counted twice: a line's pixels add up to just what its samples do.
pub proof fn pixels_add_up(
  layout: Layout,
  direction: Direction,
  window: [u8],
  format: Format,
  channel: Int,
) {
  claim range_list(0, layout.width())
      .sum(p => of_pixel(layout, direction, window, format, channel, p))
    == range_list(0, layout.kept()).sum(tick => sample(window, format, channel, tick))

  left_pixels_add_up(layout, direction, window, format, channel, layout.width())
  sum_is_plain(window, format, channel, layout.kept())
}

proof fn sum_is_plain(window: [u8], format: Format, channel: Int, to: Int) {
  claim sum(window, format, channel, 0, to)
    == range_list(0, to).sum(tick => sample(window, format, channel, tick))

  if to > 0 { sum_is_plain(window, format, channel, to - 1) }
}

proof fn left_pixels_add_up(
  layout: Layout,
  direction: Direction,
  window: [u8],
  format: Format,
  channel: Int,
  pixels: Int,
) {
  require 0 <= pixels <= layout.width()
  claim range_list(0, pixels).sum(p => of_pixel(layout, direction, window, format, channel, p))
    == match direction {
      :rightward => sum(window, format, channel, 0, crossing(layout, direction, pixels))
      :leftward => sum(window, format, channel, crossing(layout, direction, pixels), layout.kept())
    }

  if pixels > 0 {
    left_pixels_add_up(layout, direction, window, format, channel, pixels - 1)
    spec (from, to) =
      (first_tick(layout, direction, pixels - 1), end_tick(layout, direction, pixels - 1))
    pixel_is_kept(layout, direction, pixels - 1)
    sums_join(window, format, channel, 0, from, to)
    sums_join(window, format, channel, from, to, layout.kept())
  }
}

// A pixel's total is the same whatever the other channels hold.
pub proof fn other_channels_never_show(
  layout: Layout,
  direction: Direction,
  window: [u8],
  other: [u8],
  format: Format,
  channel: Int,
  pixel: Int,
) {
  require 0 <= channel < format.channels, other.size == window.size
  require every at in 0..window.size {
    if at / 2 % format.channels == channel { other[at] == window[at] }
  }

  claim of_pixel(layout, direction, window, format, channel, pixel)
    == of_pixel(layout, direction, other, format, channel, pixel)

  prove every tick: Int {
    sample(window, format, channel, tick) == sample(other, format, channel, tick)
  }
}

pub proof fn sums_join(
  window: [u8],
  format: Format,
  channel: Int,
  from: Int,
  middle: Int,
  to: Int,
) {
  require from <= middle <= to
  claim sum(window, format, channel, from, middle) + sum(window, format, channel, middle, to)
    == sum(window, format, channel, from, to)
}

pub proof fn pixel_is_kept(layout: Layout, direction: Direction, pixel: Int) {
  require 0 <= pixel < layout.width()
  claim 0
    <= first_tick(layout, direction, pixel)
    < end_tick(layout, direction, pixel)
    <= layout.kept()
  claim end_tick(layout, direction, pixel) - first_tick(layout, direction, pixel)
    == layout.samples_in(pixel)
}
