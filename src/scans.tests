// Made-up recordings with any timing and channels, and what the plain versions make of them.
import random
import ./frame { Strip }
import ./measure { Measurement }
import ./plain
import ./plain_measure
import ./plain_overlay
import ./samples { Format }
import ./sweep { Layout }
import ./timing { Direction, Line, LineLength, Timing }

pub const lengths: List<LineLength> = [150.5, 160, 171.3, 203.9, 217, 256.1]

// A stream, and its settings. Lines are `tenths / 10` samples apart.
pub data Scan {
  stream: List<u8>,
  frames: Size,
  format: Format,
  timing: Timing,
  tenths: Size,
  layout: Layout,
}

pub fn Scan.lines(self, frame: Size) -> List<Line> {
  List.filled_by(@timing.rows, row => {
    line = frame * (@timing.rows + @timing.flyback) + row
    is_rightward = (line % 2 == 0) == (@timing.first_line is :rightward)
    Line {
      start: @timing.start + line * @tenths / 10,
      direction: if is_rightward { :rightward } else { :leftward },
    }
  })
}

// Every sample is noise, but one channel has stripes too, in each frame that has a lag.
pub fn draw(
  edit rng: random.Rng,
  rows: Size,
  channels: Size,
  line_length: LineLength,
  lags: [Int?],
) -> Scan {
  tenths = line_length.units / 100_000_000
  size = tenths / 10
  timing = Timing {
    line_length,
    rows,
    flyback: rng.below(4),
    start: rng.below(50),
    first_line: Direction.all[rng.below(2)],
  }

  ticks = timing.start + lags.size * (rows + timing.flyback) * tenths / 10
  var scan = Scan {
    stream: rng.bytes(2 * channels * ticks).map(byte => byte % 4),
    frames: lags.size,
    format: Format { channels, is_signed: rng.chance(0.5) },
    timing,
    tenths,
    layout: Layout(:sine, size, rng.between(1, 24), 0.85),
  }

  (lit, stripes) = (rng.below(channels), rng.bytes(size / 4 + 1))
  for frame, own in lags {
    lag = own else continue
    for line in scan.lines(frame) {
      for i in 4..size - 4 {
        place = if line.direction is :rightward { i - lag } else { size - 1 - i + lag }
        scan.stream[2 * ((line.start + i) * channels + lit) + 1] = stripes[place / 4] / 2
      }
    }
  }

  // The samples straddle the value at which signed and unsigned ones differ.
  offset: u8 = if scan.format.is_signed { 0xc0 } else { 0x40 }
  for at in 1..scan.stream.size by 2 { scan.stream[at] = scan.stream[at] +% offset }
  scan
}

// Swaps this share of a frame's samples for noise, which lowers its correlation.
pub fn Scan.speckle(edit self, edit rng: random.Rng, frame: Size, share: F64) {
  for line in @lines(frame) {
    for i in line.start * @format.channels..(line.start + @layout.line_samples) * @format.channels {
      if rng.chance(share) {
        @stream[2 * i + 1] = u8(rng.below(128)) +% if @format.is_signed { 0xc0 } else { 0x40 }
      }
    }
  }
}

pub fn Scan.plain_page(self, frame: Size, channel: Size, delay: Int) -> List<u8> {
  samples = plain.channel_of(@stream, @format, channel)
  var page = List<u8>()
  for line in @lines(frame) {
    kept = plain.kept_samples(
      @layout,
      line.direction,
      delay,
      samples[line.start..][..@layout.line_samples],
    )
    for total in plain.totals(@layout, line.direction, kept) { page.put_le32(u32.wrap(total)) }
  }

  page
}

// Gathers each pixel's samples from every frame, at that frame's delay, and only then divides.
pub fn Scan.plain_projection(self, channel: Size, delays: [Int], is_mean: Bool) -> List<u8> {
  (samples, width) = (plain.channel_of(@stream, @format, channel), @layout.width())
  var totals = List.filled(@timing.rows * width, 0), counts = List.filled(@timing.rows * width, 0)
  for frame, delay in delays {
    for row, line in @lines(frame) {
      recorded = samples[line.start..][..@layout.line_samples]
      kept = plain.kept_samples(@layout, line.direction, delay, recorded)
      for p, total in plain.totals(@layout, line.direction, kept) {
        totals[row * width + p] += total
      }

      for p, count in plain.totals(@layout, line.direction, kept.map(_ => 1)) {
        counts[row * width + p] += count
      }
    }
  }

  var page = List<u8>()
  for at, total in totals {
    if is_mean {
      page.put_le16(u16.wrap((2 * total + counts[at]).floor_div(2 * counts[at])))
    } else {
      page.put_le32(u32.wrap(total))
    }
  }

  page
}

fn Scan.plain_search(self) -> plain_measure.Search {
  channels: List<Size> = List.filled_by(@format.channels, channel => channel)
  plain_measure.Search { layout: @layout, max_delay: measure.usual_search(@layout), channels }
}

pub fn Scan.plain_measurement(self, frame: Size) -> Measurement? {
  @plain_search().measure(Strip { bytes: @stream, format: @format, lines: @lines(frame) })
}

fn Scan.strips(self, lines: [List<Line>]) -> List<Strip> {
  var frames = List<Strip>()
  for own in lines {
    frames.push(Strip { bytes: @stream, format: @format, lines: own })
  }

  frames
}

pub fn Scan.plain_overlay(self, pool: [Size], margin: Size) -> List<u8> {
  lines = pool.map(frame => @lines(frame))
  plain_overlay.samples(@strips(lines), @layout.line_samples, margin)
}

pub fn Scan.plain_pooled(self, pool: [Size]) -> Measurement? {
  if pool.size < 2 { return none }
  (search, size) = (@plain_search(), @layout.line_samples)
  turnaround = min(@layout.first_kept(), size - @layout.end_of_kept())
  bytes = @plain_overlay(pool, max(turnaround - search.max_delay - 1, 0))
  rows = bytes.size / (2 * size * @format.channels)
  lines = List.filled_by(rows, row => Line { start: row * size, direction: :rightward })
  own_lines = pool.map(frame => @lines(frame))
  overlay = Strip { bytes, format: Format { channels: @format.channels }, lines }
  search.measure_pool(overlay, (parity, channel) => {
    plain_overlay.totals(@strips(own_lines), size, channel, place => pool[place] % 2 == parity)
  })
}

// The command's options for reading it.
pub fn Scan.options(self) -> Text {
  "--line-samples {@tenths / 10}.{@tenths % 10} --lines {@timing.rows} --flyback {@timing.flyback}"
    + " --start {@timing.start} --first-line {@timing.first_line.name} --channels {@format.channels}"
    + " --width {@layout.width()} --fill 0.85"
    + if @format.is_signed { " --signed" } else { "" }
}
