// Adds up a pool's frames, sample by sample, into one frame that has all their light. It's only
// measured, and never drawn.
//
// Only lines that sweep the same way are added together, so a frame that starts the other way is
// moved up by a row. Each frame still gives light to both directions alike, so a specimen that
// moves is smeared, and one direction isn't shifted against the other.
import cores
import io
import cpu/simd512
import ./frame { Frame, Strip }
import ./recording { Recording }
import ./samples { Format }
import ./timing { Line }

// About this much of every frame is added at a time, so that the totals stay in a core's own cache.
const strip_bytes = 64 << 10

// This many samples always fit in a 32-bit total.
const max_exact_frames = 1 << 16

// A row is worked on in blocks of this many ticks, so each place in a block keeps to one channel.
const block_ticks = 64

type Shift = Int where 0 <= it <= 16

// Unsigned 16-bit samples. Each channel's totals have had their lowest taken off, which measuring
// ignores, and then as few low bits dropped as would make them fit. A mean would lose lone photons.
data Row { bytes: List<u8>, shifts: List<Shift> }

// `shifts` has each channel's largest, which every row is brought to as it's read.
pub type Overlay {
  pub readonly frames: List<Size>,
  summed: List<Row>,
  shifts: List<Shift>,
  lines: List<Line>,
  strip: List<u8> = [],
}

// Nothing within `margin` of a line's ends is measured, so a marker pulse there mustn't cost the
// rest its low bits, and is cut off. This uses all the cores, unless it's called from one of
// several.
pub fn Overlay.new(source: Recording, pool: [Size], margin: Size) -> Overlay {
  require not pool.is_empty()

  timing = source.timing

  // Moving a frame up loses an odd last row, which a frame of three can't spare.
  alike = pool.filter(frame => timing.start_alike(frame, pool[0]))
  (frames, rows) = if alike.size == pool.size or timing.rows <= 3 {
    (alike[..], timing.rows)
  } else {
    (pool, timing.rows / 2 * 2)
  }

  row_size = timing.line_samples() * source.format.channels
  height = strip_bytes.ceil_div(2 * row_size)
  tops: List<Size> = List.filled_by(rows.ceil_div(height), i => i * height)
  summed = cores.fold(
    tops,
    :in_order,
    List<Row>(),
    top => add_up(source, frames, pool[0], top, min(top + height, rows))
      .chunks(row_size)
      .map(totals => narrowed(totals, source.format.channels, margin)),
    (edit so_far, take more) => so_far.append(more),
  )

  first_lines = timing.lines(pool[0])
  Overlay {
    frames,
    shifts: List.filled_by(source.format.channels, channel => {
      summed.map(row => row.shifts[channel]).max() else panic("a frame has a row")
    }),
    summed,
    lines: List.filled_by(rows, row => Line {
      ..first_lines[row],
      start: row * timing.line_samples(),
    }),
  }
}

// The totals of the rows in `top..end`. If there are so many frames that those could overflow, it's
// the mean of several batches' totals.
pub fn add_up(
  source: Recording,
  frames: [Size],
  first: Size,
  top: Size,
  end: Size,
  batch_size: Size = max_exact_frames,
) -> List<u32> {
  batches = frames.size.ceil_div(batch_size)
  if batches == 1 { return add_batch(source, frames, first, top, end) }

  var totals = List.filled((end - top) * source.timing.line_samples() * source.format.channels, 0)
  for batch in frames.chunks(batch_size) {
    for i, part in add_batch(source, batch, first, top, end) { totals[i] += Int(part) }
  }

  totals.map(total => u32(total / batches))
}

// A frame that doesn't start as `first` does is moved up. Its top row goes round to the bottom,
// which keeps the height that a glitch needs to be told from a bead.
fn add_batch(source: Recording, frames: [Size], first: Size, top: Size, end: Size) -> List<u32> {
  (rows, row_size) = (source.timing.rows, source.timing.line_samples() * source.format.channels)
  var totals = List.filled((end - top) * row_size, u32(0)), buffer = List<u8>()
  for frame in frames {
    lift = Int(not source.timing.start_alike(frame, first))
    for (from, to) in [(top + lift, min(end + lift, rows)), (0, end + lift - rows)] {
      if from >= to { continue }
      source.each_row(frame, from, to, edit buffer, (row, ticks) => {
        at = (row - lift).floor_mod(rows) - top
        add_samples(ticks, source.format.sign_bit(), edit totals.chunk(at, row_size))
      })
    }
  }

  totals
}

// A batch is too small for a total to wrap, and a test for that would stop this being vectorized.
simd fn add_samples(bytes: [u8], sign_bit: u16, edit totals: [u32]) {
  require bytes.size == 2 * totals.size

  simd512.enable()
  for i in 0..totals.size {
    totals[i] = totals[i] +% u32(bytes.load_le16(2 * i) ^ sign_bit)
  }
}

simd fn narrowed(totals: [u32], channels: Size, margin: Size) -> Row {
  block = block_ticks * channels
  var lows = List.filled(block, u32.max_value()), highs = List.filled(block, u32(0))
  for part in totals[margin * channels..totals.size - margin * channels].chunks(block) {
    for k, total in part {
      (lows[k], highs[k]) = (min(lows[k], total), max(highs[k], total))
    }
  }

  for k in reverse channels..block {
    lows[k - channels] = min(lows[k - channels], lows[k])
    highs[k - channels] = max(highs[k - channels], highs[k])
  }

  shifts: List<Shift> =
    List.filled_by(channels, k => max(16 - (highs[k] - lows[k]).leading_zeros(), 0))
  (floors, drops) = (repeated(lows[..channels]), repeated(shifts.map(shift => u32(shift))))
  var bytes = List.filled(2 * totals.size, u8(0))
  for at in 0..totals.size by block {
    part = totals[at..].first_items(block)
    edit samples = bytes[2 * at..][..2 * part.size]
    for k, total in part {
      level = total.saturating_sub(floors[k]) >> Int(drops[k] & 31)
      samples.store_le16(2 * k, u16(min(level, 0xffff)))
    }
  }

  Row { bytes, shifts }
}

// A block that has each channel's value in all of that channel's places.
fn repeated(values: [u32]) -> List<u32> {
  var block = List<u32>()
  for _ in 0..block_ticks { block.extend(values) }
  block
}

pub Overlay is Frame {
  fn rows(self) -> Size { @lines.size }

  fn with_strip(edit self, top: Size, end: Size, use: fn(Strip)) fails io.Error {
    @strip.clear()
    for row in @summed[top..end] {
      start = @strip.size
      @strip.extend(row.bytes)
      if row.shifts != @shifts {
        drops = List.filled_by(@shifts.size, channel => u32(@shifts[channel] - row.shifts[channel]))
        drop_bits(repeated(drops), edit @strip[start..])
      }
    }

    use(Strip { bytes: @strip, format: Format { channels: @shifts.size }, lines: @lines[top..end] })
  }
}

simd fn drop_bits(drops: [u32], edit bytes: [u8]) {
  for at in 0..bytes.size by 2 * drops.size {
    size = min(drops.size, (bytes.size - at) / 2)
    edit samples = bytes[at..][..2 * size]
    for k in 0..size {
      samples.store_le16(2 * k, u16(u32(samples.load_le16(2 * k)) >> Int(drops[k] & 31)))
    }
  }
}
