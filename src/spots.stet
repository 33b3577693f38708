// Finds the places where one channel's lines stand out from their background.
import ./frame { Frame, Strip }

// In standard deviations of the noise, which alone lights about one sample in 4,000.
const lit_level = 3.5

// The noise is judged from up to this many samples in each of this many rows.
const noise_samples = 64
const noise_rows = 8

// The background is worked out for blocks of a line. It follows whatever is wider than twice this
// many of them, so a glow or a large cell is background, and a bead isn't.
const background_reach = 4
const wanted_blocks = 64
const min_block = 16

// Shot noise leaves holes in a bead, so a spot goes on past this many dark samples.
const max_gap = 2

// Two spots that touch are parted where the light falls to this share of the fainter one's peak.
const valley_share = 0.35

// Shot noise makes valleys too. Pieces are one spot if their centers are closer than this share of
// the sum of their widths.
const min_distance = 0.85

// A peak is a spike if both of its neighbors have under this share of its height. A bead that's two
// samples wide has a neighbor with at least half.
const spike_share = 0.2

// A smooth spot rises once and falls once. It's grainy if its other rises add up to more than this
// share of its light.
const grain_share = 0.025

// A bell curve's width at half its height, in standard deviations.
const width_in_deviations = 2.355

// Times and widths are in samples.
pub data Spot {
  row: Size,
  time: F64,   // of its center, from the start of its line
  width: F64,  // at half its height
  light: F64,  // its total above the background
  is_spike: Bool,
  is_faint: Bool = false,  // its peak is under twice what it takes to be lit
  is_grainy: Bool = false,
}

// One channel's spots in the rows that have been searched, in the order that they were recorded.
pub type Finder {
  pub readonly channel: Size,
  pub readonly spots: List<Spot> = [],
  pub readonly rows_searched: Size = 0,
  covered: F64 = 0.0,  // the sum of their widths
  threshold: F32 = 0.0,
}

pub fn Finder.new(channel: Size) -> Finder { Finder { channel } }

// Room for the work on one line, which all channels share.
pub type Workspace { samples: List<u16>, heights: List<F32> }

pub fn Workspace.new(line_samples: Size) -> Workspace {
  Workspace { samples: List.filled(line_samples, 0), heights: List.filled(line_samples, 0.0) }
}

// Readies each finder for a new frame, by judging the noise in its channel.
pub fn start(edit finders: [Finder], edit frame: any Frame, edit space: Workspace) {
  line_samples = space.samples.size
  var deviations = List.filled(finders.size, List<F32>())
  for row in 0..frame.rows() by frame.rows().ceil_div(noise_rows) {
    frame.with_strip(row, row + 1, strip => {
      for f, finder in finders {
        read_line(strip, 0, finder.channel, edit space.samples)
        subtract_background(space.samples, edit space.heights)
        for i in 0..line_samples by line_samples.ceil_div(noise_samples) {
          deviations[f].push(space.heights[i].abs())
        }
      }
    })
  }

  for f, edit finder in finders {
    finder = Finder { channel: finder.channel, threshold: threshold_for(edit deviations[f]) }
  }
}

// Beads hardly move the median, which for normal noise is 0.6745 standard deviations. If there's no
// noise, a single count is lit.
fn threshold_for(edit deviations: [F32]) -> F32 {
  deviations.sort_by(deviation => deviation)
  max(lit_level * deviations[deviations.size / 2] / 0.6745, 0.5)
}

// Searches those rows of a strip that come next. The strip starts at row `top` of the frame. It
// stops after the row in which the spots' widths add up to `enough`.
pub fn Finder.search(edit self, strip: Strip, top: Size, enough: F64, edit space: Workspace) {
  while @covered < enough and top <= @rows_searched < top + strip.lines.size {
    row = @rows_searched
    @rows_searched += 1
    read_line(strip, row - top, @channel, edit space.samples)
    if peak_over_mean(space.samples) <= @threshold { continue }
    subtract_background(space.samples, edit space.heights)
    earlier = @spots.size
    add_spots(row, space.heights, @threshold, edit @spots)
    @covered += @spots[earlier..].sum(spot => spot.width)
  }
}

// A stride that's a constant lets the usual formats be read with vectors.
simd fn read_line(strip: Strip, row: Size, channel: Size, edit samples: [u16]) {
  line = strip.ticks(row, 0, samples.size)[2 * channel..]
  sign_bit = strip.format.sign_bit()
  match strip.format.tick_bytes() {
    2 => pick(line, 2, sign_bit, edit samples)
    4 => pick(line, 4, sign_bit, edit samples)
    stride => pick(line, stride, sign_bit, edit samples)
  }
}

inline fn pick(line: [u8], stride: Size, sign_bit: u16, edit samples: [u16]) {
  require line.size >= stride * (samples.size - 1) + 2

  for i in 0..samples.size { samples[i] = line.load_le16(stride * i) ^ sign_bit }
}

inline fn mean(samples: [u16]) -> F32 {
  require samples.size <= 1 << 24

  var total: u64 = 0
  for sample in samples { total += u64(sample) }
  F32(total) / F32(samples.size)
}

simd fn peak_over_mean(samples: [u16]) -> F32 {
  var peak: u16 = 0
  for sample in samples { peak = max(peak, sample) }
  F32(peak) - mean(samples)
}

// Taking the lowest mean near each block erases the beads, and the highest of those restores the
// rest. That looks one block further, so that the upper end of a sloping block isn't lit.
simd fn subtract_background(samples: [u16], edit heights: [F32]) {
  block = samples.size.ceil_div(wanted_blocks).round_up(min_block)
  var means = List<F32>()
  for part in samples.chunks(block) { means.push(mean(part)) }
  floors = pick_nearby(means, background_reach, (a, b) => if a < b { a } else { b })
  levels = pick_nearby(floors, background_reach + 1, (a, b) => if a > b { a } else { b })
  for b, level in levels {
    part = samples.chunk_up_to(b, block)
    edit above = heights[b * block..][..part.size]
    for i in 0..part.size { above[i] = F32(part[i]) - level }
  }
}

inline fn pick_nearby(values: [F32], reach: Size, choose: fn(F32, F32) -> F32) -> List<F32> {
  var chosen = copy values
  for step in 1..=min(reach, values.size) {
    for i in 0..values.size - step { chosen[i] = choose(chosen[i], values[i + step]) }
    for i in 0..values.size - step { chosen[i + step] = choose(chosen[i + step], values[i]) }
  }

  chosen
}

simd fn next_lit(heights: [F32], from: Size, threshold: F32) -> Int? {
  for i, height in heights[from..] {
    if height > threshold { return from + i }
  }

  none
}

fn add_spots(row: Size, heights: [F32], threshold: F32, edit spots: List<Spot>) {
  for (start, end) in pieces(heights, threshold) {
    spot = describe(row, heights[start..end], start, threshold)
    if edit spots.last() is some(last)
        and last.row == row
        and spot.time - last.time < min_distance * (spot.width + last.width) {
      last = joined(last, spot)
    } else {
      spots.push(spot)
    }
  }
}

fn joined(a: Spot, b: Spot) -> Spot {
  light = a.light + b.light
  time = (a.light * a.time + b.light * b.time) / light
  spread = [a, b].sum(part => {
    part.light * (part.width.powi(2) + (width_in_deviations * (part.time - time)).powi(2))
  })

  Spot {
    row: a.row,
    time,
    width: (spread / light).sqrt(),
    light,
    is_spike: a.is_spike and b.is_spike,
    is_faint: a.is_faint and b.is_faint,
    is_grainy: true,
  }
}

// Where each piece of the lit samples starts and ends.
fn pieces(heights: [F32], threshold: F32) -> List<(Size, Size)> {
  var found = List<(Size, Size)>(), end = 0
  while next_lit(heights, end, threshold) is some(start) {
    end = start + 1
    while heights[end..].first_items(max_gap + 1).any(height => height > threshold) { end += 1 }

    // A faint spot has much of its light in the samples just beside the lit ones.
    part_at_valleys(heights, max(start - 1, 0), min(end + 1, heights.size), edit found)
  }

  found
}

// The heights are smoothed, so that a single hole isn't a valley.
fn part_at_valleys(heights: [F32], first: Size, end: Size, edit found: List<(Size, Size)>) {
  var start = first, peak: F32 = 0.0, valley: F32 = 0.0, valley_at = first
  for i in first + 1..end - 1 {
    height = max(heights[i - 1], 0.0) + 2.0 * max(heights[i], 0.0) + max(heights[i + 1], 0.0)
    if valley < valley_share * min(peak, height) {
      found.push((start, valley_at))
      (start, peak) = (valley_at, 0.0)
    }

    if height > peak or height < valley {
      (peak, valley, valley_at) = (max(peak, height), height, i)
    }
  }

  found.push((start, end))
}

fn describe(row: Size, heights: [F32], start: Size, threshold: F32) -> Spot {
  var light = 0.0, moment = 0.0, second_moment = 0.0, peak = 0, climb = 0.0, before = 0.0
  for i, signed in heights {
    height = F64(max(signed, 0.0))
    light += height
    moment += height * F64(i)
    second_moment += height * F64(i) * F64(i)
    climb += max(height - before, 0.0)
    before = height
    if signed > heights[peak] { peak = i }
  }

  center = moment / light
  shoulder = max(heights.get(peak - 1) else 0.0, heights.get(peak + 1) else 0.0)
  Spot {
    row,
    time: F64(start) + center + 0.5,
    // Even a single sample has a variance of a twelfth.
    width: width_in_deviations * max(second_moment / light - center * center, 1.0 / 12.0).sqrt(),
    light,
    is_spike: shoulder < spike_share * heights[peak],
    is_faint: heights[peak] < 2.0 * threshold,
    is_grainy: climb - F64(heights[peak]) > grain_share * light,
  }
}
