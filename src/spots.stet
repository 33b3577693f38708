// Finds the places where one channel's lines stand out from their background.
import sorted
import ./background { Scanner }
import ./frame { Frame, Strip }

// In standard deviations of the noise, which alone lights about one sample in 4,000.
const lit_level = 3.5

// The noise is judged from up to this many samples in each of this many rows.
const noise_samples = 64
const noise_rows = 8

// Two spots that touch are parted where the light falls to this share of the fainter one's peak.
const valley_share = 0.35

// Shot noise makes valleys too. Pieces are one spot if their centers are closer than this share of
// the sum of their widths.
const min_distance = 0.85

// A peak is a spike if both of its neighbors have under this share of its height. A bead that's two
// samples wide has a neighbor with at least half.
const spike_share = 0.2

// A smooth spot rises once and falls once. It's grainy if its other rises add up to more than this
// share of its light.
const grain_share = 0.025

// A spot's top is what's above this share of its peak, which an echo isn't.
const top_share = 0.4

// A bell curve's width at half its height, in standard deviations.
const width_in_deviations = 2.355

// Times and widths are in samples.
pub data Spot {
  row: Size,
  time: F64,   // of its center, from the start of its line
  width: F64,  // at half its height
  light: F64,  // its total above the background
  is_spike: Bool,
  is_faint: Bool = false,  // its peak is under twice what it takes to be lit
  is_grainy: Bool = false,
  lean: F64 = 0.0,  // how much later its center is than that of its top
}

// How far a spot of this width may be from where it's expected. A line of a fractional length
// starts up to a sample early, and shot noise moves a wide spot.
pub fn leeway(width: F64) -> F64 { 1.0 + width / 5.0 }

// One channel's spots in the rows that have been searched, in the order that they were recorded.
pub type Finder {
  pub readonly channel: Size,
  pub readonly spots: List<Spot> = [],
  pub readonly rows_searched: Size = 0,
  covered: F64 = 0.0,  // the sum of their widths
  threshold: F32 = 0.0,
}

pub fn Finder.new(channel: Size) -> Finder { Finder { channel } }

// Readies each finder for a new frame, by judging the noise in its channel.
pub fn start(edit finders: [Finder], edit frame: any Frame, edit scanner: Scanner) {
  step = scanner.line_samples().ceil_div(noise_samples)
  var heights = List.filled(finders.size, List<F32>())
  for row in 0..frame.rows() by frame.rows().ceil_div(noise_rows) {
    frame.with_strip(row, row + 1, strip => {
      for f, finder in finders {
        scanner.sample(strip, 0, finder.channel, step, edit heights[f])
      }
    })
  }

  for f, edit finder in finders {
    finder.spots.clear()
    (finder.rows_searched, finder.covered) = (0, 0.0)
    finder.threshold = threshold_for(heights[f])
  }
}

// Beads hardly move the median, which for normal noise is 0.6745 standard deviations. If there's no
// noise, a single count is lit.
fn threshold_for(heights: [F32]) -> F32 {
  var deviations = heights.map(height => height.abs())
  sorted.select_nth(edit deviations, deviations.size / 2, (a, b) => a < b)
  max(lit_level * deviations[deviations.size / 2] / 0.6745, 0.5)
}

// Has each finder search those rows of a strip that it comes to next. The strip starts at row `top`
// of the frame. A finder stops after the row in which its spots' widths add up to `enough`.
pub fn search(edit finders: [Finder], strip: Strip, top: Size, enough: F64, edit scanner: Scanner) {
  for row in top..top + strip.lines.size {
    for edit finder in finders {
      if finder.rows_searched != row or finder.covered >= enough { continue }
      scanner.scan(strip, row - top, finder.channel, finder.threshold)
      earlier = finder.spots.size
      add_spots(row, scanner, finder.threshold, edit finder.spots)
      finder.covered += finder.spots[earlier..].sum(spot => spot.width)
      finder.rows_searched += 1
    }
  }
}

// Has each finder go on from where it stopped to the bottom of the frame, `pitch` rows at a time.
pub fn search_remaining_rows(
  edit finders: [Finder],
  edit frame: any Frame,
  pitch: Size,
  edit scanner: Scanner,
) {
  rows = frame.rows()
  first = finders.map(finder => finder.rows_searched).min() else rows
  for top in first..rows by pitch {
    frame.with_strip(top, min(top + pitch, rows), strip => {
      search(edit finders, strip, top, F64.infinity(), edit scanner)
    })
  }
}

simd fn add_spots(row: Size, scanner: Scanner, threshold: F32, edit spots: List<Spot>) {
  for run in 0..scanner.runs() {
    (start, heights) = scanner.run(run)

    // Most are one photon, which has no valley, and is described with no loop.
    if heights.size == 3 {
      add_piece(describe(row, heights[..3], start, threshold), edit spots)
      continue
    }

    part_at_valleys(heights, (from, to) => {
      add_piece(describe(row, heights[from..to], start + from, threshold), edit spots)
    })
  }
}

inline fn add_piece(spot: Spot, edit spots: List<Spot>) {
  if edit spots.last() is some(last)
      and last.row == spot.row
      and spot.time - last.time < min_distance * (spot.width + last.width) {
    last = joined(last, spot)
  } else {
    spots.push(spot)
  }
}

fn joined(a: Spot, b: Spot) -> Spot {
  light = a.light + b.light
  time = (a.light * a.time + b.light * b.time) / light
  spread = [a, b].sum(part => {
    part.light * (part.width.powi(2) + (width_in_deviations * (part.time - time)).powi(2))
  })

  Spot {
    row: a.row,
    time,
    width: (spread / light).sqrt(),
    light,
    is_spike: a.is_spike and b.is_spike,
    is_faint: a.is_faint and b.is_faint,
    is_grainy: true,
    lean: time - if a.light >= b.light { a.time - a.lean } else { b.time - b.lean },
  }
}

// The heights are smoothed, so that a single hole isn't a valley.
inline fn part_at_valleys(heights: [F32], piece: fn(Size, Size)) {
  var start = 0, peak: F32 = 0.0, valley: F32 = 0.0, valley_at = 0
  for i in 1..heights.size - 1 {
    height = light_of(heights[i - 1]) + 2.0 * light_of(heights[i]) + light_of(heights[i + 1])
    if valley < valley_share * (if peak < height { peak } else { height }) {
      piece(start, valley_at)
      (start, peak) = (valley_at, 0.0)
    }

    // Grain makes this too hard to predict for a branch.
    moves = (height > peak) | (height < valley)
    valley = if moves { height } else { valley }
    valley_at += (i - valley_at) * Int(moves)
    peak = if height > peak { height } else { peak }
  }

  piece(start, heights.size)
}

// This is quicker than `max`, which also looks for NaNs.
inline fn light_of(height: F32) -> F32 {
  if height > 0.0 { height } else { 0.0 }
}

inline fn describe(row: Size, heights: [F32], start: Size, threshold: F32) -> Spot {
  var light = 0.0, moment = 0.0, second_moment = 0.0, climb = 0.0, before = 0.0
  var peak = 0, peak_height = heights[0]
  for i, signed in heights {
    height = F64(light_of(signed))
    light += height
    moment += height * F64(i)
    second_moment += height * F64(i) * F64(i)
    climb += if height - before > 0.0 { height - before } else { 0.0 }
    before = height
    peak += (i - peak) * Int(signed > peak_height)
    peak_height = if signed > peak_height { signed } else { peak_height }
  }

  var top_light = 0.0, top_moment = 0.0
  for i, height in heights {
    above = F64(light_of(height - top_share * peak_height))
    top_light += above
    top_moment += above * F64(i)
  }

  center = moment / light
  variance = second_moment / light - center * center
  (left, right) = (heights.get(peak - 1) else 0.0, heights.get(peak + 1) else 0.0)
  Spot {
    row,
    time: F64(start) + center + 0.5,
    // Even a single sample has a variance of a twelfth.
    width: width_in_deviations * (if variance > 1.0 / 12.0 { variance } else { 1.0 / 12.0 }).sqrt(),
    light,
    is_spike: (if left > right { left } else { right }) < spike_share * peak_height,
    is_faint: peak_height < 2.0 * threshold,
    is_grainy: climb - F64(peak_height) > grain_share * light,
    lean: center - top_moment / top_light,
  }
}
