// The plain version of src/spots.stet, which has to give just the same answers. The rules and their
// numbers are explained there.
import ./frame { Strip }
import ./plain_slopes
import ./spots { Spot }

const lit_level = 3.5
const noise_samples = 64
const noise_rows = 8
const background_reach = 4
const wanted_blocks = 64
const min_block = 16
const max_gap = 2
const valley_share = 0.35
const min_distance = 0.85
const spike_share = 0.2
const grain_share = 0.025
const width_in_deviations = 2.355

pub fn find(frame: Strip, line_samples: Size, channel: Size, enough: F64) -> List<Spot> {
  var deviations = List<F32>()
  for row in 0..frame.lines.size by frame.lines.size.ceil_div(noise_rows) {
    heights = above_background(plain_slopes.samples(frame, row, line_samples, channel))
    for i in 0..line_samples by line_samples.ceil_div(noise_samples) {
      deviations.push(heights[i].abs())
    }
  }

  deviations.sort_by(deviation => deviation)
  threshold = max(lit_level * deviations[deviations.size / 2] / 0.6745, 0.5)

  var spots = List<Spot>(), covered = 0.0
  for row in 0..frame.lines.size {
    samples = plain_slopes.samples(frame, row, line_samples, channel)
    if F32(samples.max() else 0) - mean(samples) <= threshold or is_mostly_dark(samples) {
      continue
    }

    earlier = spots.size
    add_spots(row, above_background(samples), threshold, edit spots)
    covered += spots[earlier..].sum(spot => spot.width)
    if covered >= enough { break }
  }

  spots
}

fn mean(samples: [Int]) -> F32 { F32(samples.sum()) / F32(samples.size) }

fn block_size(samples: [Int]) -> Size { samples.size.ceil_div(wanted_blocks).round_up(min_block) }

fn block_means(samples: [Int]) -> List<F32> {
  samples.chunks(block_size(samples)).map(part => mean(part))
}

fn background(means: [F32]) -> List<F32> {
  floors = pick_nearby(means, background_reach, (a, b) => min(a, b))
  pick_nearby(floors, background_reach + 1, (a, b) => max(a, b))
}

fn above_background(samples: [Int]) -> List<F32> {
  (levels, block) = (background(block_means(samples)), block_size(samples))
  List.filled_by(samples.size, i => F32(samples[i]) - levels[i / block])
}

fn is_mostly_dark(samples: [Int]) -> Bool {
  means = block_means(samples)
  contrast = F32(samples.max() else 0) - mean(samples)
  usual = min(mean(samples), min(means[0], means[means.size - 1]))
  background(means).any(level => level < usual - contrast)
}

fn pick_nearby(values: [F32], reach: Size, choose: fn(F32, F32) -> F32) -> List<F32> {
  List.filled_by(values.size, i => {
    var chosen = values[i]
    for other in values[max(i - reach, 0)..min(i + reach + 1, values.size)] {
      chosen = choose(chosen, other)
    }

    chosen
  })
}

fn next_lit(heights: [F32], from: Size, threshold: F32) -> Int? {
  for i, height in heights[from..] {
    if height > threshold { return from + i }
  }

  none
}

fn add_spots(row: Size, heights: [F32], threshold: F32, edit spots: List<Spot>) {
  for (start, end) in pieces(heights, threshold) {
    spot = describe(row, heights[start..end], start, threshold)
    if edit spots.last() is some(last)
        and last.row == row
        and spot.time - last.time < min_distance * (spot.width + last.width) {
      last = joined(last, spot)
    } else {
      spots.push(spot)
    }
  }
}

fn joined(a: Spot, b: Spot) -> Spot {
  light = a.light + b.light
  time = (a.light * a.time + b.light * b.time) / light
  spread = [a, b].sum(part => {
    part.light * (part.width.powi(2) + (width_in_deviations * (part.time - time)).powi(2))
  })

  brighter = if b.light > a.light { b } else { a }
  Spot {
    row: a.row,
    time,
    width: (spread / light).sqrt(),
    light,
    is_spike: a.is_spike and b.is_spike,
    is_faint: a.is_faint and b.is_faint,
    is_grainy: true,
    lean: time - (brighter.time - brighter.lean),
  }
}

fn pieces(heights: [F32], threshold: F32) -> List<(Size, Size)> {
  var found = List<(Size, Size)>(), end = 0
  while next_lit(heights, end, threshold) is some(start) {
    end = start + 1
    while heights[end..].first_items(max_gap + 1).any(height => height > threshold) { end += 1 }

    part_at_valleys(heights, max(start - 1, 0), min(end + 1, heights.size), edit found)
  }

  found
}

fn part_at_valleys(heights: [F32], first: Size, end: Size, edit found: List<(Size, Size)>) {
  var start = first, peak: F32 = 0.0, valley: F32 = 0.0, valley_at = first
  for i in first + 1..end - 1 {
    height = max(heights[i - 1], 0.0) + 2.0 * max(heights[i], 0.0) + max(heights[i + 1], 0.0)
    if valley < valley_share * min(peak, height) {
      found.push((start, valley_at))
      (start, peak) = (valley_at, 0.0)
    }

    if height > peak or height < valley {
      (peak, valley, valley_at) = (max(peak, height), height, i)
    }
  }

  found.push((start, end))
}

fn describe(row: Size, heights: [F32], start: Size, threshold: F32) -> Spot {
  var light = 0.0, moment = 0.0, second_moment = 0.0, peak = 0, climb = 0.0, before = 0.0
  for i, signed in heights {
    height = F64(max(signed, 0.0))
    light += height
    moment += height * F64(i)
    second_moment += height * F64(i) * F64(i)
    climb += max(height - before, 0.0)
    before = height
    if signed > heights[peak] { peak = i }
  }

  top = heights.map(height => F64(max(height - 0.4 * heights[peak], 0.0)))
  top_center = List.filled_by(top.size, i => top[i] * F64(i)).sum() / top.sum()
  center = moment / light
  shoulder = max(heights.get(peak - 1) else 0.0, heights.get(peak + 1) else 0.0)
  Spot {
    row,
    time: F64(start) + center + 0.5,
    width: width_in_deviations * max(second_moment / light - center * center, 1.0 / 12.0).sqrt(),
    light,
    is_spike: shoulder < spike_share * heights[peak],
    is_faint: heights[peak] < 2.0 * threshold,
    is_grainy: climb - F64(heights[peak]) > grain_share * light,
    lean: center - top_center,
  }
}
