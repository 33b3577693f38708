// The plain version of measure, meter, readings, peaks and decision, which have to give just the
// same answers. The rules and their numbers are explained there.
import ./beads { Match }
import ./frame { Strip }
import ./marks { Mark }
import ./measure { Measurement }
import ./plain_beads { Slide }
import ./plain_echoes
import ./plain_marks
import ./plain_slopes { Band, Evidence, Comb }
import ./plain_spots
import ./sweep { Layout }
import ./timing

const min_significance = 7.5
const min_support = 2.0
const min_share_of_same_way_match = 0.7
const min_lead = 3.0
const min_ripple_fill = 0.6
const max_glitch_fill = 0.6
const min_glitch_steadiness = 0.5
const min_lead_over_interference = 4.0
const interference_slack = 1.0 / 3.0
const resolution = 1e-5
const top_share = 0.97
const top_share_of_rise = 0.75
const max_dip = 3.0
const enough_to_check = 4096.0
const min_backing = 0.25
const ample_backing = 0.65
const min_unbacked_share = 0.95
const max_unbacked_tolerance = 2.0
const min_share_of_slopes_match = 0.6

pub data Search { layout: Layout, max_delay: Size, channels: List<Size> }

data Candidate { channel: Size, delay: Int, significance: F64 }

data Reading { channel: Size, measurement: Measurement, error: F64, coarseness: Int = 1 }

pub fn Search.measure(self, frame: Strip) -> Measurement? { @reading(frame)?.measurement }

// With the rule of src/movement.stet too. `half` gives the rows of totals that the even or the odd
// frames have in a channel.
pub fn Search.measure_pool(
  self,
  overlay: Strip,
  half: fn(Int, Size) -> List<List<Int>>,
) -> Measurement? {
  reading = try @reading(overlay)
  summed = plain_slopes.bands(overlay, @layout.line_samples, reading.channel)
  (comb, delay) = (try @comb(reading.coarseness, @max_delay, summed), reading.measurement.delay)
  whole = comb.slopes(summed, delay)
  a = comb.slopes(plain_slopes.bands_of(half(0, reading.channel)), delay)
  b = comb.slopes(plain_slopes.bands_of(half(1, reading.channel)), delay)
  order = List
    .filled_by(whole.size, band => band)
    .sorted_by(band => -whole[band].sum(((even, odd)) => even * odd))
  var within = 0.0, between = 0.0, variance = 0.0
  for rank, band in order {
    for cell in 0..comb.cells {
      (p, q) = (a[band][cell], b[band][cell])
      within += p.0 * p.1 + q.0 * q.1
      between += p.0 * q.1 + q.0 * p.1
      variance += ((p.0 - q.0) * (p.1 - q.1)).powi(2)
    }

    if (rank >= 3 or rank == order.size - 1) and 4.0 * within >= between {
      return reading.measurement
    }
  }

  if between - within <= 2.0 * variance.sqrt() { return reading.measurement }
  rest = @channels.filter(channel => channel != reading.channel)
  Search { ..self, channels: rest }.measure_pool(overlay, half)
}

fn Search.reading(self, frame: Strip) -> Reading? {
  channels = List.filled_by(frame.format.channels, channel => {
    plain_slopes.bands(frame, @layout.line_samples, channel)
  })

  var by_slopes: Reading? = none, doubted = List<Size>()
  for slopes in @by_slopes(channels) {
    own = channels[slopes.channel]
    if @by_beads(frame, slopes.channel, enough_to_check, @marks(own)) is some(matched)
        and @reading_of(matched, channels, slopes.channel) is none
        and @discredits(matched, slopes, own) {
      doubted.push(slopes.channel)
    } else {
      by_slopes = slopes
      break
    }
  }

  enough = if by_slopes is none { F64.infinity() } else { enough_to_check }
  var by_beads = List<(Reading, Match)>()
  for channel in @channels.filter(channel => not doubted.has(channel)) {
    matched = @by_beads(frame, channel, enough, @marks(channels[channel])) else continue
    reading = @reading_of(matched, channels, channel) else continue
    if is_convincing(matched, reading.measurement.correlation) { by_beads.push((reading, matched)) }
  }

  if by_slopes is some(slopes) {
    by_beads.retain(((reading, matched)) => overrules(reading, matched, slopes))
  }

  (best, _) = by_beads.min_by(((reading, _)) => reading.error) else return by_slopes
  best
}

fn is_convincing(matched: Match, correlation: F64) -> Bool {
  backing = min(min_backing + 2.0 * (1.0 - matched.meshed_share), ample_backing)
  matched.is_certain
    or correlation >= backing
    or (matched.meshed_share > min_unbacked_share and matched.tolerance <= max_unbacked_tolerance)
}

fn overrules(by_beads: Reading, matched: Match, by_slopes: Reading) -> Bool {
  disagrees = (by_slopes.measurement.fine_delay - matched.delay).abs() > matched.tolerance
  is_clearer_channel = by_beads.channel != by_slopes.channel
    and by_beads.error < by_slopes.error
    and (matched.is_certain
      or by_beads.measurement.correlation >= by_slopes.measurement.correlation)
  (disagrees and matched.is_certain) or is_clearer_channel
}

fn Search.discredits(self, matched: Match, by_slopes: Reading, channel: [Band]) -> Bool {
  if matched.is_certain { return true }
  found = by_slopes.measurement
  delay = matched.delay.round().to_int() else panic("beads vote within a line either way")
  comb = @comb(by_slopes.coarseness, max(@max_delay, delay.abs()), channel) else return false
  (delay - found.delay).abs() > comb.span
    and comb.close_up(channel, delay, delay)[0] >= min_share_of_slopes_match * found.correlation
}

fn Search.reading_of(self, matched: Match, channels: [List<Band>], channel: Size) -> Reading? {
  if matched.has_rival or matched.is_narrow_win { return none }
  delay = try @whole_delay(matched.delay)
  comb = try @comb(1, @max_delay, channels[channel])
  correlation = comb.close_up(channels[channel], delay, delay)[0]
  measurement = Measurement { delay, fine_delay: matched.delay, correlation }
  Reading { channel, measurement, error: matched.error }
}

fn Search.by_beads(self, frame: Strip, channel: Size, enough: F64, marked: [Mark]) -> Match? {
  line_samples = @layout.line_samples
  lit = plain_spots.find(frame, line_samples, channel, enough)
  found =
    plain_echoes.removed(plain_marks.without_glitches(lit, marked, line_samples), line_samples)

  margin = (timing.delay_limit(@layout) - @max_delay) / 2
  slide = Slide { spots: found, line_samples, margin, max_delay: @max_delay }
  if marked.is_empty() { return slide.line_up() }
  all = plain_echoes.removed(lit, line_samples)
  matched = try (slide.line_up() else Slide { ..slide, spots: all }.line_up())
  clear = found.filter(spot => marked.all(mark => {
    spot.time + spot.width / 2.0 < F64(mark.from) or F64(mark.to) < spot.time - spot.width / 2.0
  }))

  if Slide { ..slide, spots: clear }.bears_out(matched.delay) { matched } else { none }
}

// In the order that they're tried.
fn Search.by_slopes(self, channels: [List<Band>]) -> List<Reading> {
  var readings = List<Reading>(), tried = List<Size>()
  for coarseness in [1, 4] {
    candidates = @channels.filter(channel => not tried.has(channel)).filter_map(channel => {
      candidate(try @comb(coarseness, @max_delay, channels[channel]), channels, channel)
    })

    for rough in candidates.sorted_by(found => -found.significance) {
      tried.push(rough.channel)
      comb = @comb(coarseness, @max_delay, channels[rough.channel]) else panic("it has a comb")
      measurement = @refine(comb, channels[rough.channel], rough.delay) else continue
      error = F64(comb.span) / rough.significance
      readings.push(Reading { channel: rough.channel, measurement, error, coarseness })
    }
  }

  readings
}

fn Search.span(self) -> Size { (@layout.line_samples / 256).clamp(2, 1024) }

fn Search.marks(self, channel: [Band]) -> List<Mark> {
  margin = timing.delay_limit(@layout) / 2
  plain_marks.find(channel, @layout.line_samples, margin, max(margin - @max_delay - 1, 0), @span())
}

fn Search.comb(self, coarseness: Int, max_delay: Size, channel: [Band]) -> Comb? {
  (margin, span) = (timing.delay_limit(@layout) / 2, coarseness * @span())
  whole = try Comb.of(@layout.line_samples, margin, span, max_delay + 1)
  Comb { ..whole, marks: @marks(channel) }
}

fn Search.whole_delay(self, fine_delay: F64) -> Int? {
  fine_delay.round().to_int(-@max_delay, @max_delay)
}

fn Search.refine(self, comb: Comb, channel: [Band], rough: Int) -> Measurement? {
  reach = 3 * comb.span / 2 + 1
  low = max(rough - reach, -comb.reach)
  curve = comb.close_up(channel, low, min(rough + reach, comb.reach))
  peak = try inner_peak(curve)
  fine_delay = F64(low) + try middle_of_top(curve, peak)
  Measurement { delay: try @whole_delay(fine_delay), fine_delay, correlation: curve[peak] }
}

fn inner_peak(curve: [F64]) -> Size? {
  peak = curve.find_max_by(height => height) else panic("a curve has at least one delay")
  if peak == 0 or peak == curve.size - 1 { none } else { peak }
}

fn middle_of_top(curve: [F64], peak: Size) -> F64? {
  base = max(curve[0], curve[curve.size - 1])
  top = max(top_share * curve[peak], base + top_share_of_rise * (curve[peak] - base))
  level = max(base, min(top, min(curve[peak - 1], curve[peak + 1])))
  first = try curve.find_where(height => height > level)
  last = try curve.find_last_where(height => height > level)
  if curve[first..=last].any(height => level - height > max_dip * (curve[peak] - top)) {
    return none
  }

  rise = F64(first) - (curve[first] - level) / (curve[first] - curve[first - 1])
  fall = F64(last) + (curve[last] - level) / (curve[last] - curve[last + 1])
  (rise + fall) / 2.0
}

fn candidate(comb: Comb, channels: [List<Band>], channel: Size) -> Candidate? {
  curve = comb.curve(channels[channel])
  peak = try inner_peak(curve)
  delay = peak - comb.reach
  correlation = curve[peak]
  evidence = comb.evidence(channels[channel], delay)
  if evidence.support < min_support { return none }
  if correlation < min_share_of_same_way_match * evidence.same_way_match { return none }

  significance = evidence.support / max(1.0 - correlation * correlation, resolution).sqrt()
  if significance < min_significance or is_contested(curve, peak, comb.span, evidence) {
    return none
  }

  if may_be_interference(comb, curve, peak, evidence, channels[channel]) { return none }

  Candidate { channel, delay, significance }
}

fn sharpness(curve: [F64], peak: Size) -> F64 {
  (curve[peak] - curve[peak - 1]) + (curve[peak] - curve[peak + 1])
}

fn is_contested(curve: [F64], peak: Size, span: Int, evidence: Evidence) -> Bool {
  standard_error = (1.0 - curve[peak]) * curve[peak] / evidence.support
  in_doubt = curve[peak] - min_lead * standard_error - resolution
  if curve[0] > in_doubt or curve[curve.size - 1] > in_doubt { return true }

  hidden = sharpness(curve, peak) / 4.0
  for i, height in curve {
    if (i - peak).abs() > span and height + hidden > in_doubt { return true }
    if (i - peak).abs() > 4 * span
        and height + hidden > in_doubt - min_lead * standard_error * curve[peak] {
      return true
    }
  }

  false
}

fn may_be_interference(
  comb: Comb,
  curve: [F64],
  peak: Size,
  evidence: Evidence,
  channel: [Band],
) -> Bool {
  var is_broad = true
  for i, height in curve {
    if 16 * (i - peak).abs() <= curve.size and height <= 0.0 { is_broad = false }
  }

  full_support = F64(comb.cells * channel.size).sqrt()
  unreversed = comb.unreversed_match(channel).abs()
  standard_error = (1.0 - unreversed * unreversed) / full_support
  slack = interference_slack * (1.0 - unreversed) * unreversed
  fills_lines = evidence.support > min_ripple_fill * curve[peak] * full_support
  is_sparse = evidence.support < max_glitch_fill * full_support
  is_steady = evidence.same_way_match > min_glitch_steadiness * curve[peak]
  ((fills_lines and is_broad) or (is_sparse and is_steady))
    and curve[peak] < unreversed + min_lead_over_interference * standard_error + slack + resolution
}
