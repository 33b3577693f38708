// Tells whether one channel's slopes match on a clear peak, and finds the top of one.
//
// A wrong delay that's reported as measured does more harm than a borrowed one, so a peak has to
// pass every test here.
import ./bands { Band, Span }
import ./correlation { Evidence, Survey }

// Standard errors by which a match has to beat chance. The best of a thousand delays in pure noise
// seldom passes 4.5, but a recording has many blank frames: 6.5 let about one in 100,000 through.
const min_significance = 7.5

// A photon or two that happen to line up can match perfectly, but can't give this much support.
const min_support = 2.0

// At the true delay, lines match about as well as lines that go the same way. A chance alignment of
// real objects, as when the true delay is out of range, falls well short of that.
const min_share_of_same_way_match = 0.7

// Standard errors by which the best delay has to beat all those that aren't close to it.
const min_lead = 3.0

// A delay that's over this many spans from the best one is on another peak.
const separate_spans = 4

// A ripple fills every cell, so it has at least this share of the support that they could give at
// its correlation.
const min_ripple_fill = 0.6

// A glitch fills few, so it has under this share of what they could give at best. It's steady, so
// each band matches the next at least this share as well as the two directions match.
const max_glitch_fill = 0.6
const min_glitch_steadiness = 0.5

// Such interference matches about as well if no line is reversed. A peak has to beat that match by
// this many standard errors, and by this share of what it leaves unmatched.
const min_lead_over_interference = 4.0
const interference_slack = 1.0 / 3.0

// Correlations that are closer than this may differ only by rounding.
const resolution = 1e-5

// The top of a peak has over this share of its height, and of its rise above the delays around it.
const top_share = 0.97
const top_share_of_rise = 0.75

// It's two tops if it dips by over this many times its own height between them.
const max_dip = 3.0

// The delay is only right to within a span.
pub data Peak { delay: Int, significance: F64 }

// `channel` has the bands that were added. A peak that passes every test against a survey's
// ceilings would pass against the heights below them, so it's only completed if there's none.
pub fn find(edit survey: Survey, channel: [Band]) -> Peak? {
  curve = survey.curve()
  if clear_peak(survey, curve, channel) is some(found) {
    survey.expect_peak(curve, found.delay + survey.comb.reach)
    return found
  }

  if survey.is_complete() { return none }
  survey.complete(channel)
  find(edit survey, channel)
}

fn clear_peak(survey: Survey, curve: [F64], channel: [Band]) -> Peak? {
  comb = survey.comb
  peak = try inner_peak(curve)
  delay = peak - comb.reach
  if not survey.is_exact_around(delay) { return none }

  correlation = curve[peak]
  evidence = survey.evidence(channel, delay)
  if evidence.support < min_support { return none }
  if correlation < min_share_of_same_way_match * evidence.same_way_match { return none }

  significance = evidence.support / max(1.0 - correlation * correlation, resolution).sqrt()
  if significance < min_significance or is_contested(curve, peak, comb.span, evidence) {
    return none
  }

  if may_be_interference(survey, curve, peak, evidence, channel) { return none }

  Peak { delay, significance }
}

// This is above zero, since the peak is the first of the highest points.
fn sharpness(curve: [F64], peak: Size) -> F64 {
  (curve[peak] - curve[peak - 1]) + (curve[peak] - curve[peak + 1])
}

// Whether a delay that's over a span away does nearly as well, as with a ripple or a smooth glow,
// or the curve may still be rising where the search ends.
fn is_contested(curve: [F64], peak: Size, span: Span, evidence: Evidence) -> Bool {
  standard_error = (1.0 - curve[peak]) * curve[peak] / evidence.support
  in_doubt = curve[peak] - min_lead * standard_error - resolution
  if curve[0] > in_doubt or curve[curve.size - 1] > in_doubt { return true }

  // A rival's own top may fall between two whole delays, and be missed by this much.
  hidden = sharpness(curve, peak) / 4.0

  // A separate peak, as a grid has, doesn't share this one's noise, so it takes more beating.
  apart = in_doubt - min_lead * standard_error * curve[peak]
  for i, height in curve {
    least = if (i - peak).abs() > separate_spans * span { apart } else { in_doubt }
    if (i - peak).abs() > span and height + hidden > least { return true }
  }

  false
}

// A glitch in every line has no rival, and nor has a slow ripple, whose next peak is beyond the
// search. That makes its own peak broad. Only a frame that looks like one of those is checked.
fn may_be_interference(
  survey: Survey,
  curve: [F64],
  peak: Size,
  evidence: Evidence,
  channel: [Band],
) -> Bool {
  reach = curve.size / 16
  around = curve[max(peak - reach, 0)..=min(peak + reach, curve.size - 1)]
  full_support = F64(survey.comb.cells * channel.size).sqrt()
  is_like_ripple = evidence.support > min_ripple_fill * curve[peak] * full_support
    and around.all(height => height > 0.0)
  is_like_glitch = evidence.support < max_glitch_fill * full_support
    and evidence.same_way_match > min_glitch_steadiness * curve[peak]
  if not (is_like_ripple or is_like_glitch) { return false }

  unreversed = survey.unreversed_match(channel).abs()
  standard_error = (1.0 - unreversed * unreversed) / full_support
  slack = interference_slack * (1.0 - unreversed) * unreversed
  curve[peak] < unreversed + min_lead_over_interference * standard_error + slack + resolution
}

// Returns none if the curve is highest at an end, where it may still be rising.
pub fn inner_peak(curve: [F64]) -> Size? {
  peak = curve.find_max_by(height => height) else panic("a curve has at least one delay")
  if peak == 0 or peak == curve.size - 1 { none } else { peak }
}

// The point halfway between a peak's two sides. A thin, slanted fibre gives a flat top, whose
// highest point could be anywhere on it. Returns none for two tops, as a row of beads may give,
// since the lines don't mesh between them.
pub fn middle_of_top(curve: [F64], peak: Size) -> F64? {
  base = max(curve[0], curve[curve.size - 1])
  top = max(top_share * curve[peak], base + top_share_of_rise * (curve[peak] - base))
  level = max(base, min(top, min(curve[peak - 1], curve[peak + 1])))
  first = try curve.find_where(height => height > level)
  last = try curve.find_last_where(height => height > level)
  dip = level - (curve[first..=last].min() else panic("the top has a delay"))
  if dip > max_dip * (curve[peak] - top) { return none }

  rise = F64(first) - (curve[first] - level) / (curve[first] - curve[first - 1])
  fall = F64(last) + (curve[last] - level) / (curve[last] - curve[last + 1])
  (rise + fall) / 2.0
}
