// Decides between a frame's slopes and its beads.
//
// Slopes suit a picture with much in it, and show a dim one through its noise. A few small beads
// hardly move them, so beads are matched one by one. But grain can pass for beads, so a match
// has to earn its say.
import ./beads { Match }
import ./measure { Search }
import ./readings { Beads, Reading }

// A bead match that isn't certain needs the whole frame to correlate at its delay. The more light
// it leaves unmeshed, the more it needs, between these bounds.
const min_backing = 0.25
const ample_backing = 0.65

// A few small beads may hardly move that correlation. They do without it if they mesh this share of
// the light, and have a tolerance of up to this many samples.
const min_unbacked_share = 0.95
const max_unbacked_tolerance = 2.0

// Evenly spaced beads correlate about as well at their own delay as where the slopes lined them up.
const min_share_of_slopes_match = 0.6

// Returns the reading of the most exact beads that have a say, or else that of the slopes. A
// reading of beads is slow, so it's only taken for those that a high correlation would let win.
pub fn choose(search: Search, by_slopes: Reading?, all_beads: [Beads]) -> Reading? {
  for found in all_beads.sorted_by(found => found.matched.error) {
    if by_slopes is some(slopes) and not may_overrule(found, slopes) { continue }
    by_beads = found.reading(search) else continue
    if is_convincing(found.matched, by_beads.measurement.correlation, by_slopes) { return by_beads }
  }

  by_slopes
}

// The slopes are usually closer, since they use the whole frame. But a ripple, a glow or the next
// bead can mislead them, and they may be from a grainier channel.
fn may_overrule(found: Beads, by_slopes: Reading) -> Bool {
  matched = found.matched
  disagrees = (by_slopes.measurement.fine_delay - matched.delay).abs() > matched.tolerance
  is_clearer_channel = found.channel.number != by_slopes.channel and matched.error < by_slopes.error
  (disagrees and matched.is_certain) or is_clearer_channel
}

// Beads that may be grain also have to correlate at least as well as any slopes do.
fn is_convincing(matched: Match, correlation: F64, by_slopes: Reading?) -> Bool {
  if matched.is_certain { return true }
  if by_slopes is some(slopes) and correlation < slopes.measurement.correlation { return false }
  backing = min(min_backing + 2.0 * (1.0 - matched.meshed_share), ample_backing)
  correlation >= backing
    or (matched.meshed_share > min_unbacked_share and matched.tolerance <= max_unbacked_tolerance)
}

// Whether a channel's own beads, though they give no reading, show that its slopes lined up one of
// them with another. If they might be grain, the whole frame has to match at their delay too, and
// on a peak of its own.
pub fn discredits(search: Search, found: Beads, by_slopes: Reading) -> Bool {
  if found.channel.number != by_slopes.channel { return false }
  if found.usable_delay(search) is not none { return false }
  if found.matched.is_certain { return true }
  delay = found.matched.delay.round().to_int() else panic("beads vote within a line either way")
  comb = by_slopes.comb.reaching(delay.abs() + 1) else return false
  least = min_share_of_slopes_match * by_slopes.measurement.correlation
  (delay - by_slopes.measurement.delay).abs() > comb.span
    and comb.correlation_at(found.channel.bands, delay) >= least
}
