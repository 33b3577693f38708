// Reads the delay in one channel of a frame, from its slopes or from its beads.
import ./bands { Band }
import ./beads { Match, Slide }
import ./correlation { Comb, Survey }
import ./echoes
import ./marks { Mark }
import ./measure { Measurement, Search }
import ./peaks { Peak }
import ./spots { Spot }
import ./timing

// One channel of a frame, and the parts of its lines that are the instrument's.
pub data Channel { number: Size, bands: [Band], marks: [Mark] }

// A channel's delay, and the comb that its correlation is from. Its error is roughly how far off it
// may be, and only serves to rank it.
pub data Reading { channel: Size, comb: Comb, measurement: Measurement, error: F64 }

// A channel whose slopes have a clear peak, which hasn't been looked at closely yet.
pub data Candidate { channel: Channel, comb: Comb, peak: Peak }

// `running` was added to as the bands came, before the marks were known.
pub fn Channel.fine_candidate(self, edit running: Survey) -> Candidate? {
  if @marks.is_empty() { return @candidate(edit running) }
  var survey = running.without(@marks, @bands)
  found = @candidate(edit survey)
  running.expect_like(survey)
  found
}

pub fn Channel.coarse_candidate(self, search: Search) -> Candidate? {
  var survey = (try search.comb(:coarse)).without(@marks).survey(@bands)
  @candidate(edit survey)
}

fn Channel.candidate(self, edit survey: Survey) -> Candidate? {
  peak = try peaks.find(edit survey, @bands)
  Candidate { channel: self, comb: survey.comb, peak }
}

// Looks closely at the delays around the peak. Returns none if it has no top within the search.
pub fn Candidate.refine(self, search: Search) -> Reading? {
  reach = 3 * @comb.span / 2 + 1
  low = max(@peak.delay - reach, -@comb.reach)
  curve = @comb.close_up(@channel.bands, low, min(@peak.delay + reach, @comb.reach))
  highest = try peaks.inner_peak(curve)
  fine_delay = F64(low) + try peaks.middle_of_top(curve, highest)
  delay = try search.whole_delay(fine_delay)
  Reading {
    channel: @channel.number,
    comb: @comb,
    measurement: Measurement { delay, fine_delay, correlation: curve[highest] },
    error: F64(@comb.span) / @peak.significance,
  }
}

// A channel's beads, which agree on a delay.
pub data Beads { channel: Channel, matched: Match }

pub fn Channel.beads(self, search: Search, found: [Spot]) -> Beads? {
  matched = if @marks.is_empty() { line_up(search, found) } else { @beside_marks(search, found) }
  Beads { channel: self, matched: try matched }
}

// The glitches are left out if the other spots are enough, though one of them may be a tall bead.
// What's left of a marked wall may look like beads too, so either way, the spots that are clear of
// the marks have to bear the match out.
fn Channel.beside_marks(self, search: Search, found: [Spot]) -> Match? {
  line_samples = search.layout.line_samples
  unmarked = marks.without_glitches(found, @marks, line_samples)
  others = echoes.removed(unmarked, line_samples)
  matched = try match slide(search, others).line_up() {
    none if unmarked.size < found.size => line_up(search, found)
    by_others => by_others
  }

  clear = others.filter(spot => not @marks.any(mark => mark.touches(spot)))
  if slide(search, clear).bears_out(matched.delay) { matched } else { none }
}

fn line_up(search: Search, found: [Spot]) -> Match? {
  slide(search, echoes.removed(found, search.layout.line_samples)).line_up()
}

fn slide(search: Search, found: [Spot]) -> Slide {
  (layout, max_delay) = (search.layout, search.max_delay)

  // A delay moves the picture's edge up to half as far into the turnaround.
  margin = (timing.delay_limit(layout) - max_delay) / 2
  Slide { spots: found, line_samples: layout.line_samples, margin, max_delay }
}

// Returns none if they mesh beyond the search, or about as well at several delays.
pub fn Beads.usable_delay(self, search: Search) -> Int? {
  if @matched.has_rival or @matched.is_narrow_win { return none }
  search.whole_delay(@matched.delay)
}

// This takes a pass over the whole frame, for its correlation.
pub fn Beads.reading(self, search: Search) -> Reading? {
  delay = try @usable_delay(search)
  comb = (try search.comb(:fine)).without(@channel.marks)
  correlation = comb.correlation_at(@channel.bands, delay)
  measurement = Measurement { delay, fine_delay: @matched.delay, correlation }
  Reading { channel: @channel.number, comb, measurement, error: @matched.error }
}
