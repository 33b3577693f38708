// Finds a frame's delay, and decides whether to trust it.
import ./background { Scanner }
import ./bands { Band, Bands, Span, max_span }
import ./beads { Match, Slide }
import ./correlation { Comb, Survey }
import ./echoes
import ./frame { Frame, Strip }
import ./marks { Mark, Tiers }
import ./peaks { Peak }
import ./spots { Finder, Spot }
import ./sweep { Layout }
import ./timing

// Coarse detail is this many times as wide as fine detail.
const coarse = 4

// To check a delay that the slopes show, spots that cover this many samples are plenty. Finding all
// of those in a picture of cells would take several times as long as the rest of the work.
const enough_to_check = 4096.0

// A bead match that isn't certain needs the whole frame to correlate at its delay. The more light
// it leaves unmeshed, the more it needs, between these bounds.
const min_backing = 0.25
const ample_backing = 0.65

// A few small beads may hardly move that correlation. They do without it if they mesh this share of
// the light, and have a tolerance of up to this many samples.
const min_unbacked_share = 0.95
const max_unbacked_tolerance = 2.0

// Evenly spaced beads correlate about as well at their own delay as where the slopes lined them up.
const min_share_of_slopes_match = 0.6

pub data Measurement {
  delay: Int,       // in whole samples
  fine_delay: F64,  // to a fraction of a sample, for the chart
  correlation: F64,
}

// Delays from `-max_delay` to `max_delay` are tried, in each of `channels`.
pub data Search { layout: Layout, max_delay: Size, channels: List<Size> }

// The widest search that the turnarounds have room for, and that leaves half a line to compare.
pub fn widest_search(layout: Layout) -> Size {
  min(timing.delay_limit(layout), layout.line_samples / 4)
}

pub fn usual_search(layout: Layout) -> Size { min(widest_search(layout), layout.line_samples / 8) }

// One channel of a frame, and the parts of its lines that are the instrument's.
data Channel { bands: [Band], marks: [Mark] }

// A channel whose slopes show a delay, which is only right to within a span.
data Candidate { channel: Size, delay: Int, significance: F64 }

// One channel's delay. Its error is roughly how far off it may be, and only serves to rank it.
data Reading { channel: Size, measurement: Measurement, error: F64, coarseness: Int = 1 }

// What shows a measurement. `bands` has each one's top and end rows, with the best match first.
pub data Showing { measurement: Measurement, channel: Size, comb: Comb, bands: List<(Size, Size)> }

// Measures one frame after another, in the same memory.
pub type Meter {
  search: Search,
  pub readonly pitch: Size,
  bands: Bands,
  surveys: List<Survey>,  // of fine detail in each channel that's searched, if the lines have room
  tiers: List<Tiers>,  // of each channel that's searched
  marks: List<List<Mark>>,  // in every channel
  finders: List<Finder>,
  scanner: Scanner,
}

pub fn Meter.new(search: Search, rows: Size, channels: Size) -> Meter {
  line_samples = search.layout.line_samples
  summed = Bands(rows, line_samples, search.unused_margin(), channels)
  tiers = Tiers(
    summed.channels[0].size,
    line_samples,
    search.margin(),
    search.unused_margin(),
    search.span(1),
  )
  Meter {
    search,
    pitch: bands.pitch(rows),
    bands: summed,
    surveys: search.channels.filter_map(_ => Survey(try search.comb(1, search.max_delay))),
    tiers: List.filled(search.channels.size, tiers),
    marks: List.filled(channels, []),
    finders: search.channels.map(channel => Finder(channel)),
    scanner: Scanner(line_samples),
  }
}

// A frame is measured by `start`, then `add` for each of its strips from the top down, and
// `finish`.
pub fn Meter.start(edit self, edit frame: any Frame) {
  for edit survey in @surveys { survey.restart() }
  for edit tiers in @tiers { tiers.restart() }
  spots.start(edit @finders, edit frame, edit @scanner)
}

// The strips' tops are `pitch` rows apart, and each also has the first row of the next.
pub fn Meter.add(edit self, top: Size, strip: Strip) {
  if strip.lines.size >= 3 { @add_band(top / @pitch, strip) }
  spots.search(edit @finders, strip, top, enough_to_check, edit @scanner)
}

// Returns the delay in the channel that shows it most clearly, or none if the frame is too blank.
pub fn Meter.finish(edit self, edit frame: any Frame) -> Measurement? {
  @best_reading(edit frame)?.measurement
}

fn Meter.best_reading(edit self, edit frame: any Frame) -> Reading? {
  for i, tiers in @tiers { @marks[@search.channels[i]] = tiers.marks() }
  var doubted = List<Size>()
  found = @search.with_slopes(channels_of(@bands, @marks), edit @surveys, @finders, edit doubted)
  if found is not none { return found }

  @search_remaining_rows(edit frame)
  channels = channels_of(@bands, @marks)
  matches = @search.matches(channels, @finders).filter(((channel, _)) => not doubted.has(channel))
  @search.decide(none, channels, matches)
}

fn channels_of(summed: Bands, marked: [List<Mark>]) -> List<Channel> {
  var channels = List<Channel>()
  for i, own in summed.channels { channels.push(Channel { bands: own, marks: marked[i] }) }
  channels
}

// Measures a frame that isn't being drawn, all in one call.
pub fn Meter.measure_whole(edit self, edit frame: any Frame) -> Showing? {
  @start(edit frame)
  rows = frame.rows()
  for top in 0..rows by @pitch {
    frame.with_strip(top, min(top + @pitch + 1, rows), strip => @add(top, strip))
  }

  Reading { measurement, channel, coarseness, .. } = try @best_reading(edit frame)
  comb =
    @search.comb(coarseness, @search.max_delay, @marks[channel]) else panic("a reading has a comb")
  products = @bands.channels[channel].map(band => comb.product(band, measurement.delay))
  ranked = List.filled_by(products.size, index => index).sorted_by(index => -products[index])
  last_even_row = (rows - 1) / 2 * 2
  Showing {
    measurement,
    channel,
    comb,
    bands: ranked.map(index => (index * @pitch, min((index + 1) * @pitch, last_even_row) + 1)),
  }
}

fn Meter.add_band(edit self, index: Size, strip: Strip) {
  @bands.set(index, strip)
  for i, edit survey in @surveys { survey.add(@bands.channels[@search.channels[i]][index]) }
  for i, edit tiers in @tiers {
    tiers.add(index, @bands.channels[@search.channels[i]][index])
  }
}

// With no delay to check, the beads have to show one, so they're all needed.
fn Meter.search_remaining_rows(edit self, edit frame: any Frame) {
  rows = frame.rows()
  first = @finders.map(finder => finder.rows_searched).min() else rows
  for top in first..rows by @pitch {
    frame.with_strip(top, min(top + @pitch, rows), strip => {
      spots.search(edit @finders, strip, top, F64.infinity(), edit @scanner)
    })
  }
}

// Slopes suit a picture with much in it, and show a dim one through its noise. A few small beads
// hardly move them, so beads are matched one by one. But grain can pass for beads, so a match
// has to earn its say.
fn Search.decide(
  self,
  by_slopes: Reading?,
  channels: [Channel],
  matches: [(Size, Match)],
) -> Reading? {
  var by_beads =
    matches.filter_map(((channel, matched)) => (try @reading_of(matched, channel), matched))

  // A correlation takes a pass over the whole frame, so it's only worked out for a reading that
  // would win if it were high enough.
  by_beads.sort_by(((reading, _)) => reading.error)
  for (hoped, matched) in by_beads {
    if not has_its_say(hoped, matched, by_slopes) { continue }
    own = channels[hoped.channel]
    comb = @comb(1, @max_delay, own.marks) else panic("a reading has a comb")
    correlation = comb.correlation_at(own.bands, hoped.measurement.delay)
    reading = Reading { ..hoped, measurement: Measurement { ..hoped.measurement, correlation } }
    if has_its_say(reading, matched, by_slopes) { return reading }
  }

  by_slopes
}

fn has_its_say(by_beads: Reading, matched: Match, by_slopes: Reading?) -> Bool {
  if by_slopes is some(slopes) and not overrules(by_beads, matched, slopes) { return false }
  is_convincing(matched, by_beads.measurement.correlation)
}

fn is_convincing(matched: Match, correlation: F64) -> Bool {
  backing = min(min_backing + 2.0 * (1.0 - matched.meshed_share), ample_backing)
  matched.is_certain
    or correlation >= backing
    or (matched.meshed_share > min_unbacked_share and matched.tolerance <= max_unbacked_tolerance)
}

// The slopes are usually closer, since they use the whole frame. But a ripple, a glow or the next
// bead can mislead them, and they may be from a grainier channel.
fn overrules(by_beads: Reading, matched: Match, by_slopes: Reading) -> Bool {
  disagrees = (by_slopes.measurement.fine_delay - matched.delay).abs() > matched.tolerance
  is_clearer_channel = by_beads.channel != by_slopes.channel
    and by_beads.error < by_slopes.error
    and (matched.is_certain
      or by_beads.measurement.correlation >= by_slopes.measurement.correlation)
  (disagrees and matched.is_certain) or is_clearer_channel
}

// Whether beads that give no reading show that the slopes lined up one of them with another. If
// they might be grain, the whole frame has to match at their delay too, and on a peak of its own.
fn Search.discredits(self, matched: Match, by_slopes: Reading, channel: Channel) -> Bool {
  if @reading_of(matched, by_slopes.channel) is not none { return false }
  if matched.is_certain { return true }
  found = by_slopes.measurement
  delay = matched.delay.round().to_int() else panic("beads vote within a line either way")
  comb = @comb(by_slopes.coarseness, max(@max_delay, delay.abs()), channel.marks) else return false
  (delay - found.delay).abs() > comb.span
    and comb.correlation_at(channel.bands, delay) >= min_share_of_slopes_match * found.correlation
}

// Returns none if the beads mesh beyond the search, or about as well at several delays. The
// reading's correlation isn't known yet, and is given as infinite.
fn Search.reading_of(self, matched: Match, channel: Size) -> Reading? {
  if matched.has_rival or matched.is_narrow_win or @comb(1, @max_delay) is none { return none }
  delay = try @whole_delay(matched.delay)
  measurement = Measurement { delay, fine_delay: matched.delay, correlation: F64.infinity() }
  Reading { channel, measurement, error: matched.error }
}

// Each channel whose beads agree on a delay.
fn Search.matches(self, channels: [Channel], finders: [Finder]) -> List<(Size, Match)> {
  finders.filter_map(finder => {
    (finder.channel, try @by_beads(finder.spots, channels[finder.channel].marks))
  })
}

// What looks like a glitch may be a tall bead, so it can make up the numbers. But what's left of a
// marked wall may look like beads, so the spots that are clear of the marks have to bear a match
// out.
fn Search.by_beads(self, found: [Spot], marked: [Mark]) -> Match? {
  unmarked = marks.without_glitches(found, marked, @layout.line_samples)
  others = echoes.removed(unmarked, @layout.line_samples)
  var matched = @slide(others).line_up()
  if marked.is_empty() { return matched }
  if matched is none and unmarked.size < found.size {
    matched = @slide(echoes.removed(found, @layout.line_samples)).line_up()
  }

  delay = (try matched).delay
  clear = others.filter(spot => not marked.any(mark => mark.touches(spot)))
  if @slide(clear).bears_out(delay) { matched } else { none }
}

fn Search.slide(self, found: [Spot]) -> Slide {
  // A delay moves the picture's edge up to half as far into the turnaround.
  margin = (timing.delay_limit(@layout) - @max_delay) / 2
  Slide { spots: found, line_samples: @layout.line_samples, margin, max_delay: @max_delay }
}

// Decides from the clearest channel whose slopes hold up, and adds those that their own beads
// discredit to `doubted`. Fine detail is tried first, as it's more exact. Coarser detail shows
// through more noise.
fn Search.with_slopes(
  self,
  channels: [Channel],
  edit fine: [Survey],
  finders: [Finder],
  edit doubted: List<Size>,
) -> Reading? {
  var sharp = List<Candidate>()
  for i, edit survey in fine {
    if fine_candidate(edit survey, channels, @channels[i]) is some(found) { sharp.push(found) }
  }

  if @follow_up(sharp, 1, channels, finders, edit doubted) is some(found) { return found }
  comb = try @comb(coarse, @max_delay)
  blurry = @channels.filter(i => sharp.all(tried => tried.channel != i)).filter_map(i => {
    var survey = comb.without(channels[i].marks).survey(channels[i].bands)
    candidate(edit survey, channels, i)
  })

  @follow_up(blurry, coarse, channels, finders, edit doubted)
}

fn Search.follow_up(
  self,
  candidates: [Candidate],
  coarseness: Int,
  channels: [Channel],
  finders: [Finder],
  edit doubted: List<Size>,
) -> Reading? {
  if candidates.is_empty() { return none }
  matches = @matches(channels, finders)
  for rough in candidates.sorted_by(rough => -rough.significance) {
    by_slopes = @refine(channels, rough, coarseness) else continue
    is_doubted = matches.any(((channel, matched)) => {
      channel == rough.channel and @discredits(matched, by_slopes, channels[channel])
    })

    if not is_doubted { return @decide(by_slopes, channels, matches) }
    doubted.push(rough.channel)
  }

  none
}

// The shorter turnaround. Slopes aren't compared this close to a line's ends.
fn Search.margin(self) -> Size { timing.delay_limit(@layout) / 2 }

// No delay in the search brings in the samples that are this close to a line's ends.
pub fn Search.unused_margin(self) -> Size { max(@margin() - @max_delay - 1, 0) }

fn Search.span(self, coarseness: Int) -> Span {
  coarseness * (@layout.line_samples / 256).clamp(2, max_span / 4)
}

fn Search.comb(self, coarseness: Int, max_delay: Size, marked: [Mark] = []) -> Comb? {
  // Looking one delay further shows whether the best one in range is really a peak.
  (try Comb.of(@layout.line_samples, @margin(), @span(coarseness), max_delay + 1)).without(marked)
}

// Returns none for a delay that's beyond the search.
fn Search.whole_delay(self, fine_delay: F64) -> Int? {
  fine_delay.round().to_int(-@max_delay, @max_delay)
}

// Looks closely at the delays around a rough one.
fn Search.refine(self, channels: [Channel], rough: Candidate, coarseness: Int) -> Reading? {
  channel = channels[rough.channel]
  comb = try @comb(coarseness, @max_delay, channel.marks)
  reach = 3 * comb.span / 2 + 1
  low = max(rough.delay - reach, -comb.reach)
  curve = comb.close_up(channel.bands, low, min(rough.delay + reach, comb.reach))
  peak = try peaks.inner_peak(curve)
  fine_delay = F64(low) + try peaks.middle_of_top(curve, peak)
  delay = try @whole_delay(fine_delay)
  Reading {
    channel: rough.channel,
    measurement: Measurement { delay, fine_delay, correlation: curve[peak] },
    error: F64(comb.span) / rough.significance,
    coarseness,
  }
}

// `running` was added to as the bands came, before the marks were known.
fn fine_candidate(edit running: Survey, channels: [Channel], channel: Size) -> Candidate? {
  own = channels[channel]
  if own.marks.is_empty() { return candidate(edit running, channels, channel) }
  var survey = running.without(own.marks, own.bands)
  found = candidate(edit survey, channels, channel)
  running.expect_like(survey)
  found
}

fn candidate(edit survey: Survey, channels: [Channel], channel: Size) -> Candidate? {
  Peak { delay, significance } = try peaks.find(edit survey, channels[channel].bands)
  Candidate { channel, delay, significance }
}
