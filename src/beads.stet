// Finds the delay at which a frame's beads mesh, however few and small they are.
//
// Two lines that sweep the same way show a bead at the same time, whatever the delay. It has to be
// in the line between them too, so each spot there that could be it is a vote for a delay.
import cpu/simd512
import ./places { Places }
import ./running { RunningSum }
import ./spots { Spot, leeway }

// Three beads give this many crossings, even if each lights only three lines.
const min_crossings = 3

// Any more would only take longer.
const max_crossings = 256

// Stray photons and the grain of a dim specimen can agree by chance, but they leave unexplained
// much else that's nearly as bright. A delay has to explain this much of it.
const min_share_of_crossings = 0.8
const min_share_of_spots = 0.66
const nearly_as_bright = 1.0 / 3.0

// Standard errors by which a delay has to fit more of the crossings than another that passes too.
const min_lead = 3.0

// The grain of cells and fibres still passes those tests now and then. So a match is only certain
// if its spots are smooth, their votes are this close, and it meshes this share of the light. Spots
// that are far fainter than its own don't count, since they may be stray photons.
const max_certain_spread = 1.25
const min_certain_share = 0.9
const far_fainter = 0.1

// A grid's lines have at least this many evenly spaced spots, whose squares cover this share of
// them, or this many times the picture. A narrow picture only has the straight middle of a sine.
const min_grid_spots = 6
const min_grid_share = 0.95
const min_grid_pictures = 2.0

// A streak is steady through this many rows from the top of a frame. It may be interference, so it
// can back a delay that a bead votes for, but has no say of its own.
const streak_rows = 14

pub data Match {
  delay: F64,
  tolerance: F64,   // the beads can't tell it from a delay that's this close
  error: F64,       // roughly how far off the delay may be
  has_rival: Bool,  // another delay fits as well

  // Chance may have decided, since another delay fits nearly as well, or the spots are a
  // calibration grid that fills the line, and so fit just as well a square out.
  is_narrow_win: Bool,
  meshed_share: F64,  // of the light in all but the faintest spots
  is_certain: Bool,
}

// One channel's spots, in the order that they were recorded. Those within `margin` of a line's ends
// are outside the picture.
pub data Slide { spots: [Spot], line_samples: Size, margin: Size, max_delay: Size }

// A slide, with what makes its spots quick to look up.
data IndexedSlide { slide: Slide, spots: [Spot], places: Places }

// Two spots at the same time with one line between them, and the votes of that line.
data Crossing {
  light: F64,  // of the fainter spot, or zero in a streak
  width: F64,
  votes: List<Vote>,  // in order of their delays
}

data Vote { delay: F64, spot: Size }

// A spot that's fit to be the middle of a bead.
data Middle { spot: Size, row_start: F64, time: F64, light: F64 }

// `before` says how many of them come before each spot.
type Middles { all: List<Middle>, before: List<Size> }

// Returns the delay that the beads agree on, even if it's beyond the search, or none if there are
// too few. The brightest crossings vote first, since the faintest may be noise. A narrow win isn't
// a delay to use, but it's returned if there's no other, since it may show the slopes to be wrong.
pub fn Slide.line_up(self) -> Match? {
  indexed = IndexedSlide { slide: self, spots: @spots, places: Places(@spots, @line_samples) }
  crossings = indexed.crossings()
  if crossings.size < min_crossings { return none }

  var tally = Tally(@line_samples), voters = min_crossings, counted = 0
  var narrow_win: Match? = none
  loop {
    for crossing in crossings[counted..voters] { tally.add(crossing) }
    found = indexed.confirm(crossings, voters, tally.most_voted())
    if found is some(winner) and not winner.has_rival {
      if not winner.is_narrow_win { return winner }
      narrow_win = winner
    }

    if voters == crossings.size { return found else narrow_win }
    (counted, voters) = (voters, min(2 * voters, crossings.size))
  }
}

// Whether these spots are at most one bead short of showing a delay by themselves.
pub fn Slide.bears_out(self, delay: F64) -> Bool {
  indexed = IndexedSlide { slide: self, spots: @spots, places: Places(@spots, @line_samples) }
  lights =
    indexed.crossings().filter(crossing => crossing.fits(delay)).map(crossing => crossing.light)
  faintest = lights.get(min_crossings - 2) else return false
  faintest > 0.0 and indexed.meshes(delay, faintest)
}

// Checks the delay that most of the first `voters` crossings fit against the rest.
fn IndexedSlide.confirm(self, crossings: [Crossing], voters: Size, winner: F64) -> Match? {
  backers = fitting(crossings[..voters], winner)
  if backers.size < min_crossings or backers[0].light == 0.0 { return none }
  (rough, _) = consensus(backers, winner)

  // A bead's outer lines may be as faint as the noise, so spots are compared with its middle one.
  middles = backers.map(backer => @spots[backer.nearest(rough).spot])
  faintest = middles.min_by(middle => middle.light) else panic("there are backers")
  spot_floor = nearly_as_bright * faintest.light
  floor = min(spot_floor, backers[backers.size - 1].light)
  bright = crossings[..crossings.partition_point(crossing => crossing.light >= floor)]
  if not most_fit(bright, rough) { return none }

  agreeing = fitting(crossings, rough)
  (delay, spread) = consensus(agreeing, rough)
  if not @meshes(delay, spot_floor) { return none }

  // This is well inside a quarter of a bead's width, unless the votes themselves aren't.
  tolerance = max(1.5 * spread, backers[0].width / 8.0)
  meshed_share = @meshed_share(delay, far_fainter * faintest.light)
  is_smooth = 2 * middles.count(middle => middle.is_grainy) < middles.size
  is_certain = is_smooth and spread <= max_certain_spread and meshed_share > min_certain_share

  // A few grainy spots may agree closely by luck.
  scatter = if is_certain { 1.5 * spread } else { tolerance }
  Match {
    delay,
    tolerance,
    error: 1.5 * scatter / F64(agreeing.size).sqrt(),
    has_rival: has_rival(backers, delay),
    is_narrow_win: @is_grid(agreeing, delay) or has_close_second(backers, bright, delay),
    meshed_share,
    is_certain,
  }
}

fn fitting(crossings: [Crossing], delay: F64) -> List<read Crossing> {
  var found = List<read Crossing>()
  for crossing in crossings {
    if crossing.fits(delay) { found.push(crossing) }
  }

  found
}

// Whether enough of these fit a delay. In a picture of cells, the first few show that they don't.
fn most_fit(crossings: [Crossing], delay: F64) -> Bool {
  var at_most = crossings.size
  for crossing in crossings {
    at_most -= Int(not crossing.fits(delay))
    if F64(at_most) < min_share_of_crossings * F64(crossings.size) { return false }
  }

  true
}

// The one with the most light comes first.
simd fn IndexedSlide.crossings(self) -> List<Crossing> {
  var pairs = List<(Size, Size, F64)>()
  for above in @indexes_where(
    upper => @places.has_near(upper.row + 2, upper.time, pair_reach(upper))
  ) {
    upper = @spots[above]
    if not @is_in_picture(upper) { continue }
    (from, to) = @places.near(upper.row + 2, upper.time, pair_reach(upper))
    below = from + (@spots[from..to].find_max_by(spot => spot.light) else panic("there's one"))
    light = if @is_streak(upper) { 0.0 } else { min(upper.light, @spots[below].light) }
    pairs.push((above, below, light))
  }

  middles = @middles()
  pairs.sort_by(((_, _, light)) => -light)
  var room = List.filled(middles.all.size, Vote { delay: 0.0, spot: 0 })
  pairs.first_items(max_crossings)
    .filter_map(((above, below, light)) => @crossing(above, below, light, middles, edit room))
}

fn IndexedSlide.middles(self) -> Middles {
  var before = List<Size>.filled(@spots.size + 1, 0)
  for i, spot in @spots {
    before[i + 1] = before[i] + Int(not (spot.is_spike | spot.is_faint))
  }

  all = @indexes_where(spot => not (spot.is_spike | spot.is_faint)).map(i => Middle {
    spot: i,
    row_start: places.position(@slide.line_samples, @spots[i].row, 0.0),
    time: @spots[i].time,
    light: @spots[i].light,
  })

  Middles { all, before }
}

inline fn Middles.between(self, from: Size, to: Size) -> [Middle] {
  @all[@before[from]..@before[to]]
}

inline fn pair_reach(upper: Spot) -> F64 { 1.5 + upper.width / 2.0 }

// Every index is stored, and then kept or overwritten, since a branch would be hard to predict.
inline fn IndexedSlide.indexes_where(self, is_wanted: fn(Spot) -> Bool) -> List<Size> {
  var found = List<Size>.filled(@spots.size, 0), count = 0
  for i, spot in @spots {
    found[count] = i
    count += Int(is_wanted(spot))
  }

  found.truncate(count)
  found
}

// Returns none if nothing between the two spots could be the middle of a bead.
inline fn IndexedSlide.crossing(
  self,
  above: Size,
  below: Size,
  light: F64,
  middles: Middles,
  edit room: [Vote],
) -> Crossing? {
  (upper, lower, line_samples) = (@spots[above], @spots[below], @slide.line_samples)
  min_light = min(upper.light, lower.light) / 2.0
  mirrored = F64(line_samples) - (upper.time + lower.time) / 2.0
  center = places.position(line_samples, upper.row + 1, mirrored)
  from = @places.first_from(center - F64(line_samples))
  to = @places.first_beyond(center + F64(line_samples))

  // A bead's middle comes between its two sides. Within the search, other spots vote too, so that a
  // train of pulses ties with itself. Votes are kept or overwritten, as indexes are above.
  row_start = places.position(line_samples, upper.row + 1, 0.0)
  var count = 0
  for (start, end, reach) in [
    (from, min(above, to), F64(@slide.max_delay)),
    (max(above + 1, from), min(below, to), F64.infinity()),
    (max(below + 1, from), to, F64(@slide.max_delay)),
  ] {
    if start >= end { continue }
    for middle in middles.between(start, end) {
      delay = (middle.row_start - row_start) + middle.time - mirrored
      room[count] = Vote { delay, spot: middle.spot }
      count += Int((middle.light >= min_light) & (delay.abs() <= reach))
    }
  }

  if count == 0 { return none }
  Crossing { light, width: max(upper.width, lower.width), votes: room[..count].list() }
}

// The earlier vote wins a tie.
fn Crossing.nearest(self, delay: F64) -> Vote {
  after = @votes.partition_point(vote => vote.delay < delay)
  var early = max(after - 1, 0)
  while early > 0 and @votes[early - 1].delay == @votes[early].delay { early -= 1 }
  late = min(after, @votes.size - 1)
  is_late = (@votes[late].delay - delay).abs() < (@votes[early].delay - delay).abs()
  @votes[early + (late - early) * Int(is_late)]
}

fn Crossing.fits(self, delay: F64) -> Bool {
  (@nearest(delay).delay - delay).abs() <= leeway(@width)
}

// How many crossings fit each whole delay, from up to a line either way. It's kept as the change
// from each delay to the next, which wraps if it's downward.
type Tally { line_samples: Size, changes: List<u32> }

fn Tally.new(line_samples: Size) -> Tally {
  Tally { line_samples, changes: List.filled((2 * line_samples + 1).round_up(16), 0) }
}

simd fn Tally.add(edit self, crossing: Crossing) {
  (reach, delays) = (leeway(crossing.width), 2 * @line_samples)
  var end = 0  // The votes are in order, and no crossing counts twice for a delay.
  for vote in crossing.votes {
    at = F64(@line_samples) + vote.delay
    start = max((at - reach).ceil().to_int_clamped(0, delays), end)
    end = max((at + reach + 1.0).floor().to_int_clamped(0, delays), start)
    @changes[start] = @changes[start] +% 1
    @changes[end] = @changes[end] -% 1
  }
}

// The lowest delay that the most crossings fit.
simd fn Tally.most_voted(self) -> F64 {
  simd512.enable()
  var total = RunningSum<16>.new(), best: u32 = 0, best_at = 0
  for v in 0..@changes.size / 16 {
    part = @changes[16 * v..][..16]
    var changes = [u32(0); 16], counts = [u32(0); 16], better: u32 = 0
    for k in 0..16 { changes[k] = part[k] }
    total.store(changes, edit counts)
    for k in 0..16 { counts[k] = counts[k] +% changes[k] }
    for k in 0..16 {
      better |= if counts[k] > best { u32(1) << k } else { 0 }
    }

    if better == 0 { continue }
    for k in 0..16 {
      if counts[k] > best { (best, best_at) = (counts[k], 16 * v + k) }
    }
  }

  F64(best_at - @line_samples)
}

// The mean of the middle half of the votes near `rough`, which evens out shot noise and ignores a
// spoiled spot, and the votes' mean distance from it. Brighter ones weigh more.
fn consensus(crossings: [read Crossing], rough: F64) -> (F64, F64) {
  var votes = crossings.map(crossing => (crossing.nearest(rough).delay, crossing.light.sqrt()))
  votes.sort_by(((delay, _)) => delay)
  total = votes.sum(((_, weight)) => weight)
  var mean = 0.0, seen = 0.0
  for (delay, weight) in votes {
    before = seen
    seen += weight / total
    mean += 2.0 * (seen.clamp(0.25, 0.75) - before.clamp(0.25, 0.75)) * delay
  }

  (mean, votes.sum(((delay, weight)) => weight * (delay - mean).abs()) / total)
}

// Whether every backer has another vote, at the same distance from the one for `delay`.
fn has_rival(backers: [read Crossing], delay: F64) -> Bool {
  backers[0].votes.any(other => {
    shift = other.delay - backers[0].nearest(delay).delay
    shift != 0.0 and backers.all(backer => backer.fits(backer.nearest(delay).delay + shift))
  })
}

// In a long row of beads, only those at its ends tell the delay from one that lines each bead up
// with its neighbor. Grain or a glitch can cost the true delay as many votes, even a backer's.
fn has_close_second(backers: [read Crossing], bright: [Crossing], delay: F64) -> Bool {
  backers[..min_crossings].any(backer => {
    own = backer.nearest(delay).delay
    backer.votes.any(other => {
      (other.delay - own).abs() > backer.width and is_close(bright, delay, other.delay - own)
    })
  })
}

// Whether the crossings fit a delay about as well if it's shifted. The votes that only the shifted
// one gets show how much is chance. A vote that's missing between two others may be, too.
fn is_close(crossings: [Crossing], delay: F64, shift: F64) -> Bool {
  if not most_fit(crossings, delay + shift) { return false }
  won = crossings.count(crossing => {
    crossing.fits(delay)
      and not (crossing.fits(delay + shift) or crossing.fits(delay + 2.0 * shift))
  })

  lost = crossings.count(crossing => crossing.fits(delay + shift) and not crossing.fits(delay))
  F64(won - lost) <= min_lead * F64(2 * lost).sqrt()
}

// A row that runs right across the line has no ends, so the delays that are a square apart fit it
// equally well. Only the turns tell them apart, and there a bar runs into its own mirror image.
fn IndexedSlide.is_grid(self, agreeing: [read Crossing], delay: F64) -> Bool {
  var gaps = agreeing.filter_map(crossing => {
    own = crossing.nearest(delay).delay
    (try crossing.votes.first_where(vote => vote.delay > own + crossing.width)).delay - own
  })

  if 2 * gaps.size <= agreeing.size { return false }
  gaps.sort_by(gap => gap)
  spacing = gaps[gaps.size / 2]
  pictured = F64(@slide.line_samples - 2 * @slide.margin)
  across = min(min_grid_share * F64(@slide.line_samples), min_grid_pictures * pictured)
  var repeating = 0, full = 0
  for crossing in agreeing {
    if not (crossing.fits(delay - spacing) or crossing.fits(delay + spacing)) { continue }
    repeating += 1
    row = @spots[crossing.nearest(delay).spot].row
    in_row = crossing.votes.filter(vote => @spots[vote.spot].row == row)
    length = in_row[in_row.size - 1].delay - in_row[0].delay + 2.0 * spacing
    full += Int(in_row.size >= min_grid_spots and length >= across)
  }

  3 * repeating >= 2 * agreeing.size and 3 * full >= repeating
}

// Whether most spots with this much light mesh.
fn IndexedSlide.meshes(self, delay: F64, min_light: F64) -> Bool {
  var bright = 0, meshed = 0
  for spot in @spots {
    if not @is_bright(spot, min_light) or @is_streak(spot) { continue }
    bright += 1
    meshed += Int(@is_meshed(spot, delay))
  }

  F64(meshed) >= min_share_of_spots * F64(bright)
}

// Streaks count here. They may be a vessel's walls, and the beads just a grainy part of one.
fn IndexedSlide.meshed_share(self, delay: F64, min_light: F64) -> F64 {
  var bright = 0.0, meshed = 0.0
  for spot in @spots {
    if not @is_bright(spot, min_light) { continue }
    bright += spot.light
    if @is_meshed(spot, delay) { meshed += spot.light }
  }

  if bright == 0.0 { 0.0 } else { meshed / bright }
}

inline fn IndexedSlide.is_bright(self, spot: Spot, min_light: F64) -> Bool {
  ((spot.light >= min_light) & (not spot.is_spike)) and @is_in_picture(spot)
}

// Whether a spot touches one in the line above or below.
fn IndexedSlide.is_meshed(self, spot: Spot, delay: F64) -> Bool {
  mirrored = F64(@slide.line_samples) - spot.time + delay
  [spot.row - 1, spot.row + 1].any(row => @places.has_near(row, mirrored, leeway(spot.width)))
}

// A spot at a line's very end may be half of one, which would mesh with its other half.
fn IndexedSlide.is_in_picture(self, spot: Spot) -> Bool {
  margin = max(F64(@slide.margin), spot.width)
  margin <= spot.time <= F64(@slide.line_samples) - margin
}

// The lowest row is tried first, since it's the likeliest to be empty or not to have been searched.
fn IndexedSlide.is_streak(self, spot: Spot) -> Bool {
  for pair in reverse 0..streak_rows / 2 {
    (from, to) = @places.near(2 * pair + spot.row % 2, spot.time, leeway(spot.width))
    if @spots[from..to].all(other => other.light < spot.light / 2.0) { return false }
  }

  true
}
