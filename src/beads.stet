// Finds the delay at which a frame's beads mesh, however few and small they are.
//
// Two lines that sweep the same way show a bead at the same time, whatever the delay. It has to be
// in the line between them too, so each spot there that could be it is a vote for a delay.
import ./spots { Spot }

// Three beads give this many crossings, even if each lights only three lines.
const min_crossings = 3

// Any more would only take longer.
const max_crossings = 256

// Stray photons and the grain of a dim specimen can agree by chance, but they leave unexplained
// much else that's nearly as bright. A delay has to explain this much of it.
const min_share_of_crossings = 0.8
const min_share_of_spots = 0.66
const nearly_as_bright = 1.0 / 3.0

// The grain of cells and fibres still passes those tests now and then. So a match is only certain
// if its spots are smooth, their votes are this close, and it meshes this share of the light. Spots
// that are far fainter than its own don't count, since they may be stray photons.
const max_certain_spread = 1.25
const min_certain_share = 0.9
const far_fainter = 0.1

// A streak is steady through this many rows from the top of a frame. It may be interference, so it
// can back a delay that a bead votes for, but has no say of its own.
const streak_rows = 14

pub data Match {
  delay: F64,
  tolerance: F64,     // the beads can't tell it from a delay that's this close
  error: F64,         // roughly how far off the delay may be
  has_rival: Bool,    // another delay fits as well
  meshed_share: F64,  // of the light in all but the faintest spots
  is_certain: Bool,
}

// One channel's spots, in the order that they were recorded. Those within `margin` of a line's ends
// are outside the picture.
pub data Slide { spots: [Spot], line_samples: Size, margin: Size, max_delay: Size }

// Two spots at the same time with one line between them, and the votes of that line.
data Crossing {
  light: F64,  // of the fainter spot, or zero in a streak
  width: F64,
  votes: List<Vote>,
}

data Vote { delay: F64, light: F64, is_grainy: Bool }

// Returns the delay that the beads agree on, even if it's beyond the search, or none if there are
// too few. The brightest crossings vote first, since the faintest may be noise.
pub fn Slide.line_up(self) -> Match? {
  crossings = @crossings()
  if crossings.size < min_crossings { return none }

  var voters = min_crossings
  while voters < crossings.size {
    if @elect(crossings, voters) is some(found) and not found.has_rival { return found }
    voters *= 2
  }

  @elect(crossings, crossings.size)
}

// Takes the delay that most of the first `voters` crossings fit, and checks it against the rest.
fn Slide.elect(self, crossings: [Crossing], voters: Size) -> Match? {
  winner = @most_voted(crossings[..voters])
  backers = crossings[..voters].filter(crossing => crossing.fits(winner))
  if backers.size < min_crossings or backers[0].light == 0.0 { return none }

  (rough, _) = consensus(backers, winner)
  agreeing = crossings.filter(crossing => crossing.fits(rough))
  (delay, spread) = consensus(agreeing, rough)

  // A bead's outer lines may be as faint as the noise, so spots are compared with its middle one.
  middles = backers.map(backer => backer.nearest(rough))
  faintest = middles.min_by(middle => middle.light) else panic("there are backers")
  spot_floor = nearly_as_bright * faintest.light
  floor = min(spot_floor, backers[backers.size - 1].light)
  explained = agreeing.count(crossing => crossing.light >= floor)
  bright = crossings.count(crossing => crossing.light >= floor)
  if F64(explained) < min_share_of_crossings * F64(bright) { return none }
  if not @meshes(delay, spot_floor) { return none }

  // This is well inside a quarter of a bead's width, unless the votes themselves aren't.
  tolerance = max(1.5 * spread, backers[0].width / 8.0)
  meshed_share = @meshed_share(delay, far_fainter * faintest.light)
  is_smooth = 2 * middles.count(middle => middle.is_grainy) < middles.size
  is_certain = is_smooth and spread <= max_certain_spread and meshed_share > min_certain_share

  // A few grainy spots may agree closely by luck.
  scatter = if is_certain { 1.5 * spread } else { tolerance }
  Match {
    delay,
    tolerance,
    error: 1.5 * scatter / F64(agreeing.size).sqrt(),
    has_rival: has_rival(backers, delay),
    meshed_share,
    is_certain,
  }
}

// The one with the most light comes first.
fn Slide.crossings(self) -> List<Crossing> {
  var pairs = List<(Size, Size, F64)>()
  for above, upper in @spots {
    if not @is_in_picture(upper) { continue }
    (from, to) = @near(upper.row + 2, upper.time, 1.5 + upper.width / 2.0)
    if @spots[from..to].find_max_by(spot => spot.light) is some(i) {
      light = if @is_streak(upper) { 0.0 } else { min(upper.light, @spots[from + i].light) }
      pairs.push((above, from + i, light))
    }
  }

  pairs.sort_by(((_, _, light)) => -light)
  pairs.first_items(max_crossings)
    .filter_map(((above, below, light)) => @crossing(above, below, light))
}

// Returns none if nothing between the two spots could be the middle of a bead.
fn Slide.crossing(self, above: Size, below: Size, light: F64) -> Crossing? {
  (upper, lower) = (@spots[above], @spots[below])
  min_light = min(upper.light, lower.light) / 2.0
  mirrored = F64(@line_samples) - (upper.time + lower.time) / 2.0
  (from, to) = @near(upper.row + 1, mirrored, F64(@line_samples))
  var votes = List<Vote>()
  for i in from..to {
    middle = @spots[i]
    if middle.is_spike or middle.is_faint or middle.light < min_light { continue }
    if i == above or i == below { continue }

    // A bead's middle comes between its two sides. Within the search, other spots vote too, so that
    // a train of pulses ties with itself.
    delay = @position(middle.row - upper.row - 1, middle.time) - mirrored
    if above < i < below or delay.abs() <= F64(@max_delay) {
      votes.push(Vote { delay, light: middle.light, is_grainy: middle.is_grainy })
    }
  }

  if votes.is_empty() { return none }
  Crossing { light, width: max(upper.width, lower.width), votes }
}

// How far a vote may be from the true delay. A line of a fractional length starts up to a sample
// early, and shot noise moves a wide spot.
fn leeway(width: F64) -> F64 { 1.0 + width / 5.0 }

fn Crossing.nearest(self, delay: F64) -> Vote {
  @votes.min_by(vote => (vote.delay - delay).abs()) else panic("a crossing has a vote")
}

fn Crossing.fits(self, delay: F64) -> Bool {
  (@nearest(delay).delay - delay).abs() <= leeway(@width)
}

// A whole delay that the most crossings fit, from up to a line either way.
fn Slide.most_voted(self, crossings: [Crossing]) -> F64 {
  var tally = List.filled(2 * @line_samples, u16(0))
  for crossing in crossings {
    var end = 0  // The votes are in order, and no crossing counts twice for a delay.
    for vote in crossing.votes {
      at = F64(@line_samples) + vote.delay
      start = (at - leeway(crossing.width)).ceil().to_int_clamped(end, tally.size)
      end = (at + leeway(crossing.width) + 1.0).floor().to_int_clamped(start, tally.size)
      for i in start..end { tally[i] += 1 }
    }
  }

  best = tally.find_max_by(count => count) else panic("a line has samples")
  F64(best - @line_samples)
}

// The mean of the middle half of the votes near `rough`, which evens out shot noise and ignores a
// spoiled spot, and the votes' mean distance from it. Brighter ones weigh more.
fn consensus(crossings: [Crossing], rough: F64) -> (F64, F64) {
  var votes = crossings.map(crossing => (crossing.nearest(rough).delay, crossing.light.sqrt()))
  votes.sort_by(((delay, _)) => delay)
  total = votes.sum(((_, weight)) => weight)
  var mean = 0.0, seen = 0.0
  for (delay, weight) in votes {
    before = seen
    seen += weight / total
    mean += 2.0 * (seen.clamp(0.25, 0.75) - before.clamp(0.25, 0.75)) * delay
  }

  (mean, votes.sum(((delay, weight)) => weight * (delay - mean).abs()) / total)
}

// Whether every backer has another vote, at the same distance from the one for `delay`.
fn has_rival(backers: [Crossing], delay: F64) -> Bool {
  backers[0].votes.any(other => {
    shift = other.delay - backers[0].nearest(delay).delay
    shift != 0.0 and backers.all(backer => backer.fits(backer.nearest(delay).delay + shift))
  })
}

// Whether most spots with this much light mesh.
fn Slide.meshes(self, delay: F64, min_light: F64) -> Bool {
  bright = @bright_spots(min_light)
  F64(bright.count(spot => @is_meshed(spot, delay))) >= min_share_of_spots * F64(bright.size)
}

fn Slide.meshed_share(self, delay: F64, min_light: F64) -> F64 {
  bright = @bright_spots(min_light)
  if bright.is_empty() { return 0.0 }
  meshed = bright.filter(spot => @is_meshed(spot, delay))
  meshed.sum(spot => spot.light) / bright.sum(spot => spot.light)
}

fn Slide.bright_spots(self, min_light: F64) -> List<Spot> {
  @spots.filter(spot => {
    spot.light >= min_light and not spot.is_spike and @is_in_picture(spot) and not @is_streak(spot)
  })
}

// Whether a spot touches one in the line above or below.
fn Slide.is_meshed(self, spot: Spot, delay: F64) -> Bool {
  mirrored = F64(@line_samples) - spot.time + delay
  [spot.row - 1, spot.row + 1].any(row => {
    (from, to) = @near(row, mirrored, leeway(spot.width))
    from < to
  })
}

fn Slide.is_in_picture(self, spot: Spot) -> Bool {
  F64(@margin) <= spot.time <= F64(@line_samples - @margin)
}

fn Slide.is_streak(self, spot: Spot) -> Bool {
  for row in spot.row % 2..streak_rows by 2 {
    (from, to) = @near(row, spot.time, leeway(spot.width))
    if @spots[from..to].all(other => other.light < spot.light / 2.0) { return false }
  }

  true
}

// The indexes of the spots within `reach` of a time, which may run on into the next line.
fn Slide.near(self, row: Int, time: F64, reach: F64) -> (Size, Size) {
  center = @position(row, time)
  from = @spots.partition_point(spot => @position(spot.row, spot.time) < center - reach)
  after = @spots[from..].find_where(spot => @position(spot.row, spot.time) > center + reach)
  (from, from + (after else @spots.size - from))
}

fn Slide.position(self, row: Int, time: F64) -> F64 { F64(row * @line_samples) + time }
