// The plain version of src/beads.stet, which has to give just the same answers. The rules and their
// numbers are explained there.
import ./beads { Match }
import ./spots { Spot }

const min_crossings = 3
const max_crossings = 256
const min_share_of_crossings = 0.8
const min_share_of_spots = 0.66
const nearly_as_bright = 1.0 / 3.0
const min_lead = 3.0
const max_certain_spread = 1.25
const min_certain_share = 0.9
const far_fainter = 0.1
const streak_rows = 14

pub data Slide { spots: [Spot], line_samples: Size, margin: Size, max_delay: Size }

data Crossing { light: F64, width: F64, votes: List<Vote> }

data Vote { delay: F64, row: Size, light: F64, is_grainy: Bool }

pub fn Slide.line_up(self) -> Match? {
  crossings = @crossings()
  if crossings.size < min_crossings { return none }

  var voters = min_crossings, narrow_win: Match? = none
  while voters < crossings.size {
    if @elect(crossings, voters) is some(found) and not found.has_rival {
      if not found.is_narrow_win { return found }
      narrow_win = found
    }

    voters *= 2
  }

  @elect(crossings, crossings.size) else narrow_win
}

pub fn Slide.bears_out(self, delay: F64) -> Bool {
  agreeing = @crossings().filter(crossing => crossing.light > 0.0 and crossing.fits(delay))
  agreeing.size >= 2 and @meshes(delay, agreeing[1].light)
}

fn Slide.elect(self, crossings: [Crossing], voters: Size) -> Match? {
  winner = @most_voted(crossings[..voters])
  backers = crossings[..voters].filter(crossing => crossing.fits(winner))
  if backers.size < min_crossings or backers[0].light == 0.0 { return none }

  (rough, _) = consensus(backers, winner)
  agreeing = crossings.filter(crossing => crossing.fits(rough))
  (delay, spread) = consensus(agreeing, rough)

  middles = backers.map(backer => backer.nearest(rough))
  faintest = middles.min_by(middle => middle.light) else panic("there are backers")
  spot_floor = nearly_as_bright * faintest.light
  floor = min(spot_floor, backers[backers.size - 1].light)
  explained = agreeing.count(crossing => crossing.light >= floor)
  bright = crossings.filter(crossing => crossing.light >= floor)
  if F64(explained) < min_share_of_crossings * F64(bright.size) { return none }
  if not @meshes(delay, spot_floor) { return none }

  tolerance = max(1.5 * spread, backers[0].width / 8.0)
  meshed_share = @meshed_share(delay, far_fainter * faintest.light)
  is_smooth = 2 * middles.count(middle => middle.is_grainy) < middles.size
  is_certain = is_smooth and spread <= max_certain_spread and meshed_share > min_certain_share

  scatter = if is_certain { 1.5 * spread } else { tolerance }
  Match {
    delay,
    tolerance,
    error: 1.5 * scatter / F64(agreeing.size).sqrt(),
    has_rival: has_rival(backers, delay),
    is_narrow_win: @is_grid(agreeing, delay) or has_close_second(backers, bright, delay),
    meshed_share,
    is_certain,
  }
}

fn Slide.crossings(self) -> List<Crossing> {
  var pairs = List<(Size, Size, F64)>()
  for above, upper in @spots {
    if not @is_in_picture(upper) { continue }
    (from, to) = @near(upper.row + 2, upper.time, 1.5 + upper.width / 2.0)
    if @spots[from..to].find_max_by(spot => spot.light) is some(i) {
      light = if @is_streak(upper) { 0.0 } else { min(upper.light, @spots[from + i].light) }
      pairs.push((above, from + i, light))
    }
  }

  pairs.sort_by(((_, _, light)) => -light)
  pairs.first_items(max_crossings)
    .filter_map(((above, below, light)) => @crossing(above, below, light))
}

fn Slide.crossing(self, above: Size, below: Size, light: F64) -> Crossing? {
  (upper, lower) = (@spots[above], @spots[below])
  min_light = min(upper.light, lower.light) / 2.0
  mirrored = F64(@line_samples) - (upper.time + lower.time) / 2.0
  (from, to) = @near(upper.row + 1, mirrored, F64(@line_samples))
  var votes = List<Vote>()
  for i in from..to {
    middle = @spots[i]
    if middle.is_spike or middle.is_faint or middle.light < min_light { continue }
    if i == above or i == below { continue }

    delay = @position(middle.row - upper.row - 1, middle.time) - mirrored
    if above < i < below or delay.abs() <= F64(@max_delay) {
      votes.push(Vote { delay, row: middle.row, light: middle.light, is_grainy: middle.is_grainy })
    }
  }

  if votes.is_empty() { return none }
  Crossing { light, width: max(upper.width, lower.width), votes }
}

fn leeway(width: F64) -> F64 { 1.0 + width / 5.0 }

fn Crossing.nearest(self, delay: F64) -> Vote {
  @votes.min_by(vote => (vote.delay - delay).abs()) else panic("a crossing has a vote")
}

fn Crossing.fits(self, delay: F64) -> Bool {
  (@nearest(delay).delay - delay).abs() <= leeway(@width)
}

fn Slide.most_voted(self, crossings: [Crossing]) -> F64 {
  var tally = List.filled(2 * @line_samples, u16(0))
  for crossing in crossings {
    var end = 0
    for vote in crossing.votes {
      at = F64(@line_samples) + vote.delay
      start = (at - leeway(crossing.width)).ceil().to_int_clamped(end, tally.size)
      end = (at + leeway(crossing.width) + 1.0).floor().to_int_clamped(start, tally.size)
      for i in start..end { tally[i] += 1 }
    }
  }

  best = tally.find_max_by(count => count) else panic("a line has samples")
  F64(best - @line_samples)
}

fn consensus(crossings: [Crossing], rough: F64) -> (F64, F64) {
  var votes = crossings.map(crossing => (crossing.nearest(rough).delay, crossing.light.sqrt()))
  votes.sort_by(((delay, _)) => delay)
  total = votes.sum(((_, weight)) => weight)
  var mean = 0.0, seen = 0.0
  for (delay, weight) in votes {
    before = seen
    seen += weight / total
    mean += 2.0 * (seen.clamp(0.25, 0.75) - before.clamp(0.25, 0.75)) * delay
  }

  (mean, votes.sum(((delay, weight)) => weight * (delay - mean).abs()) / total)
}

fn has_rival(backers: [Crossing], delay: F64) -> Bool {
  backers[0].votes.any(other => {
    shift = other.delay - backers[0].nearest(delay).delay
    shift != 0.0 and backers.all(backer => backer.fits(backer.nearest(delay).delay + shift))
  })
}

fn has_close_second(backers: [Crossing], bright: [Crossing], delay: F64) -> Bool {
  for backer in backers[..min_crossings] {
    for other in backer.votes {
      shift = other.delay - backer.nearest(delay).delay
      if shift.abs() <= backer.width { continue }
      var fit = 0, won = 0, lost = 0
      for crossing in bright {
        if crossing.fits(delay + shift) {
          fit += 1
          if not crossing.fits(delay) { lost += 1 }
        } else if crossing.fits(delay) and not crossing.fits(delay + 2.0 * shift) {
          won += 1
        }
      }

      passes = F64(fit) >= min_share_of_crossings * F64(bright.size)
      if passes and F64(won - lost) <= min_lead * F64(2 * lost).sqrt() { return true }
    }
  }

  false
}

fn Slide.is_grid(self, agreeing: [Crossing], delay: F64) -> Bool {
  var gaps = List<F64>()
  for crossing in agreeing {
    own = crossing.nearest(delay).delay
    later = crossing.votes.filter(vote => vote.delay > own + crossing.width)
    if not later.is_empty() { gaps.push(later[0].delay - own) }
  }

  if gaps.size <= agreeing.size / 2 { return false }
  spacing = gaps.sorted_by(gap => gap)[gaps.size / 2]
  repeating =
    agreeing.filter(crossing => [-spacing, spacing].any(shift => crossing.fits(delay + shift)))
  full = repeating.count(crossing => {
    row = crossing.votes.filter(vote => vote.row == crossing.nearest(delay).row)
    length = row[row.size - 1].delay - row[0].delay + 2.0 * spacing
    row.size >= 6
      and (length >= 0.95 * F64(@line_samples) or length >= F64(2 * @line_samples - 4 * @margin))
  })

  3 * repeating.size >= 2 * agreeing.size and 3 * full >= repeating.size
}

fn Slide.meshes(self, delay: F64, min_light: F64) -> Bool {
  bright = @bright_spots(min_light).filter(spot => not @is_streak(spot))
  F64(bright.count(spot => @is_meshed(spot, delay))) >= min_share_of_spots * F64(bright.size)
}

fn Slide.meshed_share(self, delay: F64, min_light: F64) -> F64 {
  bright = @bright_spots(min_light)
  if bright.is_empty() { return 0.0 }
  meshed = bright.filter(spot => @is_meshed(spot, delay))
  meshed.sum(spot => spot.light) / bright.sum(spot => spot.light)
}

fn Slide.bright_spots(self, min_light: F64) -> List<Spot> {
  @spots.filter(spot => spot.light >= min_light and not spot.is_spike and @is_in_picture(spot))
}

fn Slide.is_meshed(self, spot: Spot, delay: F64) -> Bool {
  mirrored = F64(@line_samples) - spot.time + delay
  [spot.row - 1, spot.row + 1].any(row => {
    (from, to) = @near(row, mirrored, leeway(spot.width))
    from < to
  })
}

fn Slide.is_in_picture(self, spot: Spot) -> Bool {
  [F64(@margin), spot.width].all(margin => margin <= spot.time <= F64(@line_samples) - margin)
}

fn Slide.is_streak(self, spot: Spot) -> Bool {
  for row in spot.row % 2..streak_rows by 2 {
    (from, to) = @near(row, spot.time, leeway(spot.width))
    if @spots[from..to].all(other => other.light < spot.light / 2.0) { return false }
  }

  true
}

fn Slide.near(self, row: Int, time: F64, reach: F64) -> (Size, Size) {
  center = @position(row, time)
  from = @spots.partition_point(spot => @position(spot.row, spot.time) < center - reach)
  after = @spots[from..].find_where(spot => @position(spot.row, spot.time) > center + reach)
  (from, from + (after else @spots.size - from))
}

fn Slide.position(self, row: Int, time: F64) -> F64 { F64(row * @line_samples) + time }
