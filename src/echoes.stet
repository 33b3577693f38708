// Takes the signal's echo, as from a cable, out of a frame's spots.
//
// A bead lines up with its echo in the next line as well as with itself. But an echo comes after
// its bead in both directions, where a faint neighbor comes after it in one and before it in the
// other.
import ./places { Places }
import ./spots { Spot }

// An echo is looked for in this many of the brightest spots, and has to show in at least this many.
const max_witnesses = 8
const min_witnesses = 3

// It has to be among this many spots that follow one. Trying all the grain of a cell would be slow.
const max_tried = 16

// It has to show in over this many times as many as speak against it.
const min_majority = 3

// An echo's share of its spot's light. Noise may put one of 30% well above that.
const min_share = 0.03
const max_share = 0.45

// Two spots' echoes may differ by this factor.
const max_difference = 1.5

// An echo that's within this many widths of its spot may run into it, or not, as the samples fall.
const close_widths = 3.0

// It makes the spot lean by over this share of its width, and more than sampling alone can.
const min_lean = 1.0 / 30.0
const sampling_lean = 0.15

// Three quarters of the witnesses have to lean, none by this many times as much as another.
const max_lean_difference = 2.0

// The spots are in the order that they were recorded, and stay so.
pub fn removed(spots: [Spot], line_samples: Size) -> List<Spot> {
  whole = with_close_echoes(spots)
  if not lean_alike(brightest(whole)) { return without_copies(spots, line_samples) }

  // The echo's bump isn't grain, since it's the same on all of them.
  tops = whole.map(spot => Spot { ..spot, time: spot.time - spot.lean, is_grainy: false })
  without_copies(tops, line_samples)
}

// Adds each spot that may be a close echo to the lean of the one before it.
fn with_close_echoes(spots: [Spot]) -> List<Spot> {
  var whole = List<Spot>()
  for spot in spots {
    if edit whole.last() is some(last)
        and last.row == spot.row
        and spot.time - last.time < close_widths * last.width
        and spot.light <= max_share * last.light {
      pull = (spot.time - last.time) * spot.light / (last.light + spot.light)
      last = Spot { ..last, time: last.time + pull, lean: last.lean + pull }
    } else {
      whole.push(spot)
    }
  }

  whole
}

fn lean_alike(witnesses: [Spot]) -> Bool {
  leaning = witnesses.filter(spot => spot.lean > max(min_lean * spot.width, sampling_lean))
  leaning.size >= min_witnesses
    and 4 * leaning.size >= 3 * witnesses.size
    and leaning.all(spot => leaning.all(other => other.lean < max_lean_difference * spot.lean))
}

fn without_copies(spots: [Spot], line_samples: Size) -> List<Spot> {
  witnesses = brightest(spots)
  if witnesses.size < min_witnesses { return spots }
  search = EchoSearch { spots, places: Places(spots, line_samples), line_samples }
  echo = search.best_echo(witnesses) else return spots
  spots.filter(spot => {
    not search.near(spot, -echo.lag, spot.width / 2.0)
      .any(source => spot.light <= max_share * source.light)
  })
}

// The earlier spot wins a tie.
fn brightest(spots: [Spot]) -> List<Spot> {
  var found = List<Spot>()
  for spot in spots {
    if spot.is_spike or spot.light <= (found.get(max_witnesses - 1)?.light else 0.0) { continue }
    found.insert(found.partition_point(other => other.light >= spot.light), spot)
    found.truncate(max_witnesses)
  }

  found
}

// The spots that an echo is looked for in, with what makes them quick to look up.
data EchoSearch { spots: [Spot], places: Places, line_samples: Size }

// The signal repeats `lag` samples later, with this share of its light.
data Echo { lag: F64, share: F64 }

// Tries the faint spots that are up to half a line after one of the very brightest. One in the next
// line may be the bead's own edge.
fn EchoSearch.best_echo(self, witnesses: [Spot]) -> Echo? {
  var best: Echo? = none, best_lead = 0
  reach = F64(@line_samples) / 4.0
  for source in witnesses[..min_witnesses] {
    for later in @near(source, reach, reach).first_items(max_tried) {
      echo = Echo { lag: later.time - source.time, share: later.light / source.light }
      if later.row != source.row or echo.lag <= 0.0 { continue }
      if echo.share < min_share or echo.share > max_share { continue }
      lead = @lead(echo, witnesses)
      if lead > best_lead { (best, best_lead) = (echo, lead) }
    }
  }

  best
}

// This is above zero if the witnesses bear an echo out. One speaks against it if it has such a spot
// before it too, or is among the brighter half and has nothing after it that could hide one.
fn EchoSearch.lead(self, echo: Echo, witnesses: [Spot]) -> Int {
  backing = witnesses.count(spot => @has_copy(spot, echo.lag, echo.share))
  if backing < min_witnesses { return 0 }
  against = witnesses.count(spot => {
    @has_copy(spot, -echo.lag, echo.share)
      or (2.0 * spot.light > witnesses[0].light and @near(spot, echo.lag, spot.width).is_empty())
  })

  backing - min_majority * against
}

fn EchoSearch.has_copy(self, spot: Spot, lag: F64, share: F64) -> Bool {
  @near(spot, lag, spot.width / 5.0).any(other => {
    share / max_difference <= other.light / spot.light <= share * max_difference
  })
}

// The spots that are `lag` after one, give or take `reach` and a sample.
fn EchoSearch.near(self, spot: Spot, lag: F64, reach: F64) -> [Spot] {
  (from, to) = @places.near(spot.row, spot.time + lag, 1.0 + reach)
  @spots[from..to]
}
