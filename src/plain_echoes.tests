// The plain version of src/echoes.stet, which has to give just the same answers. The rules and
// their numbers are explained there.
import ./spots { Spot }

data Signal { spots: [Spot], line_samples: Size }

pub fn removed(spots: [Spot], line_samples: Size) -> List<Spot> {
  var whole = List<Spot>(), next = 0
  while next < spots.size {
    var spot = spots[next]
    next += 1
    for later in spots[next..] {
      gap = later.time - spot.time
      if later.row != spot.row or gap >= 3.0 * spot.width or later.light > 0.45 * spot.light {
        break
      }

      pull = gap * later.light / (spot.light + later.light)
      (spot.time, spot.lean, next) = (spot.time + pull, spot.lean + pull, next + 1)
    }

    whole.push(spot)
  }

  all = witnesses_of(whole)
  leans = all
    .filter(spot => spot.lean > (1.0 / 30.0) * spot.width and spot.lean > 0.15)
    .map(spot => spot.lean)
    .sorted_by(lean => lean)
  if leans.size < 3 or 4 * leans.size < 3 * all.size or leans[leans.size - 1] >= 2.0 * leans[0] {
    return without_copies(spots, line_samples)
  }

  for edit spot in whole { (spot.time, spot.is_grainy) = (spot.time - spot.lean, false) }
  without_copies(whole, line_samples)
}

fn witnesses_of(spots: [Spot]) -> List<Spot> {
  spots.filter(spot => not spot.is_spike).sorted_by(spot => -spot.light).first_items(8).list()
}

fn without_copies(spots: [Spot], line_samples: Size) -> List<Spot> {
  (signal, witnesses) = (Signal { spots, line_samples }, witnesses_of(spots))
  if witnesses.size < 3 { return spots }
  var tried = List<(F64, Int)>()
  for source in witnesses[..3] {
    quarter = F64(line_samples) / 4.0
    for later in signal.near(source, quarter, quarter).first_items(16) {
      lag = later.time - source.time
      share = later.light / source.light
      if later.row == source.row and lag > 0.0 and 0.03 <= share <= 0.45 {
        tried.push((lag, signal.lead(witnesses, lag, share)))
      }
    }
  }

  (lag, lead) = tried.max_by(((_, lead)) => lead) else return spots
  if lead <= 0 { return spots }
  spots.filter(spot => {
    signal.near(spot, -lag, spot.width / 2.0).all(source => spot.light > 0.45 * source.light)
  })
}

fn Signal.lead(self, witnesses: [Spot], lag: F64, share: F64) -> Int {
  var backing = 0, against = 0
  for spot in witnesses {
    [before, after] = [-lag, lag].map(offset => {
      @near(spot, offset, spot.width / 5.0)
        .any(other => share / 1.5 <= other.light / spot.light <= share * 1.5)
    }) else panic("there are two")

    is_bare = spot.light > witnesses[0].light / 2.0 and @near(spot, lag, spot.width).is_empty()
    if after { backing += 1 }
    if before or is_bare { against += 1 }
  }

  if backing < 3 { 0 } else { backing - 3 * against }
}

fn Signal.near(self, spot: Spot, lag: F64, reach: F64) -> [Spot] {
  center = @position(spot.row, spot.time + lag)
  from = @spots.partition_point(other => @position(other.row, other.time) < center - (1.0 + reach))
  to = @spots.partition_point(other => @position(other.row, other.time) <= center + (1.0 + reach))
  @spots[from..to]
}

fn Signal.position(self, row: Size, time: F64) -> F64 { F64(row * @line_samples) + time }
