import random

fn band_of(even: [Int], odd: [Int]) -> Band {
  Band { even: running_sums(even), odd: running_sums(odd) }
}

fn running_sums(line: [Int]) -> List<u32> {
  var sums: List<u32> = [0]
  for i, sample in line { sums.push(sums[i] + u32(sample)) }
  sums
}

fn Comb.curve(self, channel: [Band]) -> List<F64> { @survey(channel).curve() }

fn plain_slope(line: [Int], at: Int, span: Int) -> F64 {
  F64(line[at..at + span].sum() - line[at - span..at].sum())
}

test "the curve matches a plain correlation with the reversed line" (seed: u64) {
  var rng = random.new(seed)
  (size, span, reach) = (rng.between(100, 140), rng.between(1, 5), rng.between(0, 40))
  comb = Comb.of(size, rng.below(30), span, reach) else panic("there's room")
  lines = List.filled_by(4, _ => List.filled_by(size, _ => rng.below(65_536)))
  curve = comb.curve([band_of(lines[0], lines[1]), band_of(lines[2], lines[3])])
  expect curve.size == 2 * reach + 1
  for i, found in curve {
    var both = 0.0, evens = 0.0, odds = 0.0
    for top in [0, 2] {
      reversed = lines[top + 1].reversed()
      for at in comb.first..=size - comb.first by span {
        even = plain_slope(lines[top], at + i - reach, span)
        odd = plain_slope(reversed, at, span)
        (both, evens, odds) = (both + even * odd, evens + even * even, odds + odd * odd)
      }
    }

    expect (found - both / (evens * odds).sqrt()).abs() < 1e-5
  }
}

test "a close-up matches a plain correlation at every sample" (seed: u64) {
  var rng = random.new(seed)
  (size, span, low) = (rng.between(100, 140), rng.between(1, 5), rng.between(-40, 40))
  comb = Comb.of(size, rng.below(30), span, 40) else panic("there's room")
  lines = List.filled_by(2, _ => List.filled_by(size, _ => rng.below(65_536)))
  reversed = lines[1].reversed()
  for i, found in comb.close_up([band_of(lines[0], lines[1])], low, rng.between(low, 40)) {
    var both = 0.0, evens = 0.0, odds = 0.0
    for at in comb.first..=comb.first + (comb.cells - 1) * span {
      (even, odd) = (plain_slope(lines[0], at + low + i, span), plain_slope(reversed, at, span))
      (both, evens, odds) = (both + even * odd, evens + even * even, odds + odd * odd)
    }

    expect (found - both / (evens * odds).sqrt()).abs() < 1e-5
  }
}

test "a spike that's two samples late in each direction matches at a delay of four" {
  even = List.filled_by(40, i => Int(i == 15 + 2))
  odd = List.filled_by(40, i => Int(i == 39 - 15 + 2))
  comb = Comb.of(40, 0, 1, 6) else panic("there's room")
  channel = [band_of(even, odd), band_of(even, odd)]
  expect comb.curve(channel)[6 + 4] == 1.0
  expect comb.survey(channel).evidence(channel, 4) == Evidence { support: 2.0, same_way_match: 0.5 }
}

test "flat lines match nowhere, and a short line has no comb" {
  comb = Comb.of(20, 0, 2, 1) else panic("there's room")
  expect comb.curve([band_of([5; 20], [5; 20])]) == [0.0, 0.0, 0.0]
  expect Comb.of(5, 0, 2, 1) is none
}

test "the correlation at one delay is exactly the close-up's" (seed: u64) {
  var rng = random.new(seed)
  (size, span, delay) = (rng.between(100, 1100), rng.between(1, 5), rng.between(-40, 40))
  comb = Comb.of(size, rng.below(30), span, 40) else panic("there's room")
  channel = List.filled_by(rng.below(20), _ => Band {
    even: List.filled_by(size + 1, _ => u32(rng.below(1 << 20))),
    odd: List.filled_by(size + 1, _ => u32(rng.below(1 << 20))),
  })

  expect comb.correlation_at(channel, delay) == comb.close_up(channel, delay, delay)[0]
}

// Bands whose rows match perfectly, at `early` in the first few and at `late` in the rest.
fn matching(edit rng: random.Rng, size: Size, early: Int, late: Int) -> List<Band> {
  change = rng.between(1, 11)
  List.filled_by(12, b => {
    (delay, height) = (if b < change { early } else { late }, 1 << rng.between(12, 15))
    even = List.filled_by(size, _ => rng.below(height))
    band_of(even, List.filled_by(size, i => even.get(size - 1 - i + delay) else 0))
  })
}

test "a narrowed survey never understates a match, and completing it is exact" (seed: u64) {
  var rng = random.new(seed)
  comb = Comb.of(500, 0, rng.between(1, 5), 120) else panic("there's room")
  usual = rng.between(-120, 120)
  var survey = comb.survey(matching(edit rng, 500, usual, usual))
  survey.expect_peak(survey.curve(), usual + 120)

  channel = matching(edit rng, 500, usual, rng.between(-120, 120))
  survey.restart()
  for band in channel { survey.add(band) }

  // It narrows unless this frame is far dimmer than the last.
  focus = survey.focus else panic("the last frame was clear")
  expect survey.is_complete() == (energy_of(survey.odd_squares) < focus.energy)
  exact = comb.curve(channel)
  for i, height in survey.curve() {
    expect if survey.is_exact_around(i - 120) { height == exact[i] } else { height >= exact[i] }
  }

  survey.complete(channel)
  expect survey.curve() == exact
}

test "a ceiling holds for any span, margin and number of bands" (seed: u64) {
  set_time_limit(120s)
  var rng = random.new(seed)
  span = if rng.chance(0.7) { rng.between(1, 12) } else { rng.between(13, 130) }
  (reach, bands) = (rng.between(100, 250), rng.between(2, 24))
  size = 2 * (reach + span) + span * rng.between(1, 40)
  comb = Comb.of(size, rng.below(reach), span, reach) else panic("there's room")

  // The later bands match perfectly at one delay, so that its ceiling has no slack.
  (early, late) = (rng.between(-reach, reach), rng.between(-reach, reach))
  (change, gain) = (rng.between(1, bands - 1), 1 << rng.below(9))
  channel = List.filled_by(bands, b => {
    (delay, height) = if b < change { (early, 1 << 9) } else { (late, gain << 7) }
    even = List.filled_by(size, _ => rng.below(height))
    band_of(even, List.filled_by(size, i => even.get(size - 1 - i + delay) else 0))
  })

  var survey = Survey(comb)
  (from, to) = survey.products.widened(early + reach, early + reach + 1)
  for b, band in channel {
    if b == change - 1 { survey.focus = Focus { from, to, energy: 0.0 } }
    survey.add(band)
  }

  expect not survey.is_complete()
  exact = comb.curve(channel)
  for i, height in survey.curve() {
    expect if from <= i < to { height == exact[i] } else { height >= exact[i] }
    if survey.is_exact_around(i - reach) { expect from <= i - 1 and i + 1 < to }
  }

  survey.complete(channel)
  expect survey.curve() == exact
}

test "nothing in a mark changes a correlation, and a perfect match stays perfect" (seed: u64) {
  var rng = random.new(seed)
  (size, span, delay) = (rng.between(200, 300), rng.between(1, 5), rng.between(-30, 30))
  from = rng.below(size - 20)
  mark = Mark { from, to: from + rng.between(1, 20) }
  comb = (Comb.of(size, rng.below(30), span, 30) else panic("there's room")).without([mark])
  even = List.filled_by(size, _ => rng.below(4096))
  odd = List.filled_by(size, i => even.get(size - 1 - i + delay) else 0)
  spoiled = [even, odd].map(line => {
    List.filled_by(size, i => if mark.from <= i < mark.to { rng.below(65_536) } else { line[i] })
  })

  (clean, marked) = ([band_of(even, odd)], [band_of(spoiled[0], spoiled[1])])
  expect comb.curve(marked) == comb.curve(clean)
  expect comb.close_up(marked, -30, 30) == comb.close_up(clean, -30, 30)
  expect comb.product(marked[0], 3) == comb.product(clean[0], 3)
  expect comb.survey(marked).evidence(marked, 3) == comb.survey(clean).evidence(clean, 3)
  expect comb.survey(marked).unreversed_match(marked) == comb.survey(clean).unreversed_match(clean)
  expect (comb.curve(marked)[30 + delay] - 1.0).abs() < 1e-5
  expect (comb.correlation_at(marked, delay) - 1.0).abs() < 1e-5
}

test "a comb that's made to reach further is the one for that reach, with its gaps" (seed: u64) {
  var rng = random.new(seed)
  (size, margin, span) = (rng.between(100, 140), rng.below(40), rng.between(1, 5))
  (reach, further, mark) = (rng.below(40), rng.below(80), Mark { from: 45, to: 50 })
  comb = Comb.of(size, margin, span, reach) else panic("there's room")
  expect comb.without([mark]).reaching(further)
    == Comb.of(size, margin, span, max(reach, further))?.without([mark])
}
