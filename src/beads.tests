import random
import ./plain_beads

const size = 1000

// A bead's lines, from `top` down.
fn bead(top: Size, time: F64, delay: F64, rows: Size = 3) -> List<Spot> {
  List.filled_by(rows, i => Spot {
    row: top + i,
    time: delay / 2.0 + if (top + i) % 2 == 0 { time } else { F64(size) - time },
    width: 3.0,
    light: if i == 1 { 100.0 } else { 40.0 },
    is_spike: false,
  })
}

fn matched(found: [Spot]) -> Match? {
  in_order = found.sorted_by(spot => (spot.row, spot.time))
  Slide { spots: in_order, line_samples: size, margin: 80, max_delay: 125 }.line_up()
}

fn three_beads(delay: F64) -> List<Spot> {
  bead(0, 300.0, delay) + bead(3, 700.0, delay) + bead(4, 450.0, delay)
}

test "three beads give their delay, even beyond the search, and two don't" {
  delay = each(-200.0, 0.0, 12.5, 200.0)
  expect matched(three_beads(delay)) == Match {
    delay,
    tolerance: 0.375,
    error: 0.0,
    has_rival: false,
    is_narrow_win: false,
    meshed_share: 1.0,
    is_certain: true,
  }

  expect matched(three_beads(delay)[..6]) is none
}

test "evenly spaced beads each line up with themselves" {
  found = matched([300.0, 320.0, 340.0, 360.0].flat_map(time => bead(2, time, 7.0)))
  expect (found?.delay, found?.has_rival) == (some(7.0), some(false))
}

test "if every bead could be either of two spots, the delay has a rival" {
  beads = three_beads(7.0)
  doubles = [1, 4, 7].map(i => Spot { ..beads[i], time: beads[i].time + 30.0 })
  expect matched(beads + doubles)?.has_rival == true
}

test "photons aren't beads, and don't hide them" {
  expect matched(three_beads(7.0).map(spot => Spot { ..spot, is_spike: true })) is none
  photons = List.filled_by(40, i => {
    Spot { row: i % 8, time: F64(101 + 19 * i), width: 0.7, light: 100.0, is_spike: true }
  })

  expect matched(three_beads(7.0) + photons)?.delay == 7.0
}

test "a few spots that line up among many that don't are chance" {
  (light, expected) = each((100.0, none), (10.0, some(7.0)))
  others = List.filled_by(10, i => {
    Spot { row: 8 + i, time: F64(100 + 31 * i), width: 3.0, light, is_spike: false }
  })

  expect matched(three_beads(7.0) + others)?.delay == expected
}

test "a glitch in every line isn't a bead, and doesn't hide them" {
  time = each(20.0, 520.0)
  glitch = List.filled_by(16, row => Spot { row, time, width: 3.0, light: 500.0, is_spike: false })
  expect matched(glitch) is none
  expect matched(three_beads(7.0) + glitch)?.delay == 7.0
}

test "a bead that's as tall as a glitch counts beside two small ones" {
  expect matched(bead(0, 200.0, 7.0, rows: 16) + three_beads(7.0)[..6])?.delay == 7.0
}

test "a row of beads near a turn isn't tied with its own mirror image" {
  found = matched([150.0, 170.0, 190.0, 210.0].flat_map(time => bead(8, time, -120.0)))
  expect (found?.delay, found?.has_rival) == (some(-120.0), some(false))
}

test "grainy spots aren't certain, and nor are wide ones whose votes differ" {
  expect matched(three_beads(7.0).map(spot => Spot { ..spot, is_grainy: true }))?.is_certain
    == false
  uneven = bead(0, 300.0, 4.0) + bead(3, 700.0, 7.0) + bead(4, 450.0, 10.0)
  expect matched(uneven.map(spot => Spot { ..spot, width: 30.0 }))?.is_certain == false
}

test "a match isn't certain if it leaves much light unmeshed, unless that's far fainter" {
  (light, is_certain) = each((20.0, false), (9.0, true))
  others = List.filled_by(10, i => {
    Spot { row: 8 + i, time: F64(100 + 31 * i), width: 3.0, light, is_spike: false }
  })

  expect matched(three_beads(7.0) + others)?.is_certain == is_certain
}

test "any beads among any grain get just the plain version's match" (seed: u64) {
  var rng = random.new(seed), found = List<Spot>()
  (rows, delay) = (rng.between(3, 20), F64(rng.between(-150, 150)))
  for _ in 0..rng.below(12) {
    found += bead(rng.below(rows), F64(rng.between(100, 900)), delay, rng.between(3, 16))
  }

  // Round numbers make ties, in light and between votes.
  jitter = F64(rng.below(3))
  for edit spot in found { spot.time += jitter * F64(rng.between(-2, 2)) / 2.0 }
  for _ in 0..rng.below(1 << rng.below(11)) {
    found.push(Spot {
      row: rng.below(rows),
      time: F64(rng.between(1, 2 * size - 1)) / 2.0,
      width: F64(rng.between(1, 15)),
      light: F64(1 << rng.below(8)),
      is_spike: rng.chance(0.2),
      is_faint: rng.chance(0.2),
      is_grainy: rng.chance(0.5),
    })
  }

  found.sort_by(spot => (spot.row, spot.time))
  expect matched(found)
    == plain_beads.Slide { spots: found, line_samples: size, margin: 80, max_delay: 125 }.line_up()
}
