// Slides of a few beads. Long rows are in grids.tests.
import math
import random
import ../measure { Measurement }
import ../microscope { Bead, between, count_photons, scan, scan_beads }
import ./shots { Shot }
import ./specimens {
  Arrangement, BeadSlide, draw_slide, grainy_noise, rows, size, slide_rows, three_beads,
}

test "one bright bead is enough" {
  light = scan(:spots([(0.4, 15.0, 0.03)]), size, rows, 9.0)
  expect Shot([light], size, noise: 2.0).measure()?.delay == 9
}

test "one bead that lights five lines is enough, and so are two that light four" {
  five = [Bead { time: 300.0, width: 2.0, top: 3, peaks: [0.1, 0.3, 0.5, 0.3, 0.1] }].list()
  fours = [300.0, 650.0].map(time => Bead { time, width: 2.0, top: 3, peaks: [0.1, 0.5, 0.5, 0.1] })
  light = scan_beads(each(five, fours), 1024, slide_rows, 21.0)
  expect Shot([light], 1024).measure()?.delay == 21
}

test "a measured delay makes the lines mesh, however few and thin the things in them" (seed: u64) {
  var rng = random.new(seed)
  slide = draw_slide(edit rng, 1 + Int(seed % 5))
  if slide.measured(slide.light(), seed) is some(found) { expect slide.meshes_at(found.delay) }
}

test "three or more bright beads are measured" (seed: u64, arrangement: Arrangement) {
  var rng = random.new(seed)
  var slide = draw_slide(edit rng, 3 + Int(seed % 4))
  slide.arrange(arrangement, edit rng)
  var light = slide.light()
  for _ in 0..rng.below(8) { light[rng.below(light.size)] += 0.1 }  // Stray photons.
  found = slide.measured(light, seed) else panic("not measured")
  expect slide.meshes_at(found.delay)
}

test "beads on a steep glow in the middle of the picture aren't taken for a ripple" {
  var light = three_beads(4, 6.0, 16, 21.0)
  for i, edit level in light {
    level += 5.0 * (math.pi * (F64(i) - 10.0) / 1024.0).sin().powi(2)
  }

  expect Shot([light], 1024, noise: 5.0).measure()?.delay == 21
}

test "if the slopes show nothing, beads are looked for below any number of stray photons" {
  var light = three_beads(70, 3.0, 76, 21.0), rng = random.new(1)
  for i in 0..68 * 1024 {
    if i % 5 == 0 and rng.chance(0.5) { light[i] = 0.1 + 0.2 * rng.float() }
  }

  expect Shot([light], 1024, noise: 0.0).measure()?.delay == 21
}

// Three to six beads on a faint ripple. Their delay is up to `searches` times the widest that's
// searched. Returns them with what's measured.
fn rippled(seed: u64, arrangement: Arrangement, searches: F64) -> (BeadSlide, Measurement?) {
  var rng = random.new(seed)
  var slide = draw_slide(edit rng, 3 + Int(seed % 4))
  slide.arrange(arrangement, edit rng)
  slide.delay *= searches
  var light = slide.light()
  (ripple, period) = (between(edit rng, 0.0, 0.01), between(edit rng, 5.0, 100.0))
  for i, edit level in light { level += ripple * (2.0 * math.pi * F64(i) / period).sin() }
  (slide, slide.measured(light, seed))
}

test "within the search, beads get no wrong delay" (seed: u64, arrangement: Arrangement) {
  (slide, found) = rippled(seed, arrangement, 1.0)
  if found is some(own) { expect slide.meshes_at(own.delay) }
}

// README.md gives these limits. About 1 row in 100 is lined up with its neighbors, and the ripple
// gives 1 column in 4,500 a delay, as it does one of these.
test "beyond the search, beads seldom get a wrong delay, and a row only its neighbor's" {
  set_time_limit(120s)
  (arrangement, allowed) = each((Arrangement.scattered, 0), (:in_a_row, 5), (:in_a_column, 1))
  var beyond = 0, wrong = 0
  for seed in 0..1000 {
    (slide, found) = rippled(u64(seed), arrangement, 2.5)
    is_beyond = slide.delay.abs() > F64(slide.line_samples / 8)
    beyond += Int(is_beyond)
    delay = found?.delay else continue
    if slide.meshes_at(delay) { continue }
    expect is_beyond and (arrangement is not :in_a_row or slide.meshes_with_a_neighbor_at(delay))
    wrong += 1
  }

  expect beyond > 550 and wrong <= allowed
}

test "beads that mesh beyond the search aren't lined up with their neighbors" {
  beads = [400.0, 500.0, 600.0].map(time => {
    Bead { time, width: 10.0, top: 2, peaks: List.filled(30, 1.0) }
  })

  expect Shot([scan_beads(beads, 1024, 34, 190.0)], 1024).measure() is none
}

test "grainy beads that mesh beyond the search aren't lined up with their neighbors either" {
  beads = [400.0, 500.0, 600.0, 700.0].map(time => {
    Bead { time, width: 20.0, top: 2, peaks: List.filled(30, 1.0) }
  })

  var rng = random.new(each(0..5))
  light = count_photons(scan_beads(beads, 1024, 34, 190.0), 6.0, edit rng)
  expect Shot([light], 1024, grainy_noise).measure() is none
}
