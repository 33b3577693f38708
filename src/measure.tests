import math
import random
import ./microscope {
  Bead, Scene, Vessel, between, count_photons, scan, scan_beads, spots, with_glitch,
}
import ./sweep
import ./measure_tests/shots { Shot, error_of }
import ./measure_tests/specimens {
  Arrangement, BeadSlide, Trouble, badly_blanked, cells, draw_slide, error_in, grainy_noise,
  grainy_size, rows, size, slide_rows, three_beads,
}

test "one bright bead is enough" {
  light = scan(:spots([(0.4, 15.0, 0.03)]), size, rows, 9.0)
  expect Shot([light], size, noise: 2.0).measure()?.delay == 9
}

test "a glitch near the middle of every line is too blank, and doesn't spoil another channel" {
  glitch = with_glitch(scan(:dark, size, rows, 0.0), F64(size), 135.0, 1.5, 1.0)
  expect Shot([glitch], size).measure() is none
  expect Shot([glitch, scan(cells(2), size, rows, -12.0)], size).measure()?.delay == -12
}

test "any glitch that comes at the same time in every line is too blank" (seed: u64) {
  var rng = random.new(seed)
  (line_samples, height) = (rng.between(256, 1500), rng.between(14, 40))
  (time, width) = (F64(line_samples) * between(edit rng, 0.4, 0.6), between(edit rng, 0.5, 20.0))
  gain = between(edit rng, -2.0, 2.0)
  light = with_glitch(List.filled(line_samples * height, 0.0), F64(line_samples), time, width, gain)
  expect Shot([light], line_samples, noise: 100.0 * rng.float(), seed: seed).measure() is none
}

test "a grating is measured, since the sweep's slowing tells its bars apart" {
  expect Shot([scan(:grating(0.08), size, rows, 11.0)], size, noise: 20.0).measure()?.delay == 11
}

test "a measured delay makes the lines mesh, however few and thin the things in them" (seed: u64) {
  var rng = random.new(seed)
  slide = draw_slide(edit rng, 1 + Int(seed % 5))
  if slide.measured(slide.light(), seed) is some(found) { expect slide.meshes_at(found.delay) }
}

test "three or more bright beads are measured" (seed: u64, arrangement: Arrangement) {
  var rng = random.new(seed)
  var slide = draw_slide(edit rng, 3 + Int(seed % 4))
  slide.arrange(arrangement, edit rng)
  var light = slide.light()
  for _ in 0..rng.below(8) { light[rng.below(light.size)] += 0.1 }  // Stray photons.
  found = slide.measured(light, seed) else panic("not measured")
  expect slide.meshes_at(found.delay)
}

test "a tall bead in the exact middle, which looks like a glitch, still counts beside two others" {
  beads = [(512.0, 1, 14), (567.0, 9, 3), (171.0, 13, 3)].map(((time, top, height)) => {
    Bead { time, width: 2.0, top, peaks: List.filled(height, 1.0) }
  })

  expect Shot([scan_beads(beads, 1024, 16, 119.0)], 1024).measure_against_plain()?.delay == 119
}

test "beads that mesh beyond the search aren't lined up with their neighbors" {
  beads = [400.0, 500.0, 600.0].map(time => {
    Bead { time, width: 10.0, top: 2, peaks: List.filled(30, 1.0) }
  })

  expect Shot([scan_beads(beads, 1024, 34, 190.0)], 1024).measure() is none
}

// Three to six beads on a faint ripple. Their delay is up to `searches` times the widest that's
// searched. Returns them with what's measured.
fn rippled(seed: u64, arrangement: Arrangement, searches: F64) -> (BeadSlide, Measurement?) {
  var rng = random.new(seed)
  var slide = draw_slide(edit rng, 3 + Int(seed % 4))
  slide.arrange(arrangement, edit rng)
  slide.delay *= searches
  var light = slide.light()
  (ripple, period) = (between(edit rng, 0.0, 0.01), between(edit rng, 5.0, 100.0))
  for i, edit level in light { level += ripple * (2.0 * math.pi * F64(i) / period).sin() }
  (slide, slide.measured(light, seed))
}

test "within the search, beads get no wrong delay" (seed: u64, arrangement: Arrangement) {
  (slide, found) = rippled(seed, arrangement, 1.0)
  if found is some(own) { expect slide.meshes_at(own.delay) }
}

// README.md gives these limits. About 1 row in 100 is lined up with its neighbors, and the ripple
// gives 1 column in 5,000 a delay, as it does one of these.
test "beyond the search, beads seldom get a wrong delay, and a row only its neighbor's" {
  set_time_limit(120s)
  (arrangement, allowed) = each((Arrangement.scattered, 0), (:in_a_row, 5), (:in_a_column, 1))
  var beyond = 0, wrong = 0
  for seed in 0..1000 {
    (slide, found) = rippled(u64(seed), arrangement, 2.5)
    is_beyond = slide.delay.abs() > F64(slide.line_samples / 8)
    beyond += Int(is_beyond)
    delay = found?.delay else continue
    if slide.meshes_at(delay) { continue }
    expect is_beyond and (arrangement is not :in_a_row or slide.meshes_with_a_neighbor_at(delay))
    wrong += 1
  }

  expect beyond > 550 and wrong <= allowed
}

test "one bead that lights five lines is enough, and so are two that light four" {
  five = [Bead { time: 300.0, width: 2.0, top: 3, peaks: [0.1, 0.3, 0.5, 0.3, 0.1] }].list()
  fours = [300.0, 650.0].map(time => Bead { time, width: 2.0, top: 3, peaks: [0.1, 0.5, 0.5, 0.1] })
  light = scan_beads(each(five, fours), 1024, slide_rows, 21.0)
  expect Shot([light], 1024).measure()?.delay == 21
}

test "grainy beads that mesh beyond the search aren't lined up with their neighbors either" {
  beads = [400.0, 500.0, 600.0, 700.0].map(time => {
    Bead { time, width: 20.0, top: 2, peaks: List.filled(30, 1.0) }
  })

  var rng = random.new(each(0..5))
  light = count_photons(scan_beads(beads, 1024, 34, 190.0), 6.0, edit rng)
  expect Shot([light], 1024, grainy_noise).measure() is none
}

test "beads on a steep glow in the middle of the picture aren't taken for a ripple" {
  var light = three_beads(4, 6.0, 16, 21.0)
  for i, edit level in light {
    level += 5.0 * (math.pi * (F64(i) - 10.0) / 1024.0).sin().powi(2)
  }

  expect Shot([light], 1024, noise: 5.0).measure()?.delay == 21
}

test "if the slopes show nothing, beads are looked for below any number of stray photons" {
  var light = three_beads(70, 3.0, 76, 21.0), rng = random.new(1)
  for i in 0..68 * 1024 {
    if i % 5 == 0 and rng.chance(0.5) { light[i] = 0.1 + 0.2 * rng.float() }
  }

  expect Shot([light], 1024, noise: 0.0).measure()?.delay == 21
}

// A calibration grid's row of grainy beads, evenly spaced in time as on a steady sweep.
fn error_in_row(seed: u64) -> F64? {
  var rng = random.new(seed)
  (width, delay) = (between(edit rng, 6.0, 16.0), between(edit rng, -50.0, 50.0))
  (spacing, count) = (width * between(edit rng, 3.0, 5.0), rng.between(10, 60))
  first = between(edit rng, 100.0, 400.0)
  times = List.filled_by(count, i => first + spacing * F64(i)).filter(time => time < 1950.0)
  beads = times.map(time => {
    Bead { time, width, top: 3, peaks: [0.3, 0.6, 0.9, 1.0, 0.9, 0.6, 0.3] }
  })

  light = scan_beads(beads, grainy_size, slide_rows, delay)
  error_in([count_photons(light, between(edit rng, 5.0, 20.0), edit rng)], delay, seed)
}

test "grainy beads in a long row aren't lined up with their neighbors" {
  expect (error_in_row(each(4, 48, 77)) else 0.0) < 2.0
}

// A row's ends are all that tell its delay from the next, so luck still wins now and then.
test "of many long rows of grainy beads, most are measured, and under 1 in 50 wrongly" {
  set_time_limit(120s)
  errors = List.filled_by(400, seed => u64(seed)).filter_map(seed => error_in_row(seed))
  expect errors.size > 200
  expect errors.count(error => error > 2.0) < 8
}

test "a row of beads doesn't get a delay halfway between two that fit" {
  expect (error_in_row(each(263, 502, 708)) else 0.0) < 2.0
}

// Grain alone puts the widest of these cells up to four samples out.
test "whatever the instrument adds to every line, a measured delay is the specimen's" {
  set_time_limit(120s)
  trouble = each(Trouble.all)
  var count = 0
  for number in 0..60 {
    var rng = random.new(u64(number))
    (line_samples, height) = (rng.between(600, 1200), rng.between(32, 72))
    delay = between(edit rng, -60.0, 60.0)
    scene = spots(u64(100 + number), 12, height, between(edit rng, 0.02, 0.06))
    light = trouble.spoil(edit rng, scan(scene, line_samples, height, delay), line_samples)
    found = Shot([light], line_samples).measure_against_plain() else continue
    expect (found.fine_delay - delay).abs() < 4.0
    count += 1
  }

  expect count >= 40  // The rest are lost in the glow's grain, even with no blanking.
}

test "whatever the instrument adds is too blank by itself, and doesn't spoil a clean channel" {
  set_time_limit(120s)
  trouble = each(Trouble.all)
  for number in 0..30 {
    var rng = random.new(u64(number))
    (line_samples, height) = (rng.between(600, 1200), rng.between(16, 160))
    empty = trouble.spoil(edit rng, scan(:dark, line_samples, height, 0.0), line_samples)
    expect Shot([empty], line_samples).measure_against_plain() is none

    clean = scan(spots(u64(100 + number), 12, height, 0.03), line_samples, height, 20.0)
    channels = [trouble.spoil(edit rng, clean, line_samples), count_photons(clean, 10.0, edit rng)]
    found = Shot(channels, line_samples).measure() else panic("not measured")
    expect (found.fine_delay - 20.0).abs() < 4.0
  }
}

// Large cells on a dark field, some of which lie across the edges of the picture.
fn error_in_cut(number: Int) -> F64? {
  var rng = random.new(u64(number))
  (line_samples, delay) = (rng.between(600, 1200), between(edit rng, -60.0, 60.0))
  scene = Scene.spots(List.filled_by(5, i => {
    x = if i < 2 { F64(i) + between(edit rng, -0.1, 0.1) } else { rng.float() }
    (x, between(edit rng, 0.0, 64.0), between(edit rng, 0.05, 0.1))
  }))

  light = badly_blanked(edit rng, scan(scene, line_samples, 64, delay), line_samples)
  shot = Shot([count_photons(light, 100.0, edit rng)], line_samples)
  error_of(shot.measure_against_plain(), delay)
}

test "cells that the laser's blanking cuts through aren't lined up by their cut edges" {
  expect (error_in_cut(each(2, 3, 16)) else panic("not measured")) < 3.0
}

test "wherever the blanking cuts through cells, a measured delay is theirs" {
  set_time_limit(120s)
  errors = List.filled_by(80, number => number).filter_map(number => error_in_cut(number))
  expect errors.size >= 70 and errors.all(error => error < 4.0)
}

test "any glitch among any stray photons is too blank" {
  set_time_limit(120s)
  for number in 0..400 {
    var rng = random.new(u64(number))
    (line_samples, height) = (rng.between(256, 600), rng.between(24, 48))
    (length, width) = (F64(line_samples), rng.between(1, 3))
    var light = List.filled(line_samples * height, 0.0)
    for _ in 0..rng.between(height / 4, 3 * height) {
      light[rng.below(light.size - width)..][..width].fill(between(edit rng, 1.0, 3.0))
    }

    (time, gain) = (length * between(edit rng, 0.44, 0.56), between(edit rng, 0.1, 2.0))
    spoiled = with_glitch(light, length, time, between(edit rng, 0.7, 4.0), gain)
    expect Shot([spoiled], line_samples).measure_against_plain() is none
  }
}

test "a row of beads isn't lined up with its neighbors because a glitch hides one" {
  set_time_limit(120s)
  for number in 0..150 {
    var rng = random.new(u64(number))
    (spacing, delay) = (between(edit rng, 14.0, 30.0), between(edit rng, -60.0, 60.0))
    beads = List.filled_by(rng.between(8, 16), i => {
      Bead { time: 330.0 + spacing * F64(i), width: 4.0, top: 5, peaks: [0.4, 0.9, 1.0, 0.9, 0.4] }
    })

    (time, gain) = (between(edit rng, 470.0, 550.0), between(edit rng, 0.2, 3.0))
    light = with_glitch(scan_beads(beads, 1024, 32, delay), 1024.0, time, 2.0, gain)
    if Shot([light], 1024).measure_against_plain() is some(found) {
      expect (found.fine_delay - delay).abs() < 1.0
    }
  }
}

// The squares are small enough that at least two delays in the search fit.
test "any grid that fills the line of a straight sweep is too blank" {
  set_time_limit(120s)
  straight = sweep.Shape.measured(sweep.Trace.parse("0\n1"))
  for number in 0..150 {
    var rng = random.new(u64(number))
    grating = microscope.Grating {
      period: between(edit rng, 0.025, 0.1),
      bar: between(edit rng, 0.08, 0.3),
      phase: rng.float(),
      slant: if rng.chance(0.5) { 0.0 } else { between(edit rng, -0.0005, 0.0005) },
      rows_apart: between(edit rng, 8.0, 60.0),
    }

    (line_samples, delay) = (rng.between(600, 1200), between(edit rng, -45.0, 45.0))
    clean = grating.scan_straight(line_samples, 40, delay)
    light = if rng.chance(0.3) {
      clean
    } else {
      count_photons(clean, 100.0 * rng.float(), edit rng)
    }

    expect Shot([light], line_samples, shape: straight).measure_against_plain() is none
  }
}

// A slide with an echo of up to 30%, from `nearest` to `farthest` of the beads' widths behind them.
// Returns it with the echo's lag, and what's measured.
fn echoed(number: Int, nearest: F64, farthest: F64) -> (BeadSlide, Size, Measurement?) {
  var rng = random.new(u64(number))
  var slide = draw_slide(edit rng, 3 + number % 4)
  slide.arrange(:scattered, edit rng)
  lag = (slide.width * between(edit rng, nearest, farthest)).round().to_int_clamped(1, 999)
  share = if rng.chance(0.5) { 0.3 } else { between(edit rng, 0.1, 0.3) }
  light = microscope.with_echo(slide.light(), lag, share)
  (slide, lag, Shot([light], slide.line_samples).measure_against_plain())
}

// A bead isn't separate if another's echo falls on it.
test "separate bright beads with any echo of up to 30% get their own delay" {
  set_time_limit(120s)
  for number in 0..300 {
    (slide, lag, found) = echoed(number, 3.0, 15.0)
    are_separate = slide.beads.all(bead => {
      slide.beads.all(other => (bead.time + F64(lag) - other.time).abs() >= 2.0 * slide.width)
    })

    if are_separate {
      expect slide.meshes_at(found?.delay else panic("not measured"))
    } else if found is some(own) {
      expect (own.fine_delay - slide.delay).abs() < slide.width / 2.0
    }
  }
}

test "the faint last line of a row of beads isn't taken for the echo of the line before" {
  beads =
    [154.0, 173.0, 192.0].map(time => Bead { time, width: 2.5, top: 2, peaks: [0.3, 1.0, 0.3] })
  expect Shot([scan_beads(beads, 1024, 16, 35.0)], 1024).measure_against_plain()?.delay == 35
}

test "a faint neighbor that every bead has isn't taken for an echo" {
  (gap, share) = (each(-30.0, 15.0), each(0.1, 0.3))
  light = three_beads(4, 4.0, 16, 21.0)
  neighbors = [300.0, 450.0, 700.0].map(time => {
    Bead { time: time + gap, width: 4.0, top: 4, peaks: [0.5, 1.0, 0.5] }
  })

  faint = scan_beads(neighbors, 1024, 16, 21.0)
  both = List.filled_by(light.size, i => 5.0 * (light[i] + share * faint[i]))
  expect Shot([both], 1024).measure_against_plain()?.delay == 21
}

test "an echo that runs into its bead seldom drags the delay along, and never by a bead's width" {
  set_time_limit(120s)
  var meshed = 0
  for number in 0..200 {
    (slide, _, found) = echoed(number, 0.3, 3.0)
    own = found else continue
    expect (own.fine_delay - slide.delay).abs() < slide.width
    meshed += Int(slide.meshes_at(own.delay))
  }

  expect meshed >= 180
}

test "a grid isn't measured a square out if just the straight middle of a sine sweep is kept" {
  set_time_limit(120s)
  for number in 0..60 {
    var rng = random.new(u64(number))
    (period, phase) = (between(edit rng, 0.025, 0.1), rng.float())
    bars = List.filled_by(40, i => (period * (phase + F64(i)), 0.0, 0.1 * period))
    (fill, delay) = (between(edit rng, 0.15, 0.3), between(edit rng, -80.0, 80.0))

    // A level bar at the top keeps the others from being streaks.
    var light = scan(:fibres(bars), 900, 32, delay)
    light[..4 * 900].fill(1.0)
    grainy = count_photons(light, 100.0, edit rng)
    found = Shot([grainy], 900, fill: fill).measure_against_plain()
    expect (error_of(found, delay) else 0.0) < 2.0
  }
}

// A line scan, and cells that have the same delay. Half of the scans have no grain.
data LineScan { line_samples: Size, delay: F64, vessel: List<F64>, cells: List<F64> }

fn LineScan.new(edit rng: random.Rng, vessel: Vessel) -> LineScan {
  (line_samples, height) = (rng.between(600, 1200), rng.between(16, 32))
  delay = between(edit rng, -50.0, 50.0)
  light = scan(vessel.draw(edit rng), line_samples, height, delay)
  photons = 2.0 + 100.0 * rng.float().powi(2)
  grainy = count_photons(light, photons, edit rng).map(level => 10.0 * level / photons)
  others = scan(spots(u64(rng.below(9999)), 12, height, 0.025), line_samples, height, delay)
  LineScan {
    line_samples,
    delay,
    vessel: if rng.chance(0.5) { light } else { grainy },
    cells: count_photons(others, 10.0, edit rng),
  }
}

// The plain version is slow, so it only checks one frame in ten.
fn LineScan.error_in(self, channels: [List<F64>], number: Int) -> F64? {
  shot = Shot(channels, @line_samples)
  error_of(if number % 10 == 0 { shot.measure_against_plain() } else { shot.measure() }, @delay)
}

test "wherever a vessel is in the picture, a measured delay is its own" {
  set_time_limit(120s)
  vessel = each(Vessel.all)
  var count = 0
  for number in 0..400 {
    var rng = random.new(u64(number))
    drawn = LineScan(edit rng, vessel)
    error = drawn.error_in([drawn.vessel], number) else continue
    expect error < 2.5
    count += 1
  }

  expect count >= 120  // Most are so near the middle that they may be too blank.
}

// A glitch that lies on a wall and is about as strong can pass for part of it, as README.md says.
test "a vessel's measured delay is its own with blanking, and nearly always with a glitch" {
  set_time_limit(120s)
  trouble = each(Trouble.all)
  var wrong = 0
  for vessel in Vessel.all {
    for number in 0..200 {
      var rng = random.new(u64(number))
      drawn = LineScan(edit rng, vessel)
      light = trouble.spoil(edit rng, drawn.vessel, drawn.line_samples)
      wrong += Int((drawn.error_in([light], number) else 0.0) >= 4.0)
    }
  }

  expect wrong <= if trouble is :glitch { 2 } else { 0 }
}

test "wherever a vessel is, clear cells around it or in another channel give the frame its delay" {
  set_time_limit(120s)
  (vessel, is_apart) = (each(Vessel.all), each(true, false))
  var blank = 0
  for number in 0..150 {
    var rng = random.new(u64(number))
    drawn = LineScan(edit rng, vessel)
    both = List.filled_by(drawn.cells.size, i => drawn.cells[i] + drawn.vessel[i])
    channels: List<List<F64>> = if is_apart { [drawn.cells, drawn.vessel] } else { [both] }
    if drawn.error_in(channels, number) is some(error) { expect error < 2.5 } else { blank += 1 }
  }

  // A filled vessel's grain can drown the cells in its own channel.
  expect blank <= Int(vessel is :filled and not is_apart)
}

// Grain makes one of them look like a string of beads, and leaves the others as streaks.
fn error_in_thin_bars(number: Int) -> F64? {
  var rng = random.new(u64(number))
  (first, spacing) = (between(edit rng, 200.0, 250.0), between(edit rng, 20.0, 40.0))
  (width, delay) = (between(edit rng, 1.5, 3.0), between(edit rng, -20.0, 20.0))
  bars = List.filled_by(rng.between(2, 3), i => {
    peaks = List.filled(24, between(edit rng, 0.35, 1.0))
    Bead { time: first + spacing * F64(i), width, top: 0, peaks }
  })

  light = count_photons(scan_beads(bars, 512, 24, delay), between(edit rng, 8.0, 40.0), edit rng)
  error_of(Shot([light], 512).measure(), delay)
}

test "thin, grainy walls aren't lined up with each other as if they were beads" {
  set_time_limit(120s)
  errors = List.filled_by(700, number => number).filter_map(number => error_in_thin_bars(number))
  expect errors.size > 500 and errors.all(error => error < 2.0)
}
