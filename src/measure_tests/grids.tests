// Gratings, calibration grids and long rows of beads, which nearly mesh at several delays.
import random
import ../microscope { Bead, between, count_photons, scan, scan_beads }
import ../sweep
import ./shots { Shot, error_of }
import ./specimens { error_in, grainy_size, rows, size, slide_rows }

test "a grating is measured, since the sweep's slowing tells its bars apart" {
  expect Shot([scan(:grating(0.08), size, rows, 11.0)], size, noise: 20.0).measure()?.delay == 11
}

// The squares are small enough that at least two delays in the search fit.
test "any grid that fills the line of a straight sweep is too blank" {
  set_time_limit(120s)
  straight = sweep.Shape.measured(sweep.Trace.parse("0\n1"))
  for number in 0..150 {
    var rng = random.new(u64(number))
    grating = microscope.Grating {
      period: between(edit rng, 0.025, 0.1),
      bar: between(edit rng, 0.08, 0.3),
      phase: rng.float(),
      slant: if rng.chance(0.5) { 0.0 } else { between(edit rng, -0.0005, 0.0005) },
      rows_apart: between(edit rng, 8.0, 60.0),
    }

    (line_samples, delay) = (rng.between(600, 1200), between(edit rng, -45.0, 45.0))
    clean = grating.scan_straight(line_samples, 40, delay)
    light = if rng.chance(0.3) {
      clean
    } else {
      count_photons(clean, 100.0 * rng.float(), edit rng)
    }

    expect Shot([light], line_samples, shape: straight).measure_against_plain() is none
  }
}

test "a grid isn't measured a square out if just the straight middle of a sine sweep is kept" {
  set_time_limit(120s)
  for number in 0..60 {
    var rng = random.new(u64(number))
    (period, phase) = (between(edit rng, 0.025, 0.1), rng.float())
    bars = List.filled_by(40, i => (period * (phase + F64(i)), 0.0, 0.1 * period))
    (fill, delay) = (between(edit rng, 0.15, 0.3), between(edit rng, -80.0, 80.0))

    // A level bar at the top keeps the others from being streaks.
    var light = scan(:fibres(bars), 900, 32, delay)
    light[..4 * 900].fill(1.0)
    grainy = count_photons(light, 100.0, edit rng)
    found = Shot([grainy], 900, fill: fill).measure_against_plain()
    expect (error_of(found, delay) else 0.0) < 2.0
  }
}

// A calibration grid's row of grainy beads, evenly spaced in time as on a steady sweep.
fn error_in_row(seed: u64) -> F64? {
  var rng = random.new(seed)
  (width, delay) = (between(edit rng, 6.0, 16.0), between(edit rng, -50.0, 50.0))
  (spacing, count) = (width * between(edit rng, 3.0, 5.0), rng.between(10, 60))
  first = between(edit rng, 100.0, 400.0)
  times = List.filled_by(count, i => first + spacing * F64(i)).filter(time => time < 1950.0)
  beads = times.map(time => {
    Bead { time, width, top: 3, peaks: [0.3, 0.6, 0.9, 1.0, 0.9, 0.6, 0.3] }
  })

  light = scan_beads(beads, grainy_size, slide_rows, delay)
  error_in([count_photons(light, between(edit rng, 5.0, 20.0), edit rng)], delay, seed)
}

test "grainy beads in a long row aren't lined up with their neighbors" {
  expect (error_in_row(each(4, 48, 77)) else 0.0) < 2.0
}

test "a row of beads doesn't get a delay halfway between two that fit" {
  expect (error_in_row(each(263, 502, 708)) else 0.0) < 2.0
}

// A row's ends are all that tell its delay from the next, so luck still wins now and then.
test "of many long rows of grainy beads, most are measured, and under 1 in 50 wrongly" {
  set_time_limit(120s)
  errors = List.filled_by(400, seed => u64(seed)).filter_map(seed => error_in_row(seed))
  expect errors.size > 200
  expect errors.count(error => error > 2.0) < 8
}
