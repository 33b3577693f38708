// Line scans of a vessel, which can look like the instrument's marks or like beads.
import random
import ../microscope { Bead, Vessel, between, count_photons, scan, scan_beads, spots }
import ./shots { Shot, error_of }
import ./specimens { Trouble }

// A line scan, and cells that have the same delay. Half of the scans have no grain.
data LineScan { line_samples: Size, delay: F64, vessel: List<F64>, cells: List<F64> }

fn LineScan.new(edit rng: random.Rng, vessel: Vessel) -> LineScan {
  (line_samples, height) = (rng.between(600, 1200), rng.between(16, 32))
  delay = between(edit rng, -50.0, 50.0)
  light = scan(vessel.draw(edit rng), line_samples, height, delay)
  photons = 2.0 + 100.0 * rng.float().powi(2)
  grainy = count_photons(light, photons, edit rng).map(level => 10.0 * level / photons)
  others = scan(spots(u64(rng.below(9999)), 12, height, 0.025), line_samples, height, delay)
  LineScan {
    line_samples,
    delay,
    vessel: if rng.chance(0.5) { light } else { grainy },
    cells: count_photons(others, 10.0, edit rng),
  }
}

// The plain version is slow, so it only checks one frame in ten.
fn LineScan.error_in(self, channels: [List<F64>], number: Int) -> F64? {
  shot = Shot(channels, @line_samples)
  error_of(if number % 10 == 0 { shot.measure_against_plain() } else { shot.measure() }, @delay)
}

test "wherever a vessel is in the picture, a measured delay is its own" {
  set_time_limit(120s)
  vessel = each(Vessel.all)
  var count = 0
  for number in 0..400 {
    var rng = random.new(u64(number))
    drawn = LineScan(edit rng, vessel)
    error = drawn.error_in([drawn.vessel], number) else continue
    expect error < 2.5
    count += 1
  }

  expect count >= 120  // Most are so near the middle that they may be too blank.
}

// A glitch that lies on a wall and is about as strong can pass for part of it, as README.md says.
test "a vessel's measured delay is its own with blanking, and nearly always with a glitch" {
  set_time_limit(120s)
  trouble = each(Trouble.all)
  var wrong = 0
  for vessel in Vessel.all {
    for number in 0..200 {
      var rng = random.new(u64(number))
      drawn = LineScan(edit rng, vessel)
      light = trouble.spoil(edit rng, drawn.vessel, drawn.line_samples)
      wrong += Int((drawn.error_in([light], number) else 0.0) >= 4.0)
    }
  }

  expect wrong <= if trouble is :glitch { 2 } else { 0 }
}

test "wherever a vessel is, clear cells around it or in another channel give the frame its delay" {
  set_time_limit(120s)
  (vessel, is_apart) = (each(Vessel.all), each(true, false))
  var blank = 0
  for number in 0..150 {
    var rng = random.new(u64(number))
    drawn = LineScan(edit rng, vessel)
    both = List.filled_by(drawn.cells.size, i => drawn.cells[i] + drawn.vessel[i])
    channels: List<List<F64>> = if is_apart { [drawn.cells, drawn.vessel] } else { [both] }
    if drawn.error_in(channels, number) is some(error) { expect error < 2.5 } else { blank += 1 }
  }

  // A filled vessel's grain can drown the cells in its own channel.
  expect blank <= Int(vessel is :filled and not is_apart)
}

// Grain makes one of them look like a string of beads, and leaves the others as streaks.
fn error_in_thin_bars(number: Int) -> F64? {
  var rng = random.new(u64(number))
  (first, spacing) = (between(edit rng, 200.0, 250.0), between(edit rng, 20.0, 40.0))
  (width, delay) = (between(edit rng, 1.5, 3.0), between(edit rng, -20.0, 20.0))
  bars = List.filled_by(rng.between(2, 3), i => {
    peaks = List.filled(24, between(edit rng, 0.35, 1.0))
    Bead { time: first + spacing * F64(i), width, top: 0, peaks }
  })

  light = count_photons(scan_beads(bars, 512, 24, delay), between(edit rng, 8.0, 40.0), edit rng)
  error_of(Shot([light], 512).measure(), delay)
}

test "thin, grainy walls aren't lined up with each other as if they were beads" {
  set_time_limit(120s)
  errors = List.filled_by(700, number => number).filter_map(number => error_in_thin_bars(number))
  expect errors.size > 500 and errors.all(error => error < 2.0)
}
