// The meter has to agree with the plain version, whatever frames came before. The tests in
// measure_tests/ ask whether its delays are right.
import random
import ./measure { widest_search }
import ./measure_tests/shots { Shot }
import ./measure_tests/specimens { Tissue, draw_tissue }
import ./microscope { Bead, between, count_photons, scan, scan_beads, spots, with_glitch }
import ./sweep { Layout }

// A blank frame, or one of cells, fibres or beads, on lines of any length.
fn draw_light(edit rng: random.Rng, line_samples: Size, height: Size, delay: F64) -> List<F64> {
  beads = List.filled_by(rng.between(1, 8), _ => {
    top = rng.below(height)
    Bead {
      time: F64(line_samples) * between(edit rng, 0.1, 0.9),
      width: between(edit rng, 2.0, 12.0),
      top,
      peaks: List.filled(min(rng.between(3, 8), height - top), between(edit rng, 0.3, 3.0)),
    }
  })

  light = match rng.below(6) {
    0 => List.filled(line_samples * height, 0.002)
    1 => scan(spots(u64(rng.below(99)), 12, height, 0.025), line_samples, height, delay)
    2 | 3 => scan(draw_tissue(edit rng, Tissue.all[rng.below(3)], 6), line_samples, height, delay)
    else => scan_beads(beads, line_samples, height, delay)
  }

  if rng.chance(0.3) {
    light
  } else {
    count_photons(light, 0.5 + 20.0 * rng.float().powi(3), edit rng)
  }
}

test "any frame gets just the plain version's measurement" (seed: u64, is_signed: Bool) {
  set_time_limit(120s)
  var rng = random.new(seed)
  (line_samples, height) = (rng.between(40, 1200), rng.between(1, 24))
  layout = Layout(:sine, line_samples, 4, between(edit rng, 0.7, 0.99))
  max_delay = rng.between(widest_search(layout) / 4, widest_search(layout))
  delay = F64(max_delay) * between(edit rng, -1.3, 1.3)
  channels =
    List.filled_by(rng.between(1, 3), _ => draw_light(edit rng, line_samples, height, delay))
  noise = 30.0 * rng.float().powi(2)
  skipped = rng.below(min(channels.size, 2))
  searched: List<Size> = List.filled_by(channels.size - skipped, i => skipped + i)
  search = Search { layout, max_delay, channels: searched }
  shot = Shot.for_search(search, channels, noise, seed, is_signed)
  expect shot.measure() == shot.measure_plainly()
}

test "a frame's measurement doesn't depend on the frames before it" (seed: u64) {
  set_time_limit(120s)
  var rng = random.new(seed)
  layout = Layout(:sine, 768, 64, 0.9)
  search = Search { layout, max_delay: widest_search(layout), channels: [0] }
  var meter = Meter(search, 24, 1)
  var delay = 0.0
  for _ in 0..5 {
    delay = if rng.chance(0.7) { delay + rng.normal() } else { between(edit rng, -200.0, 200.0) }
    light = if rng.chance(0.7) {
      scan(spots(seed, 12, 24, 0.01), 768, 24, delay)
    } else {
      draw_light(edit rng, 768, 24, delay)
    }

    shot = Shot.for_search(search, [light], 20.0, seed)
    expect shot.measure_with(edit meter) == shot.measure_plainly()
  }
}

test "a frame's marks don't carry over to the next, and nor do dropped delays to a marked one" {
  layout = Layout(:sine, 768, 64, 0.9)
  search = Search { layout, max_delay: widest_search(layout), channels: [0] }
  var meter = Meter(search, 24, 1)
  for (delay, gain) in [(9.0, 0.0), (9.0, 0.1), (-90.0, 5.0), (9.0, 5.0), (9.0, 0.0), (70.0, 0.0)] {
    light = scan(spots(1, 12, 24, 0.01), 768, 24, delay)
    shot = Shot.for_search(search, [with_glitch(light, 768.0, 390.0, 2.0, gain)], 5.0, 1)
    found = shot.measure_with(edit meter)
    expect found == shot.measure() and found?.delay == delay.to_int()
  }
}

// One channel of a frame of sharp stripes, whose rows mesh at `early` above row `change`, and at
// `late` from there down. That lower part is `gain` times as bright.
data Stripes { early: Int, late: Int, change: Size = 0, gain: F64 = 1.0, noise: F64 = 0.01 }

fn Stripes.light(self, edit rng: random.Rng, line_samples: Size, height: Size) -> List<F64> {
  width = 2 * max(line_samples / 256, 2)
  levels = List.filled_by(line_samples / width + 1, _ => rng.float())
  List.filled_by(height * line_samples, i => {
    (row, time) = (i / line_samples, i % line_samples)
    (delay, gain) = if row < @change { (@early, 1.0) } else { (@late, @gain) }
    place = if row % 2 == 0 { time } else { line_samples - 1 - time + delay }
    gain * levels[place.floor_mod(line_samples) / width] + @noise * rng.float()
  })
}

// Frames that may follow a clear one at `usual`. Most of them look just like it until they change.
fn draw_stripes(edit rng: random.Rng, usual: Int, max_delay: Size, height: Size) -> Stripes {
  (other, change) = (rng.between(-max_delay - 9, max_delay + 9), rng.between(height / 3, height))
  match rng.below(7) {
    0 => Stripes { early: usual, late: other }
    1 => Stripes { early: usual, late: usual + rng.between(-1, 1) * rng.below(max_delay / 4 + 1) }
    2 => Stripes {
      early: usual,
      late: other,
      change: height / 2,
      gain: between(edit rng, 0.9, 1.1),
    }
    3 => Stripes { early: usual, late: other, change, gain: 20.0 * rng.float().powi(2) }
    4 => Stripes { early: usual, late: usual, gain: 0.0, change: rng.below(2) * change }
    5 => Stripes { early: usual, late: usual, noise: 4.0 * rng.float() }
    else => Stripes { early: usual, late: usual, gain: 20.0 * rng.float().powi(3) }
  }
}

// Measures clear frames and surprising ones in turn. Each has to come out as it does for a new
// meter, which drops no delays. Returns how many of the surprises had some dropped.
fn expect_no_memory(
  seed: u64,
  line_samples: Size,
  height: Size,
  channels: Size,
  surprises: Size,
) -> Int {
  var rng = random.new(seed), narrowed = 0
  layout = Layout(:sine, line_samples, 4, between(edit rng, 0.7, 0.9))
  (max_delay, skipped) =
    (rng.between(line_samples / 6, line_samples / 4), rng.below(min(channels, 2)))
  search = Search {
    layout,
    max_delay,
    channels: List.filled_by(channels - skipped, i => skipped + i),
  }

  is_signed = rng.chance(0.5)
  usual = List.filled_by(channels, _ => rng.between(-max_delay, max_delay))
  steady =
    usual.map(delay => Stripes { early: delay, late: delay }.light(edit rng, line_samples, height))
  clear = Shot.for_search(search, steady, 0.0, seed, is_signed)
  expected = clear.measure()

  var meter = Meter(search, height, channels)
  for _ in 0..surprises {
    expect clear.measure_with(edit meter) == expected
    lights = usual.map(delay => {
      draw_stripes(edit rng, delay, max_delay, height).light(edit rng, line_samples, height)
    })

    surprise = Shot.for_search(search, lights, 0.0, seed, is_signed)
    surprise.add_to(edit meter)
    narrowed += Int(meter.surveys.any(survey => not survey.is_complete()))
    expect surprise.finish_in(edit meter) == surprise.measure()
  }

  narrowed
}

test "dropping distant delays changes no measurement, for any size and channels" (seed: u64) {
  set_time_limit(120s)
  var rng = random.new(seed)
  _ = expect_no_memory(seed, rng.between(300, 1400), rng.between(7, 30), rng.between(1, 4), 3)
}

// Tall frames have taller bands, and two channels have their own code for those. On the longest
// lines, a span is wider than a row of the totals.
test "nor does it for tall frames or long lines, and some are really dropped" {
  set_time_limit(120s)
  (line_samples, height, channels) =
    each((400, 140, 3), (400, 270, 1), (400, 390, 2), (5051, 20, 2), (25_000, 13, 1))
  expect expect_no_memory(1, line_samples, height, channels, 5) > 0
}
