// A simulated microscope with a sine sweep, for tests. It shares no code with the program.
import math { pi }
import random

pub fn between(edit rng: random.Rng, low: F64, high: F64) -> F64 {
  low + (high - low) * rng.float()
}

// x runs from 0 to 1 across the beam's whole travel.
pub type Scene =
  | dark
  | spots(List<(F64, F64, F64)>)   // each one's x, row and radius in x
  | discs(List<(F64, F64, F64)>)   // the same, for cells with sharp edges
  | rings(List<(F64, F64, F64)>)   // and for cells of which only the walls are bright
  | fibres(List<(F64, F64, F64)>)  // each one's x in the top row, slant and half width
  | slanted_edges
  | level_stripes
  | grating(F64)  // its period
  | upright(List<Bar>)

// What a line scan crosses in every line. It's level for `core` on each side of x, and then fades.
pub data Bar { x: F64, core: F64 = 0.0, blur: F64, height: F64 = 1.0 }

pub fn spots(seed: u64, count: Size, rows: Size, radius: F64) -> Scene {
  var rng = random.new(seed)
  :spots(List.filled_by(count, _ => (0.15 + 0.7 * rng.float(), F64(rows) * rng.float(), radius)))
}

const tissue_row = 1.0 / 256.0

// From 0 to about 1. A row is a hundredth of the travel high, or `tissue_row` for cells and fibres.
fn Scene.brightness(self, x: F64, row: Int) -> F64 {
  match self {
    :dark => 0.0
    :spots(all_spots) => {
      var light = 0.0
      for (spot_x, spot_row, radius) in all_spots {
        distance = ((x - spot_x).powi(2) + ((F64(row) - spot_row) / 100.0).powi(2)) / radius.powi(2)
        if distance < 9.0 { light += (-distance).exp() }
      }

      light
    }
    :discs(cells) => cells.sum(cell => bell(30.0 * max(radii_from(cell, x, row) - 1.0, 0.0)))
    :rings(cells) => cells.sum(cell => bell(4.0 * (radii_from(cell, x, row) - 1.0)))
    :fibres(fibres) => fibres.sum(
      ((top_x, slant, width)) => bell((x - top_x - slant * F64(row) * tissue_row) / width)
    )
    :slanted_edges => (1.0 + (60.0 * (0.04 - (x - 0.3 - 0.012 * F64(row)).abs())).tanh()) / 2.0
    :level_stripes => F64(row / 3 % 2)
    :grating(period) => (1.0 + (2.0 * pi * x / period).sin()) / 2.0
    :upright(bars) =>
      bars.sum(bar => bar.height * bell(max((x - bar.x).abs() - bar.core, 0.0) / bar.blur))
  }
}

fn bell(distance: F64) -> F64 {
  if distance.abs() < 3.0 { (-distance * distance).exp() } else { 0.0 }
}

fn radii_from(cell: (F64, F64, F64), x: F64, row: Int) -> F64 {
  (across, down) = (x - cell.0, (F64(row) - cell.1) * tissue_row)
  (across * across + down * down).sqrt() / cell.2
}

// One channel of a frame that starts rightward. The signal lags the mirror by half of `delay`.
pub fn scan(scene: Scene, line_samples: Size, rows: Size, delay: F64) -> List<F64> {
  var light = List<F64>()
  for i in 0..rows * line_samples {
    time = (F64(i) + 0.5 - delay / 2.0) / F64(line_samples)
    light.push(scene.brightness((1.0 - (pi * time).cos()) / 2.0, i / line_samples))
  }

  light
}

// The same for a frame of each scene, with no flyback. A line may have a fraction of a sample.
pub fn film(scenes: [Scene], line_length: F64, rows: Size, delay: F64) -> List<F64> {
  var light = List<F64>()
  for line in 0..scenes.size * rows {
    while F64(light.size + 1) <= F64(line + 1) * line_length {
      time = (F64(light.size) + 0.5 - delay / 2.0) / line_length
      light.push(scenes[line / rows].brightness((1.0 - (pi * time).cos()) / 2.0, line % rows))
    }
  }

  light
}

// A bead, or a thin fibre if it's tall. Its time is in a rightward line, and its width is at half
// its height. Both are in samples. It has a peak for each row that it lights, from `top` down.
pub data Bead { time: F64, width: F64, top: Size, peaks: List<F64> }

// Like `scan`, for things so small that they're best placed by the sample.
pub fn scan_beads(beads: [Bead], line_samples: Size, rows: Size, delay: F64) -> List<F64> {
  var light = List.filled(rows * line_samples, 0.0)
  for bead in beads {
    for row in bead.top..bead.top + bead.peaks.size {
      time = if row % 2 == 0 { bead.time } else { F64(line_samples) - bead.time }
      center = F64(row * line_samples) + time + delay / 2.0
      from = (center - 3.0 * bead.width).to_int_clamped(0, light.size)
      for i in from..(center + 3.0 * bead.width).to_int_clamped(0, light.size) {
        distance = 2.0 * (F64(i) + 0.5 - center) / bead.width
        light[i] += bead.peaks[row - bead.top] * F64(0.5).pow(distance * distance)
      }
    }
  }

  light
}

// Adds shot noise, with this many photons a sample at full brightness. Each photon gives about a
// tenth of full brightness.
pub fn count_photons(light: [F64], photons: F64, edit rng: random.Rng) -> List<F64> {
  light.map(level => {
    var count = 0.0, odds = rng.float()
    limit = (-photons * level).exp()
    while odds > limit { (count, odds) = (count + 1.0, odds * rng.float()) }
    if count == 0.0 { 0.0 } else { max(count + 0.35 * count.sqrt() * rng.normal(), 0.0) / 10.0 }
  })
}

// Interleaves the channels. Full brightness is 1,000 above a background of 10,000.
pub fn digitize(channels: [List<F64>], noise: F64, seed: u64) -> List<u8> {
  var rng = random.new(seed), bytes = List<u8>()
  for i in 0..channels[0].size {
    for channel in channels {
      level = 10_000.0 + 1000.0 * channel[i] + noise * rng.normal()
      bytes.put_le16(u16(level.round().to_int_clamped(0, 65_535)))
    }
  }

  bytes
}

// Adds a pulse from the electronics at the same time in every line.
pub fn with_glitch(light: [F64], line_length: F64, time: F64, width: F64, gain: F64) -> List<F64> {
  List.filled_by(
    light.size,
    i => light[i] + gain * bell((time_in_line(i, line_length) - time) / width),
  )
}

// The laser is only on from one time to another in each line.
pub fn blanked(light: [F64], line_length: F64, on: F64, off: F64) -> List<F64> {
  List.filled_by(light.size, i => if on <= time_in_line(i, line_length) < off {
    light[i]
  } else {
    0.0
  })
}

fn time_in_line(sample: Size, line_length: F64) -> F64 {
  F64(sample) - line_length * (F64(sample) / line_length).floor()
}

// Bars that are `period` apart across the whole travel, and `bar` of that wide. They move `slant`
// to the left in each row. Level bars cross them every `rows_apart`.
pub data Grating { period: F64, bar: F64, phase: F64, slant: F64, rows_apart: F64 }

// Like `scan`, but on a straight sweep.
pub fn Grating.scan_straight(self, line_samples: Size, rows: Size, delay: F64) -> List<F64> {
  List.filled_by(rows * line_samples, i => {
    (time, row) = ((F64(i) + 0.5 - delay / 2.0) / F64(line_samples), F64(i / line_samples))
    x = (time - 2.0 * (time / 2.0).round()).abs() + @slant * row
    [x / @period + @phase, row / @rows_apart]
        .map(turns => bell(1.67 * (turns - turns.round()) / @bar))
        .max_by(level => level)
      else panic("there are two")
  })
}

// The signal repeats `lag` samples later, at this share of its height.
pub fn with_echo(light: [F64], lag: Size, share: F64) -> List<F64> {
  List.filled_by(light.size, i => light[i] + share * (light.get(i - lag) else 0.0))
}

pub type Vessel = walls | filled | three_bars

// One that's inside the picture. Most are near its middle, as if they were centered by eye.
pub fn Vessel.draw(self, edit rng: random.Rng) -> Scene {
  x = 0.5 + 0.25 * (2.0 * rng.float() - 1.0).powi(7) + 0.008 * (rng.float() - 0.5)
  (radius, blur) = (0.03 + 0.12 * rng.float(), 0.003 + 0.012 * rng.float().powi(2))
  sides: List<F64> = match self {
    :filled => return :upright([Bar { x, core: radius, blur }])
    :walls => [-1.0, 1.0]
    :three_bars => [-1.0, 0.0, 1.0]
  }

  :upright(sides.map(side => Bar {
    x: x + side * radius,
    blur,
    height: 1.0 - 0.6 * rng.float().powi(2),
  }))
}
