// Frames with nothing to line up: noise, stray photons and interference.
import math
import random
import ../measure { Measurement }
import ../microscope { Scene, between, scan }
import ./shots { Shot }
import ./specimens { cells, rows, size, slide_rows }

test "a frame with nothing to line up is too blank" {
  light = scan(each(Scene.dark, :level_stripes), size, rows, 6.0)
  expect Shot([light], size, noise: each(0.0, 30.0)).measure() is none
  expect Shot([scan(cells(1), size, 2, 6.0)], size, noise: 0.0).measure() is none
}

test "noise is too blank, even if the amplifier smooths it" (seed: u64, smoothing: u8) {
  var rng = random.new(seed), level = 0.0
  light = List.filled_by(size * rows, _ => {
    level += (rng.normal() - level) / F64(1 + smoothing % 16)
    level
  })

  expect Shot([light], size, noise: 0.0).measure() is none
}

test "two stray photons that line up are too blank" {
  var light = scan(:dark, size, rows, 0.0)
  light[4 * size + 100] = 1.0
  light[5 * size + 160] = 1.0
  expect Shot([light], size, noise: 0.0).measure() is none
}

test "a train of pulses is too blank" {
  period = 2048.0 / F64(each(20, 57, 116, 128))
  for start in 0..30 {
    pulses = List.filled_by(1024 * slide_rows, i => {
      turns = (F64(i) + F64(start) / 1.7) / period
      (-((turns - turns.round()) * period).powi(2) / 3.0).exp()
    })

    expect Shot([pulses], 1024, seed: u64(start)).measure() is none
  }
}

test "a ripple from the electronics, which matches at many delays, isn't trusted" {
  period = each(8.0, 12.8, 16.0, 25.6)
  ripple = List.filled_by(size * rows, i => (2.0 * math.pi * F64(i) / period).sin())
  expect Shot([ripple], size, noise: each(0.0, 50.0)).measure() is none
}

// The scanner's own electronics give a ripple with a whole number of `turns` in every two lines.
fn ripple(turns: F64, phase: F64, line_samples: Size = size, height: Size = rows) -> List<F64> {
  List.filled_by(line_samples * height, i => {
    (math.pi * turns * F64(i) / F64(line_samples) + phase).sin()
  })
}

test "a ripple that's too slow to match twice within the search isn't trusted either" {
  slow = ripple(each(7.0, 8.0), 1.0)
  expect Shot([slow], size, noise: 20.0).measure() is none
  expect Shot([slow, scan(cells(2), size, rows, -12.0)], size, noise: 20.0).measure()?.delay == -12
}

fn measured_in_ripple(seed: u64) -> Measurement? {
  var rng = random.new(seed)
  (line_samples, height) = (rng.between(256, 1500), rng.between(3, 40))
  turns = F64(rng.between(1, 1 << rng.between(2, 6))) + between(edit rng, -0.002, 0.002)
  light = ripple(turns, between(edit rng, 0.0, 7.0), line_samples, height)
  (noise, max_delay) = (1000.0 * rng.float().powi(3), rng.between(0, line_samples / 4))
  Shot([light], line_samples, noise, seed, max_delay: max_delay).measure()
}

test "any ripple that keeps time with the lines is too blank, in any search" (seed: u64) {
  expect measured_in_ripple(seed) is none
}

test "a noisy ripple in a short frame doesn't get through on a lucky peak" {
  expect measured_in_ripple(each(10_883_903_243_465_605_606, 14_011_774_098_905_757_665)) is none
}
