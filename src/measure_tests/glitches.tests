// Glitches and the laser's blanking, alone and on a specimen. Those on a vessel are in
// vessels.tests.
import random
import ../microscope { Bead, Scene, between, count_photons, scan, scan_beads, spots, with_glitch }
import ./shots { Shot, error_of }
import ./specimens { Trouble, badly_blanked, cells, rows, size }

test "a glitch near the middle of every line is too blank, and doesn't spoil another channel" {
  glitch = with_glitch(scan(:dark, size, rows, 0.0), F64(size), 135.0, 1.5, 1.0)
  expect Shot([glitch], size).measure() is none
  expect Shot([glitch, scan(cells(2), size, rows, -12.0)], size).measure()?.delay == -12
}

test "any glitch that comes at the same time in every line is too blank" (seed: u64) {
  var rng = random.new(seed)
  (line_samples, height) = (rng.between(256, 1500), rng.between(14, 40))
  (time, width) = (F64(line_samples) * between(edit rng, 0.4, 0.6), between(edit rng, 0.5, 20.0))
  gain = between(edit rng, -2.0, 2.0)
  light = with_glitch(List.filled(line_samples * height, 0.0), F64(line_samples), time, width, gain)
  expect Shot([light], line_samples, noise: 100.0 * rng.float(), seed: seed).measure() is none
}

test "any glitch among any stray photons is too blank" {
  set_time_limit(120s)
  for number in 0..400 {
    var rng = random.new(u64(number))
    (line_samples, height) = (rng.between(256, 600), rng.between(24, 48))
    (length, width) = (F64(line_samples), rng.between(1, 3))
    var light = List.filled(line_samples * height, 0.0)
    for _ in 0..rng.between(height / 4, 3 * height) {
      light[rng.below(light.size - width)..][..width].fill(between(edit rng, 1.0, 3.0))
    }

    (time, gain) = (length * between(edit rng, 0.44, 0.56), between(edit rng, 0.1, 2.0))
    spoiled = with_glitch(light, length, time, between(edit rng, 0.7, 4.0), gain)
    expect Shot([spoiled], line_samples).measure_against_plain() is none
  }
}

test "whatever the instrument adds is too blank by itself, and doesn't spoil a clean channel" {
  set_time_limit(120s)
  trouble = each(Trouble.all)
  for number in 0..30 {
    var rng = random.new(u64(number))
    (line_samples, height) = (rng.between(600, 1200), rng.between(16, 160))
    empty = trouble.spoil(edit rng, scan(:dark, line_samples, height, 0.0), line_samples)
    expect Shot([empty], line_samples).measure_against_plain() is none

    clean = scan(spots(u64(100 + number), 12, height, 0.03), line_samples, height, 20.0)
    channels = [trouble.spoil(edit rng, clean, line_samples), count_photons(clean, 10.0, edit rng)]
    found = Shot(channels, line_samples).measure() else panic("not measured")
    expect (found.fine_delay - 20.0).abs() < 4.0
  }
}

// Grain alone puts the widest of these cells up to four samples out.
test "whatever the instrument adds to every line, a measured delay is the specimen's" {
  set_time_limit(120s)
  trouble = each(Trouble.all)
  var count = 0
  for number in 0..60 {
    var rng = random.new(u64(number))
    (line_samples, height) = (rng.between(600, 1200), rng.between(32, 72))
    delay = between(edit rng, -60.0, 60.0)
    scene = spots(u64(100 + number), 12, height, between(edit rng, 0.02, 0.06))
    light = trouble.spoil(edit rng, scan(scene, line_samples, height, delay), line_samples)
    found = Shot([light], line_samples).measure_against_plain() else continue
    expect (found.fine_delay - delay).abs() < 4.0
    count += 1
  }

  expect count >= 40  // The rest are lost in the glow's grain, even with no blanking.
}

test "a tall bead in the exact middle, which looks like a glitch, still counts beside two others" {
  beads = [(512.0, 1, 14), (567.0, 9, 3), (171.0, 13, 3)].map(((time, top, height)) => {
    Bead { time, width: 2.0, top, peaks: List.filled(height, 1.0) }
  })

  expect Shot([scan_beads(beads, 1024, 16, 119.0)], 1024).measure_against_plain()?.delay == 119
}

test "a row of beads isn't lined up with its neighbors because a glitch hides one" {
  set_time_limit(120s)
  for number in 0..150 {
    var rng = random.new(u64(number))
    (spacing, delay) = (between(edit rng, 14.0, 30.0), between(edit rng, -60.0, 60.0))
    beads = List.filled_by(rng.between(8, 16), i => {
      Bead { time: 330.0 + spacing * F64(i), width: 4.0, top: 5, peaks: [0.4, 0.9, 1.0, 0.9, 0.4] }
    })

    (time, gain) = (between(edit rng, 470.0, 550.0), between(edit rng, 0.2, 3.0))
    light = with_glitch(scan_beads(beads, 1024, 32, delay), 1024.0, time, 2.0, gain)
    if Shot([light], 1024).measure_against_plain() is some(found) {
      expect (found.fine_delay - delay).abs() < 1.0
    }
  }
}

// Large cells on a dark field, some of which lie across the edges of the picture.
fn error_in_cut(number: Int) -> F64? {
  var rng = random.new(u64(number))
  (line_samples, delay) = (rng.between(600, 1200), between(edit rng, -60.0, 60.0))
  scene = Scene.spots(List.filled_by(5, i => {
    x = if i < 2 { F64(i) + between(edit rng, -0.1, 0.1) } else { rng.float() }
    (x, between(edit rng, 0.0, 64.0), between(edit rng, 0.05, 0.1))
  }))

  light = badly_blanked(edit rng, scan(scene, line_samples, 64, delay), line_samples)
  shot = Shot([count_photons(light, 100.0, edit rng)], line_samples)
  error_of(shot.measure_against_plain(), delay)
}

test "cells that the laser's blanking cuts through aren't lined up by their cut edges" {
  expect (error_in_cut(each(2, 3, 16)) else panic("not measured")) < 3.0
}

test "wherever the blanking cuts through cells, a measured delay is theirs" {
  set_time_limit(120s)
  errors = List.filled_by(80, number => number).filter_map(number => error_in_cut(number))
  expect errors.size >= 70 and errors.all(error => error < 4.0)
}
