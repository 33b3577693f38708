import math
import random
import system { FakeDisk }
import ./microscope { Scene, Vessel, between, count_photons, digitize, film }
import ./samples { Format }
import ./sweep { Layout }
import ./timing { Timing }

with Fs, Disk, FileInfo, FileControl = FakeDisk.new()

const length = 512.25

// Measures all of a recording's frames as one pool. With an odd height, they start either way.
fn pooled(light: List<F64>, rows: Size, noise: F64 = 3.0) -> Measurement? {
  pooled_in([light], rows, noise)
}

fn pooled_in(lights: [List<F64>], rows: Size, noise: F64) -> Measurement? {
  Fs.files["in"] = digitize(lights, noise, 1)
  format = Format { channels: lights.size }
  source = Recording.open("in", format, Timing { line_length: 512.25, rows })
  channels = List<Size>.filled_by(lights.size, channel => channel)
  search = Search { layout: Layout(:sine, 512, 64, 0.9), max_delay: 64, channels }
  measure_all(source, search, [List.filled_by(source.frames, frame => frame)])[0]
}

table Specimen | photons: F64 {
  cells        | 0.12
  fibres       | 0.2
  beads        | 0.5
}

// The same seed gives the same things, which are then moved `across` and `down`.
fn Specimen.scene(self, seed: u64, across: F64 = 0.0, down: F64 = 0.0) -> Scene {
  var rng = random.new(seed)
  places = List.filled_by(8, _ => (between(edit rng, 0.2, 0.8) + across, rng.float()))
  match self {
    :cells => :discs(places.map(((x, y)) => (x, 24.0 * y + down, 0.04)))
    :fibres => :fibres(places.map(((x, y)) => (x, y - 0.5, 0.006)))
    :beads => :spots(places.map(((x, y)) => (x, 3.0 + 18.0 * y + down, 0.015)))
  }
}

fn error_in(light: List<F64>, rows: Size, delay: F64) -> F64? {
  // Lines start 3/8 of a sample early on average, and end a quarter late, which the delay takes in.
  ((try pooled(light, rows)).fine_delay - (delay + 1.0)).abs()
}

test "a pool is measured about as well as one frame with all its photons" {
  set_time_limit(120s)
  (specimen, rows) = (each(Specimen.all), each(24, 25))
  var together = List<F64>(), at_once = List<F64>(), alone = 0
  for number in 0..12 {
    var rng = random.new(u64(number))
    (scene, delay) = (specimen.scene(u64(100 + number)), between(edit rng, -40.0, 40.0))
    light =
      count_photons(film(List.filled(16, scene), length, rows, delay), specimen.photons, edit rng)
    together.push(error_in(light, rows, delay) else panic("not measured"))

    // A dark frame adds nothing to this one.
    one = film([scene, :dark], length, 24, delay)
    bright = count_photons(one, 16.0 * specimen.photons, edit rng)
    at_once.push(error_in(bright, 24, delay) else panic("not measured"))
    alone += Int(pooled(count_photons(one, specimen.photons, edit rng), 24) is not none)
  }

  expect alone <= 2
  expect together.all(error => error < 1.5) and together.sum() < 1.5 * at_once.sum() + 0.5
}

test "a specimen that drifts, or goes to and fro with the direction, isn't taken for a delay" {
  set_time_limit(120s)
  (specimen, rows, is_drifting) = (each(Specimen.all), each(24, 25), each(true, false))
  for number in 0..4 {
    var rng = random.new(u64(number))
    scenes = List.filled_by(8, frame => {
      step = if is_drifting { F64(frame) / 4.0 } else { F64(frame % 2) }
      specimen.scene(u64(100 + number), 0.025 * step, F64(number) * step)
    })

    light = count_photons(film(scenes, length, rows, 11.0), 8.0 * specimen.photons, edit rng)
    expect (error_in(light, rows, 11.0) else panic("not measured")) < 1.5
  }
}

type Blank = noise | stray_photons | ripple | glitch

// In one frame, the faintest ripples and glitches are lost in the noise.
test "noise, ripple and glitches are too blank in a pool" {
  set_time_limit(120s)
  kind = each(Blank.all)
  for number in 0..50 {
    var rng = random.new(u64(number))
    (rows, frames) = (rng.between(14, 25), rng.between(2, 12))
    (gain, turns) = (F64(0.003).pow(rng.float()), F64(rng.between(1, 40)))
    (middle, width) = (between(edit rng, 0.45, 0.55), between(edit rng, 0.002, 0.02))
    light = List.filled_by(513 * rows * frames, i => {
      time = F64(i) / length
      match kind {
        :noise => gain * rng.normal()
        :stray_photons => if rng.chance(0.1 * gain) { 1.0 } else { 0.0 }
        :ripple => gain * (math.pi * turns * time + 100.0 * middle).sin()
        :glitch => gain * (-((time - time.floor() - middle) / width).powi(2)).exp()
      }
    })

    expect pooled(light, rows, noise: 10.0) is none
  }
}

// Beads that are about a line tall, and move `step` to the right in each frame. Their lines sweep
// one way in one frame and the other way in the next, since it starts the other way or they go down
// a row.
fn error_in_thin(seed: u64, rows: Size, radius: F64, step: F64) -> F64? {
  var rng = random.new(seed)
  places = List.filled_by(20, _ => (between(edit rng, 0.2, 0.6), F64(2 * rng.between(1, 11))))
  scenes: List<Scene> = List.filled_by(8, frame => {
    down = F64(frame * (rows + 1) % 2)
    :spots(places.map(((x, row)) => (x + step * F64(frame), row + down, radius)))
  })

  error_in(count_photons(film(scenes, length, rows, 11.0), 4.0, edit rng), rows, 11.0)
}

test "thin beads aren't lined up with where they were in the frame before" {
  set_time_limit(120s)
  (rows, radius) = (each(24, 25), each(0.005, 0.006, 0.008))
  for seed in 0..10 {
    expect (error_in_thin(u64(seed), rows, radius, 0.03) else 0.0) < 1.5
  }
}

test "still beads that only just light three lines are measured, whichever lines they're on" {
  rows = each(24, 25)
  for seed in 0..10 {
    expect (error_in_thin(u64(seed), rows, 0.008, 0.0) else panic("not measured")) < 0.5
  }
}

test "a pool's delay is the specimen's, and not that of a glitch or the laser's blanking" {
  set_time_limit(120s)
  (specimen, is_glitch) = (each(Specimen.all), each(true, false))
  for number in 0..8 {
    var rng = random.new(u64(number))
    (rows, delay) = (rng.between(24, 25), between(edit rng, -40.0, 40.0))
    light = film(List.filled(16, specimen.scene(u64(100 + number))), length, rows, delay)
    late = between(edit rng, -8.0, 8.0)
    spoiled = if is_glitch {
      dim = count_photons(light, 2.0 * specimen.photons, edit rng)
      microscope.with_glitch(dim, length, 256.0 + 3.0 * late, 2.0, 0.3 * rng.float())
    } else {
      lit = microscope.blanked(light.map(level => level + 1.0), length, 74.0 + late, 439.0 + late)
      count_photons(lit, 16.0 * specimen.photons, edit rng)
    }

    expect (error_in(spoiled, rows, delay) else panic("not measured")) < 2.0
  }
}

test "a pool of beads isn't lined up with their echoes" {
  for number in 0..12 {
    var rng = random.new(u64(number))
    scene = Scene.spots(List.filled_by(4, i => {
      (between(edit rng, 0.2, 0.8), 3.0 + 5.0 * F64(i) + rng.float(), 0.012)
    }))

    light = microscope.with_echo(film(List.filled(4, scene), length, 24, 11.0), 25, 0.3)
    expect (error_in(light, 24, 11.0) else panic("not measured")) < 1.0
  }
}

test "wherever a dim vessel is in the picture, a pooled delay is its own" {
  set_time_limit(120s)
  vessel = each(Vessel.all)
  var count = 0
  for number in 0..150 {
    var rng = random.new(u64(number))
    (scene, delay) = (vessel.draw(edit rng), between(edit rng, -30.0, 30.0))
    light = film(List.filled(4, scene), length, 24, delay)
    dim = count_photons(light, between(edit rng, 1.0, 5.0), edit rng)
    error = error_in(dim, 24, delay) else continue
    expect error < 2.5
    count += 1
  }

  expect count >= 30  // Most are so near the middle that they may be too blank.
}

// Thin beads that go to and fro in one channel, and dim cells that are still in the other.
fn error_beside_movement(number: Int) -> F64? {
  var rng = random.new(u64(number))
  places = List.filled_by(20, _ => (between(edit rng, 0.2, 0.6), F64(2 * rng.between(1, 11))))
  scenes: List<Scene> = List.filled_by(8, frame => {
    :spots(places.map(((x, row)) => (x + 0.03 * F64(frame % 2), row + F64(frame % 2), 0.005)))
  })

  moving = count_photons(film(scenes, length, 24, 11.0), 20.0, edit rng)
  cells = film(List.filled(8, Specimen.cells.scene(u64(100 + number))), length, 24, 11.0)
  found = try pooled_in([moving, count_photons(cells, 0.4, edit rng)], 24, 3.0)
  (found.fine_delay - 12.0).abs()
}

test "still cells are pooled beside a clearer channel that only shows movement" {
  expect (error_beside_movement(2) else panic("not measured")) < 1.5
}

test "whatever moves in one channel, a pool gets the delay of still cells in another" {
  set_time_limit(120s)
  for number in 0..40 {
    expect (error_beside_movement(number) else panic("not measured")) < 1.5
  }
}
