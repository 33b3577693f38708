import random
import ./microscope { Bead, digitize, scan_beads }
import ./plain_spots
import ./samples { Format }
import ./timing { Line }

const size = 512

fn spots_in(bytes: [u8], format: Format, channel: Size, enough: F64 = 1e9) -> List<Spot> {
  rows = bytes.size / format.tick_bytes() / size
  lines = List.filled_by(rows, row => Line { start: row * size, direction: :rightward })
  find(Strip { bytes, format, lines }, size, channel, enough)
}

fn find(whole: Strip, line_samples: Size, channel: Size, enough: F64) -> List<Spot> {
  var frame = whole, finders = [Finder(channel)], scanner = Scanner(line_samples)
  start(edit finders, edit frame, edit scanner)
  search(edit finders, frame, 0, enough, edit scanner)
  finders[0].spots
}

fn line_of(beads: [(F64, F64, F64)]) -> List<F64> {
  all_beads = beads.map(((time, width, peak)) => Bead { time, width, top: 0, peaks: [peak] })
  scan_beads(all_beads, size, 1, 0.0)
}

fn spots_of(light: List<F64>) -> List<Spot> { spots_in(digitize([light], 0.0, 1), Format {}, 0) }

test "a bead is one spot, with its own center, width and light" {
  width = each(2.0, 5.0, 20.0)
  [spot] = spots_of(line_of([(200.3, width, 1.0)])) else panic("not one spot")
  expect (spot.time - 200.3).abs() < 0.01 and (spot.width - width).abs() < 0.05
  expect (spot.light / (1064.5 * width) - 1.0).abs() < 0.01 and not spot.is_spike
}

test "beads that touch are parted" {
  found = spots_of(line_of([(200.0, 4.0, 1.0), (210.0, 4.0, 5.0)]))
  expect found.map(spot => spot.time.round()) == [200.0, 210.0]
}

test "a lone photon is a spike, and a hole doesn't part a bead" {
  var light = line_of([(200.5, 12.0, 1.0)])
  (light[200], light[300]) = (0.0, 5.0)
  expect spots_of(light).map(spot => spot.is_spike) == [false, true]
}

test "a slope or a broad cell is background, and a bead on it isn't" {
  var light = line_of([(200.0, 3.0, 2.0)])
  is_slope = each(true, false)
  for i, edit level in light {
    level += if is_slope { F64(i) / 1000.0 } else if 101 <= i < 333 { 1.0 } else { 0.0 }
  }

  expect spots_of(light).map(spot => spot.time.round()) == [200.0]
}

test "the gap between two dark things isn't a spot, but a bead on a bright field is" {
  expect spots_of(line_of([(200.0, 12.0, -1.0), (260.0, 12.0, -1.0)])).is_empty()

  var light = line_of([(200.0, 3.0, 0.5)])
  for edit level in light[64..448] { level += 5.0 }
  expect spots_of(light).map(spot => spot.time.round()) == [200.0]
}

test "noise lights few samples" (seed: u64) {
  expect spots_in(digitize([List.filled(16 * size, 0.0)], 50.0, seed), Format {}, 0).size < 30
}

test "each channel has its own spots, and a signed one may cross zero" {
  format = Format { channels: each(1, 2, 3), is_signed: true }
  var bytes = List<u8>()
  for i in 0..size {
    for channel in 0..format.channels {
      bytes.put_le16(u16.wrap(if i == 100 + 50 * channel { 7 } else { -3 }))
    }
  }

  for channel in 0..format.channels {
    expect spots_in(bytes, format, channel).map(spot => (spot.time, spot.light))
      == [(100.5 + 50.0 * F64(channel), 10.0)]
  }
}

test "the search stops once it has enough" {
  bytes = digitize([line_of([(200.0, 4.0, 1.0)]).repeat(5)], 0.0, 1)
  expect spots_in(bytes, Format {}, 0, enough: 10.0).map(spot => spot.row) == [0, 1, 2]
}

test "whatever the samples, each spot has light and they're in order" (seed: u64) {
  var rng = random.new(seed)
  light =
    List.filled_by(2 * size, _ => if rng.chance(0.2) { 20.0 * rng.float() - 5.0 } else { 0.0 })
  found = spots_of(light)
  expect found.all(spot => spot.light > 0.0 and 0.0 < spot.time < F64(size))
  expect found.is_sorted_by(spot => (spot.row, spot.time))
}

test "a grainy bead with a deep valley is one spot" {
  photons = [2, 1, 1, 3, 0, 2, 7, 2, 0, 3, 6, 4, 1, 7, 5, 1, 4, 3, 3, 1, 1, 0, 2]
  var light = List.filled(size, 0.0)
  for i, count in photons { light[200 + i] = F64(count) / 10.0 }
  expect spots_of(light).map(spot => spot.light) == [5900.0]
}

test "a spot is grainy if it rises a second time" {
  (photons, is_grainy) = each(([1, 4, 9, 7, 6, 3, 1], false), ([1, 4, 9, 5, 8, 3, 1], true))
  var light = List.filled(size, 0.0)
  for i, count in photons { light[200 + i] = F64(count) / 10.0 }
  expect spots_of(light).map(spot => spot.is_grainy) == [is_grainy]
}

test "the spots are just the plain version's" (seed: u64, is_signed: Bool) {
  var rng = random.new(seed), bytes = List<u8>()
  (line_samples, rows) = (2 + rng.below(1 << rng.between(4, 12)), rng.between(1, 10))
  format = Format { channels: rng.between(1, 3), is_signed }
  (base, noise, crowding) =
    (rng.below(65_536), 1 + rng.below(1 << rng.below(7)), rng.float().powi(4))
  var glow = 0.0
  for _ in 0..line_samples * rows * format.channels {
    glow = 0.7 * glow * rng.float() + if rng.chance(crowding) { 2000.0 * rng.float() } else { 0.0 }
    bytes.put_le16(u16.wrap(base + rng.below(noise) + glow.to_int_clamped(0, 65_535)))
  }

  lines = List.filled_by(rows, row => Line { start: row * line_samples, direction: :rightward })
  (channel, enough) = (rng.below(format.channels), 2000.0 * rng.float())
  frame = Strip { bytes, format, lines }
  expect find(frame, line_samples, channel, enough)
    == plain_spots.find(frame, line_samples, channel, enough)
}

test "a line can be so long that a block's total needs over 32 bits" {
  set_time_limit(120s)
  line_samples = (1 << 22) + 100_001
  var bytes = List.filled(2 * line_samples, u8(0xf0))
  for at in [5, 3_000_000, line_samples - 1] { bytes.store_le16(2 * at, 0xffff) }
  frame = Strip { bytes, format: Format {}, lines: [Line { start: 0, direction: :rightward }] }
  found = find(frame, line_samples, 0, 1e9)
  expect found.size == 3 and found == plain_spots.find(frame, line_samples, 0, 1e9)
}
