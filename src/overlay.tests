import random
import system { FakeDisk }
import ./plain
import ./scans
import ./timing { Timing }

with Fs, Disk, FileInfo, FileControl = FakeDisk.new()

fn recorded(samples: [Int], timing: Timing, format: Format = Format {}) -> Recording {
  var bytes = List<u8>()
  for sample in samples { bytes.put_le16(u16.wrap(sample)) }
  Fs.files["in"] = bytes
  Recording.open("in", format, timing)
}

fn overlaid(source: Recording, pool: [Size], margin: Size = 0) -> List<Int> {
  var overlay = Overlay(source, pool, margin), found = List<Int>()
  overlay.with_strip(0, overlay.rows(), strip => {
    found = plain.channel_of(strip.bytes, Format {}, 0)
  })

  found
}

test "every count of the pool's frames is kept, above any offset, and no other frame's" {
  offset = each(0, 65_000, -1, -32_768)
  samples = [0, 1, 0, 9, 9, 0, 0, 1, 1].map(count => offset + count)
  source = recorded(samples, Timing { line_length: 3, rows: 1 }, Format { is_signed: offset < 0 })
  expect overlaid(source, [0, 2]) == [0, 2, 1]
}

test "a frame that starts the other way is moved up by a row" {
  samples = [1, 2, 3, 4, 5, 10, 20, 30, 40, 50].flat_map(level => [0, level])
  expect overlaid(recorded(samples, Timing { line_length: 2, rows: 5 }), [0, 1])
    == [0, 21, 0, 32, 0, 43, 0, 54]
  expect overlaid(recorded(samples, Timing { line_length: 2, rows: 4, flyback: 1 }), [0, 1])
    == [0, 21, 0, 32, 0, 43, 0, 14]
}

test "a channel that's too bright is scaled alike in every row, and the other isn't" {
  frame = [0, 0, 60_000, 1, 0, 0, 100, 1]
  source =
    recorded(frame.list() + frame, Timing { line_length: 2, rows: 2 }, Format { channels: 2 })
  expect overlaid(source, [0, 1]) == [0, 0, 60_000, 2, 0, 0, 100, 2]
}

test "a marker pulse in the turnaround costs no photon" {
  samples = [65_535, 0, 1, 0, 0, 0, 0, 0, 65_535, 0, 0, 0]
  source = recorded(samples, Timing { line_length: 4, rows: 1, flyback: 1 })
  expect overlaid(source, [0, 1], margin: 1) == [65_535, 0, 1, 0]
}

test "more frames than a total has room for don't overflow it" {
  set_time_limit(120s)
  pool: List<Size> = List.filled(max_exact_frames + 2, 0)
  expect overlaid(recorded([0, 65_535, 32_768], Timing { line_length: 3, rows: 1 }), pool)
    == [0, 32_768, 16_384]
}

test "each batch is lined up with the first frame of them all" {
  samples = [2, 4, 0, 20, 40].flat_map(level => [0, level])
  source = recorded(samples, Timing { line_length: 2, rows: 2, flyback: 1 })
  expect add_up(source, [0, 1], 0, 0, 2, batch_size: 1) == [0, 21, 0, 12]
}

test "any frames of any recording add up as in the plain version" (seed: u64) {
  set_time_limit(120s)
  var rng = random.new(seed)
  lags: List<Int?> = List.filled_by(9, _ => if rng.chance(0.2) { none } else { 1 })
  rows = if rng.chance(0.1) { rng.between(40, 70) } else { rng.between(1, 9) }
  (channels, length) = (rng.between(1, 5), scans.lengths[rng.below(scans.lengths.size)])
  scan = scans.draw(edit rng, rows, channels, length, lags)
  var pool = List<Size>()
  for frame in 0..9 {
    if frame == 5 or rng.chance(0.7) { pool.push(frame) }
  }

  margin = rng.below(20)
  Fs.files["in"] = scan.stream
  expected = scan.plain_overlay(pool, margin)
  expect overlaid(Recording.open("in", scan.format, scan.timing), pool, margin)
    == plain.channel_of(expected, Format {}, 0)
}
