import random
import ./plain_slopes
import ./frame { Frame }
import ./samples { Format }
import ./timing { Line }

fn bands_of(
  rows: Size,
  size: Size,
  format: Format,
  sample: fn(Int, Int, Int) -> Int,
) -> List<List<Band>> {
  var bytes = List<u8>()
  for row in 0..rows {
    for i in 0..size {
      for channel in 0..format.channels { bytes.put_le16(u16.wrap(sample(row, i, channel))) }
    }
  }

  lines = List.filled_by(rows, row => Line { start: row * size, direction: :rightward })
  summed(Bands(rows, size, 0, format.channels), Strip { bytes, format, lines })
}

fn summed(take bands: Bands, whole: Strip) -> List<List<Band>> {
  var frame = whole
  rows = frame.rows()
  for top in 0..rows - 2 by pitch(rows) {
    end = min(top + pitch(rows) + 1, rows)
    frame.with_strip(top, end, strip => bands.set(top / pitch(rows), strip))
  }

  bands.channels
}

test "both sums of every band are centered on the same height" {
  rows = each(3, 4, 130, 131, 300, 1001)
  bands = bands_of(rows, 1, Format {}, (row, _, _) => row)[0]
  for band in bands { expect band.even[1] == 2 * band.odd[1] }

  // Every odd row that has a row below it is in one band.
  expect bands.sum(band => Int(band.odd[1])) == ((rows - 1) / 2).pow(2)
}

test "a frame of under three rows has no bands" {
  expect bands_of(each(1, 2), 4, Format {}, (_, i, _) => i)[0].is_empty()
}

test "each channel has its own bands, and a signed one may cross zero" {
  bands = bands_of(3, 4, Format { channels: 2, is_signed: true }, (_, i, channel) => {
    if channel == 0 { 10 * i - 15 } else { 7 }
  })

  expect (slope(bands[0][0].odd, 2, 2), slope(bands[0][0].even, 2, 1)) == (40.0, 20.0)
  expect slope(bands[1][0].odd, 2, 2) == 0.0
}

test "the steepest slope fits" {
  band =
    bands_of(387, 2 * max_span, Format {}, (_, i, _) => if i < max_span { 0 } else { 65_535 })[0][0]
  expect slope(band.even, max_span, max_span) == F32(2 * max_odd_rows * max_span * 65_535)
}

test "the sums are the plain version's" (seed: u64, is_signed: Bool) {
  var rng = random.new(seed)
  format = Format { channels: each(1, 2, 3), is_signed }
  (rows, size) = (each(rng.between(3, 300), rng.between(387, 400)), rng.between(2, 50))
  margin = rng.below(size / 2)
  lines = List.filled_by(rows, row => Line { start: row * size + row / 3, direction: :rightward })
  bytes = rng.bytes(rows * (size + 1) * format.tick_bytes())
  frame = Strip { bytes, format, lines }
  for channel, found in summed(Bands(rows, size, margin, format.channels), frame) {
    expected = plain_slopes.bands(frame, size, channel)
    expect found.map(band => band.even.map(sum => Int(sum))) == expected.map(band => band.even)
    expect found.map(band => band.odd.map(sum => Int(sum)))
      == expected.map(band => band.odd[margin..=size - margin].map(sum => sum - band.odd[margin]))
  }
}
