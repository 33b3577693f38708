import random
import ./frame { Strip }
import ./plain
import ./timing { Line }

fn decoded(picture: [u8], value: PixelValue, format: Format) -> List<Int> {
  match value {
    :mean => plain.channel_of(picture, Format { is_signed: format.is_signed }, 0)
    :total => List.filled_by(picture.size / 4, p => Int(i32.wrap(picture.load_le32(4 * p))))
  }
}

fn rounded_mean(total: Int, count: Int) -> Int { (2 * total + count).floor_div(2 * count) }

test "every channel's picture matches the plain version's" (
  seed: u64,
  is_signed: Bool,
  value: PixelValue,
  directions: [Direction; 3],
) {
  var rng = random.new(seed)
  format = Format { channels: rng.between(1, 5), is_signed }
  size = rng.between(20, 120)
  layout = Layout(:sine, size, rng.between(1, size / 3), 0.85)
  delay = rng.between(-timing.delay_limit(layout), timing.delay_limit(layout))
  lines = List.filled_by(3, row => Line { start: row * (size + 1), direction: directions[row] })
  bytes = rng.bytes((3 * size + 2) * format.tick_bytes())

  straightener = Straightener(layout, format, value)
  var canvas = straightener.canvas(lines.size)
  for row, line in lines {
    from = timing.window_start(layout, line.direction, delay)
    window = Strip { bytes, format, lines }.ticks(row, from, layout.kept())
    straightener.draw(row, line.direction, [window], edit canvas)
  }

  pictures = canvas.pictures
  expect pictures.size == format.channels
  for channel, picture in pictures {
    recorded = plain.channel_of(bytes, format, channel)
    var expected = List<Int>()
    for line in lines {
      kept = plain.kept_samples(layout, line.direction, delay, recorded[line.start..][..size])
      for p, total in plain.totals(layout, line.direction, kept) {
        count = layout.edges[p + 1] - layout.edges[p]
        expected.push(if value is :total { total } else { rounded_mean(total, count) })
      }
    }

    expect decoded(picture, value, format) == expected
  }
}

test "lines that are drawn together come out as they do one at a time" (seed: u64) {
  var rng = random.new(seed)
  (layout, format) = (Layout(:sine, 90, 21, 0.85), Format { channels: rng.between(1, 5) })
  (lines, size) = (rng.between(1, 9), layout.kept() * format.tick_bytes())
  bytes = rng.bytes(lines * size)
  straightener = Straightener(layout, format, :total)
  var together = straightener.canvas(2 * lines), singly = straightener.canvas(2 * lines)
  straightener.draw(1, :leftward, bytes.chunks(size).list(), edit together)
  for line in 0..lines {
    straightener.draw(1 + 2 * line, :leftward, [bytes.chunk(line, size)], edit singly)
  }

  expect together.pictures == singly.pictures
}

test "a mean is exact on both sides of a half, for the smallest and largest pixels" {
  count = each(1, 2, 3, 7, 49, 63, 64, 65, 32_767, 32_768)
  for base in [-32_768, -1, 0, 32_766, 65_534] {
    for extra in [0, (count - 1) / 2, count / 2, (count + 1) / 2, count] {
      total = base * count + extra
      var pixel = [u8(0); 2]
      Divisors([count]).store_means([i32(total)], edit pixel)
      expect decoded(pixel, :mean, Format { is_signed: base < 0 }) == [rounded_mean(total, count)]
    }
  }
}

test "single precision gives every mean exactly, on both sides of its half" {
  set_time_limit(120s)
  for count in 1..=max_single_count {
    divisors = Divisors([count])
    var pixel = [u8(0); 2]
    for mean in -32_768..65_535 {
      below_half = mean * count + (count - 1) / 2
      for up in 0..2 {
        divisors.store_means([i32(below_half + up)], edit pixel)
        expect pixel.load_le16(0) == u16.wrap(mean + up)
      }
    }
  }
}

// The error grows with the total, so each size of pixel is tried where that's largest.
test "double precision gives the extreme means exactly, for every size of pixel" {
  set_time_limit(120s)
  counts = List.filled_by(32_768, i => i + 1)
  divisors = Divisors(counts)
  var pixels = List.filled(2 * counts.size, u8(0))
  for mean in [-32_768, -1, 0, 32_766, 65_534] {
    for up in 0..2 {
      divisors.store_means(
        counts.map(count => i32(mean * count + (count - 1) / 2 + up)),
        edit pixels,
      )
      for p in 0..counts.size { expect pixels.load_le16(2 * p) == u16.wrap(mean + up) }
    }
  }
}
