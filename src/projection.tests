import random
import system { FakeDisk }
import ./scans
import ./timing

with Fs, Disk, FileInfo, FileControl = FakeDisk.new()

test "any recording, at any delays, gets the plain version's projection" (
  seed: u64,
  value: PixelValue,
) {
  set_time_limit(120s)
  var rng = random.new(seed)
  (rows, channels, length) = (rng.between(1, 11), rng.between(1, 5), rng.below(scans.lengths.size))
  lags: List<Int?> = List.filled(rng.between(1, 7), some(0))
  scan = scans.draw(edit rng, rows, channels, scans.lengths[length], lags)
  limit = timing.delay_limit(scan.layout)
  delays = lags.map(_ => rng.between(-limit, limit))
  Fs.files["in"] = scan.stream
  source = Recording.open("in", scan.format, scan.timing)
  expect pictures(source, scan.layout, value, delays.map(delay => Choice.given(delay)))
    == List.filled_by(channels, channel => scan.plain_projection(channel, delays, value is :mean))
}

test "a mean is exact on both sides of a half, however many frames it has" {
  (frames, samples) = (each(1, 2, 3, 65_537, 1 << 30), each(2, 3, 32_767, 32_768))
  (layout, count) = (Layout(:sine, samples, 1, 1.0), frames * samples)
  for mean in [-32_768, -1, 0, 32_766, 65_534] {
    below_half = mean * count + (count - 1) / 2
    picture = as_means([mean * count, below_half, below_half + 1], layout, frames)
    expect [0, 2, 4].map(at => picture.load_le16(at))
      == [u16.wrap(mean), u16.wrap(mean), u16.wrap(mean + 1)]
  }
}

test "a total is refused just when its 32 bits can't hold it" {
  expect as_totals([0, (1 << 32) - 1], false) == [0, 0, 0, 0, 255, 255, 255, 255]
  expect as_totals([-(1 << 31), (1 << 31) - 1], true) == [0, 0, 0, 128, 255, 255, 255, 127]
  expect as_totals([0, 1 << 32], false) fails TotalTooLarge { .. }
  expect as_totals([0, 1 << 31], true) fails TotalTooLarge { .. }
  expect as_totals([0, -(1 << 31) - 1], true) fails TotalTooLarge { .. }
}
