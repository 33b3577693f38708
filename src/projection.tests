import random
import system { FakeDisk }
import ./scans
import ./timing

with Fs, Disk, FileInfo, FileControl = FakeDisk.new()

fn expect_plain_projection(
  edit rng: random.Rng,
  frames: Size,
  rows: Size,
  channels: Size,
  value: PixelValue,
) {
  length = rng.below(scans.lengths.size)
  lags: List<Int?> = List.filled(frames, some(0))
  scan = scans.draw(edit rng, rows, channels, scans.lengths[length], lags)
  limit = timing.delay_limit(scan.layout)
  delays = lags.map(_ => rng.between(-limit, limit))
  Fs.files["in"] = scan.stream
  source = Recording.open("in", scan.format, scan.timing)
  expect pictures(source, scan.layout, value, delays.map(delay => Choice.given(delay)))
    == List.filled_by(channels, channel => scan.plain_projection(channel, delays, value is :mean))
}

test "any recording, at any delays, gets the plain version's projection" (
  seed: u64,
  value: PixelValue,
) {
  set_time_limit(120s)
  var rng = random.new(seed)
  (frames, rows, channels) = (rng.between(1, 7), rng.between(1, 11), rng.between(1, 5))
  expect_plain_projection(edit rng, frames, rows, channels, value)
}

test "a tall frame's bands are added up a strip at a time" {
  set_time_limit(120s)
  channels = each(4, 5)
  var rng = random.new(u64(channels))
  expect_plain_projection(edit rng, 2, 301, channels, :total)
}

test "a mean is exact on both sides of a half, however many frames it has" {
  (frames, samples) = (each(1, 2, 3, 65_537, 1 << 30), each(2, 3, 32_767, 32_768))
  (layout, count) = (Layout(:sine, samples, 1, 1.0), frames * samples)
  for mean in [-32_768, -1, 0, 32_766, 65_534] {
    below_half = mean * count + (count - 1) / 2
    var pixels = List<u8>()
    for total in [mean * count, below_half, below_half + 1] {
      put_means([total], layout, frames, edit pixels)
    }

    expect [0, 2, 4].map(at => pixels.load_le16(at))
      == [u16.wrap(mean), u16.wrap(mean), u16.wrap(mean + 1)]
  }
}

fn as_totals(totals: [Int], is_signed: Bool) -> List<u8> {
  var pixels = List<u8>()
  put_totals(totals, is_signed, edit pixels)
  pixels
}

test "a total is refused just when its 32 bits can't hold it" {
  expect as_totals([0, (1 << 32) - 1], false) == [0, 0, 0, 0, 255, 255, 255, 255]
  expect as_totals([-(1 << 31), (1 << 31) - 1], true) == [0, 0, 0, 128, 255, 255, 255, 127]
  expect as_totals([0, 1 << 32], false) fails TotalTooLarge { .. }
  expect as_totals([0, 1 << 31], true) fails TotalTooLarge { .. }
  expect as_totals([0, -(1 << 31) - 1], true) fails TotalTooLarge { .. }
}
