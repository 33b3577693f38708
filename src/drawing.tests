import random
import system { FakeDisk }
import ./measure { Search }
import ./plain
import ./plain_measure
import ./results
import ./samples { Format }
import ./tiff
import ./timing { Line, LineLength, Timing }

with Fs, Disk, FileInfo, FileControl = FakeDisk.new()

const frames = 3

const lengths: List<LineLength> = [150.5, 160, 171.3, 203.9, 217, 256.1]

// A stream, and its settings. Lines are `tenths / 10` samples apart.
data Scan { stream: List<u8>, format: Format, timing: Timing, tenths: Size, layout: Layout }

fn Scan.lines(self, frame: Size) -> List<Line> {
  List.filled_by(@timing.rows, row => {
    line = frame * (@timing.rows + @timing.flyback) + row
    is_rightward = (line % 2 == 0) == (@timing.first_line is :rightward)
    Line {
      start: @timing.start + line * @tenths / 10,
      direction: if is_rightward { :rightward } else { :leftward },
    }
  })
}

// Every sample is noise, but one channel has stripes too, except in the middle frame.
fn draw_scan(edit rng: random.Rng, rows: Size, channels: Size, line_length: LineLength) -> Scan {
  tenths = line_length.units / 100_000_000
  size = tenths / 10
  timing = Timing {
    line_length,
    rows,
    flyback: rng.below(4),
    start: rng.below(50),
    first_line: Direction.all[rng.below(2)],
  }

  ticks = timing.start + frames * (rows + timing.flyback) * (size + 1)
  var scan = Scan {
    stream: rng.bytes(2 * channels * ticks).map(byte => byte % 4),
    format: Format { channels, is_signed: rng.chance(0.5) },
    timing,
    tenths,
    layout: Layout(:sine, size, rng.between(1, 24), 0.85),
  }

  (lit, stripes) = (rng.below(channels), rng.bytes(size / 4 + 1))
  for frame in [0, 2] {
    lag = rng.between(-4, 4)
    for line in scan.lines(frame) {
      for i in 4..size - 4 {
        place = if line.direction is :rightward { i - lag } else { size - 1 - i + lag }
        scan.stream[2 * ((line.start + i) * channels + lit) + 1] = stripes[place / 4] / 2
      }
    }
  }

  scan
}

fn Scan.plain_page(self, frame: Size, channel: Size, delay: Int) -> List<u8> {
  samples = plain.channel_of(@stream, @format, channel)
  var page = List<u8>()
  for line in @lines(frame) {
    kept = plain.kept_samples(
      @layout,
      line.direction,
      delay,
      samples[line.start..][..@layout.line_samples],
    )
    for total in plain.totals(@layout, line.direction, kept) { page.put_le32(u32.wrap(total)) }
  }

  page
}

// Measures each frame with a guess that's `error` out, or with none, and in the same memory.
fn expect_plain_results(scan: Scan, error: Int?) {
  (layout, rows, format) = (scan.layout, scan.timing.rows, scan.format)
  Fs.files["in"] = scan.stream
  source = Recording.open("in", format, scan.timing)
  channels: List<Size> = List.filled_by(format.channels, channel => channel)
  max_delay = measure.usual_search(layout)
  straightener = Straightener(layout, format, :total)
  stack = tiff.Stack {
    width: layout.width(),
    height: rows,
    pages: frames,
    pixel_bytes: 4,
    is_signed: format.is_signed,
  }

  outcomes = results.write("out", stack, format.channels, (edit output) => {
    var meter = Meter(Search { layout, max_delay, channels }, rows, format.channels)
    var reader = source.reader(), canvas = straightener.canvas(rows), done = List<Outcome>()
    for frame in [2, 1, 0] {
      whole = Strip { bytes: scan.stream, format, lines: scan.lines(frame) }
      expected = plain_measure.Search { layout, max_delay, channels }.measure(whole)
      guess = error.map(samples => (expected?.delay else 0) + samples)
      outcome =
        measure_frame(straightener, edit meter, edit reader, frame, guess, edit canvas, output)
      expect outcome
        == Outcome { frame, measurement: expected, written_at: expected?.delay else guess }
      expect (expected is not none) == (frame != 1 and rows >= 3)
      done.push(
        if expected is none {
          write_frame(straightener, edit reader, frame, -3, edit canvas, output)
        } else {
          outcome
        }
      )
    }

    done
  })

  for channel in 0..format.channels {
    file = Fs.files["out/channel-{channel + 1}.tif"]
    for outcome in outcomes {
      delay = outcome.measurement?.delay else -3
      expect file[stack.pixels_start(outcome.frame)..][..stack.strip_bytes()]
        == scan.plain_page(outcome.frame, channel, delay)
    }
  }
}

type Miss = Int where -3 <= it <= 3

test "however wrong the guess, any recording gets the plain version's pictures" (
  seed: u64,
  error: Miss?,
) {
  set_time_limit(120s)
  var rng = random.new(seed)
  rows = if rng.chance(0.2) { rng.between(1, 2) } else { rng.between(8, 21) }
  expect_plain_results(
    draw_scan(edit rng, rows, rng.between(1, 6), lengths[rng.below(lengths.size)]),
    error,
  )
}

// One sample either way moves the lines of one direction or the other. The strips of a tall frame
// have four, six or eight rows, and it doesn't fit in the reader's buffer.
test "tall frames are drawn again in either direction, or in both" {
  set_time_limit(120s)
  (rows, channels) = each((133, 5), (262, 1), (389, 2))
  var rng = random.new(u64(rows))
  expect_plain_results(draw_scan(edit rng, rows, channels, 150.5), each(-1, 0, 1, 2))
}
