import random
import system { FakeDisk }
import ./measure { Search }
import ./results
import ./scans { Scan, lengths }
import ./tiff

with Fs, Disk, FileInfo, FileControl = FakeDisk.new()

const frames = 3

fn draw_lags(edit rng: random.Rng) -> List<Int?> { [rng.between(-4, 4), none, rng.between(-4, 4)] }

// Measures each frame with a guess that's `error` out, or with none, and in the same memory.
fn expect_plain_results(scan: Scan, error: Int?) {
  (layout, rows, format) = (scan.layout, scan.timing.rows, scan.format)
  Fs.files["in"] = scan.stream
  source = Recording.open("in", format, scan.timing)
  channels: List<Size> = List.filled_by(format.channels, channel => channel)
  max_delay = measure.usual_search(layout)
  straightener = Straightener(layout, format, :total)
  stack = tiff.Stack {
    width: layout.width(),
    height: rows,
    pages: frames,
    pixel_bytes: 4,
    is_signed: format.is_signed,
  }

  outcomes = results.write("out", stack, format.channels, (edit output) => {
    var meter = Meter(Search { layout, max_delay, channels }, rows, format.channels)
    var reader = source.reader(), canvas = straightener.canvas(rows), done = List<Outcome>()
    for frame in [2, 1, 0] {
      expected = scan.plain_measurement(frame)
      guess = error.map(samples => (expected?.delay else 0) + samples)
      outcome =
        measure_frame(straightener, edit meter, edit reader, frame, guess, edit canvas, output)
      expect outcome
        == Outcome { frame, measurement: expected, written_at: expected?.delay else guess }
      expect (expected is not none) == (frame != 1 and rows >= 3)
      done.push(
        if expected is none {
          write_frame(straightener, edit reader, frame, -3, edit canvas, output)
        } else {
          outcome
        }
      )
    }

    done
  })

  for channel in 0..format.channels {
    file = Fs.files["out/channel-{channel + 1}.tif"]
    for outcome in outcomes {
      delay = outcome.measurement?.delay else -3
      expect file[stack.pixels_start(outcome.frame)..][..stack.strip_bytes()]
        == scan.plain_page(outcome.frame, channel, delay)
    }
  }
}

type Miss = Int where -3 <= it <= 3

test "however wrong the guess, any recording gets the plain version's pictures" (
  seed: u64,
  error: Miss?,
) {
  set_time_limit(120s)
  var rng = random.new(seed)
  rows = if rng.chance(0.2) { rng.between(1, 2) } else { rng.between(8, 21) }
  (channels, length, lags) =
    (rng.between(1, 6), lengths[rng.below(lengths.size)], draw_lags(edit rng))
  expect_plain_results(scans.draw(edit rng, rows, channels, length, lags), error)
}

// One sample either way moves the lines of one direction or the other. The strips of a tall frame
// have four, six or eight rows, and it doesn't fit in the reader's buffer.
test "tall frames are drawn again in either direction, or in both" {
  set_time_limit(120s)
  (rows, channels) = each((133, 5), (262, 1), (389, 2))
  var rng = random.new(u64(rows))
  lags = draw_lags(edit rng)
  expect_plain_results(scans.draw(edit rng, rows, channels, 150.5, lags), each(-1, 0, 1, 2))
}
