// The command line.
import cli
import io
import system
import ./chart
import ./drift { Choice }
import ./groups { GroupSize }
import ./measure { Search }
import ./picture { PixelValue, Straightener }
import ./pipeline { Delays, NothingToBorrow }
import ./projection { TotalTooLarge }
import ./recording { Recording }
import ./results
import ./samples { Channels, Format }
import ./sweep { Fill, Layout, Shape, Trace, Width }
import ./tiff
import ./timing { Direction, Flyback, LineLength, Rows, Timing }

// Rebuilds straight pictures from a microscope whose beam sweeps both ways. STREAM holds 16-bit
// little-endian samples, with the channels interleaved. FOLDER must be new or empty. Every count of
// samples is for one channel.
data Options {
  stream: cli.File,
  folder: cli.File,
  line_samples: LineLength,  // samples from one turning point to the next, such as 2520.4
  lines: Rows,  // lines in a picture, counting both directions
  width: Width,  // pixels in a line
  flyback: Flyback = 0,  // lines to drop after each picture
  start: Size = 0,  // samples before the first line
  first_line: Direction = :rightward,  // which way the first line goes
  channels: Channels = 1,  // detector channels in the stream
  signed: Bool,  // the samples are signed
  sweep: cli.File?,  // the beam's positions through one rightward sweep, if it isn't a sine
  fill: Fill = 0.9,  // the share of the beam's travel to keep; the rest is turnaround
  pixel: PixelValue = :mean,  // write each pixel's 16-bit mean, or its 32-bit total
  delay: Int?,  // use this delay between the two directions, in samples, and measure nothing
  max_delay: Size?,  // look for delays up to this, of either sign (default: an eighth of a line)
  measure_channel: Channels?,  // measure only this channel (default: each frame's clearest)
  pool: GroupSize = 1,  // measure dim frames together, in groups of this many
  projection: Bool,  // also write one picture for each channel, with the samples of every frame
}
  where delay is none or (max_delay is none and measure_channel is none),
    "--delay measures nothing, so it can't go with --max-delay or --measure-channel",
    delay is none or pool == 1, "--delay measures nothing, so it can't go with a --pool above 1",
    (measure_channel else 1) <= channels, "--measure-channel is above --channels"

Options is cli.Cli {
  stream as "STREAM",
  folder as "FOLDER",
  line_samples as "--line-samples N",
  first_line as "--first-line",
  sweep as "--sweep FILE",
  fill as "--fill SHARE",
  pixel as "--pixel"
}

// No file is ever replaced, or opened to write unless it's new. Only a failed run removes any.
claim never uses files except [
  files.read,
  io.make_folders,
  io.lock,
  io.create_new,
  io.rename_new,
  io.File.write_at,
  io.File.add,
  io.File.sync,
  results.Results.discard,
]

claim never uses results.Results.discard except [results.write]
claim never uses io.rename_new except [results.Results.publish]
claim never uses results.Results.publish except [results.write]

// Nothing else writes into a stack, so the claims on these two cover every byte of one.
claim never uses io.File.write_at except [results.Results.start_stack, results.Results.add_pictures]

// Settings that can't work together, with the message for the user.
type BadSetting { message: Text }

fn read_shape(file: cli.File?) -> Shape {
  named = file else return :sine
  text = io.read_text(named.path())
  :measured(Trace.parse(text) catch e { fail BadSetting { message: "--sweep: {e}" } })
}

fn lay_out(options: Options, line_samples: sweep.LineSamples) -> Layout {
  shape = read_shape(options.sweep)
  Layout(shape, line_samples, options.width, options.fill) catch e {
    fail BadSetting {
      message: match e {
        :empty_pixel => "some pixels would get no sample: lower --width, or raise --fill"
        :crowded_pixel =>
          "a pixel would get over {sweep.max_pixel_samples} samples: raise --width, or lower --fill"
      },
    }
  }
}

fn choose_delays(options: Options, layout: Layout) -> Delays {
  if options.delay is some(delay) {
    limit = timing.delay_limit(layout)
    if -limit <= delay <= limit { return :fixed(delay) }
    fail BadSetting {
      message: "the turnarounds only have room for a delay from {-limit} to {limit}: "
        + "lower --fill, or move --start",
    }
  }

  max_delay = options.max_delay else measure.usual_search(layout)
  widest = measure.widest_search(layout)
  if max_delay > widest {
    fail BadSetting { message: "these lines only have room for a --max-delay of up to {widest}" }
  }

  channels: List<Size> = match options.measure_channel {
    some(number) => [number - 1]
    none => List.filled_by(options.channels, channel => channel)
  }

  :searched(Search { layout, max_delay, channels }, options.pool)
}

fn run(options: Options) {
  // The table and the chart are made from the delays that the pictures were drawn with.
  claim pipeline.straighten.calls.size <= 1
  claim before results.Results.add_text(_, name, text) {
    any pipeline.straighten returned used {
      (name == "delays.csv" and text == drift.csv(used))
        or (name == "drift.svg" and text == chart.svg(used).text())
    }
  }

  // So are the projections, and they're written before any file gets its real name.
  claim before projection.pictures(_, _, value, used) {
    value == options.pixel
      and any pipeline.straighten returned chosen { identical(chosen[..], used) }
  }

  claim before results.Results.add_projections(_, pictures) {
    options.projection and any projection.pictures returned made { made == pictures }
  }

  claim before results.Results.publish(_) {
    not options.projection or results.Results.add_projections returned _
  }

  // No file gets its real name until the pictures, the table and the chart have all been written.
  claim before results.Results.publish(_) {
    pipeline.straighten returned _
      and results.Results.add_text(name: "delays.csv") returned _
      and results.Results.add_text(name: "drift.svg") returned _
  }

  format = Format { channels: options.channels, is_signed: options.signed }
  line_timing = Timing {
    line_length: options.line_samples,
    rows: options.lines,
    flyback: options.flyback,
    start: options.start,
    first_line: options.first_line,
  }

  layout = lay_out(options, line_timing.line_samples())
  delays = choose_delays(options, layout)
  source = Recording.open(options.stream.path(), format, line_timing)
  if source.frames == 0 {
    fail BadSetting { message: "the stream is shorter than one frame" }
  }

  stack = tiff.Stack {
    width: options.width,
    height: options.lines,
    pages: source.frames,
    pixel_bytes: options.pixel.bytes,
    is_signed: options.signed,
  }

  straightener = Straightener(layout, format, options.pixel)
  choices = results.write(options.folder.path(), stack, options.channels, (edit output) => {
    used = pipeline.straighten(source, straightener, delays, output)
    output.add_text("delays.csv", drift.csv(used))
    output.add_text("drift.svg", chart.svg(used).text())
    if options.projection {
      output.add_projections(projection.pictures(source, layout, options.pixel, used))
    }

    used
  })

  if source.leftover_bytes > 0 {
    warn("ignored the last {source.leftover_bytes.with_noun("byte", "bytes")}, less than a frame")
  }

  Console.print(summary(choices))
  if options.projection {
    frames = choices.size.with_noun("frame", "frames")
    Console.print("Projected {frames} into one picture for each channel.")
  }
}

fn summary(choices: [Choice]) -> Text {
  (low, high) = drift.delay_range(choices)
  range = if low == high { "a delay of {low}" } else { "delays from {low} to {high}" }
  var text = "Straightened {choices.size.with_noun("frame", "frames")}, with {range}."
  pooled = choices.count(choice => choice is :pooled(_))
  if pooled > 0 {
    text.add("\n{pooled.with_noun("frame", "frames")} shared a pooled delay: see delays.csv.")
  }

  borrowed = choices.count(choice => choice is :borrowed(_, _))
  if borrowed > 0 {
    text.add("\n{borrowed.with_noun("frame was", "frames were")} too blank to measure, ")
    text.add("and borrowed a delay: see delays.csv.")
  }

  text
}

fn advice(tried: NothingToBorrow) -> Text {
  var text = "no frame shows a clear delay of up to {tried.max_delay} samples: check the timing, "
  if tried.groups > 1 {
    text.add(if tried.group_size == 1 { "try --pool, " } else { "try a larger --pool, " })
  }

  text + "raise --max-delay, or give --delay"
}

fn warn(message: Str) { io.print_error("straighten: {message}") }

fn main() -> u8 {
  options = cli.read<Options>("straighten") catch e { return cli.report(e) }
  run(options) catch e {
    return match e {
      BadSetting(bad) => io.report(2, "straighten: {system.unquoted_line(bad.message)}")
      NothingToBorrow(tried) => io.report(3, "straighten: {system.unquoted_line(advice(tried))}")
      TotalTooLarge(_) =>
        io.report(2, "straighten: a projected total doesn't fit in 32 bits: use --pixel mean")
      io.Error(error) => io.report(1, "straighten: {error}")
    }
  }

  0
}
