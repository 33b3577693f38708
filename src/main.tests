// These tests run the real main on a simulated machine.
import random
import server/scenarios {
  CommandResult, main_host, read_file, read_file_bytes, run_command, start_command, write_file,
}
import ./chart_reader
import ./measure { Measurement }
import ./microscope { Scene, between }
import ./plain
import ./recordings { unpacked }
import ./scans { Scan }
import ./slides

// Two frames of two lines, each with six samples.
const tiny = "in out --line-samples 6 --lines 2 --width 2 --sweep steady --fill 0.67"

fn stream_of(values: [Int]) -> List<u8> {
  var bytes = List<u8>()
  for value in values { bytes.put_le16(u16.wrap(value)) }
  bytes
}

fn counting(count: Size) -> List<u8> { stream_of(List.filled_by(count, i => 10 * i)) }

// Starts a machine that has the stream in "in", and a straight sweep's shape in "steady".
fn with_stream(stream: [u8], scene: fn()) {
  scenarios.run(main, autostart: false, files: [("steady", "0\n1\n")], () => {
    write_file("in", stream)
    scene()
  })
}

fn with_tool(scene: fn()) { with_stream(counting(24), scene) }

// Follows a classic TIFF's chain of directories, and returns each page's pixels as 16-bit numbers.
fn pages(path: Str, is_signed: Bool = false) -> List<List<Int>> {
  file = read_file_bytes(path) else panic("{path} is missing")
  var found = List<List<Int>>(), at = Int(file.load_le32(4))
  while at != 0 {
    var fields = Map<Int, Int>()
    count = Int(file.load_le16(at))
    for field in file[at + 2..][..12 * count].chunks(12) {
      fields[Int(field.load_le16(0))] = Int(field.load_le32(8))
    }

    found.push(plain.channel_of(file[fields[273]..][..fields[279]], Format { is_signed }, 0))
    at = Int(file.load_le32(at + 2 + 12 * count))
  }

  found
}

fn has_no_stack() -> Bool {
  ["channel-1.tif", "channel-1.tif.partial", "projection-1.tif", "projection-1.tif.partial"].all(
    name => read_file_bytes("out/{name}") is none
  )
}

test "alternate lines are reversed, and the turnarounds are dropped" with scenarios {
  with_tool(() => {
    expect run_command("{tiny} --delay 0")
      == CommandResult { stdout: "Straightened 2 frames, with a delay of 0.\n" }
    expect pages("out/channel-1.tif") == [[15, 35, 95, 75], [135, 155, 215, 195]]
  })
}

test "a delay, a start, flyback and a leftward first line all move the windows" with scenarios {
  with_stream(counting(31), () => {
    expect run_command("{tiny} --delay -2 --start 1 --flyback 1 --first-line leftward")
      == CommandResult { stdout: "Straightened 2 frames, with a delay of -2.\n" }
    expect pages("out/channel-1.tif") == [[35, 15, 75, 95], [195, 215, 275, 255]]
  })
}

test "each channel gets its own stack, of signed totals if asked" with scenarios {
  with_stream(stream_of(List.filled_by(24, i => if i % 2 == 0 { 7 } else { -3 })), () => {
    expect run_command("{tiny} --delay 0 --channels 2 --signed --pixel total").exit_code == 0
    expect pages("out/channel-1.tif", true) == [[14, 0, 14, 0, 14, 0, 14, 0]]
    expect pages("out/channel-2.tif", true) == [[-6, -1, -6, -1, -6, -1, -6, -1]]
  })
}

test "a frame that was cut short is reported" with scenarios {
  with_stream(counting(24)[..47], () => {
    expect run_command("{tiny} --delay 0") == CommandResult {
      stdout: "Straightened 1 frame, with a delay of 0.\n",
      stderr: "straighten: ignored the last 23 bytes, less than a frame\n",
    }
  })
}

fn expect_refusal(arguments: Str, exit_code: u8, message: Str) {
  outcome = run_command(arguments)
  expect (outcome.exit_code, outcome.stdout) == (exit_code, "")
  expect outcome.stderr.contains(message)
  expect has_no_stack()
}

// Each of these runs the command once, on a new machine.
fn expect_summary(stream: [u8], settings: Str, stdout: Str) {
  with_stream(stream, () => {
    expect run_command("in out {settings}") == CommandResult { stdout }
  })
}

fn expect_one_delay(stream: [u8], settings: Str, delay: Int) {
  expect_summary(stream, settings, "Straightened 1 frame, with a delay of {delay}.\n")
}

fn expect_too_blank(stream: [u8], settings: Str) {
  with_stream(stream, () => expect_refusal("in out {settings}", 3, "no frame shows a clear delay"))
}

fn expect_own_delay_or_too_blank(stream: [u8], settings: Str, delay: Int) {
  with_stream(stream, () => {
    outcome = run_command("in out {settings}")
    if outcome.exit_code == 3 {
      expect outcome.stderr.contains("clear delay") and has_no_stack()
    } else {
      expect outcome.exit_code == 0 and outcome.stdout.contains(" with a delay of {delay}.\n")
    }
  })
}

test "settings that can't work are refused" with scenarios {
  with_tool(() => {
    expect_refusal("{tiny} --delay 3", 2, "room for a delay from -2 to 2")
    expect_refusal("{tiny} --delay 0 --start 13", 2, "shorter than one frame")
    expect_refusal("{tiny} --delay 0 --start {1 << 56} --channels 256", 2, "shorter than one")
    expect_refusal("{tiny} --delay 0 --channels 0", 2, "--channels")
    expect_refusal("in out --line-samples 6 --lines 2 --width 6 --delay 0", 2, "get no sample")
    expect_refusal("in out --line-samples 99999 --lines 2 --width 1 --delay 0", 2, "over 32768")
    expect_refusal("no out --line-samples 6 --lines 2 --width 2 --delay 0", 1, "no such file")
    expect_refusal("{tiny} --max-delay 2", 2, "--max-delay of up to 1")
    expect_refusal("{tiny} --delay 0 --max-delay 1", 2, "--delay measures nothing")
    expect_refusal("{tiny} --measure-channel 2", 2, "above --channels")
    expect_refusal("{tiny} --pool 8 --delay 0", 2, "--delay measures nothing")
    for bad in ["0", "-1", "2.5", "many"] { expect_refusal("{tiny} --pool {bad}", 2, "--pool") }
    write_file("steady", "0\n1\n0.5\n")
    expect_refusal("{tiny} --delay 0", 2, "--sweep: the beam turns back at line 3")
  })
}

test "earlier results are never overwritten" with scenarios {
  with_tool(() => {
    expect run_command("{tiny} --delay 0").exit_code == 0
    before = pages("out/channel-1.tif")
    again = run_command("{tiny} --delay 2")
    expect again.exit_code == 1 and again.stderr.contains("empty")
    expect pages("out/channel-1.tif") == before
  })
}

test "of two runs into one folder, just one writes there" with scenarios {
  with_tool(() => {
    (first, second) = (start_command("{tiny} --delay 0"), start_command("{tiny} --delay 2"))
    codes = (first.wait_for_exit(1m), second.wait_for_exit(1m))
    expect codes == (0, 1) or codes == (1, 0)
    expect pages("out/channel-1.tif")[0]
      == if codes.0 == 0 { [15, 35, 95, 75] } else { [25, 45, 105, 85] }
  })
}

test "a full disk leaves no picture behind" with scenarios {
  with_tool(() => {
    main_host().edit_disk((edit disk) => { disk.free_bytes = 200 })
    expect_refusal("{tiny} --delay 0", 1, "channel-1.tif")
  })
}

const scanned = "--line-samples 256 --lines 32 --width 64"

// Each frame has the same spots at its own delay, or is dark if it has none.
fn drifting(delays: [Int?]) -> List<F64> {
  delays.flat_map(delay => {
    scene: Scene = if delay is none { :dark } else { microscope.spots(1, 12, 32, 0.025) }
    microscope.scan(scene, 256, 32, F64(delay else 0))
  })
}

// The first four columns of delays.csv, without its heading.
fn reported(folder: Str) -> List<Text> {
  text = read_file("{folder}/delays.csv") else panic("the table is missing")
  text.lines()[1..].map(line => line.split(',').list()[..4].join(","))
}

test "each frame is straightened with the delay that's reported for it" with scenarios {
  with_stream(microscope.digitize([drifting([none, 6, none, none, -9])], 20.0, 1), () => {
    expect run_command("in out {scanned}") == CommandResult {
      stdout: "Straightened 5 frames, with delays from -9 to 6.\n"
        + "3 frames were too blank to measure, and borrowed a delay: see delays.csv.\n",
    }

    expect reported("out")
      == ["1,6,borrowed,2", "2,6,measured,", "3,6,borrowed,2", "4,-9,borrowed,5", "5,-9,measured,"]
    expect read_file("out/drift.svg")?.contains("too blank, so borrowed (3)") == true

    expect run_command("in early {scanned} --delay 6").exit_code == 0
    expect run_command("in late {scanned} --delay -9").exit_code == 0
    expect pages("out/channel-1.tif")
      == pages("early/channel-1.tif")[..3] + pages("late/channel-1.tif")[3..]
  })
}

test "whatever delay was guessed for a frame, its pictures have the reported one" (seed: u64)
    with scenarios {
  set_time_limit(120s)
  var rng = random.new(seed)
  usual = rng.between(-9, 9)
  delays: List<Int?> = List.filled_by(12, frame => {
    if frame != 3 and rng.chance(0.3) { none } else { usual + rng.between(-1, 2) }
  })

  stream = microscope.digitize([drifting(delays)], 20.0, seed)
  samples = plain.channel_of(stream, Format {}, 0)
  layout = Layout(:sine, 256, 64, 0.9)
  with_stream(stream, () => {
    expect run_command("in out {scanned} --pixel total").exit_code == 0
    written = pages("out/channel-1.tif")
    for frame, row in reported("out") {
      delay = row.split(',').get(1)?.to_int() else panic("no delay")
      var expected = List<Int>()
      for line in 32 * frame..32 * (frame + 1) {
        direction = Direction.all[line % 2]
        kept = plain.kept_samples(layout, direction, delay, samples.chunk(line, 256))
        for total in plain.totals(layout, direction, kept) {
          expected.extend([total % 65_536, total / 65_536])
        }
      }

      expect written[frame] == expected
    }
  })
}

// This frame of a drawn scan can always be measured.
const clear_frame = 4

// A scan whose delay wanders, and in which about this share of the frames are blank.
fn draw_scan(
  edit rng: random.Rng,
  frames: Size,
  blank_share: F64,
  rows: (Size, Size),
  max_channels: Size,
) -> Scan {
  usual = rng.between(-3, 3)
  lags: List<Int?> = List.filled_by(frames, frame => {
    if frame != clear_frame and rng.chance(blank_share) { none } else { usual + rng.between(-1, 1) }
  })

  (height, channels) = (rng.between(rows.0, rows.1), rng.between(1, max_channels))
  length = scans.lengths[rng.below(scans.lengths.size)]
  scans.draw(edit rng, height, channels, length, lags)
}

// Swaps from `least` to 70% of each other frame's samples for noise, so that some are pooled.
fn dim_all_but_one(edit scan: Scan, edit rng: random.Rng, least: F64) {
  for frame in 0..scan.frames {
    if frame != clear_frame { scan.speckle(edit rng, frame, between(edit rng, least, 0.7)) }
  }
}

// Tries the orders in which the cores could do their work.
fn straighten_in_any_order(cores: Int, settings: Str) {
  command = "STET_CORES={cores} in out {settings}"
  simulate(only: [], () => { expect run_command(command).exit_code == 0 })
}

// The reliable frame that's nearest, found by looking further and further either way.
fn nearest(found: [Measurement?], frame: Size) -> Int {
  for distance in 0..found.size {
    for other in [frame - distance, frame + distance] {
      if found.get(other) is some(some(_)) { return other }
    }
  }

  panic("no frame is reliable")
}

// Each frame's measurement and status, by the plain versions and the rules as README.md gives them.
fn plainly_pooled(scan: Scan, size: Size) -> List<(Measurement?, Text)> {
  var found = List<(Measurement?, Text)>()
  while found.size < scan.frames {
    (first, left) = (found.size, scan.frames - found.size)
    var pool = List<Size>()
    for frame in first..first + if left < 2 * size { left } else { size } {
      own = scan.plain_measurement(frame)
      found.push((own, "measured"))
      if (own?.correlation else 0.0) < 0.7 { pool.push(frame) }
    }

    together = scan.plain_pooled(pool) else continue
    for frame in pool { found[frame] = (together, "pooled") }
  }

  found
}

// Checks the table, the chart and every page of totals against each frame's measurement and status.
fn expect_plain_results(scan: Scan, found: [(Measurement?, Text)]) {
  table = (read_file("out/delays.csv") else panic("the table is missing")).lines()[1..]
  chart = chart_reader.frames_in(read_file("out/drift.svg") else panic("the chart is missing"))
  stacks = List.filled_by(scan.format.channels, channel => pages("out/channel-{channel + 1}.tif"))
  expect table.size == scan.frames and chart.size == scan.frames
  expect stacks.all(stack => stack.size == scan.frames)
  for frame, (own, status) in found {
    lender = nearest(found.map(((measurement, _)) => measurement), frame)
    delay = found[lender].0?.delay else panic("it's reliable")
    expect table[frame]
      == "{frame + 1},{delay}," + match own {
        some(shown) => "{status},,{shown.fine_delay.to_fixed(2)},{shown.correlation.to_fixed(3)}"
        none => "borrowed,{lender + 1},,"
      }

    expect chart[frame].delay == delay
    expect (chart[frame].cross is not none) == (own is none)
    expect (chart[frame].diamond is not none) == (status == "pooled")
    for channel, stack in stacks {
      expect stream_of(stack[frame]) == scan.plain_page(frame, channel, delay)
    }
  }
}

test "in any order of the cores, the pictures, table and chart have the plain delays" (seed: u64)
    with scenarios {
  set_time_limit(120s)
  var rng = random.new(seed)
  scan = draw_scan(edit rng, frames: 9, blank_share: 0.35, rows: (8, 13), max_channels: 5)
  (found, cores) = (plainly_pooled(scan, 1), rng.between(1, 4))
  with_stream(scan.stream, () => {
    straighten_in_any_order(cores, "{scan.options()} --pixel total")
    expect_plain_results(scan, found)
  })
}

test "the delay can be taken from one channel alone" with scenarios {
  with_stream(microscope.digitize([drifting([4]), drifting([10])], 20.0, 1), () => {
    for (channel, delay) in [(1, 4), (2, 10)] {
      command = "in out{channel} {scanned} --channels 2 --measure-channel {channel}"
      expect run_command(command).exit_code == 0
      expect reported("out{channel}") == ["1,{delay},measured,"]
    }
  })
}

test "fractional lines with flyback are measured, and a second run leaves their files as they were"
    with scenarios {
  command = "in out --line-samples 400.5 --lines 24 --flyback 3 --start 7 --width 64"
    + " --channels 3 --signed"
  names = ["channel-1.tif", "channel-2.tif", "channel-3.tif", "delays.csv", "drift.svg"]
  with_stream(unpacked(recordings.three_channels), () => {
    expect run_command(command) == CommandResult {
      stdout: "Straightened 3 frames, with delays from 11 to 15.\n"
        + "1 frame was too blank to measure, and borrowed a delay: see delays.csv.\n",
    }

    expect reported("out") == ["1,11,measured,", "2,11,borrowed,1", "3,15,measured,"]
    before = names.map(name => read_file_bytes("out/{name}") else panic("{name} is missing"))
    again = run_command("{command} --delay 11")
    expect (again.exit_code, again.stdout) == (1, "") and again.stderr.contains("empty")
    for i, name in names { expect read_file_bytes("out/{name}") == before[i] }
  })
}

test "a lopsided sweep is measured, and its shorter turnaround limits the delay" with scenarios {
  command = "in out --line-samples 600 --lines 24 --width 64 --sweep volts"
  with_stream(unpacked(recordings.lopsided_sweep_at_minus_9), () => {
    write_file("volts", "# volts\n\n2.51\n2.23\n1.17\n-0.41\n-1.93\n-2.48\n")
    expect_refusal("{command} --delay 109", 2, "from -108 to 108")
    expect run_command(command)
      == CommandResult { stdout: "Straightened 1 frame, with a delay of -9.\n" }
  })
}

test "with no frame to borrow from, the run fails, and can be tried again" with scenarios {
  with_stream(microscope.digitize([drifting([none, 50])], 20.0, 1), () => {
    expect_refusal("in out {scanned}", 3, "no frame shows a clear delay of up to 32 samples")
    expect run_command("in out {scanned} --max-delay 64").exit_code == 0
    expect reported("out") == ["1,50,borrowed,2", "2,50,measured,"]
  })
}

test "any small recording and settings end with an answer or a message" (seed: u64) with scenarios {
  var rng = random.new(seed)
  command = "in out --line-samples {rng.between(2, 40)}.{rng.below(10)} --lines {rng.between(1, 9)}"
    + " --width {rng.between(1, 4)} --fill 0.{rng.between(3, 9)} --channels {rng.between(1, 5)}"
    + " --flyback {rng.below(3)} --start {rng.below(9)} --pool {each(1, rng.between(2, 6))}"
  with_stream(rng.bytes(rng.below(4000)), () => {
    outcome = run_command(command)
    expect outcome.exit_code == 0 or (outcome.exit_code is 2 | 3 and has_no_stack())
  })
}

test "frames that are read in batches stay in order" with scenarios {
  with_stream(counting(650), () => {
    command = "in out --line-samples 6.5 --lines 1 --width 1 --sweep steady --fill 1 --delay 0"
    expect run_command(command).exit_code == 0
    expect pages("out/channel-1.tif").map(page => page[0])
      == List.filled_by(100, frame => 10 * (13 * frame / 2) + 25)
  })
}

test "after a kill, a power cut or a failing disk, a finished name is a whole file" with scenarios {
  with_tool(() => {
    simulate(() => { _ = run_command("{tiny} --delay 0") })
    if read_file_bytes("out/channel-1.tif") is not none {
      expect pages("out/channel-1.tif") == [[15, 35, 95, 75], [135, 155, 215, 195]]
    }

    if read_file("out/delays.csv") is not none {
      expect reported("out") == ["1,0,given,", "2,0,given,"]
    }

    expect read_file_bytes("in") == counting(24)
  })
}

test "a slide of a few beads gets the delay at which its lines mesh" with scenarios {
  (slide, line_samples, delay) = each(
    (slides.meshes_at_13, 1024, 13),
    (slides.meshes_at_minus_29, 2048, -29),
    (slides.crowded_at_13, 1024, 13),
    (slides.meshes_at_20, 1024, 20),
  )

  settings = "--line-samples {line_samples} --lines 16 --width 512"
  expect_one_delay(slides.stream(slide, line_samples, 16), settings, delay)
}

test "beads are measured beside a dark channel, and a dark frame borrows from them" with scenarios {
  with_stream(slides.stream(slides.with_a_dark_frame, 1024, 45, channels: 2), () => {
    settings = "--line-samples 1024 --lines 15 --width 512 --channels 2 --first-line leftward"
    expect run_command("in out {settings}") == CommandResult {
      stdout: "Straightened 3 frames, with delays from -8 to -5.\n"
        + "1 frame was too blank to measure, and borrowed a delay: see delays.csv.\n",
    }

    expect reported("out") == ["1,-8,measured,", "2,-8,borrowed,1", "3,-5,measured,"]
  })
}

test "beads that mesh beyond the search, and stray photons, are too blank" with scenarios {
  settings = "--line-samples 1024 --lines 16 --width 512"
  expect_too_blank(slides.stream(slides.meshes_at_20, 1024, 16), "{settings} --max-delay 10")
  expect_too_blank(slides.stream(slides.stray_photons, 1024, 16), settings)
}

test "grainy cells, fibres and beads get the delay at which their lines mesh" with scenarios {
  (file, settings, delay) = each(
    (recordings.cells_at_17, "--line-samples 4096 --lines 16", 17),
    (recordings.cells_at_minus_23, "--line-samples 4096 --lines 16", -23),
    (recordings.cells_at_40, "--line-samples 4096 --lines 24", 40),
    (recordings.fibres_at_minus_12, "--line-samples 4096 --lines 24", -12),
    (recordings.beads_at_minus_35, "--line-samples 2048 --lines 16", -35),
  )

  expect_one_delay(unpacked(file), "{settings} --width 256", delay)
}

test "a grainy second channel leaves the delay that the bright one shows" with scenarios {
  settings = "--line-samples 2048 --lines 24 --width 256 --channels 2"
  choice = each("", " --measure-channel 1")
  expect_one_delay(unpacked(recordings.bright_and_grainy_at_31), "{settings}{choice}", 31)
}

const long_lines = "--line-samples 900 --width 128"

test "cells with a glitch get their own delay, and don't spoil a clean channel" with scenarios {
  choice = each("", " --measure-channel 1", " --measure-channel 2")
  expect_one_delay(
    unpacked(recordings.glitch_on_cells_at_20),
    "{long_lines} --lines 64 --channels 2{choice}",
    20,
  )
}

test "beads beside a glitch get their own delay" with scenarios {
  stream = unpacked(recordings.glitch_on_beads_at_minus_17)
  expect_one_delay(stream, "{long_lines} --lines 32", -17)
}

test "a weak glitch does no harm" with scenarios {
  expect_one_delay(unpacked(recordings.weak_glitch_at_minus_14), "{long_lines} --lines 32", -14)
}

test "an even glow is too blank, though the laser is blanked late" with scenarios {
  expect_too_blank(unpacked(recordings.blanked_glow), "{long_lines} --lines 128")
}

test "clear cells get their own delay, though the laser is blanked late" with scenarios {
  expect_one_delay(unpacked(recordings.blanked_cells_at_60), "{long_lines} --lines 32", 60)
}

test "shuttered frames with a glitch and stray photons borrow, alone or in pools" with scenarios {
  pool = each(1, 2, 8)
  stdout = "Straightened 8 frames, with a delay of 5.\n"
    + "7 frames were too blank to measure, and borrowed a delay: see delays.csv.\n"
  expect_summary(unpacked(recordings.shuttered_glitch), "{scanned} --pool {pool}", stdout)
}

test "a grid on a straight sweep, which several delays fit equally well, is too blank"
    with scenarios {
  frames = each("--lines 64", "--lines 32 --pool 2")
  settings = "{long_lines} {frames} --sweep steady"
  expect_too_blank(unpacked(recordings.straight_grid), settings)
}

test "a grid on a sine sweep is measured" with scenarios {
  expect_one_delay(unpacked(recordings.sine_grid_at_20), "{long_lines} --lines 32", 20)
}

test "bright beads aren't lined up with their echoes" with scenarios {
  expect_one_delay(unpacked(recordings.echo_at_20), "{long_lines} --lines 32", 20)
}

test "a vessel near the middle doesn't spoil the cells in another channel" with scenarios {
  (file, delay) = each(
    (recordings.walls_at_21, 21),
    (recordings.bars_at_15, 15),
    (recordings.filled_vessel_at_16, 16),
  )
  expect_one_delay(unpacked(file), "{long_lines} --lines 24 --channels 2", delay)
}

test "walls near the middle don't spoil the cells that they're among" with scenarios {
  expect_one_delay(unpacked(recordings.walls_among_cells_at_28), "{long_lines} --lines 24", 28)
}

test "walls near the middle get their own delay, or are too blank" with scenarios {
  settings = "{long_lines} --lines 24 --channels 2 --measure-channel 2"
  expect_own_delay_or_too_blank(unpacked(recordings.walls_at_21), settings, 21)
}

test "so does a pool of dim ones, which can be given its delay" with scenarios {
  (stream, settings) = (unpacked(recordings.dim_walls_at_5), "{long_lines} --lines 24")
  expect_own_delay_or_too_blank(stream, "{settings} --pool 4", 5)
  expect_summary(stream, "{settings} --delay 5", "Straightened 4 frames, with a delay of 5.\n")
}

test "a vessel that's off to one side is measured" with scenarios {
  expect_one_delay(unpacked(recordings.side_vessel_at_minus_12), "{long_lines} --lines 24", -12)
}

test "two glitches are too blank, and don't spoil cells" with scenarios {
  expect_too_blank(unpacked(recordings.two_glitches), "{long_lines} --lines 24")
  expect_one_delay(unpacked(recordings.two_glitches_on_cells_at_18), "{long_lines} --lines 24", 18)
}

test "the summary counts the pooled frames, and then those that borrowed" {
  found = Measurement { delay: 5, fine_delay: 5.1, correlation: 0.5 }
  expect summary([:borrowed(5, 1), :pooled(found), :pooled(found)]) == """
    Straightened 3 frames, with a delay of 5.
    2 frames shared a pooled delay: see delays.csv.
    1 frame was too blank to measure, and borrowed a delay: see delays.csv.
    """
}

// The rows of delays.csv, for runs of frames that have the same delay and status.
fn rows_of(runs: [(Int, Str)]) -> List<Text> {
  var rows = List<Text>()
  for (count, row) in runs {
    for _ in 0..count { rows.push("{rows.size + 1},{row}") }
  }

  rows
}

test "frames that are too dim alone show their delay together" with scenarios {
  with_stream(unpacked(recordings.pool_dim), () => {
    expect_refusal("in out {scanned}", 3, "try --pool")
    expect_refusal("in out {scanned} --pool 8 --max-delay 5", 3, "delay of up to 5 samples")
    expect run_command("in out {scanned} --pool 8") == CommandResult {
      stdout: "Straightened 8 frames, with a delay of 9.\n"
        + "8 frames shared a pooled delay: see delays.csv.\n",
    }
  })
}

test "dim frames with a glitch show their own delay together" with scenarios {
  stdout = "Straightened 8 frames, with a delay of 8.\n"
    + "8 frames shared a pooled delay: see delays.csv.\n"
  expect_summary(unpacked(recordings.pool_glitch), "{scanned} --pool 8", stdout)
}

test "each group has its own pool, which leaves out its clear frames" with scenarios {
  (file, size, expected) = each(
    (recordings.pool_drift, 8, rows_of([(8, "-6,pooled,"), (11, "-3,pooled,")])),
    (recordings.pool_shut, 8, rows_of([(8, "5,pooled,"), (8, "5,borrowed,8")])),
    (
      recordings.pool_mixed,
      10,
      rows_of([(1, "20,measured,"), (8, "7,pooled,"), (1, "20,measured,")]),
    ),
    (
      recordings.pool_bright,
      4,
      rows_of([(1, "4,measured,"), (1, "4,borrowed,1"), (1, "11,borrowed,4"), (1, "11,measured,")]),
    ),
  )

  with_stream(unpacked(file), () => {
    expect run_command("in out {scanned} --pool {size}").exit_code == 0
    expect reported("out") == expected
  })
}

test "frames that start either way are pooled, in the channel that shows it" with scenarios {
  command = "in out --line-samples 256 --lines 31 --width 64 --channels 2 --pool 50"
  choice = each("", " --measure-channel 2")
  with_stream(unpacked(recordings.pool_odd), () => {
    expect_refusal("{command} --measure-channel 1", 3, "no frame shows a clear delay")
    expect run_command("{command}{choice}").exit_code == 0
    expect reported("out") == rows_of([(10, "12,pooled,")])
  })
}

test "more pooling is only suggested if there's more than one group" with scenarios {
  (size, advice) = each((1, "try --pool, "), (2, "try a larger --pool, "), (3, ""), (1 << 62, ""))
  with_stream(counting(60), () => {
    expect_refusal("{tiny} --pool {size}", 3, "check the timing, {advice}raise --max-delay")
    expect run_command("{tiny} --pool 1 --delay 0").exit_code == 0
  })
}

test "with any --pool and order of the cores, the delays and pictures are the plain ones" (
  seed: u64,
) with scenarios {
  set_time_limit(120s)
  var rng = random.new(seed)
  var scan = draw_scan(edit rng, frames: 11, blank_share: 0.25, rows: (10, 15), max_channels: 3)
  dim_all_but_one(edit scan, edit rng, least: 0.2)
  size = rng.between(1, 6)
  (found, cores) = (plainly_pooled(scan, size), rng.between(1, 4))
  with_stream(scan.stream, () => {
    straighten_in_any_order(cores, "{scan.options()} --pixel total --pool {size}")
    expect_plain_results(scan, found)
  })
}

const two_pixels = "--line-samples 4 --lines 1 --width 2 --fill 1 --delay 0 --projection"

test "a projection has the mean or the total of every whole frame" with scenarios {
  (stream, stderr) = each(
    ("AABACACADADAAAAA", ""),
    ("AABACACADADAAAAAZZZZ", "straighten: ignored the last 4 bytes, less than a frame\n"),
  )

  stdout = "Straightened 2 frames, with a delay of 0.\n"
    + "Projected 2 frames into one picture for each channel.\n"
  with_stream(stream, () => {
    expect run_command("in out {two_pixels}") == CommandResult { stdout, stderr }
    expect pages("out/projection-1.tif") == [[16_705, 16_708]]
    expect run_command("in totals {two_pixels} --pixel total --signed")
      == CommandResult { stdout, stderr }
    expect pages("totals/projection-1.tif").map(page => stream_of(page))
      == [concat([u32(66_821).le_bytes(), u32(66_830).le_bytes()])]
  })
}

test "the projection of one frame is the same file as its stack" with scenarios {
  pixel = each("", " --signed", " --pixel total", " --signed --pixel total")
  with_stream("AABACACADADAAAAA", () => {
    expect run_command("in out {two_pixels} --channels 2{pixel}") == CommandResult {
      stdout: "Straightened 1 frame, with a delay of 0.\n"
        + "Projected 1 frame into one picture for each channel.\n",
    }

    for channel in 1..=2 {
      expect read_file_bytes("out/projection-{channel}.tif")
        == read_file_bytes("out/channel-{channel}.tif")
    }
  })
}

test "the projection's line comes last in the summary, if the run finds a delay" with scenarios {
  with_stream(unpacked(recordings.pool_shut), () => {
    expect run_command("in shut {scanned} --pool 8 --projection") == CommandResult {
      stdout: "Straightened 16 frames, with a delay of 5.\n"
        + "8 frames shared a pooled delay: see delays.csv.\n"
        + "8 frames were too blank to measure, and borrowed a delay: see delays.csv.\n"
        + "Projected 16 frames into one picture for each channel.\n",
    }

    write_file("in", unpacked(recordings.pool_dim))
    expect_refusal("in out {scanned} --projection", 3, "try --pool")
    expect run_command("in out {scanned} --pool 8 --pixel total --projection") == CommandResult {
      stdout: "Straightened 8 frames, with a delay of 9.\n"
        + "8 frames shared a pooled delay: see delays.csv.\n"
        + "Projected 8 frames into one picture for each channel.\n",
    }
  })
}

// Each frame is one pixel of the most samples that it can have, which are all at one level.
const one_pixel = "--line-samples 32768 --lines 1 --width 1 --fill 1 --delay 0 --projection"

fn at_levels(levels: [Int]) -> List<u8> {
  levels.flat_map(level => stream_of(List.filled(32_768, level)))
}

test "a projected total that needs over 32 bits is refused, but its mean isn't" with scenarios {
  (level, sign) = each((65_535, ""), (32_767, " --signed"), (-32_768, " --signed"))
  with_stream(at_levels([level, level, level]), () => {
    message = "straighten: a projected total doesn't fit in 32 bits: use --pixel mean\n"
    expect_refusal("in out {one_pixel}{sign} --pixel total", 2, message)
    expect run_command("in out {one_pixel}{sign}").exit_code == 0
    expect pages("out/projection-1.tif", sign != "") == [[level]]
  })
}

test "a projected total may use all 32 bits, and go beyond them on the way" with scenarios {
  with_stream(at_levels([65_535, 65_535, 1]), () => {
    expect run_command("in out {one_pixel} --pixel total").exit_code == 0
    expect pages("out/projection-1.tif") == [[0x8000, 0xffff]]
    write_file("in", at_levels([-32_768, -32_768, -32_768, 32_767, 1]))
    expect run_command("STET_CORES=1 in signed {one_pixel} --pixel total --signed").exit_code == 0
    expect pages("signed/projection-1.tif") == [[0, 0x8000]]
  })
}

test "one sample more in each frame can put a signed projected total beyond 32 bits"
    with scenarios {
  settings = "--lines 1 --width 1 --fill 1 --delay 0 --signed --pixel total --projection"
  with_stream(stream_of(List.filled(3 * 22_106, 32_382)), () => {
    expect_refusal("in out --line-samples 22106 {settings}", 2, "32 bits")
    expect ["delays.csv", "drift.svg"].all(name => read_file_bytes("out/{name}") is none)
    expect run_command("in out --line-samples 22105 {settings}") == CommandResult {
      stdout: "Straightened 3 frames, with a delay of 0.\n"
        + "Projected 3 frames into one picture for each channel.\n",
      stderr: "straighten: ignored the last 6 bytes, less than a frame\n",
    }

    expect pages("out/projection-1.tif").map(page => stream_of(page))
      == [u32(2_147_412_330).le_bytes().list()]
  })
}

test "a projection has each frame at its reported delay, and changes no other file" (seed: u64)
    with scenarios {
  set_time_limit(120s)
  var rng = random.new(seed)
  var scan = draw_scan(edit rng, frames: 7, blank_share: 0.25, rows: (10, 26), max_channels: 3)
  dim_all_but_one(edit scan, edit rng, least: 0.0)
  is_mean = rng.chance(0.5)
  settings = "{scan.options()} --pool {rng.between(1, 4)}"
    + if is_mean { "" } else { " --pixel total" }
  (channels, cores) = (scan.format.channels, rng.between(1, 4))
  with_stream(scan.stream, () => {
    expect run_command("in without {settings}").exit_code == 0
    straighten_in_any_order(cores, "{settings} --projection")
    stacks = List.filled_by(channels, channel => "channel-{channel + 1}.tif")
    for name in stacks + ["delays.csv", "drift.svg"] {
      expect read_file_bytes("out/{name}") == read_file_bytes("without/{name}")
    }

    expect read_file_bytes("without/projection-1.tif") is none
    delays = reported("out").map(row => row.split(',').get(1)?.to_int() else panic("no delay"))
    for channel in 0..channels {
      expect pages("out/projection-{channel + 1}.tif").map(page => stream_of(page))
        == [scan.plain_projection(channel, delays, is_mean)]
    }
  })
}

test "after a kill, a power cut or a failing disk, a projection is whole or missing"
    with scenarios {
  with_tool(() => {
    simulate(() => {
      if run_command("{tiny} --delay 0 --projection").exit_code == 0 {
        expect read_file_bytes("out/projection-1.tif") is not none
      }
    })

    if read_file_bytes("out/projection-1.tif") is not none {
      expect pages("out/projection-1.tif") == [[75, 95, 155, 135]]
    }
  })
}

test "a disk with room for all but the projection is left with no picture" with scenarios {
  with_tool(() => {
    expect run_command("{tiny} --delay 0").exit_code == 0
    room = ["channel-1.tif", "delays.csv", "drift.svg"].sum(name => {
      read_file_bytes("out/{name}")?.size else panic("{name} is missing")
    })

    main_host().edit_disk((edit disk) => { disk.free_bytes = room })
    outcome = run_command("{tiny.replace(" out ", " full ")} --delay 0 --projection")
    expect outcome.exit_code == 1 and outcome.stderr.contains("projection-1.tif")
    for name in ["channel-1.tif", "projection-1.tif", "projection-1.tif.partial"] {
      expect read_file_bytes("full/{name}") is none
    }
  })
}
