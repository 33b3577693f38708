// Where each line and frame lies in the stream, and which part of a line is kept at a given delay.
// A position counts one channel's samples, so it's the same for every channel.
import ./sweep { Layout, LineSamples }

// The digitizer's clock needn't be locked to the mirror, so a line may last a fraction of a sample
// more than a whole number.
pub type LineLength = Decimal(9) where 2 <= it <= 16_777_216
const units_per_sample = 1_000_000_000

pub type Rows = Int where 1 <= it <= 1 << 24
pub type Flyback = Int where 0 <= it <= 1 << 24
pub type Direction = rightward | leftward

pub fn Direction.opposite(self) -> Direction {
  if self is :rightward { :leftward } else { :rightward }
}

// A frame is `rows` lines of picture, and then `flyback` lines while the beam returns to the top.
pub data Timing {
  line_length: LineLength,
  rows: Rows,
  flyback: Flyback = 0,
  start: Size = 0,
  first_line: Direction = :rightward,
}

// A row of a frame. Its start is counted from the frame's first sample.
pub data Line { start: Size, direction: Direction }

pub fn Timing.line_samples(self) -> LineSamples { @line_length.units / units_per_sample }

// Each start is worked out from the beginning of the stream, so that rounding never builds up.
fn Timing.line_start(self, line: Size) -> Int {
  @start + Int(i128(line) * i128(@line_length.units) / units_per_sample)
}

// No sample is in two lines.
pub proof fn lines_never_overlap(timing: Timing, earlier: Size, later: Size) {
  require earlier < later
  claim timing.line_start(earlier) + timing.line_samples() <= timing.line_start(later)
}

fn Timing.top_line(self, frame: Size) -> Size { frame * (@rows + @flyback) }
pub fn Timing.frame_start(self, frame: Size) -> Int { @line_start(@top_line(frame)) }

pub fn Timing.row_start(self, frame: Size, row: Size) -> Int {
  claim result == @start_of(frame, row)

  @line_start(@top_line(frame) + row)
}

// Whether two frames' top rows sweep the same way.
pub fn Timing.start_alike(self, frame: Size, other: Size) -> Bool {
  claim result == (@direction_of(frame, 0) == @direction_of(other, 0))

  @top_line(frame) % 2 == @top_line(other) % 2
}

pub fn Timing.frame_end(self, frame: Size) -> Int {
  @line_start(@top_line(frame) + @rows - 1) + @line_samples()
}

// Where a row of a frame starts in the stream, and which way it goes.
pub spec fn Timing.start_of(self, frame: Int, row: Int) -> Int {
  opaque

  @start + (frame * (@rows + @flyback) + row) * @line_length.units / units_per_sample
}

pub spec fn Timing.direction_of(self, frame: Int, row: Int) -> Direction {
  if (frame * (@rows + @flyback) + row) % 2 == 0 { @first_line } else { @first_line.opposite() }
}

// The mirror never pauses, so after an odd number of lines, a frame starts the other way.
pub fn Timing.lines(self, frame: Size) -> List<Line> {
  claim result.size == @rows and every row, line in result {
    @frame_start(frame) + line.start == @start_of(frame, row)
      and line.direction == @direction_of(frame, row)
  }

  @lines_from(frame, 0, @rows)
}

// `count` of a frame's rows, from `first` down.
pub fn Timing.lines_from(self, frame: Size, first: Size, count: Size) -> List<Line> {
  claim result.size == count and every row, line in result {
    @frame_start(frame) + line.start == @start_of(frame, first + row)
      and line.direction == @direction_of(frame, first + row)
  }

  top = @top_line(frame) + first
  origin = @frame_start(frame)
  List.filled_by(count, row => Line {
    start: @line_start(top + row) - origin,
    direction: if (top + row) % 2 == 0 { @first_line } else { @first_line.opposite() },
  })
}

// Counts the frames whose rows are all in a stream. The last one doesn't need its flyback.
pub fn Timing.whole_frames(self, samples: Size) -> Size {
  var frames = 0
  while @frame_end(frames) <= samples { frames += 1 }
  frames
}

// The largest delay, of either sign, that the turnarounds have room for.
pub fn delay_limit(layout: Layout) -> Int {
  2 * min(layout.first_kept(), layout.line_samples - layout.end_of_kept())
}

// For claims, which can't call `window_start` with just any delay.
pub spec fn kept_from(layout: Layout, direction: Direction, delay: Int) -> Int {
  match direction {
    :rightward => layout.first_kept() + delay.floor_div(2)
    :leftward => layout.line_samples - layout.end_of_kept() + (delay + 1).floor_div(2)
  }
}

// Where a line's kept samples start. A signal that lags the mirror by n samples is pushed n to the
// right on one line and n to the left on the next, so the delay between the two directions is 2n,
// and each direction makes up for half of it.
pub fn window_start(layout: Layout, direction: Direction, delay: Int) -> Int {
  require -delay_limit(layout) <= delay <= delay_limit(layout)

  // No delay makes a line borrow samples from its neighbor.
  claim 0 <= result and result + layout.kept() <= layout.line_samples
  claim result == kept_from(layout, direction, delay)

  half = delay.floor_div(2)
  match direction {
    :rightward => layout.first_kept() + half
    :leftward => layout.line_samples - layout.end_of_kept() + (delay - half)
  }
}

// The two windows move by the whole delay between them, even if it's odd.
pub proof fn windows_move_by_the_delay(layout: Layout, delay: Int) {
  require -delay_limit(layout) <= delay <= delay_limit(layout)
  claim window_start(layout, :rightward, delay) + window_start(layout, :leftward, delay)
    == window_start(layout, :rightward, 0) + window_start(layout, :leftward, 0) + delay
}
