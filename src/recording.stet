// The stream on disk. It's read a few lines at a time, so it may be far larger than memory.
import io
import ./frame { Frame, Strip }
import ./samples { Format }
import ./timing { Line, Timing }

pub type Recording {
  file: io.File,
  pub readonly format: Format,
  pub readonly timing: Timing,
  pub readonly frames: Size,
  // What follows the last whole frame and its flyback.
  pub readonly leftover_bytes: Size,
}

pub fn Recording.open(path: Path, format: Format, timing: Timing) -> Recording {
  file = io.open(path)
  if file.stat().kind is not :file { fail file.error(:not_file) }
  size = file.size()
  frames = timing.whole_frames(size / format.tick_bytes())
  leftover_bytes = if timing.frame_start(frames) <= size / format.tick_bytes() {
    size - timing.frame_start(frames) * format.tick_bytes()
  } else {
    0
  }

  Recording { file, format, timing, frames, leftover_bytes }
}

// Reads a frame's rows in `top..end` into the start of `buffer`, and returns how many bytes they
// take. Unlike a Reader, it costs nothing to go from one frame to another.
pub fn Recording.read_rows(self, frame: Size, top: Size, end: Size, edit buffer: List<u8>) -> Size {
  require top < end <= @timing.rows
  claim never uses files except [files.read]
  claim every stream: List<u8> {
    if succeeds and @holds(stream) {
      result <= buffer.size
        and appears_at(
          stream,
          buffer[..result],
          @timing.start_of(frame, top) * 2 * @format.channels,
        )
    }
  }

  (first, tick_bytes) = (@timing.row_start(frame, top), @format.tick_bytes())
  size = (@timing.row_start(frame, end - 1) + @timing.line_samples() - first) * tick_bytes
  buffer.grow_to(size, 0)
  if @file.read_at(first * tick_bytes, edit buffer[..size]) < size { fail @file.error(:changed) }
  size
}

// Also passes on each row's number and ticks.
pub fn Recording.each_row(
  self,
  frame: Size,
  top: Size,
  end: Size,
  edit buffer: List<u8>,
  use: fn(Size, [u8]),
) {
  _ = @read_rows(frame, top, end, edit buffer)
  (first, tick_bytes) = (@timing.row_start(frame, top), @format.tick_bytes())
  row_bytes = @timing.line_samples() * tick_bytes
  for row in top..end {
    use(row, buffer[(@timing.row_start(frame, row) - first) * tick_bytes..][..row_bytes])
  }
}

// A read takes at least this much, if the frame has it, so that short lines share a system call.
// Whoever reads several rows at once is going through them all, so more is read ahead for them.
const min_row_bytes = 8 << 10
pub const min_strip_bytes = 64 << 10

// Reads from one frame at a time. `buffer[..held]` has the stream's bytes from `held_from` on.
pub type Reader {
  pub readonly recording: read Recording,
  pub readonly lines: List<Line> = [],
  pub readonly frame: ProofOnly<Int> = proof_only(0),
  frame_start: Size = 0,
  frame_end: Size = 0,
  buffer: List<u8> = [],
  held_from: Size = 0,
  held: Size = 0,
}
  claim @lines.is_empty() or @lines.size == @recording.timing.rows
  claim every row, line in @lines {
    @frame_start + line.start == @recording.timing.start_of(@frame, row)
      and line.direction == @recording.timing.direction_of(@frame, row)
  }

// Every read so far has found the file as it is in `stream`.
pub spec fn Recording.holds(self, stream: [u8]) -> Bool { io.holds(@file.name, stream) }

// A strip has a frame's rows from `top` on.
pub spec fn Recording.has_lines(self, frame: Int, top: Int, strip: Strip) -> Bool {
  strip.format == @format and every row, line in strip.lines {
    line.direction == @timing.direction_of(frame, top + row)
      and line.start - strip.lines[0].start
        == @timing.start_of(frame, top + row) - @timing.start_of(frame, top)
  }
}

pub spec fn Recording.has_bytes(self, stream: [u8], frame: Int, top: Int, strip: Strip) -> Bool {
  strip.bytes.is_empty()
    or appears_at(stream, strip.bytes, @timing.start_of(frame, top) * 2 * @format.channels)
}

pub spec fn Reader.agrees_with(self, stream: [u8]) -> Bool {
  @held == 0
    or (@held <= @buffer.size
      and @held_from + @held <= stream.size
      and @buffer[..@held] == stream[@held_from..@held_from + @held])
}

pub fn Recording.reader(self) -> Reader { Reader { recording: self } }

pub fn Reader.turn_to(edit self, frame: Size) {
  claim @frame == frame and @lines.size == @recording.timing.rows and @held == 0

  (@frame, @held) = (proof_only(frame), 0)
  @lines = @recording.timing.lines(frame)
  @frame_start = @recording.timing.frame_start(frame)
  @frame_end = @recording.timing.frame_end(frame)
}

// Passes on `count` ticks of a row, with every channel's sample for each.
pub fn Reader.with_ticks(edit self, row: Size, from: Size, count: Size, use: fn([u8])) {
  @fetch(@lines[row].start + from, count, min_row_bytes)
  use(@held_ticks(@lines[row].start + from, count))
}

// Reads the rows in `top..end`, for `strip` to return.
pub fn Reader.load(edit self, top: Size, end: Size) {
  claim every stream: List<u8> {
    if succeeds and @recording.holds(stream) and (old self).agrees_with(stream) {
      @agrees_with(stream)
    }
  }

  at_least = if end - top > 1 { min_strip_bytes } else { min_row_bytes }
  @fetch(@lines[top].start, @ticks_in(top, end), at_least)
}

pub fn Reader.strip(self, top: Size, end: Size) -> Strip {
  claim result.lines.size == end - top and @recording.has_lines(@frame, top, result)
  claim every stream: List<u8> {
    if @agrees_with(stream) { @recording.has_bytes(stream, @frame, top, result) }
  }

  bytes = @held_ticks(@lines[top].start, @ticks_in(top, end))
  Strip { bytes, format: @recording.format, lines: @lines[top..end] }
}

fn Reader.ticks_in(self, top: Size, end: Size) -> Size {
  @lines[end - 1].start + @recording.timing.line_samples() - @lines[top].start
}

pub Reader is Frame {
  fn rows(self) -> Size { @lines.size }

  fn with_strip(edit self, top: Size, end: Size, use: fn(Strip)) fails io.Error {
    @load(top, end)
    use(@strip(top, end))
  }
}

// Reads these ticks of the frame, unless they're held already.
fn Reader.fetch(edit self, first: Size, count: Size, min_bytes: Size) {
  claim never uses files except [files.read]
  claim every stream: List<u8> {
    if succeeds and @recording.holds(stream) and (old self).agrees_with(stream) {
      @agrees_with(stream)
    }
  }

  tick_bytes = @recording.format.tick_bytes()
  (start, wanted) = ((@frame_start + first) * tick_bytes, count * tick_bytes)
  if start < @held_from or start + wanted > @held_from + @held {
    size = max(wanted, min(min_bytes, @frame_end * tick_bytes - start))
    if @buffer.size < size { @buffer = List.filled(size + size / 64, 0) }
    @held = 0
    file = @recording.file
    if file.read_at(start, edit @buffer[..size]) < size { fail file.error(:changed) }
    (@held_from, @held) = (start, size)
  }
}

fn Reader.held_ticks(self, first: Size, count: Size) -> [u8] {
  claim every stream: List<u8> {
    if @agrees_with(stream) {
      result == @recording.format.ticks(stream, @frame_start + first, count)
    }
  }

  tick_bytes = @recording.format.tick_bytes()
  @buffer[..@held][(@frame_start + first) * tick_bytes - @held_from..][..count * tick_bytes]
}
