// The stream on disk. It's read a few lines at a time, so it may be far larger than memory.
import io
import ./frame { Frame, Strip }
import ./samples { Format }
import ./timing { Line, Timing }

pub type Recording {
  file: io.File,
  pub readonly format: Format,
  pub readonly timing: Timing,
  pub readonly frames: Size,
  // What follows the last whole frame and its flyback.
  pub readonly leftover_bytes: Size,
}

pub fn Recording.open(path: Path, format: Format, timing: Timing) -> Recording {
  file = io.open(path)
  if file.stat().kind is not :file { fail file.error(:not_file) }
  size = file.size()
  frames = timing.whole_frames(size / format.tick_bytes())
  leftover_bytes = if timing.frame_start(frames) <= size / format.tick_bytes() {
    size - timing.frame_start(frames) * format.tick_bytes()
  } else {
    0
  }

  Recording { file, format, timing, frames, leftover_bytes }
}

// A read takes at least this much, if the frame has it, so that short lines share a system call.
// Whoever reads several rows at once is going through them all, so more is read ahead for them.
const min_row_bytes = 8 << 10
const min_strip_bytes = 64 << 10

// Reads from one frame at a time. `buffer[..held]` has the stream's bytes from `held_from` on.
pub type Reader {
  recording: read Recording,
  pub readonly lines: List<Line> = [],
  frame_start: Size = 0,
  frame_end: Size = 0,
  buffer: List<u8> = [],
  held_from: Size = 0,
  held: Size = 0,
}

pub fn Recording.reader(self) -> Reader { Reader { recording: self } }

pub fn Reader.turn_to(edit self, frame: Size) {
  @lines = @recording.timing.lines(frame)
  @frame_start = @recording.timing.frame_start(frame)
  @frame_end = @recording.timing.frame_end(frame)
}

// Passes on `count` ticks of a row, with every channel's sample for each.
pub fn Reader.with_ticks(edit self, row: Size, from: Size, count: Size, use: fn([u8])) {
  (start, end) = @fetch(@lines[row].start + from, count, min_row_bytes)
  use(@buffer[start..end])
}

pub Reader is Frame {
  fn rows(self) -> Size { @lines.size }

  fn with_strip(edit self, top: Size, end: Size, use: fn(Strip)) fails io.Error {
    count = @lines[end - 1].start + @recording.timing.line_samples() - @lines[top].start
    at_least = if end - top > 1 { min_strip_bytes } else { min_row_bytes }
    (from, to) = @fetch(@lines[top].start, count, at_least)
    use(Strip { bytes: @buffer[from..to], format: @recording.format, lines: @lines[top..end] })
  }
}

// Reads these ticks of the frame, unless they're held already. Returns their place in the buffer.
fn Reader.fetch(edit self, first: Size, count: Size, min_bytes: Size) -> (Size, Size) {
  tick_bytes = @recording.format.tick_bytes()
  (start, wanted) = ((@frame_start + first) * tick_bytes, count * tick_bytes)
  if start < @held_from or start + wanted > @held_from + @held {
    size = max(wanted, min(min_bytes, @frame_end * tick_bytes - start))
    if @buffer.size < size { @buffer = List.filled(size + size / 64, 0) }
    @held = 0
    file = @recording.file
    if file.read_at(start, edit @buffer[..size]) < size { fail file.error(:changed) }
    (@held_from, @held) = (start, size)
  }

  (start - @held_from, start - @held_from + wanted)
}
