// The stream on disk. It's read a frame at a time, so it may be far larger than memory.
import io
import ./frame { Frame }
import ./samples { Format }
import ./timing { Timing }

pub type Recording {
  file: io.File,
  pub readonly format: Format,
  pub readonly timing: Timing,
  pub readonly frames: Size,
  // What follows the last whole frame and its flyback.
  pub readonly leftover_bytes: Size,
}

pub fn Recording.open(path: Path, format: Format, timing: Timing) -> Recording {
  file = io.open(path)
  if file.stat().kind is not :file { fail file.error(:not_file) }
  size = file.size()
  frames = timing.whole_frames(size / format.tick_bytes())
  leftover_bytes = if timing.frame_start(frames) <= size / format.tick_bytes() {
    size - timing.frame_start(frames) * format.tick_bytes()
  } else {
    0
  }

  Recording { file, format, timing, frames, leftover_bytes }
}

pub fn Recording.with_frame<T: Owned, E>(
  self,
  index: Size,
  work: fn(Frame) -> T fails E | io.Error,
) -> T {
  require index < @frames

  start = @timing.frame_start(index) * @format.tick_bytes()
  end = @timing.frame_end(index) * @format.tick_bytes()
  bytes = @file.read_exact(start, end - start) else fail @file.error(:changed)
  lines = @timing.lines(index)
  work(Frame { bytes, format: @format, lines })
}
