// The stream on disk. It's read a frame at a time, so it may be far larger than memory.
import cores
import io
import ./frame { Frame }
import ./samples { Format }
import ./timing { Timing }

pub type Recording {
  file: io.File,
  pub readonly format: Format,
  pub readonly timing: Timing,
  pub readonly frames: Size,
  // What follows the last whole frame and its flyback.
  pub readonly leftover_bytes: Size,
}

pub fn Recording.open(path: Path, format: Format, timing: Timing) -> Recording {
  file = io.open(path)
  if file.stat().kind is not :file { fail file.error(:not_file) }
  size = file.size()
  frames = timing.whole_frames(size / format.tick_bytes())
  leftover_bytes = if timing.frame_start(frames) <= size / format.tick_bytes() {
    size - timing.frame_start(frames) * format.tick_bytes()
  } else {
    0
  }

  Recording { file, format, timing, frames, leftover_bytes }
}

// Returns what `work` makes of each of these frames, using all cores. A batch of frames shares one
// buffer, since clearing a new one takes as long as reading into it.
pub fn Recording.map_frames<T: Copy + Owned>(
  self,
  indexes: [Int],
  work: concurrent fn(Int, Frame) -> T fails io.Error,
) -> List<T> {
  batch_size = (indexes.size / 32).clamp(1, 32)
  batches = cores.map(indexes.chunks(batch_size).map(batch => copy batch), batch => {
    var buffer = List<u8>(), answers = List<T>()
    for index in batch {
      start = @timing.frame_start(index) * @format.tick_bytes()
      size = @timing.frame_end(index) * @format.tick_bytes() - start
      if buffer.size < size { buffer.grow_to(size, 0) }
      if @file.read_at(start, edit buffer[..size]) < size { fail @file.error(:changed) }
      lines = @timing.lines(index)
      answers.push(work(index, Frame { bytes: buffer[..size], format: @format, lines }))
    }

    answers
  })

  batches.flat_map(answers => answers)
}
