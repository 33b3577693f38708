// One frame's part of the stream.
import io
import ./samples { Format }
import ./timing { Line }

// Some rows that follow each other. The bytes begin with the first one's first sample.
pub data Strip { bytes: [u8], format: Format, lines: [Line] }

// Returns `count` ticks of one of the strip's rows, with every channel's sample for each.
pub fn Strip.ticks(self, row: Size, from: Size, count: Size) -> [u8] {
  tick_bytes = @format.tick_bytes()
  start = @lines[row].start - @lines[0].start + from
  @bytes[start * tick_bytes..(start + count) * tick_bytes]
}

// The first `count` rows, or all of them if there are fewer.
pub fn Strip.first_rows(self, count: Size) -> Strip {
  Strip { ..self, lines: @lines.first_items(count) }
}

// A frame is worked on a strip at a time, since a strip fits in a core's own cache.
pub trait Frame {
  rows(self) -> Size
  with_strip(edit self, top: Size, end: Size, use: fn(Strip)) fails io.Error
}

// A frame that's all in memory is one tall strip.
pub Strip is Frame {
  fn rows(self) -> Size { @lines.size }

  fn with_strip(edit self, top: Size, end: Size, use: fn(Strip)) fails io.Error {
    skipped = (@lines[top].start - @lines[0].start) * @format.tick_bytes()
    use(Strip { bytes: @bytes[skipped..], format: @format, lines: @lines[top..end] })
  }
}
