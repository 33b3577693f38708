// One frame's part of the stream.
import ./samples { Format }
import ./timing { Line }

pub data Frame { bytes: [u8], format: Format, lines: [Line] }

// Returns `count` ticks of a row, with every channel's sample for each.
pub fn Frame.ticks(self, row: Size, from: Size, count: Size) -> [u8] {
  tick_bytes = @format.tick_bytes()
  start = @lines[row].start + from
  @bytes[start * tick_bytes..(start + count) * tick_bytes]
}
