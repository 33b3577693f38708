// The plain version, which the fast code is compared with. It goes a sample at a time, and must
// share no code with src/gather.stet.
import ./samples { Format }
import ./sweep { Layout }
import ./timing { Direction }

// One channel's samples, in the order that they were recorded.
pub fn channel_of(stream: [u8], format: Format, channel: Int) -> List<Int> {
  var values = List<Int>()
  for at in 2 * channel..stream.size by 2 * format.channels {
    value = Int(stream[at]) + 256 * Int(stream[at + 1])
    values.push(if format.is_signed and value >= 32_768 { value - 65_536 } else { value })
  }

  values
}

// The totals of a line's pixels, given its kept samples.
pub fn totals(layout: Layout, direction: Direction, kept: [Int]) -> List<Int> {
  left_to_right = if direction is :leftward { kept.reversed() } else { copy kept }
  var pixels = List.filled(layout.edges.size - 1, 0), pixel = 0
  for i, value in left_to_right {
    if layout.edges[0] + i == layout.edges[pixel + 1] { pixel += 1 }
    pixels[pixel] += value
  }

  pixels
}

// Drops a line's turnarounds. A leftward line makes up for the odd sample of a delay.
pub fn kept_samples(layout: Layout, direction: Direction, delay: Int, line: [Int]) -> List<Int> {
  lag = (if direction is :rightward { delay } else { delay + 1 }).floor_div(2)
  var kept = List<Int>()
  for i, value in line {
    place = if direction is :rightward { i - lag } else { line.size - 1 - (i - lag) }
    if layout.edges[0] <= place < layout.edges[layout.edges.size - 1] { kept.push(value) }
  }

  kept
}
