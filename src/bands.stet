// Sums a frame's lines in bands, which cuts both the noise and the work of measuring its delay.
//
// A band has a few odd rows, and the even rows that lie around them and sweep the other way. The
// even rows at its top and bottom count half as much as the others, so both sums are centered on
// the same height. Otherwise a slanted edge would look like a delay.
import ./frame { Frame }

// A band is taller in a taller frame, up to this many odd rows. More would blur small objects away.
const max_odd_rows = 4
const wanted_bands = 64

// An even row counts twice, so with a span of up to this many samples, a slope fits in an i32.
pub const max_span = 4096
pub type Span = Int where 1 <= it <= max_span

// One channel of a band, as running sums along the line in the order that it was recorded. They
// start with a zero, and wrap on purpose, since only their differences are used.
pub data Band { even: List<u32>, odd: List<u32> }

// Returns each channel's bands, from the top down. A frame needs three rows to have any.
pub fn of_frame(frame: Frame, line_samples: Size) -> List<List<Band>> {
  channels = frame.format.channels
  odd_rows = (frame.lines.size - 1) / 2
  height = 2 * odd_rows.ceil_div(wanted_bands).clamp(1, max_odd_rows)
  sign_bit = frame.format.sign_bit()

  var bands = List.filled(channels, List<Band>())
  var even = List.filled(line_samples * channels, u32(0)), odd = copy even
  for top in 0..2 * odd_rows by height {
    bottom = min(top + height, 2 * odd_rows)
    even.fill(0)
    odd.fill(0)
    for row in top..=bottom {
      line = frame.ticks(row, 0, line_samples)
      if row % 2 == 1 {
        add_line(line, sign_bit, 1, edit odd)
      } else {
        add_line(line, sign_bit, if row == top or row == bottom { 1 } else { 2 }, edit even)
      }
    }

    for channel in 0..channels {
      bands[channel].push(Band {
        even: running_sums(even, channel, channels),
        odd: running_sums(odd, channel, channels),
      })
    }
  }

  bands
}

// The channels stay interleaved here, each in its own places.
simd fn add_line(line: [u8], sign_bit: u16, weight: u32, edit sums: [u32]) {
  require line.size == 2 * sums.size

  for i in 0..sums.size {
    sums[i] = sums[i] +% u32(line.load_le16(2 * i) ^ sign_bit) *% weight
  }
}

fn running_sums(interleaved: [u32], channel: Size, channels: Size) -> List<u32> {
  var sums = List.filled(interleaved.size / channels + 1, u32(0)), sum: u32 = 0
  for i in 1..sums.size {
    sum = sum +% interleaved[(i - 1) * channels + channel]
    sums[i] = sum
  }

  sums
}

// How much brighter the `span` samples from `at` are than the `span` samples before them. Slopes
// ignore the detector's offset, and nearly ignore uneven lighting.
pub inline fn slope(sums: [u32], at: Int, span: Span) -> F32 {
  F32(i32.wrap((sums[at + span] -% sums[at]) -% (sums[at] -% sums[at - span])))
}
