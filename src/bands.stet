// Sums a frame's lines in bands, which cuts both the noise and the work of measuring its delay.
//
// A band has a few odd rows, and the even rows that lie around them and sweep the other way. The
// even rows at its top and bottom count half as much as the others, so both sums are centered on
// the same height. Otherwise a slanted edge would look like a delay.
import ./frame { Strip }

// A band is taller in a taller frame, up to this many odd rows. More would blur small objects away.
const max_odd_rows = 4
const wanted_bands = 64

// An even row counts twice, so with a span of up to this many samples, a slope fits in an i32.
pub const max_span = 4096
pub type Span = Int where 1 <= it <= max_span

// One channel of a band, as running sums along the line in the order that it was recorded. They
// start with a zero, and wrap on purpose, since only their differences are used.
pub data Band { even: List<u32>, odd: List<u32> }

// Each band is this many rows below the last, and shares its top row with that one's bottom.
pub fn pitch(rows: Size) -> Size {
  2 * ((rows - 1) / 2).ceil_div(wanted_bands).clamp(1, max_odd_rows)
}

// Each channel's bands, from the top down. Their memory serves one frame after another.
pub type Bands { pub readonly channels: List<List<Band>>, even: List<u32>, odd: List<u32> }

// A frame needs three rows to have any.
pub fn Bands.new(rows: Size, line_samples: Size, channels: Size) -> Bands {
  count = ((rows - 1) / 2 * 2).ceil_div(pitch(rows))
  Bands {
    channels: List.filled_by(channels, _ => List.filled_by(count, _ => Band {
      even: List.filled(line_samples + 1, 0),
      odd: List.filled(line_samples + 1, 0),
    })),
    even: List.filled(line_samples * channels, 0),
    odd: List.filled(line_samples * channels, 0),
  }
}

// Sums the band that starts at the top of a strip.
pub fn Bands.set(edit self, index: Size, strip: Strip) {
  require strip.lines.size >= 3

  bottom = (strip.lines.size - 1) / 2 * 2
  sign_bit = strip.format.sign_bit()
  @even.fill(0)
  @odd.fill(0)
  for row in 0..=bottom {
    line = strip.ticks(row, 0, @even.size / @channels.size)
    if row % 2 == 1 {
      add_line(line, sign_bit, 1, edit @odd)
    } else {
      add_line(line, sign_bit, if row == 0 or row == bottom { 1 } else { 2 }, edit @even)
    }
  }

  for channel, edit bands in @channels {
    running_sums(@even, channel, strip.format.channels, edit bands[index].even)
    running_sums(@odd, channel, strip.format.channels, edit bands[index].odd)
  }
}

// The channels stay interleaved here, each in its own places.
simd fn add_line(line: [u8], sign_bit: u16, weight: u32, edit sums: [u32]) {
  require line.size == 2 * sums.size

  for i in 0..sums.size {
    sums[i] = sums[i] +% u32(line.load_le16(2 * i) ^ sign_bit) *% weight
  }
}

fn running_sums(interleaved: [u32], channel: Size, channels: Size, edit sums: [u32]) {
  var sum: u32 = 0
  for i in 1..sums.size {
    sum = sum +% interleaved[(i - 1) * channels + channel]
    sums[i] = sum
  }
}

// How much brighter the `span` samples from `at` are than the `span` samples before them. Slopes
// ignore the detector's offset, and nearly ignore uneven lighting.
pub inline fn slope(sums: [u32], at: Int, span: Span) -> F32 {
  F32(i32.wrap((sums[at + span] -% sums[at]) -% (sums[at] -% sums[at - span])))
}
