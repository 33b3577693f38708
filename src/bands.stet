// Sums a frame's lines in bands, which cuts both the noise and the work of measuring its delay.
//
// A band has a few odd rows, and the even rows that lie around them and sweep the other way. The
// even rows at its top and bottom count half as much as the others, so both sums are centered on
// the same height. Otherwise a slanted edge would look like a delay.
import cpu/simd512
import ./frame { Strip }
import ./running { RunningSum }

// A band is taller in a taller frame, up to this many odd rows. More would blur small objects away.
const max_odd_rows = 4
const wanted_bands = 64

// An even row counts twice, so with a span of up to this many samples, a slope fits in an i32.
pub const max_span = 4096
pub type Span = Int where 1 <= it <= max_span

// One channel of a band, as running sums along the line in the order that it was recorded. Each
// leaves out its own sample, and they wrap on purpose, since only their differences are used. The
// odd rows are never compared near their ends, so their sums only start at `odd_from`.
pub data Band { even: List<u32>, odd: List<u32>, odd_from: Size = 0 }

// Each band is this many rows below the last, and shares its top row with that one's bottom.
pub fn pitch(rows: Size) -> Size {
  2 * ((rows - 1) / 2).ceil_div(wanted_bands).clamp(1, max_odd_rows)
}

// Each channel's bands, from the top down. Their memory serves one frame after another.
pub type Bands {
  pub readonly channels: List<List<Band>>,
  line_samples: Size,
  margin: Size,
  interleaved: List<u32>,  // the sums of one direction's rows, for any but two channels
}

// A frame needs three rows to have any. The odd rows lose `margin` samples at each end.
pub fn Bands.new(rows: Size, line_samples: Size, margin: Size, channels: Size) -> Bands {
  count = ((rows - 1) / 2 * 2).ceil_div(pitch(rows))
  Bands {
    channels: List.filled_by(channels, _ => List.filled_by(count, _ => Band {
      even: List.filled(line_samples + 1, 0),
      odd: List.filled(line_samples - 2 * margin + 1, 0),
      odd_from: margin,
    })),
    line_samples,
    margin,
    interleaved: List.filled(line_samples * channels, 0),
  }
}

// Sums the band that starts at the top of a strip.
pub fn Bands.set(edit self, index: Size, strip: Strip) {
  require strip.lines.size >= 3

  odd_rows = (strip.lines.size - 1) / 2
  odd_samples = @line_samples - 2 * @margin
  even = List.filled_by(odd_rows + 1, n => strip.ticks(2 * n, 0, @line_samples))
  odd = List.filled_by(odd_rows, n => strip.ticks(2 * n + 1, @margin, odd_samples))
  sign_bit = strip.format.sign_bit()
  if @channels.size == 2 and odd_rows == max_odd_rows {
    @channels.edit_two(0, 1, (edit first, edit second) => {
      sum_both<5, 2>(even, sign_bit, edit first[index].even, edit second[index].even)
      sum_both<4, 1>(odd, sign_bit, edit first[index].odd, edit second[index].odd)
    })

    return
  }

  channels = @channels.size
  add_lines(even, sign_bit, 2, edit @interleaved)
  for channel, edit bands in @channels {
    running_sums(@interleaved, channel, channels, edit bands[index].even)
  }

  add_lines(odd, sign_bit, 1, edit @interleaved[..odd_samples * channels])
  for channel, edit bands in @channels {
    running_sums(@interleaved, channel, channels, edit bands[index].odd)
  }
}

// The lines between the first and the last count `inner_weight` times. The channels stay
// interleaved here, each in its own places.
simd fn add_lines(lines: [[u8]], sign_bit: u16, inner_weight: u32, edit sums: [u32]) {
  simd512.enable()
  sums.fill(0)
  for n, whole in lines {
    line = whole[..2 * sums.size]
    weight = if n == 0 or n == lines.size - 1 { 1 } else { inner_weight }
    for i in 0..sums.size {
      sums[i] = sums[i] +% u32(line.load_le16(2 * i) ^ sign_bit) *% weight
    }
  }
}

// With a literal count, a channel is picked out by shuffles, and not a sample at a time.
simd fn running_sums(interleaved: [u32], channel: Size, channels: Size, edit sums: [u32]) {
  match channels {
    1 => accumulate(interleaved, 0, 1, edit sums)
    2 => accumulate(interleaved, channel, 2, edit sums)
    else => accumulate(interleaved, channel, channels, edit sums)
  }
}

inline fn accumulate(interleaved: [u32], channel: Size, channels: Size, edit sums: [u32]) {
  require channel < channels

  whole = (sums.size - 1) / 8 * 8
  var total = RunningSum<8>.new()
  for at in 0..whole by 8 {
    part = interleaved[at * channels..][..8 * channels]
    var values = [u32(0); 8]
    for k in 0..8 { values[k] = part[k * channels + channel] }
    total.store(values, edit sums[at..][..8])
  }

  var sum = total.so_far()
  for i in whole..sums.size - 1 {
    sums[i] = sum
    sum = sum +% interleaved[i * channels + channel]
  }

  sums[sums.size - 1] = sum
}

// Does all that in one pass, for the usual recording: two channels, in bands of the full height.
// Adding whole ticks gives the first channel's sum, once the second's has been taken off.
simd fn sum_both<rows, inner_weight>(
  lines: [[u8]],
  sign_bit: u16,
  edit first: [u32],
  edit second: [u32],
) {
  require lines.size == rows, first.size == second.size

  simd512.enable()
  sign_bits = u32(sign_bit) * 0x1_0001
  whole = (first.size - 1) / 16 * 16
  var first_total = RunningSum<16>.new(), second_total = RunningSum<16>.new()
  for at in 0..whole by 16 {
    var both = [u32(0); 16], upper = [u32(0); 16], lower = [u32(0); 16]
    for row in 0..rows {
      part = lines[row][4 * at..][..64]
      weight = if row == 0 or row == rows - 1 { u32(1) } else { u32(inner_weight) }
      for k in 0..16 {
        tick = part.load_le32(4 * k) ^ sign_bits
        both[k] = both[k] +% tick *% weight
        upper[k] = upper[k] +% (tick >> 16) *% weight
      }
    }

    for k in 0..16 { lower[k] = both[k] -% (upper[k] <<% 16) }
    first_total.store(lower, edit first[at..][..16])
    second_total.store(upper, edit second[at..][..16])

    // These sums haven't been touched since the last frame, so they've left the cache.
    first.prefetch(at + 512)
    second.prefetch(at + 512)
  }

  (first[whole], second[whole]) = (first_total.so_far(), second_total.so_far())
  for i in whole..first.size - 1 {
    (first[i + 1], second[i + 1]) = (first[i], second[i])
    for row, line in lines {
      weight = if row == 0 or row == rows - 1 { u32(1) } else { u32(inner_weight) }
      tick = line.load_le32(4 * i) ^ sign_bits
      first[i + 1] = first[i + 1] +% (tick & 0xffff) *% weight
      second[i + 1] = second[i + 1] +% (tick >> 16) *% weight
    }
  }
}

// How much brighter the `span` samples from `at` are than the `span` samples before them. Slopes
// ignore the detector's offset, and nearly ignore uneven lighting.
pub inline fn slope(sums: [u32], at: Int, span: Span) -> F32 {
  F32(i32.wrap((sums[at + span] -% sums[at]) -% (sums[at] -% sums[at - span])))
}
