// How the stream stores samples: 16 bits each, little-endian, with the channels interleaved.

pub type Channels = Int where 1 <= it <= 256
pub data Format { channels: Channels = 1, is_signed: Bool = false }

// The bytes that one tick of the digitizer's clock takes: a sample for each channel.
pub fn Format.tick_bytes(self) -> Size { 2 * @channels }

// Flipping this bit of a sample adds the same amount to its value, so that none is negative.
pub fn Format.sign_bit(self) -> u16 {
  if @is_signed { 0x8000 } else { 0 }
}

// `count` ticks of a stream, or nothing if it doesn't have them all.
pub spec fn Format.ticks(self, stream: [u8], from: Int, count: Int) -> [u8] {
  (start, end) = (from * 2 * @channels, (from + count) * 2 * @channels)
  if 0 <= start <= end <= stream.size { stream[start..end] } else { [] }
}
