// Does the work of src/gather.stet several times as fast, for up to four channels, since
// AVX-512 can shuffle 32 samples at once. With only AVX2, the two take about as long.
//
// A shuffle fills four slots, each with up to eight samples of one pixel in one channel. A pixel
// that has more takes several rounds. Four shuffles make a block, whose slots are then each added
// up into one lane of a vector of totals.
import cpu/simd512
import ./samples { Format }
import ./folding { halved }
import ./sweep { Layout }
import ./timing { Direction }

const window_words = 32
const slot_words = 8
const block_slots = 16

// This many lines can share the work of looking up each shuffle.
pub const lines_at_once = 4

type Word = u16 where it < window_words

// The weight of a lane is 1 if it's used, and otherwise 0. A line has just a few dozen of these.
data Shuffle { picks: [Word; window_words], weights: [i16; window_words] }

// Applies one of the plan's shuffles to the samples from byte `at` on.
data Step { at: u32, shuffle: u32 }

// Unsigned samples are lowered to be added as signed ones, and `raise` makes up for that.
data Block { raise: [i32; block_slots], rounds: u32 }

// The shuffles for the lines of one direction.
pub type Plan {
  format: Format,
  window_bytes: Size,
  shuffles: List<Shuffle> = [],
  blocks: List<Block> = [],
  rounds: List<[Step; 4]> = [],
}

pub fn suits(layout: Layout, format: Format) -> Bool {
  format.channels <= 4 and layout.kept() * format.channels >= window_words
}

// Three channels take four slots, and leave one empty.
fn slots_per_pixel(format: Format) -> Size {
  if format.channels == 3 { 4 } else { format.channels }
}

// The 16-bit words of the kept samples that a slot has yet to take: every `channels` from `next`
// on.
data Slot { next: Size = 0, end: Size = 0 }

pub fn Plan.new(layout: Layout, direction: Direction, format: Format) -> Plan {
  require suits(layout, format)

  var plan = Plan { format, window_bytes: layout.kept() * format.tick_bytes() }
  var known = Map<[u8; window_words], Size>()
  pixel_slots = slots_per_pixel(format)
  pixels = block_slots / pixel_slots
  for first in 0..layout.width() by pixels {
    var slots = [Slot {}; block_slots], block = Block { raise: [0; block_slots], rounds: 0 }
    for p in 0..min(pixels, layout.width() - first) {
      count = layout.samples_in(first + p)
      start = match direction {
        :rightward => layout.edges[first + p] - layout.first_kept()
        :leftward => layout.end_of_kept() - layout.edges[first + p + 1]
      }

      for channel in 0..format.channels {
        slots[p * pixel_slots + channel] = Slot {
          next: start * format.channels + channel,
          end: (start + count) * format.channels,
        }

        if not format.is_signed { block.raise[channel * pixels + p] = i32(32_768 * count) }
      }
    }

    while slots.any(slot => slot.next < slot.end) {
      var round = [Step { at: 0, shuffle: 0 }; 4]
      for i in 0..4 {
        round[i] = plan.step_for(edit slots[4 * i..4 * i + 4], edit known)
      }

      plan.rounds.push(round)
      block.rounds += 1
    }

    plan.blocks.push(block)
  }

  plan
}

// Gives four slots all that they can take from a window that starts at their earliest word.
fn Plan.step_for(edit self, edit slots: [Slot], edit known: Map<[u8; window_words], Size>) -> Step {
  var start = @window_bytes / 2 - window_words
  for slot in slots {
    if slot.next < slot.end { start = min(start, slot.next) }
  }

  unused = u8(window_words)
  var words = [unused; window_words]
  for s, edit slot in slots {
    for lane in slot_words * s..slot_words * (s + 1) {
      if slot.next >= min(slot.end, start + window_words) { break }
      words[lane] = u8(slot.next - start)
      slot.next += @format.channels
    }
  }

  index = known.get_or_insert(words, @shuffles.size)
  if index == @shuffles.size {
    var shuffle = Shuffle { picks: [0; window_words], weights: [0; window_words] }
    for lane, word in words {
      if word != unused {
        (shuffle.picks[lane], shuffle.weights[lane]) = (u16(word), 1)
      }
    }

    @shuffles.push(shuffle)
  }

  Step { at: u32(2 * start), shuffle: u32(index) }
}

// The room for each channel's totals, which includes the rest of the last block.
pub fn padded(width: Size) -> Size { width.round_up(block_slots) }

// Sets `totals` to the pixels of each line in turn, and within that of each channel. They go from
// left to right, and are `padded`. A window is a line's kept samples.
pub fn Plan.gather(self, windows: [[u8]], edit totals: [i32]) {
  require windows.all(window => window.size == @window_bytes)

  line_size = totals.size / windows.size
  if windows.size == lines_at_once { return @gather_lines<lines_at_once>(windows, edit totals) }
  for line in 0..windows.size {
    @gather_lines<1>(windows[line..=line], edit totals.chunk(line, line_size))
  }
}

fn Plan.gather_lines<lines>(self, windows: [[u8]], edit totals: [i32]) {
  match @format.channels {
    1 => add_blocks<lines, 1, 16>(self, windows, edit totals)
    2 => add_blocks<lines, 2, 8>(self, windows, edit totals)
    3 => add_blocks<lines, 3, 4>(self, windows, edit totals)
    else => add_blocks<lines, 4, 4>(self, windows, edit totals)
  }
}

simd fn add_blocks<lines, channels, pixels>(plan: Plan, windows: [[u8]], edit totals: [i32]) {
  require windows.size == lines

  simd512.enable()
  lower = plan.format.sign_bit() ^ 0x8000
  (shuffles, rounds, stride) =
    (plan.shuffles[..], plan.rounds[..], totals.size / (lines * channels))

  // With all of them cut to one size, a step's bounds are checked once and not for each line.
  var cut = [windows[0][..plan.window_bytes]; lines]
  for line in 1..lines { cut[line] = windows[line][..plan.window_bytes] }
  var next: Size = 0
  for b, block in plan.blocks {
    var pairs = [[[i32(0); 16]; 4]; lines]
    for i in 0..4 {
      (at, shuffle) = (Int(rounds[next][i].at), shuffles[Int(rounds[next][i].shuffle)])
      for line in 0..lines {
        add_pairs(cut[line], at, shuffle, lower, edit pairs[line][i])
      }
    }

    for later in next + 1..next + Int(block.rounds) {
      for i in 0..4 {
        (at, shuffle) = (Int(rounds[later][i].at), shuffles[Int(rounds[later][i].shuffle)])
        for line in 0..lines {
          add_pairs(cut[line], at, shuffle, lower, edit pairs[line][i])
        }
      }
    }

    next += Int(block.rounds)
    for line in 0..lines {
      first = halved(pairs[line][0], pairs[line][1], 1, (x, y) => x +% y)
      second = halved(pairs[line][2], pairs[line][3], 1, (x, y) => x +% y)
      var sums = halved(first, second, pixels, (x, y) => x +% y)
      for k in 0..16 { sums[k] = sums[k] +% block.raise[k] }
      for channel in 0..channels {
        edit part = totals[(line * channels + channel) * stride + b * pixels..][..pixels]
        for k in 0..pixels { part[k] = sums[channel * pixels + k] }
      }
    }
  }
}

// Shuffles a window, and adds each two neighboring lanes to one of `pairs`. No sum can overflow.
inline fn add_pairs(line: [u8], at: Size, shuffle: Shuffle, lower: u16, edit pairs: [i32; 16]) {
  bytes = line[at..at + 2 * window_words]
  var words = [i16(0); window_words], picked = [i16(0); window_words]
  for k in 0..window_words { words[k] = i16.wrap(bytes.load_le16(2 * k) ^ lower) }
  for k in 0..window_words { picked[k] = words[Int(shuffle.picks[k])] }
  for k in 0..16 {
    pairs[k] = pairs[k] +% (
      i32(picked[2 * k]) * i32(shuffle.weights[2 * k])
        +% i32(picked[2 * k + 1]) * i32(shuffle.weights[2 * k + 1])
    )
  }
}
