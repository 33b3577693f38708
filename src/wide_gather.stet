// Does the work of src/gather.stet several times as fast, for up to four channels, since
// AVX-512 can shuffle 32 samples at once. With only AVX2, the two take about as long.
//
// A shuffle fills four slots, each with up to eight samples of one pixel in one channel. A pixel
// that has more takes several rounds. Four shuffles make a block, whose slots are then each added
// up into one lane of a vector of totals.
part proofs/wide_plan, proofs/wide_sums

import cpu/simd512
import ./samples { Format }
import ./folding { halved }
import ./sweep { Layout }
import ./timing { Direction }
import ./totals as model

const window_words = 32
const slot_words = 8
const block_slots = 16

// This many lines can share the work of looking up each shuffle.
pub const lines_at_once = 4

type Word = u16 where it < window_words

// The weight of a lane is 1 if it's used, and otherwise 0. A line has just a few dozen of these.
data Shuffle { picks: [Word; window_words], weights: [i16; window_words] }

// Applies one of the plan's shuffles to the samples from byte `at` on.
data Step { at: u32, shuffle: u32 }

// Unsigned samples are lowered to be added as signed ones, and `raise` makes up for that.
data Block {
  raise: [i32; block_slots],
  rounds: u32,
  first_round: ProofOnly<Int>,
  trail: ProofOnly<List<Slots>>,  // its slots at the start, and after each round
}

// The shuffles for the lines of one direction.
pub type Plan {
  pub readonly layout: ProofOnly<Layout>,
  pub readonly direction: ProofOnly<Direction>,
  pub readonly format: Format,
  window_bytes: Size,
  shuffles: List<Shuffle>,
  blocks: List<Block>,
  rounds: List<[Step; 4]>,
}
  claim @format.channels <= 4 and @window_bytes == @layout.kept() * @format.tick_bytes()
  claim @blocks.size == @layout.width().ceil_div(block_pixels(@format))
  claim are_blocks(@layout, @direction, @format, @shuffles, @rounds, @blocks)

pub fn suits(layout: Layout, format: Format) -> Bool {
  format.channels <= 4 and layout.kept() * format.channels >= window_words
}

// Three channels take four slots, and leave one empty.
fn slots_per_pixel(format: Format) -> Size {
  if format.channels == 3 { 4 } else { format.channels }
}

fn block_pixels(format: Format) -> Size { block_slots / slots_per_pixel(format) }

// The ticks of one channel that a slot has yet to take.
data Slot { channel: Size = 0, next: Size = 0, end: Size = 0 }
type Slots = [Slot; block_slots]

fn Slot.next_word(self, format: Format) -> Int { @next * format.channels + @channel }

// For each lane, the word of the window that it takes, or `unused`.
type Words = [u8; window_words]
const unused = u8(window_words)

// Each different shuffle is kept once.
type Catalog { shuffles: List<Shuffle> = [], indexes: Map<Words, Size> = Map() }
  claim every words, index in @indexes {
    index < @shuffles.size and picks_words(@shuffles[index], words)
  }

pub fn Plan.new(layout: Layout, direction: Direction, format: Format) -> Plan {
  require suits(layout, format)
  claim result.layout == layout and result.direction == direction and result.format == format

  var catalog = Catalog {}, blocks = List<Block>(), rounds = List<[Step; 4]>()
  for b in 0..layout.width().ceil_div(block_pixels(format)) {
    invariant blocks.size == b
      and are_blocks(layout, direction, format, catalog.shuffles, rounds, blocks)

    block = plan_block(layout, direction, format, b, edit catalog, edit rounds)
    blocks.push(block)
  }

  Plan {
    layout: proof_only(layout),
    direction: proof_only(direction),
    format,
    window_bytes: layout.kept() * format.tick_bytes(),
    shuffles: catalog.shuffles,
    blocks,
    rounds,
  }
}

fn plan_block(
  layout: Layout,
  direction: Direction,
  format: Format,
  b: Size,
  edit catalog: Catalog,
  edit rounds: List<[Step; 4]>,
) -> Block {
  require suits(layout, format), b * block_pixels(format) < layout.width()
  claim (old catalog.shuffles).is_prefix_of(catalog.shuffles) and (old rounds).is_prefix_of(rounds)
  claim result.first_round == old rounds.size and result.first_round + result.rounds == rounds.size
  claim is_block(layout, direction, format, catalog.shuffles, rounds, b, result)

  var (slots, raise) = fill_slots(layout, direction, format, b)
  first_round = rounds.size
  spec start = slots
  spec var trail = [slots].list()
  prove slots[0].next < slots[0].end
  while slots.any(slot => slot.next < slot.end) {
    invariant trail.size == rounds.size - first_round + 1
      and trail[0] == start
      and trail[trail.size - 1] == slots

    // Each round so far took just the ticks that its slots moved past.
    invariant is_trail(format, catalog.shuffles, rounds, first_round, trail)

    spec (shuffles_before, rounds_before) = (catalog.shuffles, rounds)
    round = catalog.round_for(edit slots, format, layout.kept() * format.channels)
    rounds.push(round)
    proof one_more_round(
      format, shuffles_before, catalog.shuffles, rounds_before, round, first_round, trail, slots,
    )
    spec trail = trail + [slots]
  }

  Block {
    raise,
    rounds: u32(rounds.size - first_round),
    first_round: proof_only(first_round),
    trail: proof_only(trail),
  }
}

// Gives a slot to each channel of each of a block's pixels, and returns what to raise their sums
// by.
fn fill_slots(
  layout: Layout,
  direction: Direction,
  format: Format,
  b: Size,
) -> (Slots, [i32; block_slots]) {
  require format.channels <= 4
  claim are_slots(layout, direction, format, b, result.0, result.1)

  (pixel_slots, pixels) = (slots_per_pixel(format), block_pixels(format))
  var slots = [Slot {}; block_slots], raise = [i32(0); block_slots]
  for s in 0..block_slots {
    invariant every earlier in 0..s { is_slot(layout, direction, format, b, earlier, slots, raise) }
    invariant every later in s..block_slots { raise[sum_lane(format, later)] == 0 }

    (p, channel) = (s / pixel_slots, s % pixel_slots)
    pixel = b * pixels + p
    if pixel >= layout.width() or channel >= format.channels { continue }
    count = layout.samples_in(pixel)
    next = match direction {
      :rightward => layout.edges[pixel] - layout.first_kept()
      :leftward => layout.end_of_kept() - layout.edges[pixel + 1]
    }

    slots[s] = Slot { channel, next, end: next + count }
    if not format.is_signed { raise[channel * pixels + p] = i32(32_768 * count) }
  }

  (slots, raise)
}

fn Catalog.round_for(edit self, edit slots: Slots, format: Format, line_words: Size) -> [Step; 4] {
  claim (old @shuffles).is_prefix_of(@shuffles)
  claim is_round(format, @shuffles, result, old slots, slots)

  var round = [Step { at: 0, shuffle: 0 }; 4]
  for i in 0..4 {
    round[i] = @step_for(edit slots[4 * i..4 * i + 4], format, line_words)
  }

  round
}

// Gives four slots all that they can take from a window that starts at their earliest word.
fn Catalog.step_for(edit self, edit slots: [Slot], format: Format, line_words: Size) -> Step {
  require slots.size == 4
  claim (old @shuffles).is_prefix_of(@shuffles)
  claim every s in 0..4 {
    takes(format, @shuffles, result, s, (old slots)[s], slots[s])
  }

  var start = line_words - window_words
  for slot in slots {
    if slot.next < slot.end { start = min(start, slot.next_word(format)) }
  }

  var words = [unused; window_words]
  for s in 0..4 {
    invariant every later in s..4 { slots[later] == (old slots)[later] }
    invariant every earlier in 0..s {
      has_words(
        format,
        words[slot_words * earlier..][..slot_words],
        start,
        (old slots)[earlier],
        slots[earlier],
      )
    }

    slots[s].fill(edit words[slot_words * s..][..slot_words], start, format)
  }

  Step { at: u32(2 * start), shuffle: u32(@index_of(words)) }
}

fn Slot.fill(edit self, edit words: [u8], start: Int, format: Format) {
  proved require words.size == slot_words and every word in words { word == unused }
  claim has_words(format, words, start, old self, self)

  for lane in 0..slot_words {
    if @next >= @end or @next_word(format) >= start + window_words { break }
    words[lane] = u8(@next_word(format) - start)
    @next += 1
  }
}

fn Catalog.index_of(edit self, words: Words) -> Size {
  claim (old @shuffles).is_prefix_of(@shuffles)
  claim result < @shuffles.size and picks_words(@shuffles[result], words)

  if @indexes.get(words) is some(index) { return index }
  var shuffle = Shuffle { picks: [0; window_words], weights: [0; window_words] }
  for lane, word in words {
    if word != unused {
      (shuffle.picks[lane], shuffle.weights[lane]) = (u16(word), 1)
    }
  }

  @indexes[words] = @shuffles.size
  @shuffles.push(shuffle)
  @shuffles.size - 1
}

// The room for each channel's totals, which includes the rest of the last block.
pub fn padded(width: Size) -> Size { width.round_up(block_slots) }

// `totals` has the pixels of each line in turn, and within that of each channel. They go from left
// to right, and are `padded`.
pub spec fn Plan.has_totals(self, windows: [[u8]], totals: [i32]) -> Bool {
  every line in 0..windows.size {
    every channel in 0..@format.channels {
      every pixel in 0..@layout.width() {
        totals.get((line * @format.channels + channel) * padded(@layout.width()) + pixel)
            is some(total)
          and total == model.of_pixel(@layout, @direction, windows[line], @format, channel, pixel)
      }
    }
  }
}

// A window is a line's kept samples.
pub fn Plan.gather(self, windows: [[u8]], edit totals: [i32]) {
  require windows.all(window => window.size == @window_bytes)
  proved require totals.size == windows.size * @format.channels * padded(@layout.width())
  claim @has_totals(windows, totals)

  line_size = totals.size / windows.size
  if windows.size == lines_at_once { return @gather_lines<lines_at_once>(windows, edit totals) }
  for line in 0..windows.size {
    invariant @has_totals(windows[..line], totals[..line * line_size])

    @gather_lines<1>(windows[line..=line], edit totals.chunk(line, line_size))
  }
}

fn Plan.gather_lines<lines>(self, windows: [[u8]], edit totals: [i32]) {
  proved require totals.size == lines * @format.channels * padded(@layout.width())
  proved require every window in windows { window.size == @window_bytes }
  claim @has_totals(windows, totals)

  match @format.channels {
    1 => add_blocks<lines, 1, 16>(self, windows, edit totals)
    2 => add_blocks<lines, 2, 8>(self, windows, edit totals)
    3 => add_blocks<lines, 3, 4>(self, windows, edit totals)
    else => add_blocks<lines, 4, 4>(self, windows, edit totals)
  }
}

// The sums of each two neighboring lanes, for each of a block's four shuffles.
type Pairs = [[i32; 16]; 4]

simd fn add_blocks<lines, channels, pixels>(plan: Plan, windows: [[u8]], edit totals: [i32]) {
  require windows.size == lines
  proved require channels == plan.format.channels, pixels == block_pixels(plan.format)
  proved require totals.size == lines * channels * padded(plan.layout.width())
  proved require every window in windows { window.size == plan.window_bytes }
  claim plan.has_totals(windows, totals)

  simd512.enable()
  lower = plan.format.sign_bit() ^ 0x8000
  (shuffles, rounds, stride) =
    (plan.shuffles[..], plan.rounds[..], totals.size / (lines * channels))

  // With all of them cut to one size, a step's bounds are checked once and not for each line.
  var cut = [windows[0][..plan.window_bytes]; lines]
  for line in 1..lines { cut[line] = windows[line][..plan.window_bytes] }
  prove every line in 0..lines { cut[line] == windows[line] }
  prove stride == padded(plan.layout.width())
  var next: Size = 0
  for b, block in plan.blocks {
    invariant next == rounds_in(plan.blocks, b)
    invariant every line in 0..lines {
      has_pixels(plan, windows[line], totals, line, stride, b * pixels)
    }

    var pairs = [[[i32(0); 16]; 4]; lines]
    spec zeros = pairs
    add_round(cut, rounds[next], shuffles, lower, edit pairs)
    prove every line in 0..lines { has_added(plan, b, windows[line], 1, pairs[line]) } by {
      nothing_is_added(plan, b, windows[line], zeros[line])
      one_round_further(plan, b, windows[line], 0, zeros[line], pairs[line])
    }

    for later in next + 1..next + Int(block.rounds) {
      invariant every line in 0..lines {
        has_added(plan, b, windows[line], later - next, pairs[line])
      }

      spec before = pairs
      add_round(cut, rounds[later], shuffles, lower, edit pairs)
      prove every line in 0..lines {
        has_added(plan, b, windows[line], later - next + 1, pairs[line])
      } by {
        one_round_further(plan, b, windows[line], later - next, before[line], pairs[line])
      }
    }

    next += Int(block.rounds)
    for line in 0..lines {
      invariant every other in 0..lines {
        has_pixels(plan, windows[other], totals, other, stride, (b + Int(other < line)) * pixels)
      }

      sums = slot_sums<pixels>(pairs[line], block.raise)
      proof sums_are_totals(plan, b, windows[line], pairs[line], sums)
      spec before = totals
      store_sums<channels, pixels>(sums, line * channels * stride + b * pixels, stride, edit totals)
      proof one_block_further(plan, b, windows, line, stride, sums, before, totals)
    }
  }
}

inline fn add_round<lines>(
  cut: [[u8]; lines],
  round: [Step; 4],
  shuffles: [Shuffle],
  lower: u16,
  edit pairs: [Pairs; lines],
) {
  claim every line in 0..lines {
    adds_round(cut[line], round, shuffles, lower, (old pairs)[line], pairs[line])
  }

  for i in 0..4 {
    (at, shuffle) = (Int(round[i].at), shuffles[Int(round[i].shuffle)])
    for line in 0..lines {
      invariant every other in 0..lines {
        every j in 0..4 {
          if j < i + Int(other < line) {
            adds_step(cut[other], round[j], shuffles, lower, (old pairs)[other][j], pairs[other][j])
          } else {
            pairs[other][j] == (old pairs)[other][j]
          }
        }
      }

      add_pairs(cut[line], at, shuffle, lower, edit pairs[line][i])
    }
  }
}

// Adds up each slot's lanes. The sums come out channel by channel.
inline fn slot_sums<pixels>(pairs: Pairs, raise: [i32; block_slots]) -> [i32; block_slots] {
  claim are_slot_sums(pixels, pairs, raise, result)

  first = halved(pairs[0], pairs[1], 1, (x, y) => x +% y)
  second = halved(pairs[2], pairs[3], 1, (x, y) => x +% y)
  var sums = halved(first, second, pixels, (x, y) => x +% y)
  for k in 0..16 { sums[k] = sums[k] +% raise[k] }
  sums
}

// The first channel's sums go at `at`, and each other's are `stride` further on.
inline fn store_sums<channels, pixels>(
  sums: [i32; block_slots],
  at: Int,
  stride: Int,
  edit totals: [i32],
) {
  proved require stride >= pixels
  claim stores(channels, pixels, sums, at, stride, old totals, totals)

  for channel in 0..channels {
    edit part = totals[at + channel * stride..][..pixels]
    for k in 0..pixels { part[k] = sums[channel * pixels + k] }
  }
}

// Shuffles a window, and adds each two neighboring lanes to one of `pairs`. No sum can overflow.
inline fn add_pairs(line: [u8], at: Size, shuffle: Shuffle, lower: u16, edit pairs: [i32; 16]) {
  claim if at % 2 == 0 { adds_pairs(line, at / 2, shuffle, lower, old pairs, pairs) }

  bytes = line[at..at + 2 * window_words]
  var words = [i16(0); window_words], picked = [i16(0); window_words]
  for k in 0..window_words { words[k] = i16.wrap(bytes.load_le16(2 * k) ^ lower) }
  for k in 0..window_words { picked[k] = words[Int(shuffle.picks[k])] }
  for k in 0..16 {
    pairs[k] = pairs[k] +% (
      i32(picked[2 * k]) * i32(shuffle.weights[2 * k])
        +% i32(picked[2 * k + 1]) * i32(shuffle.weights[2 * k + 1])
    )
  }
}
