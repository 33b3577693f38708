// Takes the background off one channel of a line, and finds the runs of samples that stand out.
//
// The background is worked out for blocks of the line. Most blocks have no lit sample, which their
// peaks show, so only the others are read a second time.
import masks
import cpu/simd512
import ./frame { Strip }
import ./folding { halved }

// The background follows whatever is wider than twice this many blocks, so a glow or a large cell
// is background, and a bead isn't.
const floor_reach = 4
const level_reach = floor_reach + 1
const max_blocks = 64
const lanes = 16

// Shot noise leaves holes in a bead, so a run goes on past this many dark samples.
const max_gap = 2

type Vector = [u32; lanes]

// One channel's samples, in ticks of one or two channels.
data Samples { bytes: [u8], is_paired: Bool, shift: Shift, sign_bit: u16 }
type Shift = Int where 0 <= it <= 16

inline fn Samples.at(self, i: Size) -> u32 {
  word = if @is_paired { @bytes.load_le32(4 * i) >> @shift } else { u32(@bytes.load_le16(2 * i)) }
  (word & 0xffff) ^ u32(@sign_bit)
}

// Passes on the whole vectors from sample `from` to `to`, each with the number of its first sample.
// What's left over comes last, padded with zeros.
inline fn Samples.each_vector(self, from: Size, to: Size, use: fn(Size, Vector)) {
  whole = (to - from) / lanes
  var vector = [u32(0); lanes]
  if @is_paired {
    part = @bytes[4 * from..][..4 * lanes * whole]
    for v in 0..whole {
      ticks = part[4 * lanes * v..][..4 * lanes]
      for k in 0..lanes {
        vector[k] = ((ticks.load_le32(4 * k) >> @shift) & 0xffff) ^ u32(@sign_bit)
      }

      use(from + lanes * v, vector)
    }
  } else {
    part = @bytes[2 * from..][..2 * lanes * whole]
    for v in 0..whole {
      ticks = part[2 * lanes * v..][..2 * lanes]
      for k in 0..lanes { vector[k] = u32(ticks.load_le16(2 * k) ^ @sign_bit) }
      use(from + lanes * v, vector)
    }
  }

  rest = from + lanes * whole
  if rest < to {
    var last = [u32(0); lanes]
    for k in 0..to - rest { last[k] = @at(rest + k) }
    use(rest, last)
  }
}

// Works on one line after another, in the same memory.
pub type Scanner { picked: List<u8> = [], line: Profile }

type Profile {
  size: Size,
  block: Size,
  sums: [Vector; max_blocks] = [[0; lanes]; max_blocks],  // of each block, lane by lane
  tops: [Vector; max_blocks] = [[0; lanes]; max_blocks],  // and its highest samples
  peaks: [u32; max_blocks] = [0; max_blocks],
  levels: [F32; max_blocks] = [0.0; max_blocks],
  heights: List<F32>,  // above the background, but only in and beside the blocks that are lit
  lit: List<u8>,       // a bit for each sample
  edges: List<Size> = [],
}

pub fn Scanner.new(line_samples: Size) -> Scanner {
  Scanner {
    line: Profile {
      size: line_samples,
      block: line_samples.ceil_div(max_blocks).round_up(lanes),
      heights: List.filled(line_samples.round_up(lanes), 0.0),
      lit: List.filled((line_samples + max_gap + 1).round_up(64) / 8, 0),
    },
  }
}

pub fn Scanner.line_samples(self) -> Size { @line.size }

// Lists the heights of every `step`th sample of a row.
pub fn Scanner.sample(
  edit self,
  strip: Strip,
  row: Size,
  channel: Size,
  step: Size,
  edit found: List<F32>,
) {
  @pick(strip, row, channel)
  samples = samples_of(strip, row, channel, @line.size, @picked)
  _ = @line.find_levels(samples)
  for i in 0..@line.size by step { found.push(@line.height(samples, i)) }
}

// Finds the runs of a row that are more than `threshold` above its background. There are none
// unless its peak is that far above its mean, too, and its background doesn't dip further below.
pub fn Scanner.scan(edit self, strip: Strip, row: Size, channel: Size, threshold: F32) {
  @pick(strip, row, channel)
  samples = samples_of(strip, row, channel, @line.size, @picked)
  @line.edges.clear()
  if @line.find_levels(samples) > threshold {
    @line.mark_lit(samples, threshold)
    @line.find_edges()
  }
}

pub fn Scanner.runs(self) -> Size { @line.edges.size / 2 }

// A run's first sample, and its heights. A faint spot has much of its light in the samples just
// beside the lit ones, so the run includes those.
pub inline fn Scanner.run(self, index: Size) -> (Size, [F32]) {
  first = max(@line.edges[2 * index] - 1, 0)
  end = min(@line.edges[2 * index + 1] - max_gap + 1, @line.size)
  (first, @line.heights[first..end])
}

// With more than two channels, the one that's wanted is copied out first.
simd fn Scanner.pick(edit self, strip: Strip, row: Size, channel: Size) {
  if strip.format.channels <= 2 { return }
  (line, stride) = (strip.ticks(row, 0, @line.size)[2 * channel..], strip.format.tick_bytes())
  @picked.grow_to(2 * @line.size, 0)
  for i in 0..@line.size { @picked.store_le16(2 * i, line.load_le16(stride * i)) }
}

fn samples_of(strip: Strip, row: Size, channel: Size, size: Size, picked: [u8]) -> Samples {
  is_paired = strip.format.channels == 2
  Samples {
    bytes: if strip.format.channels <= 2 { strip.ticks(row, 0, size) } else { picked },
    is_paired,
    shift: if is_paired { 16 * channel } else { 0 },
    sign_bit: strip.format.sign_bit(),
  }
}

inline fn Profile.height(self, samples: Samples, i: Size) -> F32 {
  F32(samples.at(i)) - @levels[i / @block]
}

// Returns how far the line's peak is above its mean, or 0 if what stands out in it is dark.
//
// Taking the lowest mean near each block erases the beads, and the highest of those restores the
// rest. That looks one block further, so that the upper end of a sloping block isn't lit.
simd fn Profile.find_levels(edit self, samples: Samples) -> F32 {
  simd512.enable()
  (size, block) = (@size, @block)
  blocks = size.ceil_div(block)
  var sums = [u32(0); lanes], tops = [u32(0); lanes], done: Size = 0, left = block
  samples.each_vector(0, size, (_, vector) => {
    // A lane takes at most 2^14 samples, so it can't overflow.
    for k in 0..lanes { sums[k] = sums[k] +% vector[k] }
    for k in 0..lanes { tops[k] = max(tops[k], vector[k]) }
    left -= lanes
    if left == 0 {
      (@sums[done], @tops[done]) = (sums, tops)
      (sums, tops, done, left) = ([0; lanes], [0; lanes], done + 1, block)
    }
  })

  if done < blocks { (@sums[done], @tops[done]) = (sums, tops) }

  var means = [F32(0); max_blocks], total = 0, peak: u32 = 0
  if block <= 1 << 16 {
    totals = across_lanes(@sums, blocks, (a, b) => a +% b)
    for b in 0..max_blocks {
      means[b] = F32(totals[b]) / F32(block)
      total += Int(totals[b])
    }

    means[blocks - 1] = F32(totals[blocks - 1]) / F32(size - (blocks - 1) * block)
  } else {
    for b in 0..blocks {
      block_total = @sums[b].sum(sum => Int(sum))
      means[b] = F32(block_total) / F32(min(block, size - b * block))
      total += block_total
    }
  }

  floors =
    pick_nearby<floor_reach>(means, blocks, F32.infinity(), (a, b) => if a < b { a } else { b })
  @levels = pick_nearby<level_reach>(floors, blocks, 0.0, (a, b) => if a > b { a } else { b })
  @peaks = across_lanes(@tops, blocks, (a, b) => max(a, b))
  for b in 0..max_blocks { peak = max(peak, @peaks[b]) }
  mean = F32(total) / F32(size)
  contrast = F32(peak) - mean

  // Between two dark things the background dips, so the gap would be lit, and cut off at a block's
  // edge. A background that only falls toward an end of the line isn't a dip.
  deep = min(mean, min(means[0], means[blocks - 1])) - contrast
  if masks.bitmask_x64(b => (b < blocks) & (@levels[b] < deep)) != 0 { 0.0 } else { contrast }
}

// Boils each block's vector down to one number.
inline fn across_lanes(
  vectors: [Vector; max_blocks],
  blocks: Size,
  join: fn(u32, u32) -> u32,
) -> [u32; max_blocks] {
  var found = [u32(0); max_blocks]
  for first in 0..max_blocks by lanes {
    if first >= blocks { continue }
    var level = [[u32(0); lanes]; lanes / 2]
    for i in 0..8 {
      level[i] = halved(vectors[first + 2 * i], vectors[first + 2 * i + 1], 1, join)
    }

    for i in 0..4 { level[i] = halved(level[2 * i], level[2 * i + 1], 1, join) }
    for i in 0..2 { level[i] = halved(level[2 * i], level[2 * i + 1], 1, join) }
    last = halved(level[0], level[1], 1, join)
    for k in 0..lanes { found[first + k] = last[k] }
  }

  found
}

// `outside` stands for the blocks beyond the line's ends, and must never be chosen over another.
inline fn pick_nearby<reach>(
  values: [F32; max_blocks],
  blocks: Size,
  outside: F32,
  choose: fn(F32, F32) -> F32,
) -> [F32; max_blocks] {
  var padded = [outside; max_blocks + 2 * lanes], chosen = [outside; max_blocks]
  for i in 0..max_blocks {
    padded[lanes + i] = if i < blocks { values[i] } else { outside }
  }

  for step in 0..=2 * reach {
    for i in 0..max_blocks {
      chosen[i] = choose(chosen[i], padded[lanes - reach + step + i])
    }
  }

  chosen
}

simd fn Profile.mark_lit(edit self, samples: Samples, threshold: F32) {
  simd512.enable()
  @lit.fill(0)
  var lit_blocks = masks.bitmask_x64(b => F32(@peaks[b]) - @levels[b] > threshold)
  while lit_blocks != 0 {
    b = masks.first_set_bit(lit_blocks)
    lit_blocks = masks.clear_first_set_bit(lit_blocks)
    (from, to, level) = (b * @block, min((b + 1) * @block, @size), @levels[b])
    samples.each_vector(from, to, (at, vector) => {
      var above = [F32(0); lanes]
      for k in 0..lanes { above[k] = F32(i32.wrap(vector[k])) - level }
      edit stored = @heights[at..][..lanes]
      for k in 0..lanes { stored[k] = above[k] }
      @lit.store_le16(at / 8, masks.bitmask_x16(k => above[k] > threshold))
    })

    if b > 0 {
      @heights[from - 1] = F32(samples.at(from - 1)) - @levels[b - 1]
    }

    if to < @size { @heights[to] = F32(samples.at(to)) - @levels[b + 1] }
  }
}

// Lists where each run of lit samples starts and ends. Stretching every lit sample by `max_gap`
// closes the holes, and leaves each end that much late.
simd fn Profile.find_edges(edit self) {
  words = @lit.size / 8
  for first in 0..words by 64 {
    // A branch on each word would be hard to predict, so those with an edge are picked out first.
    var changes = [u64(0); 64], before = if first > 0 { @lit.load_le64(8 * first - 8) } else { 0 }
    for i in 0..min(64, words - first) {
      lit = @lit.load_le64(8 * (first + i))
      changes[i] = any_behind(lit, before, 0) ^ any_behind(lit, before, 1)
      before = lit
    }

    var busy = masks.bitmask_x64(i => changes[i] != 0)
    while busy != 0 {
      i = masks.first_set_bit(busy)
      busy = masks.clear_first_set_bit(busy)
      var left = changes[i]
      while left != 0 {
        @edges.push(64 * (first + i) + masks.first_set_bit(left))
        left = masks.clear_first_set_bit(left)
      }
    }
  }
}

// Sets each bit if one is lit from `nearest` to `nearest + max_gap` places behind it.
inline fn any_behind(lit: u64, before: u64, nearest: Size) -> u64 {
  var found: u64 = 0
  for step in nearest..=nearest + max_gap {
    found |= if step == 0 { lit } else { (lit <<% step) | (before >> (64 - step)) }
  }

  found
}
