// The sums of products that a correlation is made of, which are most of the arithmetic in a run.
//
// Each sum adds its terms in order, with one rounding for each, so the answers are the same on any
// processor. The lists are padded with zeros, which add nothing. A vector that's loaded from an
// odd address costs as much as two multiplications, so both loops here use each load several times.
import cpu/simd512

const lanes = 16

// A tile of totals is this wide and up to this tall. With AVX-512, all of it stays in registers.
const tile_vectors = 6
const tile_rows = 3
const row_size = lanes * tile_vectors

// For each i, totals `weights[c] * values[c * step + i]` over every c, and over many lines.
//
// The totals are laid out in rows, each `shift` steps on from the last. So every row of a tile uses
// the same values, with weights that are `shift` further back.
pub type Strided {
  count: Size,
  step: Size,
  shift: Size,
  weights: List<F32>,  // with room for the lower rows to run off either end
  values: List<F32>,
  rows: List<F32>,
}

pub fn Strided.new(weights: Size, step: Size, count: Size) -> Strided {
  require weights > 0, step > 0, count > 0

  shift = row_size / step
  period = if shift > 0 { shift * step } else { row_size }
  rows = count.ceil_div(period)
  Strided {
    count,
    step,
    shift,
    weights: List.filled(weights + 2 * (tile_rows - 1) * shift, 0.0),
    values: List.filled((weights - 1) * step + (rows - 1) * period + row_size, 0.0),
    rows: List.filled(rows * row_size, 0.0),
  }
}

// How many totals of each row count. The rest repeat the next row's.
fn Strided.period(self) -> Size {
  if @shift > 0 { @shift * @step } else { row_size }
}

// Has `fill` set the weights and values of the next line.
pub fn Strided.load(edit self, fill: fn(edit [F32], edit [F32])) {
  margin = (tile_rows - 1) * @shift
  size = @weights.size - 2 * margin
  fill(edit @weights[margin..margin + size], edit @values[..(size - 1) * @step + @count])
}

// Widens a range of the totals to one that can be added to by itself.
pub fn Strided.widened(self, from: Size, to: Size) -> (Size, Size) {
  (from / @period() * @period(), min(to.round_up(@period()), @count))
}

// Adds that line to the totals in a range, which `widened` has to leave as it is.
pub fn Strided.add(edit self, from: Size, to: Size) {
  if from == to { return }
  margin = (tile_rows - 1) * @shift
  (size, period) = (@weights.size - 2 * margin, @period())
  end = to.ceil_div(period)
  tallest = if @shift > 0 { tile_rows } else { 1 }
  for top in from / period..end by tallest {
    height = min(tallest, end - top)
    lead = (height - 1) * @shift
    weights = @weights[margin - lead..margin + size + lead]
    values = @values[top * period..]
    edit totals = @rows[top * row_size..]
    match height {
      1 => add_tile<1>(weights, values, @step, @shift, edit totals)
      2 => add_tile<2>(weights, values, @step, @shift, edit totals)
      else => add_tile<tile_rows>(weights, values, @step, @shift, edit totals)
    }
  }
}

pub fn Strided.clear(edit self) { @rows.fill(0.0) }

pub fn Strided.totals(self) -> List<F32> {
  var found = List<F32>()
  for row in @rows.chunks(row_size) { found.extend(row[..@period()]) }
  found.truncate(@count)
  found
}

simd fn add_tile<rows>(weights: [F32], values: [F32], step: Size, shift: Size, edit totals: [F32]) {
  simd512.enable()
  var sums = [[[F32(0); lanes]; tile_vectors]; rows], at: Size = 0
  for c in 0..weights.size - (rows - 1) * shift {
    window = values[at..][..row_size]
    for row in 0..rows {
      weight = weights[c + (rows - 1 - row) * shift]
      for v in 0..tile_vectors {
        for k in 0..lanes {
          sums[row][v][k] = weight.mul_add(window[lanes * v + k], sums[row][v][k])
        }
      }
    }

    at += step
  }

  edit part = totals[..rows * row_size]
  for row in 0..rows {
    for v in 0..tile_vectors {
      for k in 0..lanes {
        part[(row * tile_vectors + v) * lanes + k] += sums[row][v][k]
      }
    }
  }
}

// One line's weights, and its values dealt out to four lists in turn.
type Dealt { weights: List<F32>, phases: [List<F32>; 4] }

// The same totals as `Strided` has for a step of one, but quicker if there are only a few dozen.
//
// Four vectors hold every fourth total each, so a vector of every fourth value serves four weights
// in a row. Two lines go side by side, since each addition has to wait for the one before it.
pub type Adjacent {
  count: Size,
  size: Size,
  values: List<F32>,
  lines: [Dealt; 2],
  waiting: Bool = false,  // the first line is filled, but not added
  totals: List<F32>,
}

pub fn Adjacent.new(weights: Size, count: Size) -> Adjacent {
  require weights > 0, count > 0

  (size, padded) = (weights.round_up(4), count.round_up(4 * lanes))
  phase = List.filled((size + padded) / 4, F32(0))
  line = Dealt { weights: List.filled(size, 0.0), phases: [phase, phase, phase, phase] }
  Adjacent {
    count,
    size: weights,
    values: List.filled(size + padded, 0.0),
    lines: [line, line],
    totals: List.filled(padded, 0.0),
  }
}

// Adds a line, whose weights and values `fill` has to set.
pub fn Adjacent.add(edit self, fill: fn(edit [F32], edit [F32])) {
  edit line = @lines[Int(@waiting)]
  fill(edit line.weights[..@size], edit @values[..@size - 1 + @count])
  deal(@values, edit line.phases[0], edit line.phases[1], edit line.phases[2], edit line.phases[3])
  if @waiting { @add_both() } else { @waiting = true }
}

// Returns the totals, and starts them again from zero.
pub fn Adjacent.finish(edit self) -> List<F32> {
  if @waiting {
    @lines[1].weights.fill(0.0)
    @add_both()
  }

  found = copy @totals[..@count]
  @totals.fill(0.0)
  found
}

fn Adjacent.add_both(edit self) {
  for start in 0..@totals.size by 4 * lanes { add_pair(@lines, start / 4, edit @totals[start..]) }
  @waiting = false
}

simd fn deal(values: [F32], edit a: [F32], edit b: [F32], edit c: [F32], edit d: [F32]) {
  require values.size == 4 * a.size, b.size == a.size, c.size == a.size, d.size == a.size

  simd512.enable()
  for i in 0..a.size {
    (a[i], b[i], c[i], d[i]) =
      (values[4 * i], values[4 * i + 1], values[4 * i + 2], values[4 * i + 3])
  }
}

simd fn add_pair(lines: [Dealt; 2], first: Size, edit totals: [F32]) {
  simd512.enable()
  fours = lines[0].weights.size / 4
  var sums = [[[F32(0); lanes]; 4]; 2], windows = [[[F32(0); lanes]; 4]; 2]
  for line in 0..2 {
    for phase in 0..3 {
      load(lines[line].phases[phase], first, edit windows[line][phase])
    }
  }

  for four in 0..fours {
    for line in 0..2 {
      weights = lines[line].weights[4 * four..][..4]
      for c in 0..4 {
        phase = (c + 3) % 4
        load(lines[line].phases[phase], first + four + (c + 3) / 4, edit windows[line][phase])
        for j in 0..4 {
          for k in 0..lanes {
            sums[line][j][k] = weights[c].mul_add(windows[line][(c + j) % 4][k], sums[line][j][k])
          }
        }
      }
    }
  }

  edit part = totals[..4 * lanes]
  for line in 0..2 {
    for j in 0..4 {
      for k in 0..lanes { part[4 * k + j] += sums[line][j][k] }
    }
  }
}

inline fn load(values: [F32], at: Size, edit vector: [F32; lanes]) {
  part = values[at..][..lanes]
  for k in 0..lanes { vector[k] = part[k] }
}

pub const side_by_side = 8
pub const stretch = 448

// Adds the products of the first `size` weights and values of each line to that line's sum.
pub simd fn add_side_by_side(
  weights: [[F32; stretch]; side_by_side],
  values: [[F32; stretch]; side_by_side],
  size: Size,
  edit sums: [F32; side_by_side],
) {
  require size <= stretch

  var (a, b, c, d, e, f, g, h) =
    (sums[0], sums[1], sums[2], sums[3], sums[4], sums[5], sums[6], sums[7])
  for i in 0..size {
    (a, b) = (weights[0][i].mul_add(values[0][i], a), weights[1][i].mul_add(values[1][i], b))
    (c, d) = (weights[2][i].mul_add(values[2][i], c), weights[3][i].mul_add(values[3][i], d))
    (e, f) = (weights[4][i].mul_add(values[4][i], e), weights[5][i].mul_add(values[5][i], f))
    (g, h) = (weights[6][i].mul_add(values[6][i], g), weights[7][i].mul_add(values[7][i], h))
  }

  sums = [a, b, c, d, e, f, g, h]
}
