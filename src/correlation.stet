// How well one channel's two directions match at each delay.
//
// If the delay is d, the slope at time t of one line is the slope at time `line_samples - t + d` of
// the next, with its sign changed. That holds for any shape of sweep and for either direction, so
// the delay is found in the raw samples, before they're gathered into pixels.
import ./bands { Band, Span, slope }

// The delays that are worked on at once. They fill eight vectors, which stay in registers.
const block = 64

// The odd rows' slopes are compared at `cells` times, which are `span` apart, with those of the
// even rows, at every delay from `-reach` to `reach`.
pub type Grid {
  line_samples: Size,
  pub readonly span: Span,
  pub readonly reach: Size,
  first: Size,
  cells: Size,
}

// Leaves out `margin` samples at each end of the line. Returns none if that leaves no room.
pub fn Grid.of(line_samples: Size, margin: Size, span: Span, reach: Size) -> Grid? {
  first = max(margin, reach) + span
  if 2 * first > line_samples { return none }
  Grid { line_samples, span, reach, first, cells: (line_samples - 2 * first) / span + 1 }
}

fn Grid.even_slope(self, band: Band, cell: Int, delay: Int) -> F32 {
  slope(band.even, @first + cell * @span + delay, @span)
}

fn Grid.odd_slope(self, band: Band, cell: Int) -> F32 {
  -slope(band.odd, @line_samples - @first - cell * @span, @span)
}

// The correlation of the slopes at each delay from `-reach` up. It's 0 where there are no slopes.
// It's quick, but its peak is only right to within a span: something narrower gives the same slope
// wherever it is in a cell.
pub fn Grid.curve(self, channel: [Band]) -> List<F64> {
  @correlate(channel, -@reach, @reach, @span)
}

// The correlation at each delay from `low` to `high`, with the slopes compared at every sample.
pub fn Grid.close_up(self, channel: [Band], low: Int, high: Int) -> List<F64> {
  @correlate(channel, low, high, 1)
}

fn Grid.correlate(self, channel: [Band], low: Int, high: Int, step: Span) -> List<F64> {
  require -@reach <= low <= high <= @reach

  delays = high - low + 1
  padded = delays.round_up(block)
  extent = (@cells - 1) * @span
  times = extent + delays
  var even = List.filled(times - delays + padded, F32(0)), even_squares = copy even
  var odd = List.filled(extent / step + 1, F32(0)), odd_squares = copy odd
  var products = List.filled(padded, F32(0)), even_energies = copy products
  for band in channel {
    from = @first + low - @span
    fill_slopes(band.even[from..], @span, edit even[..times], edit even_squares[..times])
    fill_reversed_slopes(
      band.odd[..=@line_samples - @first + @span],
      @span,
      step,
      edit odd,
      edit odd_squares,
    )
    add_products(odd, even, step, edit products)
  }

  odd_energy = odd_squares.sum(square => F64(square))
  odd.fill(1.0)
  add_products(odd, even_squares, step, edit even_energies)
  List.filled_by(delays, i => normalized(F64(products[i]), F64(even_energies[i]), odd_energy))
}

fn normalized(product: F64, energy: F64, other_energy: F64) -> F64 {
  if energy > 0.0 and other_energy > 0.0 { product / (energy * other_energy).sqrt() } else { 0.0 }
}

// Works out the slope at every time from `span` on, and adds its square to `squares`.
simd fn fill_slopes(sums: [u32], span: Span, edit slopes: [F32], edit squares: [F32]) {
  require slopes.size + 2 * span <= sums.size, squares.size == slopes.size

  for i in 0..slopes.size {
    slopes[i] = slope(sums, i + span, span)
    squares[i] += slopes[i] * slopes[i]
  }
}

// The same for a line that goes the other way, at every `step` samples back from its end.
simd fn fill_reversed_slopes(
  sums: [u32],
  span: Span,
  step: Span,
  edit slopes: [F32],
  edit squares: [F32],
) {
  require slopes.size + 2 * span <= sums.size, squares.size == slopes.size

  last = sums.size - 1 - span
  if step == 1 {  // Only a constant step can be vectorized.
    for i in 0..slopes.size { slopes[i] = -slope(sums, last - i, span) }
  } else {
    for i in 0..slopes.size { slopes[i] = -slope(sums, last - i * step, span) }
  }

  for i in 0..slopes.size { squares[i] += slopes[i] * slopes[i] }
}

// Adds `weights[c] * values[c * step + i]` to `totals[i]`, for every c and i.
simd fn add_products(weights: [F32], values: [F32], step: Span, edit totals: [F32]) {
  for start in 0..totals.size by block {
    var sums = [[F32(0); 8]; block / 8], at = start
    for weight in weights {
      window = values[at..at + block]
      for v in 0..block / 8 {
        for k in 0..8 { sums[v][k] = weight.mul_add(window[8 * v + k], sums[v][k]) }
      }

      at += step
    }

    edit part = totals[start..start + block]
    for v in 0..block / 8 {
      for k in 0..8 { part[8 * v + k] += sums[v][k] }
    }
  }
}

// What stands behind the match at one delay.
pub data Evidence {
  // The sum of the products over its own standard error. It's about 1 for unrelated lines, and
  // can't pass the square root of the number of cells that have any detail.
  support: F64,
  // The correlation between each band and the next, in one direction, which no delay affects.
  same_way_match: F64,
}

pub fn Grid.evidence(self, channel: [Band], delay: Int) -> Evidence {
  require -@reach <= delay <= @reach

  var products = 0.0, squared_products = 0.0, same_way = 0.0, energy = 0.0
  var above = List.filled(@cells, 0.0)
  for band in channel {
    for cell in 0..@cells {
      odd = F64(@odd_slope(band, cell))
      product = odd * F64(@even_slope(band, cell, delay))
      products += product
      squared_products += product * product
      same_way += odd * above[cell]
      energy += odd * odd
      above[cell] = odd
    }
  }

  Evidence {
    support: normalized(products, squared_products, 1.0),
    same_way_match: normalized(same_way, energy, energy),
  }
}
