// How well one channel's two directions match at each delay.
//
// If the delay is d, the slope at time t of one line is the slope at time `line_samples - t + d` of
// the next, with its sign changed. That holds for any shape of sweep and for either direction, so
// the delay is found in the raw samples, before they're gathered into pixels.
import cpu/simd512
import ./bands { Band, Span, slope }
import ./marks { Mark }
import ./products { Adjacent, Strided, side_by_side, stretch }

// Where slopes are compared. The odd rows' are taken at `cells` times, which are `span` apart like
// a comb's teeth, and are compared with the even rows' at every delay from `-reach` to `reach`.
pub type Comb {
  line_samples: Size,
  pub readonly span: Span,
  pub readonly reach: Size,
  first: Size,
  pub readonly cells: Size,
  kept: List<F32> = [],  // 0 at each time whose slope is left out, or empty if none is
}

// Leaves out `margin` samples at each end of the line. Returns none if that leaves no room.
pub fn Comb.of(line_samples: Size, margin: Size, span: Span, reach: Size) -> Comb? {
  first = max(margin, reach) + span
  if 2 * first > line_samples { return none }
  Comb { line_samples, span, reach, first, cells: (line_samples - 2 * first) / span + 1 }
}

// Also leaves out every slope that has a marked sample in it, and at each delay, the one that it's
// compared with. Otherwise a delay that puts mark on mark would have more left to match.
pub fn Comb.without(self, marks: [Mark]) -> Comb {
  if marks.is_empty() { return self }
  var kept = List.filled(@line_samples + 1, F32(1))
  for mark in marks {
    kept[max(mark.from - @span + 1, 0)..min(mark.to + @span, kept.size)].fill(0.0)
  }

  Comb { ..self, kept }
}

fn Comb.weight(self, time: Int) -> F32 {
  if @kept.is_empty() { 1.0 } else { @kept[time] }
}

// Zeroes the values that are left out. They're for times that are `step` apart, from `first` on.
simd fn Comb.leave_out(self, first: Int, step: Int, edit values: [F32]) {
  if @kept.is_empty() { return }
  for i, edit value in values { value *= @kept[first + i * step] }
}

fn Comb.leave_out_even(self, delay: Int, edit values: [F32]) {
  @leave_out(@first + delay, 1, edit values)
}

fn Comb.leave_out_odd(self, step: Int, edit values: [F32]) {
  @leave_out(@line_samples - @first, -step, edit values)
}

fn Comb.delays(self) -> Size { 2 * @reach + 1 }

// From the first cell's time to the last one's.
fn Comb.extent(self) -> Size { (@cells - 1) * @span }

// The times in the even and in the odd rows whose slopes a cell compares.
pub fn Comb.times(self, cell: Size, delay: Int) -> (Int, Int) {
  (@first + cell * @span + delay, @line_samples - @first - cell * @span)
}

pub fn Comb.compares(self, cell: Size, delay: Int) -> Bool {
  (even, odd) = @times(cell, delay)
  @weight(even) * @weight(odd) > 0.0
}

// What one band adds to the match at a delay.
pub fn Comb.product(self, band: Band, delay: Int) -> F64 {
  var total = 0.0
  for cell in 0..@cells {
    if not @compares(cell, delay) { continue }
    (even, odd) = @times(cell, delay)
    total -= F64(slope(band.even, even, @span)) * F64(slope(band.odd, odd - band.odd_from, @span))
  }

  total
}

// The sums that the even rows' slopes come from, for the first cell at this delay and onward.
fn Comb.even_sums(self, band: Band, delay: Int) -> [u32] { band.even[@first + delay - @span..] }

// The odd rows go the other way, so the first cell's slope comes from the end of these.
fn Comb.odd_sums(self, band: Band) -> [u32] {
  band.odd[..=@line_samples - @first + @span - band.odd_from]
}

// Compares one channel's slopes in each cell, at every delay. It takes the bands one at a time, so
// that each can be added while it's still in the cache.
//
// In a clear picture, the first few bands show that no distant delay can come near the peak,
// however well the rest match there. So if the last frame was clear, the survey narrows to the
// delays around its peak, and gives only a ceiling for the others. If that settles nothing, it can
// be completed.
pub type Survey {
  pub readonly comb: Comb,
  products: Strided,
  even_squares: List<F32>,
  odd_squares: List<F32>,
  edges: List<u32>,
  odd_slopes: List<F32> = [],  // at each cell of each band
  focus: Focus? = none,
  narrowed: Narrowing? = none,
}

// The places in the curve to narrow to, once the odd rows' squares add up to `energy`.
data Focus { from: Size, to: Size, energy: F64 }

// What had been added when the survey narrowed.
data Narrowing { from: Size, to: Size, bands: Size, even_squares: List<F32>, odd_energy: F64 }

// A survey waits this much longer to narrow than the last frame needed, and for at least this share
// of the energy. If that's over the most, it isn't worth the risk.
const caution = 1.25
const min_early_share = 0.1
const max_early_share = 0.85

pub fn Survey.new(comb: Comb) -> Survey {
  Survey {
    comb,
    products: Strided(comb.cells, comb.span, comb.delays()),
    even_squares: List.filled(comb.extent() + comb.delays(), 0.0),
    odd_squares: List.filled(comb.cells, 0.0),
    edges: List.filled(comb.cells + 2, 0),
  }
}

pub fn Comb.survey(self, channel: [Band]) -> Survey {
  var survey = Survey(self)
  for band in channel { survey.add(band) }
  survey
}

// A frame's marks aren't known until all of its bands have been added, so this adds them again. It
// doesn't narrow, since the ceilings only hold if every slope counts.
pub fn Survey.redo_without(edit self, marks: [Mark], channel: [Band]) {
  if marks.is_empty() { return }
  @restart()
  @focus = none
  @comb = @comb.without(marks)
  for band in channel { @add(band) }
}

pub fn Survey.restart(edit self) {
  @comb.kept.clear()
  @products.clear()
  @even_squares.fill(0.0)
  @odd_squares.fill(0.0)
  @odd_slopes.clear()
  @narrowed = none
}

pub fn Survey.add(edit self, band: Band) {
  comb = @comb
  @products.load((edit odd, edit even) => {
    fill_slopes(comb.even_sums(band, -comb.reach), comb.span, edit even, edit @even_squares)
    fill_reversed_cells(comb.odd_sums(band), comb.span, edit @edges, edit odd, edit @odd_squares)
    comb.leave_out_even(-comb.reach, edit even)
    comb.leave_out_odd(comb.span, edit odd)
    @odd_slopes.extend(odd)
  })

  if @narrowed is some(early) { return @products.add(early.from, early.to) }
  @products.add(0, comb.delays())
  focus = @focus else return
  odd_energy = energy_of(@odd_squares)
  if odd_energy >= focus.energy {
    @narrowed = Narrowing {
      from: focus.from,
      to: focus.to,
      bands: @odd_slopes.size / comb.cells,
      even_squares: @even_squares,
      odd_energy,
    }
  }
}

// Adds what narrowing left out, in the order that it would have had. `channel` has all the bands.
pub fn Survey.complete(edit self, channel: [Band]) {
  early = @narrowed.take() else return
  comb = @comb
  var unwanted = early.even_squares
  for b in early.bands..channel.size {
    @products.load((edit odd, edit even) => {
      fill_slopes(comb.even_sums(channel[b], -comb.reach), comb.span, edit even, edit unwanted)
      odd.copy_from(@odd_slopes.chunk(b, comb.cells))
    })

    @products.add(0, early.from)
    @products.add(early.to, comb.delays())
  }

  @focus = none
}

pub fn Survey.is_complete(self) -> Bool { @narrowed is none }

// Whether the curve is exact at a delay, and at the one on each side.
pub fn Survey.is_exact_around(self, delay: Int) -> Bool {
  early = @narrowed else return true
  early.from < delay + @comb.reach < early.to - 1
}

// The correlation of the slopes at each delay from `-reach` up. It's 0 where there are no slopes.
// It's quick, but its peak is only right to within a span: something narrower gives the same slope
// wherever it is in a cell. At a delay that the survey has left, it's a ceiling for the
// correlation.
pub fn Survey.curve(self) -> List<F64> {
  if not @comb.kept.is_empty() {
    return @comb.kept_correlations(
      @products.totals(),
      @even_squares,
      @odd_squares,
      -@comb.reach,
      @comb.span,
    )
  }

  (energies, odd_energy) = (@comb.energies(@even_squares), energy_of(@odd_squares))
  var curve = correlations(@products.totals(), energies, odd_energy)
  early = @narrowed else return curve

  // The later bands can't match better than perfectly. This is four times what rounding can hide.
  rounding = F64(@comb.cells + @odd_slopes.size / @comb.cells + 2) / F64(1 << 22)
  later_odd = 1.0 - early.odd_energy / odd_energy + rounding
  for i, early_energy in @comb.energies(early.even_squares) {
    if early.from <= i < early.to or energies[i] == 0.0 or odd_energy == 0.0 { continue }
    later_even = 1.0 - F64(early_energy) / F64(energies[i]) + rounding
    curve[i] += (later_even * later_odd).sqrt() + 2.0 * rounding
  }

  curve
}

// Expects the next frame to be like this one, whose `curve` has a clear peak. It only affects
// speed.
pub fn Survey.expect_peak(edit self, curve: [F64], peak: Size) {
  reach = 2 * @comb.span
  (from, to) = @products.widened(max(peak - reach, 0), min(peak + reach + 1, curve.size))
  rival = max(curve[..from].max() else 0.0, curve[to..].max() else 0.0)

  // A ceiling falls from 1 about in step with the share of the energy that it has seen.
  odd_energy = energy_of(@odd_squares)
  seen = if @narrowed is some(early) { early.odd_energy / odd_energy } else { 1.0 }
  share = min_early_share + caution * seen * (1.0 - curve[peak]) / (1.0 - rival)
  @focus = if share <= max_early_share {
    Focus { from, to, energy: share * odd_energy }
  } else {
    none
  }
}

// At each delay, the sum of the squares that fall on the cells.
fn Comb.energies(self, even_squares: [F32]) -> List<F32> {
  var sums = Strided(@cells, @span, @delays())
  sums.load((edit ones, edit squares) => {
    ones.fill(1.0)
    squares.copy_from(even_squares)
  })

  sums.add(0, @delays())
  sums.totals()
}

// If some slopes are left out, each direction's energy only counts where the other's is kept. The
// delays start at `low`, and the odd rows' squares are `step` apart.
fn Comb.kept_correlations(
  self,
  totals: [F32],
  even_squares: [F32],
  odd_squares: [F32],
  low: Int,
  step: Size,
) -> List<F64> {
  even = @kept_sums(List.filled(odd_squares.size, 1.0), even_squares, low, step)
  odd = @kept_sums(odd_squares, List.filled(even_squares.size, 1.0), low, step)
  List.filled_by(totals.size, i => normalized(F64(totals[i]), F64(even[i]), F64(odd[i])))
}

fn Comb.kept_sums(self, odd: [F32], even: [F32], low: Int, step: Size) -> List<F32> {
  delays = even.size - (odd.size - 1) * step
  var sums = Strided(odd.size, step, delays)
  sums.load((edit weights, edit values) => {
    weights.copy_from(odd)
    values.copy_from(even)
    @leave_out_odd(step, edit weights)
    @leave_out_even(low, edit values)
  })

  sums.add(0, delays)
  sums.totals()
}

fn energy_of(squares: [F32]) -> F64 { squares.sum(square => F64(square)) }

// The correlation at each delay from `low` to `high`, with the slopes compared at every sample.
pub fn Comb.close_up(self, channel: [Band], low: Int, high: Int) -> List<F64> {
  require -@reach <= low <= high <= @reach

  (times, delays) = (@extent() + 1, high - low + 1)
  var even_squares = List.filled(times - 1 + delays, F32(0))
  var odd_squares = List.filled(times, F32(0))
  var sums = Adjacent(times, delays)
  for band in channel {
    sums.add((edit odd, edit even) => {
      fill_slopes(@even_sums(band, low), @span, edit even, edit even_squares)
      fill_reversed_slopes(@odd_sums(band), @span, edit odd, edit odd_squares)
      @leave_out_even(low, edit even)
      @leave_out_odd(1, edit odd)
    })
  }

  totals = sums.finish()
  if not @kept.is_empty() {
    return @kept_correlations(totals, even_squares, odd_squares, low, 1)
  }

  sums.add((edit ones, edit squares) => {
    ones.fill(1.0)
    squares.copy_from(even_squares)
  })

  correlations(totals, sums.finish(), energy_of(odd_squares))
}

// The same for just one delay. Each band's sum has to wait for its last term, so several bands go
// side by side, a stretch of the line at a time.
pub fn Comb.correlation_at(self, channel: [Band], delay: Int) -> F64 {
  require -@reach <= delay <= @reach

  if not @kept.is_empty() { return @close_up(channel, delay, delay)[0] }
  times = @extent() + 1
  var even_squares = List.filled(times, F32(0)), odd_squares = copy even_squares, product = F32(0)
  var even = [[F32(0); stretch]; side_by_side], odd = copy even
  for group in channel.chunks(side_by_side) {
    var sums = [F32(0); side_by_side]
    for from in 0..times by stretch {
      size = min(stretch, times - from)
      for b, band in group {
        (ahead, behind) = (@even_sums(band, delay), @odd_sums(band))
        fill_slopes(ahead[from..], @span, edit even[b][..size], edit even_squares[from..][..size])
        fill_reversed_slopes(
          behind[..behind.size - from],
          @span,
          edit odd[b][..size],
          edit odd_squares[from..][..size],
        )
      }

      products.add_side_by_side(odd, even, size, edit sums)
    }

    for sum in sums[..group.size] { product += sum }
  }

  correlations([product], [even_squares.sum()], energy_of(odd_squares))[0]
}

simd fn correlations(totals: [F32], even_energies: [F32], odd_energy: F64) -> List<F64> {
  List.filled_by(totals.size, i => normalized(F64(totals[i]), F64(even_energies[i]), odd_energy))
}

fn normalized(product: F64, energy: F64, other_energy: F64) -> F64 {
  if energy > 0.0 and other_energy > 0.0 { product / (energy * other_energy).sqrt() } else { 0.0 }
}

// Works out the slope at every time from `span` on, and adds its square to `squares`.
simd fn fill_slopes(sums: [u32], span: Span, edit slopes: [F32], edit squares: [F32]) {
  require slopes.size + 2 * span <= sums.size, squares.size == slopes.size

  simd512.enable()
  for i in 0..slopes.size {
    slopes[i] = slope(sums, i + span, span)
    squares[i] += slopes[i] * slopes[i]
  }
}

// The same for a line that goes the other way, at every time back from its end.
simd fn fill_reversed_slopes(sums: [u32], span: Span, edit slopes: [F32], edit squares: [F32]) {
  require slopes.size + 2 * span <= sums.size, squares.size == slopes.size

  simd512.enable()
  last = sums.size - 1 - span
  for i in 0..slopes.size {
    slopes[i] = -slope(sums, last - i, span)
    squares[i] += slopes[i] * slopes[i]
  }
}

// The same for just the cells' times. `edges` is room for two more numbers than there are cells.
simd fn fill_reversed_cells(
  sums: [u32],
  span: Span,
  edit edges: [u32],
  edit slopes: [F32],
  edit squares: [F32],
) {
  require squares.size == slopes.size, edges.size == slopes.size + 2

  simd512.enable()
  pick_edges(sums, sums.size - 1, -span, edit edges)
  for i in 0..slopes.size {
    slopes[i] = -slope(edges, i + 1, 1)
    squares[i] += slopes[i] * slopes[i]
  }
}

// Picks out every `step`th sum, so that each is read once and not for three slopes.
inline fn pick_edges(sums: [u32], first: Int, step: Int, edit edges: [u32]) {
  var at = first
  for edit edge in edges {
    edge = sums[at]
    at = at +% step
  }
}

// What stands behind the match at one delay.
pub data Evidence {
  // The sum of the products over its own standard error. It's about 1 for unrelated lines, and
  // can't pass the square root of the number of cells that have any detail.
  support: F64,
  // The correlation between each band and the next, in one direction, which no delay affects.
  same_way_match: F64,
}

// `channel` has the bands that were added.
pub simd fn Survey.evidence(self, channel: [Band], delay: Int) -> Evidence {
  require -@comb.reach <= delay <= @comb.reach

  cells = @comb.cells
  var total = 0.0, squared_products = 0.0, same_way = 0.0, energy = 0.0
  var edges = List.filled(cells + 2, u32(0)), darkness = List.filled(cells, F32(0))
  weights = List.filled_by(cells, cell => @comb.weight(@comb.times(cell, delay).0))
  for b, band in channel {
    pick_edges(@comb.even_sums(band, delay), 0, @comb.span, edit edges)
    odd_slopes = @odd_slopes.chunk(b, cells)
    above = if b > 0 { @odd_slopes.chunk(b - 1, cells) } else { darkness[..] }

    // The bands have left the cache by now, so the next one is fetched during these sums.
    next = @comb.even_sums(channel[min(b + 1, channel.size - 1)], delay)
    for cell in 0..cells {
      next.prefetch(cell * @comb.span)
      odd = F64(odd_slopes[cell])
      product = odd * F64(weights[cell] * slope(edges, cell + 1, 1))
      total += product
      squared_products += product * product
      same_way += odd * F64(above[cell])
      energy += odd * odd
    }
  }

  Evidence {
    support: normalized(total, squared_products, 1.0),
    same_way_match: normalized(same_way, energy, energy),
  }
}

// How well the two directions match if neither is reversed, in bands that are half a frame apart.
// Interference that keeps time with the lines is near 1 or -1. A specimen isn't, unless it's the
// same from top to bottom and is its own mirror image. `channel` has the bands that were added.
pub fn Survey.unreversed_match(self, channel: [Band]) -> F64 {
  comb = @comb
  var product = 0.0, even_energy = 0.0, odd_energy = 0.0
  for b, band in channel {
    for cell, reversed in @odd_slopes.chunk((b + channel.size / 2) % channel.size, comb.cells) {
      time = comb.times(cell, 0).1
      even = F64(comb.weight(time) * slope(band.even, time, comb.span))
      odd = -F64(reversed)
      product += even * odd
      even_energy += even * even
      odd_energy += odd * odd
    }
  }

  normalized(product, even_energy, odd_energy)
}
