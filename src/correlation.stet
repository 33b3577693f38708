// How well one channel's two directions match at each delay.
//
// If the delay is d, the slope at time t of one line is the slope at time `line_samples - t + d` of
// the next, with its sign changed. That holds for any shape of sweep and for either direction, so
// the delay is found in the raw samples, before they're gathered into pixels.
import cpu/simd512
import ./bands { Band, Span, slope }
import ./marks { Mark }
import ./products { Adjacent, Strided, side_by_side, stretch }

// Where slopes are compared. The odd rows' are taken at `cells` times, which are `span` apart like
// a comb's teeth, and are compared with the even rows' at every delay from `-reach` to `reach`.
pub type Comb {
  line_samples: Size,
  pub readonly span: Span,
  pub readonly reach: Size,
  first: Size,
  pub readonly cells: Size,
  gaps: List<Gap> = [],
}

// The slopes at the times in `from..to` are left out, in both directions.
data Gap { from: Int, to: Int }

// Leaves out `margin` samples at each end of the line. Returns none if that leaves no room.
pub fn Comb.of(line_samples: Size, margin: Size, span: Span, reach: Size) -> Comb? {
  first = max(margin, reach) + span
  if 2 * first > line_samples { return none }
  Comb { line_samples, span, reach, first, cells: (line_samples - 2 * first) / span + 1 }
}

// The same comb, but with fewer cells if that's what it takes to reach this far. Returns none if
// that leaves no room.
pub fn Comb.reaching(self, reach: Size) -> Comb? {
  widened = try Comb.of(@line_samples, @first - @span, @span, max(@reach, reach))
  Comb { ..widened, gaps: @gaps }
}

// Also leaves out every slope that has a marked sample in it, and at each delay, the one that it's
// compared with. Otherwise a delay that puts mark on mark would have more left to match.
pub fn Comb.without(self, marks: [Mark]) -> Comb {
  gaps = marks.map(mark => Gap { from: mark.from - @span + 1, to: mark.to + @span })
  Comb { ..self, gaps: @gaps + gaps }
}

fn Comb.keeps(self, time: Int) -> Bool { not @gaps.any(gap => gap.from <= time < gap.to) }

// Zeroes the values that are in a gap. They're for times that are `step` apart, from `start` on.
fn Comb.leave_out_onward(self, start: Int, step: Size, edit values: [F32]) {
  for gap in @gaps { zero(gap.from - start, gap.to - start, step, edit values) }
}

// The same for times that go back from `start`, as the odd rows' do.
fn Comb.leave_out_backward(self, start: Int, step: Size, edit values: [F32]) {
  for gap in @gaps {
    zero(start - gap.to + 1, start - gap.from + 1, step, edit values)
  }
}

// Zeroes each value whose index, times `step`, is in `from..to`.
fn zero(from: Int, to: Int, step: Size, edit values: [F32]) {
  (first, end) = (max(from, 0).ceil_div(step), max(to, 0).ceil_div(step))
  values[min(first, values.size)..min(end, values.size)].fill(0.0)
}

// The first cell's time in the odd rows.
fn Comb.last(self) -> Int { @line_samples - @first }

fn Comb.delays(self) -> Size { 2 * @reach + 1 }

// From the first cell's time to the last one's.
fn Comb.extent(self) -> Size { (@cells - 1) * @span }

// The times in the even and in the odd rows whose slopes a cell compares.
pub fn Comb.times(self, cell: Size, delay: Int) -> (Int, Int) {
  (@first + cell * @span + delay, @last() - cell * @span)
}

pub fn Comb.compares(self, cell: Size, delay: Int) -> Bool {
  (even, odd) = @times(cell, delay)
  @keeps(even) and @keeps(odd)
}

// What one band adds to the match at a delay.
pub fn Comb.product(self, band: Band, delay: Int) -> F64 {
  var total = 0.0
  for cell in 0..@cells {
    if not @compares(cell, delay) { continue }
    (even, odd) = @times(cell, delay)
    total -= F64(slope(band.even, even, @span)) * F64(slope(band.odd, odd - band.odd_from, @span))
  }

  total
}

// The sums that the even rows' slopes come from, for the first cell at this delay and onward.
fn Comb.even_sums(self, band: Band, delay: Int) -> [u32] { band.even[@first + delay - @span..] }

// The odd rows go the other way, so the first cell's slope comes from the end of these.
fn Comb.odd_sums(self, band: Band) -> [u32] { band.odd[..=@last() + @span - band.odd_from] }

// Works out the even rows' slope at every time, from the first cell's at this delay onward, and
// adds its square to `squares`. Only the slopes have their gaps left out.
fn Comb.fill_even(self, band: Band, delay: Int, edit slopes: [F32], edit squares: [F32]) {
  fill_slopes(@even_sums(band, delay), @span, edit slopes, edit squares)
  @leave_out_onward(@first + delay, 1, edit slopes)
}

// The same for the odd rows, going back from `skipped` samples before the first cell's time.
fn Comb.fill_odd(self, band: Band, skipped: Size, edit slopes: [F32], edit squares: [F32]) {
  sums = @odd_sums(band)
  fill_reversed_slopes(sums[..sums.size - skipped], @span, edit slopes, edit squares)
  @leave_out_backward(@last() - skipped, 1, edit slopes)
}

// Compares one channel's slopes in each cell, at every delay. It takes the bands one at a time, so
// that each can be added while it's still in the cache.
//
// In a clear picture, the first few bands show that no distant delay can come near the peak,
// however well the rest match there. So if the last frame was clear, the survey narrows to the
// delays around its peak, and gives only a ceiling for the others. If that settles nothing, it can
// be completed.
pub type Survey {
  pub readonly comb: Comb,
  products: Strided,
  even_squares: List<F32>,
  odd_squares: List<F32>,
  edges: List<u32>,
  odd_slopes: List<F32> = [],  // at each cell of each band
  focus: Focus? = none,
  narrowed: Narrowing? = none,
}

// The places in the curve to narrow to, once the odd rows' squares add up to `energy`.
data Focus { from: Size, to: Size, energy: F64 }

// What had been added when the survey narrowed.
data Narrowing { from: Size, to: Size, bands: Size, even_squares: List<F32>, odd_energy: F64 }

// A survey waits this much longer to narrow than the last frame needed, and for at least this share
// of the energy. If that's over the most, it isn't worth the risk.
const caution = 1.25
const min_early_share = 0.1
const max_early_share = 0.85

pub fn Survey.new(comb: Comb) -> Survey {
  Survey {
    comb,
    products: Strided(comb.cells, comb.span, comb.delays()),
    even_squares: List.filled(comb.extent() + comb.delays(), 0.0),
    odd_squares: List.filled(comb.cells, 0.0),
    edges: List.filled(comb.cells + 2, 0),
  }
}

pub fn Comb.survey(self, channel: [Band]) -> Survey {
  var survey = Survey(self)
  for band in channel { survey.add(band) }
  survey
}

// Surveys the same bands again without their marks, which aren't known until all have been added.
// The new survey doesn't narrow, since the ceilings only hold if every slope counts.
pub fn Survey.without(self, marks: [Mark], channel: [Band]) -> Survey {
  @comb.without(marks).survey(channel)
}

// Expects what another survey of the same frame does of the next one. It only affects speed.
pub fn Survey.expect_like(edit self, other: Survey) { @focus = other.focus }

pub fn Survey.restart(edit self) {
  @products.clear()
  @even_squares.fill(0.0)
  @odd_squares.fill(0.0)
  @odd_slopes.clear()
  @narrowed = none
}

pub fn Survey.add(edit self, band: Band) {
  comb = @comb
  @products.load((edit odd, edit even) => {
    comb.fill_even(band, -comb.reach, edit even, edit @even_squares)
    fill_reversed_cells(comb.odd_sums(band), comb.span, edit @edges, edit odd, edit @odd_squares)
    comb.leave_out_backward(comb.last(), comb.span, edit odd)
    @odd_slopes.extend(odd)
  })

  if @narrowed is some(early) { return @products.add(early.from, early.to) }
  @products.add(0, comb.delays())
  focus = @focus else return
  odd_energy = energy_of(@odd_squares)
  if odd_energy >= focus.energy {
    @narrowed = Narrowing {
      from: focus.from,
      to: focus.to,
      bands: @odd_slopes.size / comb.cells,
      even_squares: @even_squares,
      odd_energy,
    }
  }
}

// Adds what narrowing left out, in the order that it would have had. `channel` has all the bands.
pub fn Survey.complete(edit self, channel: [Band]) {
  early = @narrowed.take() else return
  comb = @comb
  var unwanted = early.even_squares
  for b in early.bands..channel.size {
    @products.load((edit odd, edit even) => {
      comb.fill_even(channel[b], -comb.reach, edit even, edit unwanted)
      odd.copy_from(@odd_slopes.chunk(b, comb.cells))
    })

    @products.add(0, early.from)
    @products.add(early.to, comb.delays())
  }

  @focus = none
}

pub fn Survey.is_complete(self) -> Bool { @narrowed is none }

// Whether the curve is exact at a delay, and at the one on each side.
pub fn Survey.is_exact_around(self, delay: Int) -> Bool {
  early = @narrowed else return true
  early.from < delay + @comb.reach < early.to - 1
}

// The correlation of the slopes at each delay from `-reach` up. It's 0 where there are no slopes.
// It's quick, but its peak is only right to within a span: something narrower gives the same slope
// wherever it is in a cell. At a delay that the survey has left, it's a ceiling for the
// correlation.
pub fn Survey.curve(self) -> List<F64> {
  pairing = Pairing { low: -@comb.reach, delays: @comb.delays(), step: @comb.span }
  energies = @comb.even_energies(pairing, @even_squares)
  var curve = correlations(@products.totals(), energies, @comb.odd_energies(pairing, @odd_squares))
  early = @narrowed else return curve

  // The later bands can't match better than perfectly. This is four times what rounding can hide.
  rounding = F64(@comb.cells + @odd_slopes.size / @comb.cells + 2) / F64(1 << 22)
  odd_energy = energy_of(@odd_squares)
  later_odd = 1.0 - early.odd_energy / odd_energy + rounding
  for i, early_energy in @comb.even_energies(pairing, early.even_squares) {
    if early.from <= i < early.to or energies[i] == 0.0 or odd_energy == 0.0 { continue }
    later_even = 1.0 - F64(early_energy) / F64(energies[i]) + rounding
    curve[i] += (later_even * later_odd).sqrt() + 2.0 * rounding
  }

  curve
}

// Expects the next frame to be like this one, whose `curve` has a clear peak. It only affects
// speed.
pub fn Survey.expect_peak(edit self, curve: [F64], peak: Size) {
  reach = 2 * @comb.span
  (from, to) = @products.widened(max(peak - reach, 0), min(peak + reach + 1, curve.size))
  rival = max(curve[..from].max() else 0.0, curve[to..].max() else 0.0)

  // A ceiling falls from 1 about in step with the share of the energy that it has seen.
  odd_energy = energy_of(@odd_squares)
  seen = if @narrowed is some(early) { early.odd_energy / odd_energy } else { 1.0 }
  share = min_early_share + caution * seen * (1.0 - curve[peak]) / (1.0 - rival)
  @focus = if share <= max_early_share {
    Focus { from, to, energy: share * odd_energy }
  } else {
    none
  }
}

// The odd rows' slopes are `step` apart, and meet the even rows' at `delays` delays from `low` up.
data Pairing { low: Int, delays: Size, step: Size }

// At each delay, the sum of the squares of the even rows' slopes that are compared there.
fn Comb.even_energies(self, pairing: Pairing, squares: [F32]) -> List<F32> {
  @paired_sums(pairing, (edit odd, edit even) => {
    odd.fill(1.0)
    even.copy_from(squares)
  })
}

// The same for the odd rows. With no gaps, all of theirs are compared at every delay, so one sum
// serves. That one has more precision, so doing without it would change a correlation's last bits.
fn Comb.odd_energies(self, pairing: Pairing, squares: [F32]) -> List<F64> {
  if @gaps.is_empty() { return List.filled(pairing.delays, energy_of(squares)) }
  sums = @paired_sums(pairing, (edit odd, edit even) => {
    odd.copy_from(squares)
    even.fill(1.0)
  })

  sums.map(sum => F64(sum))
}

// At each delay, the sum of the products of the odd and the even values that `fill` sets. A pair
// only counts if neither is in a gap.
fn Comb.paired_sums(self, pairing: Pairing, fill: fn(edit [F32], edit [F32])) -> List<F32> {
  var sums = Strided(@extent() / pairing.step + 1, pairing.step, pairing.delays)
  sums.load((edit odd, edit even) => {
    fill(edit odd, edit even)
    @leave_out_backward(@last(), pairing.step, edit odd)
    @leave_out_onward(@first + pairing.low, 1, edit even)
  })

  sums.add(0, pairing.delays)
  sums.totals()
}

fn energy_of(squares: [F32]) -> F64 { squares.sum(square => F64(square)) }

// The correlation at each delay from `low` to `high`, with the slopes compared at every sample.
pub fn Comb.close_up(self, channel: [Band], low: Int, high: Int) -> List<F64> {
  require -@reach <= low <= high <= @reach

  (times, delays) = (@extent() + 1, high - low + 1)
  var even_squares = List.filled(times - 1 + delays, F32(0))
  var odd_squares = List.filled(times, F32(0))
  var sums = Adjacent(times, delays)
  for band in channel {
    sums.add((edit odd, edit even) => {
      @fill_even(band, low, edit even, edit even_squares)
      @fill_odd(band, 0, edit odd, edit odd_squares)
    })
  }

  @close_correlations(low, sums.finish(), even_squares, odd_squares)
}

// The same for just one delay. Each band's sum has to wait for its last term, so several bands go
// side by side, a stretch of the line at a time.
pub fn Comb.correlation_at(self, channel: [Band], delay: Int) -> F64 {
  require -@reach <= delay <= @reach

  times = @extent() + 1
  var even_squares = List.filled(times, F32(0)), odd_squares = copy even_squares, product = F32(0)
  var even = [[F32(0); stretch]; side_by_side], odd = copy even
  for group in channel.chunks(side_by_side) {
    var sums = [F32(0); side_by_side]
    for from in 0..times by stretch {
      size = min(stretch, times - from)
      for b, band in group {
        @fill_even(band, delay + from, edit even[b][..size], edit even_squares[from..][..size])
        @fill_odd(band, from, edit odd[b][..size], edit odd_squares[from..][..size])
      }

      products.add_side_by_side(odd, even, size, edit sums)
    }

    for sum in sums[..group.size] { product += sum }
  }

  @close_correlations(delay, [product], even_squares, odd_squares)[0]
}

// From the totals of the products at every sample, for the delays from `low` up.
fn Comb.close_correlations(
  self,
  low: Int,
  totals: [F32],
  even_squares: [F32],
  odd_squares: [F32],
) -> List<F64> {
  pairing = Pairing { low, delays: totals.size, step: 1 }
  correlations(totals, @even_energies(pairing, even_squares), @odd_energies(pairing, odd_squares))
}

simd fn correlations(totals: [F32], even_energies: [F32], odd_energies: [F64]) -> List<F64> {
  List.filled_by(
    totals.size,
    i => normalized(F64(totals[i]), F64(even_energies[i]), odd_energies[i]),
  )
}

fn normalized(product: F64, energy: F64, other_energy: F64) -> F64 {
  if energy > 0.0 and other_energy > 0.0 { product / (energy * other_energy).sqrt() } else { 0.0 }
}

// Works out the slope at every time from `span` on, and adds its square to `squares`.
simd fn fill_slopes(sums: [u32], span: Span, edit slopes: [F32], edit squares: [F32]) {
  require slopes.size + 2 * span <= sums.size, squares.size == slopes.size

  simd512.enable()
  for i in 0..slopes.size {
    slopes[i] = slope(sums, i + span, span)
    squares[i] += slopes[i] * slopes[i]
  }
}

// The same for a line that goes the other way, at every time back from its end.
simd fn fill_reversed_slopes(sums: [u32], span: Span, edit slopes: [F32], edit squares: [F32]) {
  require slopes.size + 2 * span <= sums.size, squares.size == slopes.size

  simd512.enable()
  last = sums.size - 1 - span
  for i in 0..slopes.size {
    slopes[i] = -slope(sums, last - i, span)
    squares[i] += slopes[i] * slopes[i]
  }
}

// The same for just the cells' times. `edges` is room for two more numbers than there are cells.
simd fn fill_reversed_cells(
  sums: [u32],
  span: Span,
  edit edges: [u32],
  edit slopes: [F32],
  edit squares: [F32],
) {
  require squares.size == slopes.size, edges.size == slopes.size + 2

  simd512.enable()
  pick_edges(sums, sums.size - 1, -span, edit edges)
  for i in 0..slopes.size {
    slopes[i] = -slope(edges, i + 1, 1)
    squares[i] += slopes[i] * slopes[i]
  }
}

// Picks out every `step`th sum, so that each is read once and not for three slopes.
inline fn pick_edges(sums: [u32], first: Int, step: Int, edit edges: [u32]) {
  var at = first
  for edit edge in edges {
    edge = sums[at]
    at = at +% step
  }
}

// What stands behind the match at one delay.
pub data Evidence {
  // The sum of the products over its own standard error. It's about 1 for unrelated lines, and
  // can't pass the square root of the number of cells that have any detail.
  support: F64,
  // The correlation between each band and the next, in one direction, which no delay affects.
  same_way_match: F64,
}

// `channel` has the bands that were added.
pub simd fn Survey.evidence(self, channel: [Band], delay: Int) -> Evidence {
  require -@comb.reach <= delay <= @comb.reach

  cells = @comb.cells
  var total = 0.0, squared_products = 0.0, same_way = 0.0, energy = 0.0
  var edges = List.filled(cells + 2, u32(0)), darkness = List.filled(cells, F32(0))
  var weights = List.filled(cells, F32(1))
  @comb.leave_out_onward(@comb.first + delay, @comb.span, edit weights)
  for b, band in channel {
    pick_edges(@comb.even_sums(band, delay), 0, @comb.span, edit edges)
    odd_slopes = @odd_slopes.chunk(b, cells)
    above = if b > 0 { @odd_slopes.chunk(b - 1, cells) } else { darkness[..] }

    // The bands have left the cache by now, so the next one is fetched during these sums.
    next = @comb.even_sums(channel[min(b + 1, channel.size - 1)], delay)
    for cell in 0..cells {
      next.prefetch(cell * @comb.span)
      odd = F64(odd_slopes[cell])
      product = odd * F64(weights[cell] * slope(edges, cell + 1, 1))
      total += product
      squared_products += product * product
      same_way += odd * F64(above[cell])
      energy += odd * odd
    }
  }

  Evidence {
    support: normalized(total, squared_products, 1.0),
    same_way_match: normalized(same_way, energy, energy),
  }
}

// How well the two directions match if neither is reversed, in bands that are half a frame apart.
// Interference that keeps time with the lines is near 1 or -1. A specimen isn't, unless it's the
// same from top to bottom and is its own mirror image. `channel` has the bands that were added.
pub fn Survey.unreversed_match(self, channel: [Band]) -> F64 {
  comb = @comb
  var product = 0.0, even_energy = 0.0, odd_energy = 0.0
  var weights = List.filled(comb.cells, F32(1))
  comb.leave_out_backward(comb.last(), comb.span, edit weights)
  for b, band in channel {
    for cell, reversed in @odd_slopes.chunk((b + channel.size / 2) % channel.size, comb.cells) {
      time = comb.times(cell, 0).1
      even = F64(weights[cell] * slope(band.even, time, comb.span))
      odd = -F64(reversed)
      product += even * odd
      even_energy += even * even
      odd_energy += odd * odd
    }
  }

  normalized(product, even_energy, odd_energy)
}
