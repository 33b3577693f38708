// Finds the parts of a line that the instrument has marked, so that measuring can leave them out.
//
// A glitch, or an edge of the laser's blanking, meshes with itself as well as any specimen does.
// But it follows the clock and not the beam, so it's at the same time in both directions.
import ./bands { Band }
import ./edges { Edges }
import ./places { Places }
import ./spots { Spot, leeway }

// The samples in `from..to` of every line.
pub data Mark { from: Size, to: Size }

// The bands are added up in at most this many tiers, so that a faint mark shows in a tall frame.
const max_tiers = 16

// A band's even rows weigh this many times as much as its odd ones, as src/bands.stet adds them up.
const even_weight = 2.0

// In three quarters of the tiers, an upright step is over this many times the line's usual step. So
// a glow or a ripple, which slopes nearly everywhere, has none.
const min_upright_step = 2.5

// It's steady if its lower quartile is at least this share of its upper one, as a tall cell's
// isn't.
const min_steady_share = 0.4

// The usual step is the upper quartile of up to this many, each the median of its tiers.
const usual_steps = 32

// The two directions' heights may differ by this share of their sum, beyond what chance explains.
const max_mismatch = 0.1

// Any more marks inside the picture are the bars of a grid that's its own mirror image.
const max_marks = 4

// A cut is this many times the usual step, and at most a 32nd of a line inside the picture.
const min_cut_step = 5.0
const cuts_within = 32

// As shares of a cut's height: how much of it comes in two blocks, and how much the light may
// change all the way outside it and just inside it.
const min_cut_sharpness = 0.8
const max_change_outside = 0.125
const max_change_inside = 0.6

// Adds up one channel's bands as they come, since they soon leave the cache.
pub type Tiers {
  line_samples: Size,
  block: Size,            // samples in a block
  start: Size,            // the first block's first sample
  outside: Size,          // blocks at each end that are in the turnaround
  height: Size,           // bands in a tier. Any that are left over at the bottom aren't used.
  even: List<List<F64>>,  // the light in each block of each tier
  odd: List<List<F64>>,
}

// `margin` is the turnaround. The bands have to cover all but `start` samples at each end.
pub fn Tiers.new(bands: Size, line_samples: Size, margin: Size, start: Size, block: Size) -> Tiers {
  height = max(bands.ceil_div(max_tiers), 1)
  tiers = List.filled(bands / height, List.filled((line_samples - 2 * start) / block, 0.0))
  Tiers {
    line_samples,
    block,
    start,
    outside: (margin - start) / block,
    height,
    even: tiers,
    odd: tiers,
  }
}

pub fn Tiers.restart(edit self) {
  for edit tier in @even { tier.fill(0.0) }
  for edit tier in @odd { tier.fill(0.0) }
}

pub fn Tiers.add(edit self, index: Size, band: Band) {
  tier = index / @height
  if tier >= @even.size { return }
  add_blocks(band.even[@start..], @block, edit @even[tier])
  add_blocks(band.odd[@start - band.odd_from..], @block, edit @odd[tier])
}

simd fn add_blocks(sums: [u32], block: Size, edit light: [F64]) {
  var before = sums[0], at: Size = 0
  for edit total in light {
    at += block
    total += F64(sums[at] -% before)
    before = sums[at]
  }
}

// A mark may overlap another.
pub fn Tiers.marks(self) -> List<Mark> {
  if @even.is_empty() or @blocks() - 2 * @outside < 4 { return [] }
  (even, odd) = (OneWay(@even, @outside, 1.0), OneWay(@odd, @outside, even_weight))
  var marks = @edge_marks(even, odd)
  for one_way in [even, odd] { marks.append(@cut_marks(one_way)) }
  marks
}

// The edges that are at the same time in both directions, and whatever may be their mirror images.
fn Tiers.edge_marks(self, even: OneWay, odd: OneWay) -> List<Mark> {
  alike = @alike_steps(even, odd)
  if alike.is_empty() { return [] }
  edges = Edges { even: even.upright_heights(), odd: odd.upright_heights() }
  is_shared = edges.shared(alike)
  if @are_bars_of_a_grid(@covering(is_shared)) { return [] }
  @with_mirror_images(edges, is_shared)
}

fn Tiers.alike_steps(self, even: OneWay, odd: OneWay) -> List<Size> {
  var alike = List<Size>()
  for at in 2..=@blocks() - 2 {
    if is_alike(even, odd, at, @block) { alike.push(at) }
  }

  alike
}

fn Tiers.are_bars_of_a_grid(self, marks: [Mark]) -> Bool {
  (left, right) = (@time(@outside), @time(@blocks() - @outside))
  marks.count(mark => left <= mark.from and mark.to <= right) > max_marks
}

// A mark may be part of the specimen, or lie on top of it, so its mirror image has to go too. That
// may hide part of another edge, so this goes on until there are no more.
fn Tiers.with_mirror_images(self, edges: Edges, take is_left_out: List<Bool>) -> List<Mark> {
  widest_search = @line_samples / 4 / @block + 1
  loop {
    marks = @covering(is_left_out)
    images = edges.mirror_images(@hidden_by(marks), widest_search)
    if images.is_empty() { return marks }
    for at in images { is_left_out[at] = true }
  }
}

// Whether each step is worked out from a marked sample.
fn Tiers.hidden_by(self, marks: [Mark]) -> List<Bool> {
  List.filled_by(@blocks() + 1, at => {
    marks.any(mark => mark.from < @time(at) + 2 * @block and @time(at) - 2 * @block < mark.to)
  })
}

// The samples that some steps are worked out from.
fn Tiers.covering(self, is_left_out: [Bool]) -> List<Mark> {
  var marks = List<Mark>()
  for at in 0..is_left_out.size {
    if not is_left_out[at] { continue }
    (from, to) = (@time(at - 2), @time(at + 2))
    if edit marks.last() is some(last) and from <= last.to {
      last.to = to
    } else {
      marks.push(Mark { from, to })
    }
  }

  marks
}

// Each end of the line, as far in as the laser's blanking cuts through something there.
fn Tiers.cut_marks(self, one_way: OneWay) -> List<Mark> {
  (light, depth) = (one_way.mean_light(), @outside + @line_samples / cuts_within / @block)
  var marks = List<Mark>()
  if cut(light, depth, one_way.usual_step) is some(dark) {
    marks.push(Mark { from: 0, to: @time(dark) })
  }

  if cut(light.reversed(), depth, one_way.usual_step) is some(dark) {
    marks.push(Mark { from: @time(@blocks() - dark), to: @line_samples })
  }

  marks
}

fn Tiers.blocks(self) -> Size { @even[0].size }
fn Tiers.time(self, block: Size) -> Size { @start + block * @block }

pub fn Mark.touches(self, spot: Spot) -> Bool {
  F64(@from) <= spot.time + spot.width / 2.0 and spot.time - spot.width / 2.0 <= F64(@to)
}

// Leaves out the spots that the instrument made. A bead may be in a mark too, but it isn't at the
// same time in the next line. A wide glitch is only marked at its two sides.
pub fn without_glitches(spots: [Spot], marks: [Mark], line_samples: Size) -> List<Spot> {
  places = Places(spots, line_samples)
  spots.filter(spot => {
    is_inside = [spot.time - spot.width / 2.0, spot.time + spot.width / 2.0].all(side => {
      marks.any(mark => F64(mark.from) <= side <= F64(mark.to))
    })

    reach = leeway(spot.width)
    not (is_inside
      and [spot.row - 1, spot.row + 1].any(row => places.has_near(row, spot.time, reach)))
  })
}

// One direction's tiers. Its upright steps are multiplied by `gain`, so that the two directions'
// can be compared.
data OneWay { tiers: [List<F64>], usual_step: F64, gain: F64 }

fn OneWay.new(tiers: [List<F64>], outside: Size, gain: F64) -> OneWay {
  blocks = tiers[0].size
  var heights = List<F64>()
  for at in outside + 2..=blocks - outside - 2 by (blocks - 2 * outside).ceil_div(usual_steps) {
    heights.push(ranked(tiers.map(tier => step(tier, at)))[tiers.size / 2].abs())
  }

  OneWay { tiers, usual_step: ranked(heights)[3 * heights.size / 4], gain }
}

fn OneWay.mean_light(self) -> List<F64> {
  List.filled_by(@tiers[0].size, block => @tiers.sum(tier => tier[block]) / F64(@tiers.size))
}

// How much brighter two blocks are than the two before them.
fn step(light: [F64], at: Size) -> F64 {
  (light[at] + light[at + 1]) - (light[at - 2] + light[at - 1])
}

fn ranked(heights: [F64]) -> List<F64> { heights.sorted_by(height => height) }

// A step's height, and roughly how far off that may be.
data Step { height: F64, error: F64, is_steady: Bool }

fn OneWay.upright_step(self, at: Size) -> Step? {
  (least, quarter) = (min_upright_step * @usual_step, @tiers.size / 4)
  sign = try [1.0, -1.0].first_where(sign => {
    @tiers.count(tier => sign * step(tier, at) <= least) <= quarter
  })

  steps = ranked(@tiers.map(tier => sign * step(tier, at)))
  (low, high) = (steps[quarter], steps[steps.size - 1 - quarter])
  Step {
    height: @gain * sign * (low + high) / 2.0,
    error: @gain * (high - low) / F64(steps.size).sqrt(),
    is_steady: low >= min_steady_share * high,
  }
}

fn OneWay.upright_heights(self) -> List<F64> {
  blocks = @tiers[0].size
  List.filled_by(blocks + 1, at => {
    if 2 <= at <= blocks - 2 { @upright_step(at)?.height else 0.0 } else { 0.0 }
  })
}

// Whether both directions have a steady step of about the same height. Lines of a fractional length
// may start half a sample apart, which moves that much of a sharp step.
fn is_alike(even: OneWay, odd: OneWay, at: Size, block: Size) -> Bool {
  a = even.upright_step(at) else return false
  b = odd.upright_step(at) else return false
  if not (a.is_steady and b.is_steady) { return false }
  allowed = (max_mismatch + 0.25 / F64(block)) * (a.height + b.height).abs()
  (a.height - b.height).abs() <= allowed + a.error + b.error
}

// Blanking also cuts through things that only light a few lines. Returns how many blocks it darkens
// or cuts, if the light is level from the start of the line, and then jumps and stays.
fn cut(light: [F64], depth: Size, usual_step: F64) -> Size? {
  var low = light[0], high = light[0]
  for at in 1..min(depth, light.size - 8) {
    (low, high) = (min(low, light[at]), max(high, light[at]))
    height = light[at + 3] - light[at]
    if 2.0 * height.abs() > min_cut_step * usual_step
        and high - low < max_change_outside * height.abs()
        and (light[at + 2] - light[at]) / height > min_cut_sharpness
        and light[at + 4..at + 8].all(inside => {
          (inside - light[at + 3]).abs() < max_change_inside * height.abs()
        }) {
      return at + 3
    }
  }

  none
}
