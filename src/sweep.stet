// The sweep's shape, and which samples of a line it puts in each evenly spaced pixel.
import math { pi }

// With at most this many 16-bit samples, a pixel's total fits in an i32.
pub const max_pixel_samples = 32_768

pub type LineSamples = Int where 2 <= it <= 1 << 24
pub type Width = Int where 1 <= it <= 1 << 24
pub type Fill = F64 where 0.0 < it <= 1.0, "must be above 0, and at most 1"

// How the beam moves from one turning point to the other.
pub type Shape = sine | measured(Trace)

// Positions that rise from 0 to 1, at evenly spaced times that include both turning points.
pub type Trace { positions: List<F64> } where positions.size >= 2

pub type TraceError = not_a_number(Int) | too_short | turns_back(Int) | never_moves

pub TraceError is Shown {
  fn text(self) -> LogLine {
    match self {
      :not_a_number(line) => "line {line} isn't a number"
      :too_short => "a sweep needs at least two positions"
      :turns_back(line) => "the beam turns back at line {line}, but the file must hold one sweep"
      :never_moves => "the beam ends where it starts, but the file must hold one sweep"
    }
  }
}

// Reads one position from each line, in any unit. They may rise or fall, but not both.
pub fn Trace.parse(text: Str) -> Trace {
  var readings = List<(Int, F64)>()
  for index, line in text.lines() {
    entry = line.trim()
    if entry.is_empty() or entry.starts_with("#") { continue }
    position = entry.to_float() else fail TraceError.not_a_number(index + 1)
    if not position.is_finite() { fail TraceError.not_a_number(index + 1) }

    // Halving keeps the difference of any two finite numbers finite.
    readings.push((index + 1, position / 2.0))
  }

  if readings.size < 2 { fail TraceError.too_short }
  origin = readings[0].1
  travel = readings[readings.size - 1].1 - origin
  if travel == 0.0 { fail TraceError.never_moves }

  var positions = List<F64>()
  for (line_number, reading) in readings {
    position = (reading - origin) / travel
    if positions.last() is some(previous) and position < previous {
      fail TraceError.turns_back(line_number)
    }

    positions.push(position)
  }

  Trace { positions }
}

// The beam's position at a time in its rightward sweep. Both run from 0 to 1.
fn Shape.position(self, time: F64) -> F64 {
  match self {
    :sine => (1.0 - (pi * time).cos()) / 2.0
    :measured(trace) => {
      intervals = trace.positions.size - 1
      at = time * F64(intervals)
      before = at.to_int(0, intervals - 1) else panic("a sample's time is inside its sweep")
      (from, to) = (trace.positions[before], trace.positions[before + 1])
      from + (to - from) * (at - F64(before))
    }
  }
}

// Pixel p of a rightward line gathers the samples in `edges[p]..edges[p + 1]`. Those before the
// first edge and from the last one on are the turnarounds. A leftward line is the mirror image.
pub type Layout { pub readonly line_samples: LineSamples, pub readonly edges: List<Int> }
  claim @edges.size >= 2
  claim every edge in @edges { 0 <= edge <= @line_samples }
  // No pixel is empty or too full, and each starts where the one before it ends.
  claim every p in 1..@edges.size { 1 <= @edges[p] - @edges[p - 1] <= max_pixel_samples }

pub type LayoutError = empty_pixel | crowded_pixel

// Spreads `width` pixels evenly over the middle of the beam's travel. `fill` is their share of it.
pub fn Layout.new(shape: Shape, line_samples: LineSamples, width: Width, fill: Fill) -> Layout {
  claim if succeeds {
    result.line_samples == line_samples and result.width() == width
  }

  var edges = List<Int>(), sample = 0
  for pixel in 0..=width {
    border = 0.5 + fill * (F64(pixel) / F64(width) - 0.5)
    while sample < line_samples and shape.position(middle(sample, line_samples)) < border {
      sample += 1
    }

    if edges.last() is some(previous) {
      if sample <= previous { fail LayoutError.empty_pixel }
      if sample - previous > max_pixel_samples { fail LayoutError.crowded_pixel }
    }

    edges.push(sample)
  }

  Layout { line_samples, edges }
}

// A sample belongs to the place where the beam is halfway through it.
fn middle(sample: Int, line_samples: LineSamples) -> F64 { (F64(sample) + 0.5) / F64(line_samples) }

pub fn Layout.width(self) -> Size { @edges.size - 1 }
pub fn Layout.first_kept(self) -> Int { @edges[0] }
pub fn Layout.end_of_kept(self) -> Int { @edges[@edges.size - 1] }
pub fn Layout.kept(self) -> Int { @end_of_kept() - @first_kept() }
pub fn Layout.samples_in(self, pixel: Size) -> Int { @edges[pixel + 1] - @edges[pixel] }

// Each sample that's kept is in one pixel, and only one.
pub proof fn kept_samples_have_one_pixel(layout: Layout, sample: Int) {
  require layout.first_kept() <= sample < layout.end_of_kept()
  claim range_list(0, layout.width()).count(p => layout.edges[p] <= sample < layout.edges[p + 1])
    == 1

  pixels_so_far(layout, sample, layout.width())
}

proof fn pixels_so_far(layout: Layout, sample: Int, pixels: Int) {
  require 0 <= pixels <= layout.width(), layout.first_kept() <= sample
  claim range_list(0, pixels).count(p => layout.edges[p] <= sample < layout.edges[p + 1])
    == if sample < layout.edges[pixels] { 1 } else { 0 }

  if pixels > 0 { pixels_so_far(layout, sample, pixels - 1) }
}
