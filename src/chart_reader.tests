// Reads drift.svg as a person would, against the numbers on its axis. It shares no code with
// src/chart.stet.

// What the chart shows for a frame. `dot`, `diamond` and `cross` are the heights of its marks.
pub data Plotted { delay: Int, dot: F64? = none, diamond: F64? = none, cross: Int? = none }

const left = 70.0
const right = 870.0

pub fn frames_in(svg: Str) -> List<Plotted> {
  labels = svg.lines()
    .filter(line => line.contains(`text-anchor="end"`))
    .map(line => (number(between(line, ` y="`, `"`)), number(between(line, ">", "<"))))
  var frames = List<Plotted>()

  // Each frame is one level step, and they're all as wide.
  steps = path(svg, "#9aa3ad").trim_prefix("M70 ").split('V').list()
  for i, step in steps {
    (level, some(end)) = step.cut('H') else panic("a step has no end")
    expect (number(end) - left - (right - left) * F64(i + 1) / F64(steps.size)).abs() < 0.01
    frames.push(Plotted { delay: whole(height(labels, number(level))) })
  }

  // The numbers along the bottom count the steps from 1.
  for line in svg.lines().filter(line => line.contains(`y="380"`)) {
    middle = (number(between(line, ` x="`, `"`)) - left) / (right - left) * F64(steps.size)
    expect whole(middle + 0.5) == whole(number(between(line, ">", "<")))
  }

  for (frame, y) in marks(path(svg, "#1565c0"), "h", frames.size) {
    frames[frame].dot = height(labels, y)
  }

  if svg.contains(">pooled (") {
    for (frame, y) in marks(path(svg, "#1b7f4b"), "m", frames.size) {
      frames[frame].diamond = height(labels, y)
    }
  }

  for (frame, y) in marks(path(svg, "#d95f02"), "m", frames.size) {
    frames[frame].cross = whole(height(labels, y))
  }

  frames
}

fn number(text: Str) -> F64 { text.to_float() else panic("{text} isn't a number") }

fn whole(value: F64) -> Int {
  expect (value - value.round()).abs() < 0.05
  value.round().to_int() else panic("it's too large")
}

fn between(text: Str, before: Str, after: Str) -> Text {
  rest = text.cut_text(before).1 else panic("{before} is missing")
  rest.cut_text(after).0
}

// The legend has a path of each color too, and comes first.
fn path(svg: Str, color: Str) -> Text {
  lines = svg.lines()
  between(lines.last_where(line => line.contains(color)) else panic("no such path"), `d="`, `"`)
}

fn height(labels: [(F64, F64)], y: F64) -> F64 {
  (low, high) = (labels[0], labels[labels.size - 1])
  low.1 + (y - low.0) / (high.0 - low.0) * (high.1 - low.1)
}

// Each mark's frame and y. It has to be in the middle of its frame's step.
fn marks(marked: Str, stroke: Str, frames: Size) -> List<(Int, F64)> {
  marked.split('M').filter(mark => not mark.is_empty()).map(mark => {
    (x, some(y)) = mark.cut_text(stroke).0.cut(' ') else panic("a mark has no y")
    (whole((number(x) - left) / (right - left) * F64(frames) - 0.5), number(y))
  })
}
