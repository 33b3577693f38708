// A chart of how the delay drifts from frame to frame, as SVG.
import markup
import ./drift { Choice }

const left = 70.0
const right = 870.0
const top = 70.0
const bottom = 360.0

const used_color = "#9aa3ad"
const measured_color = "#1565c0"
const pooled_color = "#1b7f4b"
const borrowed_color = "#d95f02"

// Puts the values from `low` to `high` at the coordinates from `start` to `end`.
data Axis { low: F64, high: F64, start: F64, end: F64 }

fn Axis.place(self, value: F64) -> Text {
  (@start + (value - @low) / (@high - @low) * (@end - @start)).to_fixed(2).without_trailing_zeros()
}

// Up to eleven whole numbers, in steps of 1, 2 or 5 times a power of ten.
fn Axis.ticks(self) -> List<Int> {
  (some(first), some(last)) =
    (@low.ceil().to_int(), @high.floor().to_int()) else panic("an axis spans frames or delays")
  steps = List.filled_by(18, power => 10.pow(power)).flat_map(ten => [ten, 2 * ten, 5 * ten])
  step = steps.first_where(size => last - first <= 10 * size) else panic("the steps cover any axis")
  from = first.ceil_div(step)
  List.filled_by(last.floor_div(step) - from + 1, i => (from + i) * step)
}

pub fn svg(choices: [Choice]) -> Html {
  require not choices.is_empty()

  (lowest, highest) = drift.delay_range(choices)
  x = Axis { low: 0.5, high: F64(choices.size) + 0.5, start: left, end: right }
  y = Axis { low: F64(lowest - 1), high: F64(highest + 1), start: bottom, end: top }

  var used = "", measured = "", pooled = "", borrowed = ""
  for index, choice in choices {
    frame = F64(index + 1)
    level = y.place(F64(choice.delay()))
    used.add(if index == 0 { "M{left} {level}" } else { "V{level}" })
    used.add("H{x.place(frame + 0.5)}")
    match choice {
      :measured(found) => measured.add(dot(x.place(frame), y.place(found.fine_delay)))
      :pooled(found) => pooled.add(diamond(x.place(frame), y.place(found.fine_delay)))
      :borrowed(_, _) => borrowed.add(cross(x.place(frame), level))
      :given(_) => {}
    }
  }

  """
    <svg xmlns="http://www.w3.org/2000/svg" width="900" height="420" viewBox="0 0 900 420" font-family="sans-serif" font-size="13" fill="#222">
    <title>Drift of the delay between the two directions</title>
    <rect width="900" height="420" fill="white"/>
    <text x="{left}" y="28" font-size="17" font-weight="bold">Drift of the delay between the two directions</text>
    {legend(choices)}
    {axes(x, y)}
    {marks(used, measured, borrowed, if choices.size <= 200 { 6 } else { 3 })}{pools(choices, pooled)}
    </svg>

    """
}

fn dot(x: Str, y: Str) -> Text { "M{x} {y}h0" }
fn cross(x: Str, y: Str) -> Text { "M{x} {y}m-4 -4l8 8m0 -8l-8 8" }
fn diamond(x: Str, y: Str) -> Text { "M{x} {y}m0 -4l4 4l-4 4l-4 -4z" }

// Each series is one path, which keeps the chart of a long recording quick to draw.
fn marks(used: Str, measured: Str, borrowed: Str, dot_size: Int) -> Html {
  """
    <g fill="none">
    <path d="{used}" stroke="{used_color}" stroke-width="2"/>
    <path d="{borrowed}" stroke="{borrowed_color}" stroke-width="2"/>
    <path d="{measured}" stroke="{measured_color}" stroke-width="{dot_size}" stroke-linecap="round"/>
    </g>
    """
}

fn legend(choices: [Choice]) -> Html {
  measured = choices.count(choice => choice is :measured(_)).with_commas()
  borrowed = choices.count(choice => choice is :borrowed(_, _)).with_commas()
  """
    {marks("M70 48h20", dot("210", "48"), cross("380", "48"), 6)}
    <text x="96" y="52">delay used</text>
    <text x="220" y="52">measured ({measured})</text>
    <text x="392" y="52">too blank, so borrowed ({borrowed})</text>
    """
}

// The pooled frames' key and their marks, if there are any.
fn pools(choices: [Choice], pooled: Str) -> Html {
  count = choices.count(choice => choice is :pooled(_))
  if count == 0 { return "" }
  """

    <path d="{diamond("640", "48")}" fill="none" stroke="{pooled_color}" stroke-width="1.5"/>
    <text x="652" y="52">pooled ({count.with_commas()})</text>
    <path d="{pooled}" fill="none" stroke="{pooled_color}" stroke-width="1.5"/>
    """
}

fn axes(x: Axis, y: Axis) -> Html {
  var ticks = List<Html>()
  for delay in y.ticks() {
    at = y.place(F64(delay))
    ticks.push("""
      <path d="M{left} {at}H{right}" stroke="#e6e8eb"/>
      <text x="{left - 8.0}" y="{at}" dy="4" text-anchor="end">{delay}</text>
      """)
  }

  for frame in x.ticks() {
    at = x.place(F64(frame))
    ticks.push("""
      <path d="M{at} {bottom}v5" stroke="#555"/>
      <text x="{at}" y="{bottom + 20.0}" text-anchor="middle">{frame.with_commas()}</text>
      """)
  }

  """
    {ticks}
    <path d="M{left} {top}V{bottom}H{right}" fill="none" stroke="#555"/>
    <text x="{(left + right) / 2.0}" y="405" text-anchor="middle">Frame</text>
    <text transform="translate(22 {(top + bottom) / 2.0}) rotate(-90)" text-anchor="middle">Delay (samples)</text>
    """
}
