// Tells whether a pool's delay only lines one frame up with the next.
//
// A thing that's about a line tall lights one direction in one frame, and may light the other in
// the next. If it has moved meanwhile, the overlay looks just as if there were a delay. But a real
// delay also meshes every other frame by themselves, about as well as it meshes those with the
// rest.
import ./meter { Showing }
import ./overlay
import ./recording { Recording }

// The match within those two halves has to be at least this share of the match between them, unless
// it's short by no more than this many standard errors.
const min_share_within = 0.25
const max_shortfall = 2.0

// This many of the bands that match best nearly always settle it, so few are read again.
const min_bands = 4

pub fn explains(shown: Showing, source: Recording, frames: [Size]) -> Bool {
  halves = [0, 1].map(parity => frames.filter(frame => frame % 2 == parity))
  if halves.any(half => half.is_empty()) { return false }

  var within = 0.0, between = 0.0, variance = 0.0
  for seen, (top, end) in shown.bands {
    slopes = halves.map(half => {
      slopes_of(overlay.add_up(source, half, frames[0], top, end), source, shown)
    })

    for cell, (even, odd) in slopes[0] {
      (other_even, other_odd) = slopes[1][cell]
      within += even * odd + other_even * other_odd
      between += even * other_odd + other_even * odd
      variance += ((even - other_even) * (odd - other_odd)).powi(2)
    }

    is_enough = seen + 1 >= min(min_bands, shown.bands.size)
    if is_enough and within >= min_share_within * between { return false }
  }

  between - within > max_shortfall * variance.sqrt()
}

// The even and the odd rows' slopes in each cell, from one band's totals.
fn slopes_of(totals: [u32], source: Recording, shown: Showing) -> List<(F64, F64)> {
  (channels, span) = (source.format.channels, shown.comb.span)
  rows = totals.chunks(source.timing.line_samples() * channels).list()
  List.filled_by(shown.comb.cells, cell => {
    if not shown.comb.compares(cell, shown.measurement.delay) { return (0.0, 0.0) }
    (even_time, odd_time) = shown.comb.times(cell, shown.measurement.delay)
    var even = 0, odd = 0
    for n, row in rows {
      time = if n % 2 == 0 { even_time } else { odd_time }
      var rise = 0
      for i in time..time + span {
        at = i * channels + shown.channel
        rise += Int(row[at]) - Int(row[at - span * channels])
      }

      if n % 2 == 1 {
        odd -= rise
      } else {
        even += if n == 0 or n == rows.size - 1 { rise } else { 2 * rise }
      }
    }

    (F64(even), F64(odd))
  })
}
