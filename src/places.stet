// Finds the spots that are near a place in the stream, without searching for them.
import ./spots { Spot }

// A lookup steps over this many spots without a branch, which is nearly always enough.
const quick_steps = 4

// A position counts samples from the top of the frame. The positions are divided into buckets of
// equal length, about two for each spot.
pub type Places {
  line_samples: Size,
  count: Size,
  positions: List<F64>,  // of each spot, and then some infinities
  buckets_per_sample: F64,
  firsts: List<Size>,  // the first spot that isn't in an earlier bucket
}

// The spots are in the order that they were recorded.
pub simd fn Places.new(spots: [Spot], line_samples: Size) -> Places {
  var positions = List.filled(spots.size + quick_steps, F64.infinity())
  for i, spot in spots { positions[i] = position(line_samples, spot.row, spot.time) }
  length = F64(((spots.last()?.row else 0) + 1) * line_samples)
  buckets_per_sample = F64(2 * spots.size) / length

  var firsts = List<Size>.filled(2 * spots.size + 1, spots.size), first = spots.size
  last_bucket = firsts.size - 1
  for i in reverse 0..spots.size {
    firsts[(positions[i] * buckets_per_sample).to_int_clamped(0, last_bucket)] = i
  }

  for bucket in reverse 0..firsts.size {
    first = min(first, firsts[bucket])
    firsts[bucket] = first
  }

  Places { line_samples, count: spots.size, positions, buckets_per_sample, firsts }
}

pub inline fn position(line_samples: Size, row: Int, time: F64) -> F64 {
  F64(row * line_samples) + time
}

// The indexes of the spots within `reach` of a time, which may run on into the next line.
pub inline fn Places.near(self, row: Int, time: F64, reach: F64) -> (Size, Size) {
  center = position(@line_samples, row, time)
  from = @first_from(center - reach)
  var to = from
  for next in @positions[from..@count] {
    if next > center + reach { break }
    to += 1
  }

  (from, to)
}

pub inline fn Places.has_near(self, row: Int, time: F64, reach: F64) -> Bool {
  center = position(@line_samples, row, time)
  first = @first_from(center - reach)
  (first < @count) & (not (@positions[first] > center + reach))
}

// The first spot that isn't before a position.
pub inline fn Places.first_from(self, low: F64) -> Size {
  start = @firsts[(low * @buckets_per_sample).to_int_clamped(0, @firsts.size - 1)]
  next = @positions[start..][..quick_steps]
  var first = start
  for k in 0..quick_steps { first += Int(next[k] < low) }
  if first == start + quick_steps {
    while @positions[first] < low { first += 1 }
  }

  first
}

// The first spot that's beyond a position.
pub fn Places.first_beyond(self, high: F64) -> Size {
  var first = @first_from(high)
  while first < @count and @positions[first] == high { first += 1 }
  first
}
