// Running sums, a vector at a time. They wrap, so only their differences mean anything.

// `carry` has the sum of all the earlier values in each lane.
pub type RunningSum<lanes> { carry: [u32; lanes] }

pub inline fn RunningSum.new<lanes>() -> RunningSum<lanes> { RunningSum { carry: [0; lanes] } }
pub inline fn RunningSum.so_far(self) -> u32 { @carry[0] }

// Stores the sum of all that came before each of these values.
pub inline fn RunningSum.store(edit self, values: [u32; lanes], edit sums: [u32]) {
  require sums.size == lanes

  var running = plus_shifted(plus_shifted(plus_shifted(values, 1), 2), 4)
  if lanes > 8 { running = plus_shifted(running, 8) }
  for k in 0..lanes { sums[k] = @carry[k] +% running[k] -% values[k] }
  for k in 0..lanes { @carry[k] = @carry[k] +% running[lanes - 1] }
}

inline fn plus_shifted<lanes>(values: [u32; lanes], distance: Size) -> [u32; lanes] {
  var sums = [u32(0); lanes]
  for k in 0..lanes {
    sums[k] = values[k] +% if k >= distance { values[k - distance] } else { 0 }
  }

  sums
}
