// Adds up the lanes of many vectors at once, by halving two vectors into one again and again.

// Joins each two neighboring lanes of the two vectors, and deals the results out in turn to runs of
// `run` lanes. With runs of one, they stay in order.
pub inline fn halved<T: Plain>(
  first: [T; 16],
  second: [T; 16],
  run: Size,
  join: fn(T, T) -> T,
) -> [T; 16] {
  require run > 0

  var both = [first[0]; 32], results = first
  for k in 0..16 { both[k] = first[k] }
  for k in 0..16 { both[16 + k] = second[k] }
  for k in 0..16 {
    pair = k % run * (16 / run) + k / run
    results[k] = join(both[2 * pair], both[2 * pair + 1])
  }

  results
}
