import random

test "the spots near a time are those that a plain search finds" (seed: u64) {
  var rng = random.new(seed)

  // Quarters of a sample make ties, and a short reach crowds many spots into one bucket.
  crowd = 4 << rng.below(7)
  spots = List
    .filled_by(rng.below(60), _ => Spot {
      row: rng.below(5),
      time: F64(rng.between(1, crowd)) / 4.0,
      width: 1.0,
      light: 1.0,
      is_spike: false,
    })
    .sorted_by(spot => (spot.row, spot.time))

  places = Places(spots, 100)
  for _ in 0..40 {
    (row, time, reach) = (rng.between(-1, 6), F64(rng.below(crowd)) / 4.0, F64(rng.below(9)) / 4.0)
    distances = spots.map(spot => F64(100 * (spot.row - row)) + spot.time - time)
    (from, to) = (distances.count(d => d < -reach), distances.count(d => d <= reach))
    expect places.near(row, time, reach) == (from, to)
    expect places.has_near(row, time, reach) == (from < to)
    expect places.first_beyond(F64(100 * row) + time + reach) == to
  }
}
