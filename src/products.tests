import random

fn draw_numbers(edit rng: random.Rng, count: Size) -> List<F32> {
  List.filled_by(count, _ => F32(1e6 * rng.normal()))
}

// Returns a new line's weights and values, and adds their products to `totals` one at a time.
fn draw_line(
  edit rng: random.Rng,
  size: Size,
  step: Size,
  edit totals: [F32],
) -> (List<F32>, List<F32>) {
  weights = draw_numbers(edit rng, size)
  values = draw_numbers(edit rng, (size - 1) * step + totals.size)
  for i, edit total in totals {
    var sum = F32(0)
    for c, weight in weights { sum = weight.mul_add(values[c * step + i], sum) }
    total += sum
  }

  (weights, values)
}

test "strided totals are exactly a plain loop's, for any step" (seed: u64) {
  var rng = random.new(seed)
  (size, step, count) = (rng.between(1, 12), rng.between(1, 110), rng.between(1, 700))
  var sums = Strided(size, step, count)
  for _ in 0..2 {
    var expected = List.filled(count, F32(0))
    for _ in 0..rng.below(4) {
      line = draw_line(edit rng, size, step, edit expected)
      sums.load((edit weights, edit values) => {
        weights.copy_from(line.0)
        values.copy_from(line.1)
      })

      start = rng.below(count)
      (from, to) = sums.widened(start, rng.between(start + 1, count))
      for (low, high) in [(from, to), (0, from), (to, count)] { sums.add(low, high) }
    }

    expect sums.totals() == expected
    sums.clear()
  }
}

test "adjacent totals are exactly a plain loop's" (seed: u64) {
  var rng = random.new(seed)
  (size, count) = (rng.between(1, 80), rng.between(1, 140))
  var sums = Adjacent(size, count)
  for _ in 0..2 {
    var expected = List.filled(count, F32(0))
    for _ in 0..rng.below(6) {
      line = draw_line(edit rng, size, 1, edit expected)
      sums.add((edit weights, edit values) => {
        weights.copy_from(line.0)
        values.copy_from(line.1)
      })
    }

    expect sums.finish() == expected
  }
}
