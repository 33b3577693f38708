import random
import ./microscope { between }

test "a flat top has a middle, and a glow's high, lopsided base doesn't pull a bead's peak aside" {
  fibre = [0.2, 0.6, 0.91, 0.9, 0.9, 0.9, 0.9, 0.6, 0.2]
  expect middle_of_top(fibre, 2)?.round() == 4.0
  bead_on_glow = [0.96, 0.96, 0.98, 1.0, 0.98, 0.975, 0.974, 0.973, 0.972, 0.96]
  expect middle_of_top(bead_on_glow, 3)?.round() == 3.0
}

test "a sharp peak and another that's nearly as high have no middle" {
  expect middle_of_top([0.0, 0.9, 1.0, 0.9, 0.7, 0.9, 0.98, 0.9, 0.0], 2) is none
}

test "whatever peaks a curve has, the middle of its top is high up on it" (seed: u64) {
  var rng = random.new(seed), curve = List.filled(100, 0.0)
  for _ in 0..rng.between(1, 3) {
    (center, width) = (between(edit rng, 20.0, 80.0), between(edit rng, 5.0, 15.0))
    height = between(edit rng, 0.95, 1.0)
    for i, edit level in curve {
      level = max(level, height * (-((F64(i) - center) / width).powi(2)).exp())
    }
  }

  peak = inner_peak(curve) else panic("the peaks are inside")
  if middle_of_top(curve, peak) is some(middle) {
    expect curve[middle.round().to_int_clamped(0, 99)] > 0.75 * curve[peak]
  }
}
