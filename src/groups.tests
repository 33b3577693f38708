fn blank(frames: Size) -> List<Measurement?> { List.filled(frames, none) }

fn measured(delay: Int, correlation: F64) -> Measurement? {
  Measurement { delay, fine_delay: F64(delay), correlation }
}

test "frames are grouped from the first, and those left over join the last group" {
  expect pools(blank(6), 3) == [[0, 1, 2], [3, 4, 5]]
  expect pools(blank(8), 3) == [[0, 1, 2], [3, 4, 5, 6, 7]]
  expect pools(blank(2), 1) == [[0], [1]]
  expect pools(blank(3), each(2, 3, 4, Int.max_value())) == [[0, 1, 2]]
}

test "a frame is clear from a correlation of 0.7, before that's rounded" {
  expect pools([measured(1, 0.7), measured(2, 0.6999), none, measured(3, 1.0)], 4) == [[1, 2]]
}

test "a frame gets its clear delay, or else its pool's, or else its own, or else the nearest" {
  alone = [measured(1, 0.9), measured(2, 0.5), none, none, none, measured(3, 0.5)]
  choices = drift.fill_blanks(findings(alone, 3, [measured(9, 0.8), none])) else panic("none")
  expect drift.csv(choices).lines()[1..] == [
    "1,1,measured,,1.00,0.900",
    "2,9,pooled,,9.00,0.800",
    "3,9,pooled,,9.00,0.800",
    "4,9,borrowed,3,,",
    "5,3,borrowed,6,,",
    "6,3,measured,,3.00,0.500",
  ]
}
