import ./sweep { Trace }

test "a frame starts after the one before it and its flyback" {
  timing = Timing { line_length: 10, rows: 2, flyback: 1, start: 7 }
  expect (timing.frame_start(1), timing.frame_end(1)) == (37, 57)
  expect timing.lines(0).map(line => line.direction) == [:rightward, :leftward]
  expect timing.lines(1)
    == [Line { start: 0, direction: :leftward }, Line { start: 10, direction: :rightward }]
}

test "a stream may begin with a leftward line" {
  timing = Timing { line_length: 10, rows: 2, first_line: :leftward }
  expect timing.lines(5).map(line => line.direction) == [:leftward, :rightward]
}

test "a fraction of a sample per line doesn't build up" {
  timing = Timing { line_length: 10.4, rows: 4 }
  expect timing.line_samples() == 10
  expect timing.lines(0).map(line => line.start) == [0, 10, 20, 31]
  expect timing.frame_start(1_000_000_000_000) == 41_600_000_000_000
}

test "a frame counts once its last row is whole" {
  timing = Timing { line_length: 10, rows: 2, flyback: 1, start: 7 }
  expect [0, 26, 27, 56, 57].map(samples => timing.whole_frames(samples)) == [0, 0, 1, 1, 2]
}

test "a delay moves both windows, as far as the shorter turnaround allows" {
  layout = Layout(:measured(Trace.parse("0\n1\n4")), 24, 2, 0.75)
  expect (layout.first_kept(), layout.end_of_kept()) == (6, 22)
  expect delay_limit(layout) == 4
  expect [-4, -1, 0, 3].map(delay => window_start(layout, :rightward, delay)) == [4, 5, 6, 7]
  expect [-4, -1, 0, 3].map(delay => window_start(layout, :leftward, delay)) == [0, 2, 2, 4]
}
