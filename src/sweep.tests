fn traced(text: Str) -> Shape { :measured(Trace.parse(text)) }

test "a steady sweep fills its pixels equally, and drops both ends" {
  expect Layout(traced("0\n1"), 20, 4, 0.8).edges == [2, 6, 10, 14, 18]
  expect Layout(traced("0\n1"), 4, 4, 1.0).edges == [0, 1, 2, 3, 4]
}

test "a sine puts more samples in the pixels near the edges" {
  // The beam is a quarter of the way across after a third of the line.
  expect Layout(:sine, 60, 4, 1.0).edges == [0, 20, 30, 40, 60]
  expect Layout(:sine, 60, 2, 0.5).edges == [20, 30, 40]
}

test "a sine's pixels start where its inverse says" (extra_samples: u8, extra_pixels: u8) {
  (samples, width) = (600 + Int(extra_samples), 1 + Int(extra_pixels))
  for pixel, edge in Layout(:sine, samples, width, 0.9).edges {
    crossing = (0.9 - 1.8 * F64(pixel) / F64(width)).acos() / pi * F64(samples)
    expect (F64(edge) - crossing).abs() <= 0.500_001
  }
}

test "a measured sweep may be lopsided, in any unit, and may fall" {
  for text in ["0\n1\n4", "# volts\r\n 2.5\r\n\r\n1.5\r\n-1.5\r\n", "-1e308\n-0.5e308\n1e308"] {
    expect Layout(traced(text), 24, 4, 1.0).edges == [0, 12, 16, 20, 24]
  }
}

test "a file that isn't one sweep is refused" {
  expect Trace.parse("") fails :too_short
  expect Trace.parse("3") fails :too_short
  expect Trace.parse("0\n\nwide\n1") fails :not_a_number(3)
  expect Trace.parse("0\n1e999") fails :not_a_number(2)
  expect Trace.parse("0\n2\n1\n3") fails :turns_back(3)
  expect Trace.parse("0\n2\n0") fails :never_moves
}

test "a pixel needs a sample, and a total that fits" {
  expect Layout(:sine, 100, 90, 0.9) fails :empty_pixel
  expect Layout(traced("0\n1"), 32_768, 1, 1.0).kept() == 32_768
  expect Layout(traced("0\n1"), 32_769, 1, 1.0) fails :crowded_pixel
}
