// Why drawing a frame's strips, one after another, draws the frame.
part of drawing

spec fn alternates(strip: Strip) -> Bool {
  every row, line in strip.lines {
    (line.direction == strip.lines[0].direction) == (row % 2 == 0)
  }
}

// The part of a strip that a delay keeps of one of its rows.
spec fn window_in(strip: Strip, layout: Layout, row: Int, delay: Int) -> [u8] {
  if not (0 <= row < strip.lines.size) { return [] }
  line = strip.lines[row]
  from = line.start - strip.lines[0].start + timing.kept_from(layout, line.direction, delay)
  strip.format.ticks(strip.bytes, from, layout.kept())
}

// The strip's rows are drawn for the first `directions` of its two directions, and all else is as
// it was.
spec fn has_drawn(
  straightener: Straightener,
  strip: Strip,
  top: Int,
  delay: Int,
  directions: Int,
  before: [List<u8>],
  pictures: [List<u8>],
) -> Bool {
  (every row, line in strip.lines {
    window = window_in(strip, straightener.layout, row, delay)
    row % 2 >= directions
      or (not window.is_empty() and straightener.shows(pictures, top + row, line.direction, window))
  }) and every row in 0..top { straightener.same_row(before, pictures, row) }
}

proof fn one_direction_more(
  straightener: Straightener,
  strip: Strip,
  top: Size,
  delay: Int,
  first: Int,
  windows: [[u8]],
  start: [List<u8>],
  before: [List<u8>],
  pictures: [List<u8>],
) {
  require alternates(strip),
    0 <= first < min(2, strip.lines.size),
    windows.size == (strip.lines.size - first).ceil_div(2)
  require top + strip.lines.size <= 1 << 60
  require has_drawn(straightener, strip, top, delay, first, start, before)
  require every n, window in windows {
    window == window_in(strip, straightener.layout, first + 2 * n, delay)
      and not window.is_empty()
      and straightener.shows(pictures, top + first + 2 * n, strip.lines[first].direction, window)
  }

  require straightener.keeps_others(before, pictures, top + first, windows.size)
  claim has_drawn(straightener, strip, top, delay, first + 1, start, pictures)

  prove every row, line in strip.lines {
    window = window_in(strip, straightener.layout, row, delay)
    row % 2 > first
      or (not window.is_empty() and straightener.shows(pictures, top + row, line.direction, window))
  } by {
    if row % 2 == first {
      prove windows[row / 2] == window_in(strip, straightener.layout, row, delay)
    }
  }
}

proof fn strip_is_drawn(
  straightener: Straightener,
  source: Recording,
  frame: Int,
  strip: Strip,
  top: Size,
  delay: Int,
  before: [List<u8>],
  pictures: [List<u8>],
) {
  require source.has_lines(frame, top, strip),
    has_drawn(straightener, strip, top, delay, 2, before, pictures)
  claim every stream: List<u8> {
    if source.has_bytes(stream, frame, top, strip)
        and are_drawn(straightener, source, stream, frame, top, delay, before) {
      are_drawn(straightener, source, stream, frame, top + strip.lines.size, delay, pictures)
    }
  } by {
    prove every row in 0..top + strip.lines.size {
      is_drawn(straightener, source, stream, frame, row, delay, pictures)
    } by {
      if row >= top {
        row_is_drawn(straightener, source, stream, frame, strip, top, row - top, delay, pictures)
      }
    }
  }
}

proof fn row_is_drawn(
  straightener: Straightener,
  source: Recording,
  stream: [u8],
  frame: Int,
  strip: Strip,
  top: Int,
  row: Int,
  delay: Int,
  pictures: [List<u8>],
) {
  require source.has_lines(frame, top, strip),
    source.has_bytes(stream, frame, top, strip),
    0 <= row < strip.lines.size
  require not window_in(strip, straightener.layout, row, delay).is_empty()
  require straightener.shows(
    pictures,
    top + row,
    strip.lines[row].direction,
    window_in(strip, straightener.layout, row, delay),
  )
  claim is_drawn(straightener, source, stream, frame, top + row, delay, pictures)
}
