// Takes one frame from the recording to its pictures.
//
// Reading a frame costs far more than drawing it. So a frame is drawn while it's being measured, at
// a guessed delay, and only lines that turn out wrong are read again.
part proofs/drawing

import ./frame { Frame, Strip }
import ./measure { Measurement }
import ./meter { Meter }
import ./picture { Canvas, Straightener }
import ./recording { Reader, Recording }
import ./results { Results }
import ./sweep { Layout }
import ./timing { Direction }
import ./wide_gather { lines_at_once }

pub const strip_rows = 2 * lines_at_once

// `written_at` is the delay of the frame's pictures in the results, if it has any yet.
pub data Outcome { frame: Size, measurement: Measurement? = none, written_at: Int? = none }

// The part of the stream that a delay keeps of a row's line.
pub spec fn kept_of(
  layout: Layout,
  source: Recording,
  stream: [u8],
  frame: Int,
  row: Int,
  delay: Int,
) -> [u8] {
  direction = source.timing.direction_of(frame, row)
  from = source.timing.start_of(frame, row) + timing.kept_from(layout, direction, delay)
  source.format.ticks(stream, from, layout.kept())
}

// A row of the pictures is drawn from that.
spec fn is_drawn(
  straightener: Straightener,
  source: Recording,
  stream: [u8],
  frame: Int,
  row: Int,
  delay: Int,
  pictures: [List<u8>],
) -> Bool {
  window = kept_of(straightener.layout, source, stream, frame, row, delay)
  straightener.shows(pictures, row, source.timing.direction_of(frame, row), window)
}

// So are the first `rows` rows.
spec fn are_drawn(
  straightener: Straightener,
  source: Recording,
  stream: [u8],
  frame: Int,
  rows: Int,
  delay: Int,
  pictures: [List<u8>],
) -> Bool {
  every row in 0..rows {
    is_drawn(straightener, source, stream, frame, row, delay, pictures)
  }
}

// Measures a frame and writes its pictures. A blank one's are at the guess, which it's likely to
// borrow. With no guess, it gets none yet.
pub fn measure_frame(
  straightener: Straightener,
  edit meter: Meter,
  edit reader: Reader,
  frame: Size,
  guess: Int?,
  edit canvas: Canvas,
  output: Results,
) -> Outcome {
  claim if succeeds {
    result.frame == frame and result.written_at == (result.measurement?.delay else guess)
  }

  claim if succeeds {
    Results.add_pictures.calls.size == Int(result.written_at is not none)
  }

  // Whatever was guessed, what's written is drawn at the delay that's returned.
  claim every stream: List<u8> {
    if succeeds and reader.recording.holds(stream) and result.written_at is some(delay) {
      any Results.add_pictures(_, page, pictures) returned _ {
        page == frame
          and are_drawn(
            straightener, reader.recording, stream, frame, reader.recording.timing.rows, delay,
            pictures,
          )
      }
    }
  }

  reader.turn_to(frame)
  meter.start(edit reader)
  prove every stream: List<u8> {
    if reader.recording.holds(stream) { reader.agrees_with(stream) }
  }

  spec source = reader.recording
  (rows, pitch) = (reader.rows(), meter.pitch)
  for top in 0..rows by pitch {
    invariant every stream: List<u8> {
      if source.holds(stream) {
        reader.agrees_with(stream)
          and if guess is some(delay) {
            are_drawn(straightener, source, stream, frame, min(top, rows), delay, canvas.pictures)
          }
      }
    }

    end = min(top + pitch + 1, rows)
    reader.load(top, end)
    strip = reader.strip(top, end)
    meter.add(top, strip)
    if guess is some(delay) {
      spec before = canvas.pictures
      draw_strip(straightener, strip.first_rows(pitch), top, delay, edit canvas)
      proof strip_is_drawn(
        straightener,
        source,
        frame,
        strip.first_rows(pitch),
        top,
        delay,
        before,
        canvas.pictures,
      )
    }
  }

  prove every stream: List<u8> {
    if source.holds(stream) {
      reader.agrees_with(stream)
        and if guess is some(delay) {
          are_drawn(straightener, source, stream, frame, rows, delay, canvas.pictures)
        }
    }
  }

  measurement = meter.finish(edit reader)
  prove every stream: List<u8> {
    if source.holds(stream) { reader.agrees_with(stream) }
  }

  if measurement is some(own) {
    redraw(straightener, edit reader, guess, own.delay, edit canvas)
  }

  written_at = measurement?.delay else guess
  if written_at is not none { output.add_pictures(frame, canvas.pictures) }
  Outcome { frame, measurement, written_at }
}

pub fn write_frame(
  straightener: Straightener,
  edit reader: Reader,
  frame: Size,
  delay: Int,
  edit canvas: Canvas,
  output: Results,
) -> Outcome {
  claim if succeeds {
    result.frame == frame and result.written_at == delay and Results.add_pictures.calls.size == 1
  }

  claim every stream: List<u8> {
    if succeeds and reader.recording.holds(stream) {
      any Results.add_pictures(_, page, pictures) returned _ {
        page == frame
          and are_drawn(
            straightener, reader.recording, stream, frame, reader.recording.timing.rows, delay,
            pictures,
          )
      }
    }
  }

  reader.turn_to(frame)
  redraw(straightener, edit reader, none, delay, edit canvas)
  output.add_pictures(frame, canvas.pictures)
  Outcome { frame, written_at: delay }
}

// Draws a frame's rows in `top..end` at the top of a canvas, which needs no room for the others.
pub fn draw_rows(
  straightener: Straightener,
  source: Recording,
  frame: Size,
  top: Size,
  end: Size,
  delay: Int,
  edit buffer: List<u8>,
  edit canvas: Canvas,
) {
  claim every stream: List<u8> {
    if succeeds and source.holds(stream) {
      every row in top..end {
        window = kept_of(straightener.layout, source, stream, frame, row, delay)
        straightener.shows(
          canvas.pictures,
          row - top,
          source.timing.direction_of(frame, row),
          window,
        )
      }
    }
  }

  size = source.read_rows(frame, top, end, edit buffer)
  lines = source.timing.lines_from(frame, top, end - top)
  strip = Strip { bytes: buffer[..size], format: source.format, lines }
  draw_strip(straightener, strip, 0, delay, edit canvas)
  prove source.has_lines(frame, top, strip)
  prove every stream: List<u8> {
    if source.holds(stream) {
      every row in top..end {
        window = kept_of(straightener.layout, source, stream, frame, row, delay)
        straightener.shows(
          canvas.pictures,
          row - top,
          source.timing.direction_of(frame, row),
          window,
        )
      }
    }
  } by {
    if source.holds(stream) {
      prove every row in top..end {
        window_in(strip, straightener.layout, row - top, delay)
          == kept_of(straightener.layout, source, stream, frame, row, delay)
      }
    }
  }
}

fn draw_strip(
  straightener: Straightener,
  strip: Strip,
  top: Size,
  delay: Int,
  edit canvas: Canvas,
) {
  proved require alternates(strip)
  claim has_drawn(straightener, strip, top, delay, 2, old canvas.pictures, canvas.pictures)

  layout = straightener.layout
  for first, line in strip.lines.first_items(2) {
    invariant has_drawn(
      straightener,
      strip,
      top,
      delay,
      first,
      old canvas.pictures,
      canvas.pictures,
    )

    from = timing.window_start(layout, line.direction, delay)
    windows = List.filled_by(
      (strip.lines.size - first).ceil_div(2),
      n => strip.ticks(first + 2 * n, from, layout.kept()),
    )
    prove every n, window in windows {
      window == window_in(strip, layout, first + 2 * n, delay) and not window.is_empty()
    }

    spec before = canvas.pictures
    straightener.draw(top + first, line.direction, windows, edit canvas)
    proof one_direction_more(
      straightener,
      strip,
      top,
      delay,
      first,
      windows,
      old canvas.pictures,
      before,
      canvas.pictures,
    )
  }
}

// Draws the lines that aren't right yet. A change of one sample moves just one direction's lines.
fn redraw(
  straightener: Straightener,
  edit reader: Reader,
  drawn_at: Int?,
  delay: Int,
  edit canvas: Canvas,
) {
  proved require not reader.lines.is_empty()
  claim every stream: List<u8> {
    if succeeds
        and reader.recording.holds(stream)
        and (old reader).agrees_with(stream)
        and (if drawn_at is some(earlier) {
          are_drawn(
            straightener,
            reader.recording,
            stream,
            reader.frame,
            reader.lines.size,
            earlier,
            old canvas.pictures,
          )
        }) {
      are_drawn(
        straightener, reader.recording, stream, reader.frame, reader.lines.size, delay,
        canvas.pictures,
      )
    }
  }

  layout = straightener.layout
  stale = Direction.all.filter(direction => {
    drawn_at.map(earlier => timing.window_start(layout, direction, earlier))
      != timing.window_start(layout, direction, delay)
  })

  prove every direction: Direction {
    stale.has(direction)
      or (drawn_at is some(earlier)
        and timing.kept_from(layout, direction, earlier)
          == timing.kept_from(layout, direction, delay))
  }

  if stale.size == 2 {
    draw_all_lines(straightener, edit reader, delay, edit canvas)
  } else if stale.first() is some(direction) {
    draw_lines_going(direction, straightener, edit reader, delay, edit canvas)
  }
}

fn draw_all_lines(
  straightener: Straightener,
  edit reader: Reader,
  delay: Int,
  edit canvas: Canvas,
) {
  claim every stream: List<u8> {
    if succeeds and reader.recording.holds(stream) and (old reader).agrees_with(stream) {
      are_drawn(
        straightener, reader.recording, stream, reader.frame, reader.lines.size, delay,
        canvas.pictures,
      )
    }
  }

  spec (source, frame) = (reader.recording, reader.frame)
  rows = reader.rows()
  for top in 0..rows by strip_rows {
    invariant every stream: List<u8> {
      if source.holds(stream) and (old reader).agrees_with(stream) {
        reader.agrees_with(stream)
          and are_drawn(straightener, source, stream, frame, min(top, rows), delay, canvas.pictures)
      }
    }

    end = min(top + strip_rows, rows)
    reader.load(top, end)
    strip = reader.strip(top, end)
    spec before = canvas.pictures
    draw_strip(straightener, strip, top, delay, edit canvas)
    proof strip_is_drawn(straightener, source, frame, strip, top, delay, before, canvas.pictures)
  }
}

fn draw_lines_going(
  direction: Direction,
  straightener: Straightener,
  edit reader: Reader,
  delay: Int,
  edit canvas: Canvas,
) {
  claim every stream: List<u8> {
    if succeeds and reader.recording.holds(stream) and (old reader).agrees_with(stream) {
      every row, line in reader.lines {
        if line.direction == direction {
          is_drawn(
            straightener, reader.recording, stream, reader.frame, row, delay, canvas.pictures,
          )
        }
      }
    }
  }

  claim every row, line in reader.lines {
    if succeeds and line.direction != direction {
      straightener.same_row(old canvas.pictures, canvas.pictures, row)
    }
  }

  layout = straightener.layout
  from = timing.window_start(layout, direction, delay)
  for row in Int(reader.lines[0].direction != direction)..reader.rows() by 2 {
    invariant reader.recording.timing.direction_of(reader.frame, row) == direction
    invariant every other, line in reader.lines {
      if line.direction != direction {
        straightener.same_row(old canvas.pictures, canvas.pictures, other)
      }
    }

    invariant every stream: List<u8> {
      if reader.recording.holds(stream) and (old reader).agrees_with(stream) {
        reader.agrees_with(stream) and every done, line in reader.lines {
          if done < row and line.direction == direction {
            is_drawn(
              straightener, reader.recording, stream, reader.frame, done, delay, canvas.pictures,
            )
          }
        }
      }
    }

    reader.with_ticks(row, from, layout.kept(), window => {
      straightener.draw(row, direction, [window], edit canvas)
    })
  }
}
