// Adds up every frame into one picture for each channel.
//
// It's a pass of its own, once the delays are final. The stacks can't be added up instead, since
// their means have been rounded. Each core takes a band of rows through all the frames, so the
// cores share no sums, and those stay in the cache. If frames are too short to give each core a
// strip, the cores divide the frames between them instead.
part proofs/projection

import cores
import ./drawing { draw_rows, kept_of, strip_rows }
import ./drift { Choice }
import ./picture { PixelValue, Straightener }
import ./recording { Recording, min_strip_bytes }
import ./sweep { Layout }
import ./totals as model

// A band has about this many sums at most. Thinner ones would make a disk seek more.
const band_pixels = 1 << 18

// By row, channel and pixel.
type Sums = List<List<List<Int>>>

// A total that a pixel's 32 bits can't hold.
pub data TotalTooLarge {}

// Returns each channel's picture, in the form of a page of its stack.
pub fn pictures(
  source: Recording,
  layout: Layout,
  value: PixelValue,
  choices: [Choice],
) -> List<List<u8>> {
  claim never uses files except [files.read]
  claim if succeeds { result.size == source.format.channels }
  claim every stream: List<u8> {
    if succeeds and source.holds(stream) and choices.size <= max_frames {
      every channel, picture in result {
        picture == rows_of(source, layout, value, stream, choices, channel, 0, source.timing.rows)
      }
    }
  }

  (rows, format) = (source.timing.rows, source.format)
  straightener = Straightener(layout, format, :total)
  needed = (rows * layout.width() * format.channels).ceil_div(band_pixels)
  runs = if rows < cores.count() * strip_rows { min(cores.count(), choices.size) } else { 1 }
  count = min(if runs > 1 { needed } else { needed.round_up(cores.count()) }, rows)
  (tops, numbers) = (even_cuts(rows, count), List.filled_by(count, band => band))
  bands = if runs > 1 {
    numbers.map(n => project_band(source, straightener, value, choices, runs, tops[n], tops[n + 1]))
  } else {
    cores.map(
      numbers,
      n => project_band(source, straightener, value, choices, 1, tops[n], tops[n + 1]),
    )
  }

  prove every stream: List<u8> {
    if source.holds(stream) and choices.size <= max_frames {
      every at, band in bands {
        every channel, pixels in band {
          pixels == rows_of(source, layout, value, stream, choices, channel, tops[at], tops[at + 1])
        }
      }
    }
  }

  var joined = List<List<u8>>()
  for channel in 0..format.channels {
    invariant joined.size == channel
    invariant every stream: List<u8> {
      if source.holds(stream) and choices.size <= max_frames {
        every done, picture in joined {
          picture == rows_of(source, layout, value, stream, choices, done, 0, rows)
        }
      }
    }

    var picture = List<u8>()
    picture.reserve(rows * layout.width() * value.bytes)
    for at, band in bands {
      invariant every stream: List<u8> {
        if source.holds(stream) and choices.size <= max_frames {
          picture == rows_of(source, layout, value, stream, choices, channel, 0, tops[at])
        }
      }

      picture.extend(band[channel])
      proof rows_join(source, layout, value, choices, channel, tops[at], tops[at + 1])
    }

    joined.push(picture)
  }

  joined
}

// Each channel's pixels, for the rows in `top..end`.
fn project_band(
  source: Recording,
  straightener: Straightener,
  value: PixelValue,
  choices: [Choice],
  runs: Size,
  top: Size,
  end: Size,
) -> List<List<u8>> {
  proved require straightener.format == source.format
  claim if succeeds { result.size == source.format.channels }
  claim every stream: List<u8> {
    if succeeds and source.holds(stream) and choices.size <= max_frames {
      every channel, pixels in result {
        pixels == rows_of(source, straightener.layout, value, stream, choices, channel, top, end)
      }
    }
  }

  layout = straightener.layout
  sums = add_up(source, straightener, choices, runs, top, end)
  var band = List<List<u8>>()
  for channel in 0..source.format.channels {
    invariant band.size == channel

    var pixels = List<u8>()
    for at, row in sums {
      invariant every stream: List<u8> {
        if source.holds(stream) and choices.size <= max_frames {
          pixels == rows_of(source, layout, value, stream, choices, channel, top, top + at)
        }
      }

      match value {
        :mean => put_means(row[channel], layout, choices.size, edit pixels)
        :total => put_totals(row[channel], source.format.is_signed, edit pixels)
      }

      prove every stream: List<u8> {
        if source.holds(stream) and choices.size <= max_frames {
          row[channel] == totals_of(source, layout, stream, choices, top + at, channel)
        }
      }
    }

    band.push(pixels)
  }

  band
}

// For each of the rows in `top..end`, each channel's totals over all the frames. Each of `runs`
// cores adds up a run of those.
fn add_up(
  source: Recording,
  straightener: Straightener,
  choices: [Choice],
  runs: Size,
  top: Size,
  end: Size,
) -> Sums {
  require runs > 0
  proved require straightener.format == source.format
  claim if succeeds {
    has_shape(result, end - top, source.format.channels, straightener.layout.width())
  }

  claim every stream: List<u8> {
    if succeeds and source.holds(stream) and choices.size <= max_frames {
      has_totals(
        result,
        source,
        straightener.layout,
        stream,
        choices,
        0,
        choices.size,
        top,
        ahead: 0,
      )
    }
  }

  if runs == 1 {
    return add_up_run(source, straightener, choices, 0, choices.size, top, end)
  }

  starts = even_cuts(choices.size, runs)
  parts = cores.map(List.filled_by(runs, run => run), run => {
    add_up_run(source, straightener, choices, starts[run], starts[run + 1], top, end)
  })

  layout = straightener.layout
  prove every part in parts {
    has_shape(part, end - top, source.format.channels, layout.width())
  }

  prove every stream: List<u8> {
    if source.holds(stream) and choices.size <= max_frames {
      every run, part in parts {
        has_totals(
          part,
          source,
          layout,
          stream,
          choices,
          starts[run],
          starts[run + 1],
          top,
          ahead: 0,
        )
      }
    }
  }

  var sums = no_sums(end - top, source.format.channels, layout.width())
  for run, part in parts {
    invariant has_shape(sums, end - top, source.format.channels, layout.width())
    invariant every stream: List<u8> {
      if source.holds(stream) and choices.size <= max_frames {
        has_totals(sums, source, layout, stream, choices, 0, starts[run], top, ahead: 0)
      }
    }

    spec before = sums
    sums = added(sums, part)
    proof totals_add_up(
      before,
      part,
      sums,
      source,
      layout,
      choices,
      starts[run],
      starts[run + 1],
      top,
    )
  }

  sums
}

// Just the frames in `from..to`.
fn add_up_run(
  source: Recording,
  straightener: Straightener,
  choices: [Choice],
  from: Size,
  to: Size,
  top: Size,
  end: Size,
) -> Sums {
  proved require straightener.format == source.format
  claim if succeeds {
    has_shape(result, end - top, source.format.channels, straightener.layout.width())
  }

  claim every stream: List<u8> {
    if succeeds and source.holds(stream) and choices.size <= max_frames {
      has_totals(result, source, straightener.layout, stream, choices, from, to, top, ahead: 0)
    }
  }

  layout = straightener.layout
  line_bytes = source.timing.line_samples() * source.format.tick_bytes()
  height = min(min_strip_bytes.ceil_div(line_bytes).round_up(strip_rows), end - top)
  var sums = no_sums(end - top, source.format.channels, layout.width())
  var buffer = List<u8>(), canvas = straightener.canvas(height)
  for frame in from..to {
    invariant has_shape(sums, end - top, source.format.channels, layout.width())
    invariant every stream: List<u8> {
      if source.holds(stream) and choices.size <= max_frames {
        has_totals(sums, source, layout, stream, choices, from, frame, top, ahead: 0)
      }
    }

    delay = choices[frame].delay()
    for first in top..end by height {
      invariant has_shape(sums, end - top, source.format.channels, layout.width())
      invariant every stream: List<u8> {
        if source.holds(stream) and choices.size <= max_frames {
          has_totals(sums, source, layout, stream, choices, from, frame, top, ahead: first - top)
        }
      }

      last = min(first + height, end)
      draw_rows(straightener, source, frame, first, last, delay, edit buffer, edit canvas)
      for row in first..last {
        invariant has_shape(sums, end - top, source.format.channels, layout.width())
        invariant every stream: List<u8> {
          if source.holds(stream) and choices.size <= max_frames {
            has_totals(sums, source, layout, stream, choices, from, frame, top, ahead: row - top)
          }
        }

        straightener.add_row(canvas, row - first, edit sums[row - top])
        prove every stream: List<u8> {
          if source.holds(stream) and choices.size <= max_frames {
            is_row_total(sums[row - top], source, layout, stream, choices, from, frame + 1, row)
          }
        }
      }
    }
  }

  sums
}

// Where each of `parts` nearly equal parts starts, and then where the last one ends.
fn even_cuts(size: Size, parts: Size) -> List<Size> {
  require parts > 0
  claim result.size == parts + 1 and result[0] == 0 and result[parts] == size
  claim every at in 0..parts { result[at] <= result[at + 1] <= size }

  List.filled_by(parts + 1, at => at * size / parts)
}

fn no_sums(rows: Size, channels: Size, width: Size) -> Sums {
  List.filled(rows, List.filled(channels, List.filled(width, 0)))
}

fn added(sums: Sums, more: Sums) -> Sums {
  List.filled_by(sums.size, row => List.filled_by(sums[row].size, channel => {
    (own, other) = (sums[row][channel], more[row][channel])
    List.filled_by(own.size, p => own[p] + other[p])
  }))
}

// A mean is rounded to the nearest whole number, and a half upward. Its low 16 bits are right for
// signed samples and for unsigned ones.
fn put_means(totals: [Int], layout: Layout, frames: Size, edit pixels: List<u8>) {
  require frames > 0
  claim pixels == old pixels + mean_bytes(totals, layout, frames, totals.size)

  for p, total in totals {
    count = frames * layout.samples_in(p)
    proof rounds_to_nearest(total, count)
    pixels.put_le16(u16.wrap((total + count / 2).floor_div(count)))
  }
}

fn put_totals(totals: [Int], is_signed: Bool, edit pixels: List<u8>) {
  claim fails == any total in totals { not fits_32_bits(total, is_signed) }
  claim if succeeds {
    pixels == old pixels + total_bytes(totals, is_signed, totals.size)
  }

  for total in totals {
    fits = if is_signed { i32.of(total) is not none } else { u32.of(total) is not none }
    if not fits { fail TotalTooLarge {} }
    pixels.put_le32(u32.wrap(total))
  }
}
