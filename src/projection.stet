// Adds up every frame into one picture for each channel.
//
// It's a pass of its own, once the delays are final. The stacks can't be added up instead, since
// their means have been rounded. Each core takes a band of rows through all the frames, so the
// cores share no sums, and those stay in the cache.
part proofs/projection

import cores
import ./drawing { draw_rows, kept_of, strip_rows }
import ./drift { Choice }
import ./picture { PixelValue, Straightener }
import ./recording { Recording, min_strip_bytes }
import ./sweep { Layout }
import ./totals as model

// A band has about this many sums at most. Thinner ones would make a disk seek more.
const band_pixels = 1 << 18

// A total that a pixel's 32 bits can't hold.
pub data TotalTooLarge {}

// Returns each channel's picture, in the form of a page of its stack.
pub fn pictures(
  source: Recording,
  layout: Layout,
  value: PixelValue,
  choices: [Choice],
) -> List<List<u8>> {
  claim never uses files except [files.read]
  claim if succeeds { result.size == source.format.channels }
  claim every stream: List<u8> {
    if succeeds and source.holds(stream) and choices.size <= max_frames {
      every channel, picture in result {
        picture == rows_of(source, layout, value, stream, choices, channel, 0, source.timing.rows)
      }
    }
  }

  (rows, format) = (source.timing.rows, source.format)
  straightener = Straightener(layout, format, :total)
  needed = (rows * layout.width() * format.channels).ceil_div(band_pixels)
  count = min(needed.round_up(cores.count()), rows)
  tops: List<Size> = List.filled_by(count + 1, band => band * rows / count)
  bands = cores.map(List.filled_by(count, band => band), band => {
    project_band(source, straightener, value, choices, tops[band], tops[band + 1])
  })

  prove tops[0] == 0 and tops[count] == rows
  prove every at in 0..count { tops[at] <= tops[at + 1] }
  prove every stream: List<u8> {
    if source.holds(stream) and choices.size <= max_frames {
      every at, band in bands {
        every channel, pixels in band {
          pixels == rows_of(source, layout, value, stream, choices, channel, tops[at], tops[at + 1])
        }
      }
    }
  }

  var joined = List<List<u8>>()
  for channel in 0..format.channels {
    invariant joined.size == channel
    invariant every stream: List<u8> {
      if source.holds(stream) and choices.size <= max_frames {
        every done, picture in joined {
          picture == rows_of(source, layout, value, stream, choices, done, 0, rows)
        }
      }
    }

    var picture = List<u8>()
    picture.reserve(rows * layout.width() * value.bytes)
    for at, band in bands {
      invariant every stream: List<u8> {
        if source.holds(stream) and choices.size <= max_frames {
          picture == rows_of(source, layout, value, stream, choices, channel, 0, tops[at])
        }
      }

      picture.extend(band[channel])
      proof rows_join(source, layout, value, choices, channel, tops[at], tops[at + 1])
    }

    joined.push(picture)
  }

  joined
}

// Each channel's pixels, for the rows in `top..end`.
fn project_band(
  source: Recording,
  straightener: Straightener,
  value: PixelValue,
  choices: [Choice],
  top: Size,
  end: Size,
) -> List<List<u8>> {
  proved require straightener.format == source.format
  claim if succeeds { result.size == source.format.channels }
  claim every stream: List<u8> {
    if succeeds and source.holds(stream) and choices.size <= max_frames {
      every channel, pixels in result {
        pixels == rows_of(source, straightener.layout, value, stream, choices, channel, top, end)
      }
    }
  }

  layout = straightener.layout
  sums = add_up(source, straightener, choices, top, end)
  var band = List<List<u8>>()
  for channel in 0..source.format.channels {
    invariant band.size == channel

    var pixels = List<u8>()
    for at, row in sums {
      invariant every stream: List<u8> {
        if source.holds(stream) and choices.size <= max_frames {
          pixels == rows_of(source, layout, value, stream, choices, channel, top, top + at)
        }
      }

      match value {
        :mean => put_means(row[channel], layout, choices.size, edit pixels)
        :total => put_totals(row[channel], source.format.is_signed, edit pixels)
      }

      prove every stream: List<u8> {
        if source.holds(stream) and choices.size <= max_frames {
          row[channel] == totals_of(source, layout, stream, choices, top + at, channel)
        }
      }
    }

    band.push(pixels)
  }

  band
}

// For each of the rows in `top..end`, each channel's totals over all the frames.
fn add_up(
  source: Recording,
  straightener: Straightener,
  choices: [Choice],
  top: Size,
  end: Size,
) -> List<List<List<Int>>> {
  proved require straightener.format == source.format
  claim if succeeds {
    result.size == end - top
      and has_shape(result, source.format.channels, straightener.layout.width())
  }

  claim every stream: List<u8> {
    if succeeds and source.holds(stream) and choices.size <= max_frames {
      every at, row in result {
        has_totals(row, source, straightener.layout, stream, choices, choices.size, top + at)
      }
    }
  }

  line_bytes = source.timing.line_samples() * source.format.tick_bytes()
  height = min(min_strip_bytes.ceil_div(line_bytes).round_up(strip_rows), end - top)
  blank = List.filled(source.format.channels, List.filled(straightener.layout.width(), 0))
  var sums = List.filled(end - top, blank)
  var buffer = List<u8>(), canvas = straightener.canvas(height)
  spec layout = straightener.layout
  for frame, choice in choices {
    invariant sums.size == end - top and has_shape(sums, source.format.channels, layout.width())
    invariant every stream: List<u8> {
      if source.holds(stream) and choices.size <= max_frames {
        every at, own in sums {
          has_totals(own, source, layout, stream, choices, frame, top + at)
        }
      }
    }

    for first in top..end by height {
      invariant sums.size == end - top and has_shape(sums, source.format.channels, layout.width())
      invariant every stream: List<u8> {
        if source.holds(stream) and choices.size <= max_frames {
          every at, own in sums {
            has_totals(
              own,
              source,
              layout,
              stream,
              choices,
              frame + Int(top + at < first),
              top + at,
            )
          }
        }
      }

      last = min(first + height, end)
      draw_rows(straightener, source, frame, first, last, choice.delay(), edit buffer, edit canvas)
      for row in first..last {
        invariant sums.size == end - top and has_shape(sums, source.format.channels, layout.width())
        invariant every stream: List<u8> {
          if source.holds(stream) and choices.size <= max_frames {
            every at, own in sums {
              has_totals(
                own,
                source,
                layout,
                stream,
                choices,
                frame + Int(top + at < row),
                top + at,
              )
            }
          }
        }

        straightener.add_row(canvas, row - first, edit sums[row - top])
      }
    }
  }

  sums
}

// A mean is rounded to the nearest whole number, and a half upward. Its low 16 bits are right for
// signed samples and for unsigned ones.
fn put_means(totals: [Int], layout: Layout, frames: Size, edit pixels: List<u8>) {
  require frames > 0
  claim pixels == old pixels + mean_bytes(totals, layout, frames, totals.size)

  for p, total in totals {
    count = frames * layout.samples_in(p)
    proof rounds_to_nearest(total, count)
    pixels.put_le16(u16.wrap((total + count / 2).floor_div(count)))
  }
}

fn put_totals(totals: [Int], is_signed: Bool, edit pixels: List<u8>) {
  claim fails == any total in totals { not fits_32_bits(total, is_signed) }
  claim if succeeds {
    pixels == old pixels + total_bytes(totals, is_signed, totals.size)
  }

  for total in totals {
    fits = if is_signed { i32.of(total) is not none } else { u32.of(total) is not none }
    if not fits { fail TotalTooLarge {} }
    pixels.put_le32(u32.wrap(total))
  }
}
