// Adds up every frame into one picture for each channel.
//
// It's a pass of its own, once the delays are final. The stacks can't be added up instead, since
// their means have been rounded.
import cores
import ./drawing { draw_frame }
import ./drift { Choice }
import ./picture { PixelValue, Straightener }
import ./recording { Recording }
import ./sweep { Layout }

// A total that a pixel's 32 bits can't hold.
pub data TotalTooLarge { total: Int }

// Returns each channel's picture, in the form of a page of its stack.
pub fn pictures(
  source: Recording,
  layout: Layout,
  value: PixelValue,
  choices: [Choice],
) -> List<List<u8>> {
  add_up(source, layout, choices).map(totals => match value {
    :mean => as_means(totals, layout, choices.size)
    :total => as_totals(totals, source.format.is_signed)
  })
}

// Each channel's totals, row after row. Each core adds up a run of frames by itself.
fn add_up(source: Recording, layout: Layout, choices: [Choice]) -> List<List<Int>> {
  require not choices.is_empty()

  straightener = Straightener(layout, source.format, :total)
  runs = min(choices.size, cores.count())
  bounds = List.filled_by(runs + 1, run => run * choices.size / runs)
  var parts = cores.map(List.filled_by(runs, run => run), run => {
    add_up_run(source, straightener, choices, bounds[run], bounds[run + 1])
  })

  var totals = parts.pop() else panic("there's a run")
  for part in parts {
    for channel, more in part {
      for at, total in more { totals[channel][at] += total }
    }
  }

  totals
}

fn add_up_run(
  source: Recording,
  straightener: Straightener,
  choices: [Choice],
  first: Size,
  end: Size,
) -> List<List<Int>> {
  pixels = source.timing.rows * straightener.layout.width()
  var totals = List.filled_by(source.format.channels, _ => List.filled(pixels, 0))
  var reader = source.reader(), canvas = straightener.canvas(source.timing.rows)
  for frame in first..end {
    draw_frame(straightener, edit reader, frame, choices[frame].delay(), edit canvas)
    for channel, picture in canvas.pictures { add_picture(picture, edit totals[channel]) }
  }

  totals
}

// One frame's totals fit in an i32, whether its samples are signed or not.
simd fn add_picture(picture: [u8], edit totals: [Int]) {
  require picture.size == 4 * totals.size

  for at in 0..totals.size { totals[at] += Int(i32.wrap(picture.load_le32(4 * at))) }
}

// A mean is rounded to the nearest whole number, and a half upward. Its low 16 bits are right for
// signed samples and for unsigned ones.
fn as_means(totals: [Int], layout: Layout, frames: Size) -> List<u8> {
  var picture = List.filled(2 * totals.size, u8(0))
  for at, total in totals {
    count = frames * layout.samples_in(at % layout.width())
    picture.store_le16(2 * at, u16.wrap((total + count / 2).floor_div(count)))
  }

  picture
}

fn as_totals(totals: [Int], is_signed: Bool) -> List<u8> {
  var picture = List.filled(4 * totals.size, u8(0))
  for at, total in totals {
    fits = if is_signed { i32.of(total) is not none } else { u32.of(total) is not none }
    if not fits { fail TotalTooLarge { total } }
    picture.store_le32(4 * at, u32.wrap(total))
  }

  picture
}
