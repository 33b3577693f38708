import random
import ./plain
import ./sweep { Shape, Trace }

fn steady() -> Shape { :measured(Trace.parse("0\n1")) }

fn gathered(
  layout: Layout,
  direction: Direction,
  window: [u8],
  format: Format = Format {},
  channel: Size = 0,
) -> List<Int> {
  var gatherer = Gatherer(layout.width())

  // What an earlier line left behind mustn't matter.
  gatherer.sums.fill(0xdead_beef)
  gatherer.gather(Plan(layout, direction), window, format, channel)
  gatherer.totals.map(total => Int(total))
}

test "a leftward line comes out reversed" {
  layout = Layout(steady(), 6, 3, 1.0)
  window: List<u8> = [1, 0, 2, 0, 3, 0, 4, 0, 5, 0, 0, 1]
  expect gathered(layout, :rightward, window) == [3, 7, 261]
  expect gathered(layout, :leftward, window) == [261, 7, 3]
}

test "totals match the plain version's" (seed: u64, is_signed: Bool, direction: Direction) {
  var rng = random.new(seed)
  format = Format { channels: rng.between(1, 6), is_signed }
  line_samples = rng.between(12, 300)

  // Each shape allows this width. The lopsided one has pixels of one sample, and of dozens.
  shape = if rng.chance(0.5) { Shape.sine } else { :measured(Trace.parse("0\n1\n12\n20")) }
  layout =
    Layout(shape, line_samples, rng.between(1, line_samples * 4 / 10), 0.8 + 0.2 * rng.float())
  window = rng.bytes(layout.kept() * format.tick_bytes())
  for channel in 0..format.channels {
    expect gathered(layout, direction, window, format, channel)
      == plain.totals(layout, direction, plain.channel_of(window, format, channel))
  }
}

test "every lane can end a pixel, and a line can end in any lane" {
  (direction, width) = (each(Direction.all), each(2..26))
  layout = Layout(steady(), width, width, 1.0)
  window = random.new(1).bytes(2 * width)
  expect gathered(layout, direction, window)
    == plain.totals(layout, direction, plain.channel_of(window, Format {}, 0))
}

test "a lone sample shows in one pixel of its own channel, and nowhere else" {
  (direction, format) = (each(Direction.all), Format { channels: each(1..6) })
  layout = Layout(:sine, 37, 9, 0.9)
  for lit in 0..layout.kept() * format.channels {
    var window = List.filled(layout.kept() * format.tick_bytes(), u8(0))
    window.store_le16(2 * lit, 0xffff)
    for channel in 0..format.channels {
      expect gathered(layout, direction, window, format, channel).filter(total => total != 0)
        == if lit % format.channels == channel { [0xffff] } else { List<Int>() }
    }
  }
}

test "the fullest pixels are exact, though the running sum wraps" {
  layout = Layout(steady(), 3 * 32_768, 3, 1.0)
  for (word, is_signed, value) in [(0xffff, false, 65_535), (0x8000, true, -32_768)] {
    var window = List<u8>()
    for _ in 0..layout.kept() { window.put_le16(u16(word)) }
    expect gathered(layout, each(Direction.all), window, Format { is_signed })
      == List.filled(3, 32_768 * value)
  }
}
