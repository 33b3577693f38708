import random
import ./plain
import ./sweep { Shape, Trace }

// Each channel's totals, for one line after another.
fn gathered(
  layout: Layout,
  direction: Direction,
  windows: [[u8]],
  format: Format,
) -> List<List<Int>> {
  var totals = List.filled(windows.size * format.channels * padded(layout.width()), i32(-1))
  Plan(layout, direction, format).gather(windows, edit totals)
  totals.chunks(padded(layout.width())).map(row => row[..layout.width()].map(total => Int(total)))
}

test "totals match the plain version's" (seed: u64, is_signed: Bool, direction: Direction) {
  var rng = random.new(seed)
  format = Format { channels: rng.between(1, 4), is_signed }
  line_samples = rng.between(60, 300)

  // Each shape allows this width. The lopsided one has pixels of one sample, and of dozens.
  shape = if rng.chance(0.5) { Shape.sine } else { :measured(Trace.parse("0\n1\n12\n20")) }
  layout =
    Layout(shape, line_samples, rng.between(1, line_samples * 4 / 10), 0.8 + 0.2 * rng.float())
  size = layout.kept() * format.tick_bytes()
  bytes = rng.bytes(each(1, 3, lines_at_once) * size)
  windows = bytes.chunks(size).list()
  for i, totals in gathered(layout, direction, windows, format) {
    kept = plain.channel_of(windows[i / format.channels], format, i % format.channels)
    expect totals == plain.totals(layout, direction, kept)
  }
}

test "a lone sample shows in one pixel of its own channel, and nowhere else" {
  (direction, format) = (each(Direction.all), Format { channels: each(1..=4) })
  layout = Layout(:sine, each(46, 75), 9, 0.9)
  for lit in 0..layout.kept() * format.channels {
    var window = List.filled(layout.kept() * format.tick_bytes(), u8(0))
    window.store_le16(2 * lit, 0xffff)
    for channel, totals in gathered(layout, direction, [window[..]], format) {
      expect totals.filter(total => total != 0)
        == if lit % format.channels == channel { [0xffff] } else { List<Int>() }
    }
  }
}

test "the fullest pixels are exact" {
  layout = Layout(:measured(Trace.parse("0\n1")), 3 * 32_768, 3, 1.0)
  for (word, is_signed, value) in [(0xffff, false, 65_535), (0x8000, true, -32_768)] {
    var window = List<u8>()
    for _ in 0..layout.kept() { window.put_le16(u16(word)) }
    expect gathered(layout, each(Direction.all), [window[..]], Format { is_signed })[0]
      == List.filled(3, 32_768 * value)
  }
}
