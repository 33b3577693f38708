// The plain version of src/overlay.stet, which has to give just the same samples.
import ./frame { Strip }
import ./plain_slopes

// Adds up the frames. The result is unsigned, and its rows follow each other with no gap.
pub fn samples(pool: [Strip], line_samples: Size, margin: Size) -> List<u8> {
  channels = List.filled_by(pool[0].format.channels, channel => {
    fitted(totals(pool, line_samples, channel, _ => true), margin)
  })

  var bytes = List<u8>()
  for i in 0..channels[0].size {
    for channel in channels { bytes.put_le16(u16(channel[i])) }
  }

  bytes
}

// `counts` says whether to add the frame at each place in the pool.
pub fn totals(
  pool: [Strip],
  line_samples: Size,
  channel: Size,
  counts: fn(Size) -> Bool,
) -> List<List<Int>> {
  height = pool[0].lines.size
  var rows = List.filled(height, List.filled(line_samples, 0))
  for place, frame in pool {
    var lines =
      List.filled_by(height, row => plain_slopes.samples(frame, row, line_samples, channel))
    if frame.lines[0].direction != pool[0].lines[0].direction {
      if height <= 3 { continue }
      top = lines.remove(0)
      if height % 2 == 0 { lines.push(top) } else { rows.truncate(height - 1) }
    }

    if not counts(place) { continue }
    for row, edit sums in rows {
      for i, sample in lines[row] { sums[i] += sample }
    }
  }

  rows
}

fn fitted(rows: [List<Int>], margin: Size) -> List<Int> {
  var scaled = List<(Int, Int)>(), coarsest = 1
  for row in rows {
    inside = row[margin..row.size - margin].sorted()
    var step = 1
    while (inside[inside.size - 1] - inside[0]) / step > 65_535 { step *= 2 }
    for total in row {
      scaled.push((((total - inside[0]) / step).clamp(0, 65_535), step))
    }

    coarsest = max(coarsest, step)
  }

  scaled.map(((level, step)) => level * step / coarsest)
}
