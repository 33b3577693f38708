// Which frames are pooled together, and which delay each frame then has to offer.
import ./drift { Finding }
import ./measure { Measurement }

pub type GroupSize = Int where it >= 1

// A frame that's measured alone with this correlation is clear, and is never pooled.
const clear_correlation = 0.7

// The frames that are left over join the last group.
pub fn count(frames: Size, size: GroupSize) -> Size { max(frames / size, 1) }

fn group_of(frame: Size, frames: Size, size: GroupSize) -> Size {
  claim result < count(frames, size) and result * size <= frame
  claim frame < (result + 1) * size or frames < (result + 2) * size
  claim result == 0 or (result + 1) * size <= frames

  min(frame / size, count(frames, size) - 1)
}

fn is_clear(alone: Measurement?) -> Bool {
  claim result == (alone is some(own) and own.correlation >= 0.7)

  alone is some(found) and found.correlation >= clear_correlation
}

// Each pool has just those of the frames before `end` that are in its group, and aren't clear.
spec fn are_pools(found: [List<Size>], alone: [Measurement?], size: GroupSize, end: Int) -> Bool {
  every group, pool in found {
    every frame: Size {
      pool.has(frame)
        == (frame < min(end, alone.size)
          and group_of(frame, alone.size, size) == group
          and not is_clear(alone[frame]))
    }
  }
}

// Each group's frames that aren't clear. `alone` has each frame's own measurement.
pub fn pools(alone: [Measurement?], size: GroupSize) -> List<List<Size>> {
  claim result.size == count(alone.size, size) and are_pools(result, alone, size, alone.size)

  var found = List.filled(count(alone.size, size), List<Size>())
  for frame, own in alone {
    if not is_clear(own) { found[group_of(frame, alone.size, size)].push(frame) }
  }

  found
}

// `together` has the measurement of each group's pool, if it showed one.
pub fn findings(
  alone: [Measurement?],
  size: GroupSize,
  together: [Measurement?],
) -> List<Finding?> {
  require together.size == count(alone.size, size)
  claim result.size == alone.size

  // A clear frame keeps its own delay, whatever the groups are and whatever their pools show.
  claim every frame, own in alone {
    if own is some(measurement) and measurement.correlation >= 0.7 {
      identical(result[frame], some(Finding { measurement }))
    }
  }

  // If a pool shows a delay, all of its frames get it. If not, each keeps any that it had.
  claim every frame, own in alone {
    if not is_clear(own) {
      match together[group_of(frame, alone.size, size)] {
        some(measurement) =>
          identical(result[frame], some(Finding { measurement, is_pooled: true }))
        none => identical(result[frame], own.map(measurement => Finding { measurement }))
      }
    }
  }

  List.filled_by(alone.size, frame => {
    finding(alone[frame], together[group_of(frame, alone.size, size)])
  })
}

fn finding(alone: Measurement?, together: Measurement?) -> Finding? {
  if not is_clear(alone) and together is some(measurement) {
    return Finding { measurement, is_pooled: true }
  }

  Finding { measurement: try alone }
}
