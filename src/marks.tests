import random
import ./microscope { Bead, blanked, scan_beads, with_glitch }
import ./plain_marks
import ./plain_slopes

const size = 600

// A frame of 33 lines, with a little noise. The plain version has to agree.
fn marks_in(light: [F64]) -> List<Mark> {
  var rng = random.new(1)
  samples =
    light.map(level => (9000.0 + 1000.0 * level + 5.0 * rng.normal()).to_int_clamped(0, 65_535))
  channel = plain_slopes.bands_of(samples.chunks(size).map(row => row.list()))
  var tiers = Tiers(channel.size, size, 80, 10, 2)
  for index, band in channel {
    tiers.add(index, Band {
      even: band.even.map(sum => u32(sum)),
      odd: band.odd.map(sum => u32(sum)),
    })
  }

  expect tiers.marks() == plain_marks.find(channel, size, 80, 10, 2)
  tiers.marks()
}

fn is_in(marks: [Mark], time: Size) -> Bool { marks.any(mark => mark.from <= time < mark.to) }

fn even_glow() -> List<F64> { List.filled(33 * size, 1.0) }

fn fibres(times: [F64]) -> List<F64> {
  tall = times.map(time => Bead { time, width: 3.0, top: 0, peaks: List.filled(33, 1.0) })
  scan_beads(tall, size, 33, 0.0)
}

test "a glitch is marked, wherever it is and whichever way it points" {
  time = each(40.0, 201.0, 300.0)
  found = marks_in(with_glitch(even_glow(), 600.0, time, 1.0, each(-0.5, 0.05, 9.0)))
  [mark] = found else panic("not one mark")
  expect time - 10.0 < F64(mark.from) < time - 2.0 and time + 2.0 < F64(mark.to) < time + 11.0
}

test "both edges of the laser's blanking are marked, and nothing between them" {
  found = marks_in(blanked(even_glow(), 600.0, 140.0, 470.0))
  expect is_in(found, 140) and is_in(found, 470)
  expect found.all(mark => mark.to < 150 or mark.from > 460)
}

test "an upright fibre isn't marked, unless it's its own mirror image" {
  expect marks_in(fibres([250.0])).is_empty()
  expect is_in(marks_in(fibres([300.0])), 300)
}

test "nor is one that's only near the middle, though its edges cross their mirror images" {
  time = each(297.5, 302.0, 303.0)
  wide = Bead { time, width: 10.0, top: 0, peaks: List.filled(33, 1.0) }
  expect marks_in(scan_beads([wide], size, 33, 0.0)).is_empty()
}

test "all of a broad edge is marked, and not just where the two directions cross" {
  wide = Bead { time: 301.0, width: 30.0, top: 0, peaks: List.filled(33, 1.0) }
  found = marks_in(scan_beads([wide], size, 33, 0.0))
  for time in 270..330 { expect is_in(found, time) }
}

test "if a glitch hides one wall of a vessel in both directions, the other is marked too" {
  walls = fibres([250.0, 357.0])
  expect marks_in(walls).is_empty()
  found = marks_in(with_glitch(walls, 600.0, 246.0, 5.0, 9.0))
  expect is_in(found, 350) and is_in(found, 357)
}

test "a vessel that's off to one side isn't marked along with a glitch" {
  found = marks_in(with_glitch(fibres([150.0, 240.0]), 600.0, each(200.0, 290.0, 330.0), 2.0, 9.0))
  expect found.size == 1 and [150, 240, 360, 450].all(time => not is_in(found, time))
}

test "a cell in the middle isn't marked, and nor is a grid that's its own mirror image" {
  peaks = List.filled_by(33, row => (-((F64(row) - 16.0) / 9.0).powi(2)).exp())
  cell = scan_beads([Bead { time: 300.0, width: 20.0, top: 0, peaks }], size, 33, 0.0)
  expect marks_in(each(cell, fibres([150.0, 240.0, 300.0, 360.0, 450.0]))).is_empty()
}

test "a cut near an end of the picture is marked from there outward, and a bead or a cell isn't" {
  cell =
    scan_beads([Bead { time: 80.0, width: 90.0, top: 4, peaks: [1.0; 6].list() }], size, 33, 0.0)
  found = marks_in(blanked(cell, 600.0, 90.0, 530.0))
  expect [0, 90, 530, 599].all(time => is_in(found, time))
  expect found.all(mark => mark.to < 100 or mark.from > 520)

  bead =
    scan_beads([Bead { time: 90.0, width: 4.0, top: 4, peaks: [1.0; 6].list() }], size, 33, 0.0)
  expect marks_in(cell).is_empty() and marks_in(bead).is_empty()
}
