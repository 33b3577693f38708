// Which channel gives a frame its delay. Those with a glitch or a vessel are tested with the others
// of their kind.
import random
import ../measure { Search }
import ../microscope { Bead, between, count_photons, scan, scan_beads, spots }
import ./shots { Shot }
import ./specimens {
  Tissue, cells, draw_slide, draw_tissue, error_in, grainy, grainy_size, rows, size, three_beads,
}

test "a blank channel doesn't spoil a good one" {
  (dark, lit) = (scan(:dark, size, rows, 0.0), scan(cells(2), size, rows, -12.0))
  expect Shot(each([dark, lit], [lit, dark]), size, noise: 20.0).measure()?.delay == -12
}

test "a grainy channel doesn't spoil a clear one, of cells or beads" (seed: u64, tissue: Tissue) {
  var rng = random.new(seed)
  var slide = draw_slide(edit rng, 4)
  while slide.line_samples != grainy_size { slide = draw_slide(edit rng, 4) }
  slide.arrange(:scattered, edit rng)
  cells = draw_tissue(edit rng, :rings, 16)
  clear = if rng.chance(0.5) { slide.light() } else { grainy(edit rng, cells, slide.delay, 20.0) }
  other = draw_tissue(edit rng, tissue, rng.between(2, 6))
  var channels = [clear, grainy(edit rng, other, slide.delay, between(edit rng, 0.5, 3.0))].list()
  rng.shuffle(edit channels)
  expect (error_in(channels, slide.delay, seed) else panic("not measured")) < 0.75
}

test "beads beyond the search in one channel don't spoil another" {
  beads =
    [80.0, 110.0, 170.0].map(time => Bead { time, width: 3.0, top: 4, peaks: [0.5, 1.0, 0.5] })
  channels = [scan_beads(beads, size, rows, 50.0), scan(cells(2), size, rows, -12.0)]
  expect Shot(channels, size).measure()?.delay == -12
}

test "of two channels of beads, the one whose votes agree better gives the delay" {
  var uneven = three_beads(4, 3.0, 16, 22.0)
  for i, level in scan_beads(
    [Bead { time: 560.0, width: 3.0, top: 9, peaks: [0.5, 1.0, 0.5] }],
    1024,
    16,
    23.0,
  ) {
    uneven[i] += level
  }

  even = three_beads(4, 3.0, 16, 20.0)
  expect Shot(each([even, uneven], [uneven, even]), 1024, noise: 0.0).measure()?.delay == 20
}

// Cells, and a brighter row of beads that several delays fit. It's `late` samples behind them.
fn cells_and_row(number: Int, late: F64) -> (List<F64>, List<F64>, F64) {
  var rng = random.new(u64(number))
  (spacing, delay) = (between(edit rng, 20.0, 50.0), between(edit rng, -40.0, 40.0))
  (width, first) = (between(edit rng, 3.0, 8.0), between(edit rng, 0.0, 100.0))
  beads = List
    .filled_by(30, i => first + spacing * F64(i))
    .filter(time => time < 600.0 - first)
    .map(time => Bead { time, width, top: 2, peaks: List.filled(20, 1.0) })
  light = scan_beads(beads, 600, 24, delay + late)
  row = count_photons(light, between(edit rng, 5.0, 60.0), edit rng)
  clean = scan(spots(u64(100 + number), 12, 24, 0.04), 600, 24, delay)
  (count_photons(clean, between(edit rng, 2.0, 10.0), edit rng), row, delay)
}

test "cells are measured beside a clearer channel whose beads throw its slopes into doubt" {
  (cells, row, delay) = cells_and_row(606, 0.0)
  found = Shot([cells, row], 600).measure_against_plain() else panic("not measured")
  expect (found.fine_delay - delay).abs() < 2.5
}

test "a frame is measured whenever one of its channels would be, whatever is in the other" {
  set_time_limit(120s)
  for number in 0..150 {
    (cells, row, _) = cells_and_row(number, F64(number))
    var channels = [cells, row].list()
    channels.swap(0, number % 2)
    shot = Shot(channels, 600)
    choices: List<List<Size>> = [[0], [1], [0, 1]]
    shows = choices.map(chosen => {
      Shot { ..shot, search: Search { ..shot.search, channels: chosen } }.measure() is not none
    })

    expect shows[2] == (shows[0] or shows[1])
  }
}
