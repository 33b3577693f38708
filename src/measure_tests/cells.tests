// Cells, fibres and dark things, which are measured from the whole frame.
import random
import ../microscope { between, scan, spots }
import ./shots { Shot }
import ./specimens {
  Tissue, cells, draw_tissue, error_in, grainy, grainy_size, rows, size, slide_rows,
}

test "any delay in range is found, to a fraction of a sample" (seed: u64) {
  delay = 64.0 * random.new(seed).float() - 32.0
  light = scan(cells(seed), size, rows, delay)
  found = Shot([light], size, noise: 20.0, seed: seed).measure() else panic("not measured")
  expect (found.fine_delay - delay).abs() < 0.3
  expect (F64(found.delay) - found.fine_delay).abs() <= 0.5
}

test "the ends of the range are found, and the delays just past them aren't" {
  (delay, expected) = each((32.0, some(32)), (-32.0, some(-32)), (33.0, none), (-33.0, none))
  expect Shot([scan(cells(1), size, rows, delay)], size, noise: 0.0).measure()?.delay == expected
}

test "a delay that's out of range isn't replaced by a chance match" (seed: u64) {
  delay = 40.0 + 30.0 * random.new(seed).float()
  light = scan(cells(seed), size, rows, delay)
  expect Shot([light], size, noise: 20.0, seed: seed).measure() is none
}

test "a frame that starts leftward has the same delay" {
  light = copy scan(cells(1), size, rows, 7.0)[size..]
  expect Shot([light], size, noise: 20.0).measure()?.delay == 7
}

test "a slanted edge isn't mistaken for a delay" {
  expect Shot([scan(:slanted_edges, size, rows, -5.0)], size, noise: 5.0).measure()?.delay == -5
}

test "a dim frame is measured from its coarser detail" {
  light = scan(spots(1, 12, rows, 0.05), size, rows, 9.0)
  found = Shot([light], size, noise: 400.0).measure() else panic("not measured")
  expect (found.delay - 9).abs() <= 1
}

// The search ends at 256. Close to that, a broad peak can't be told from one that's beyond it.
fn draw_delay(edit rng: random.Rng) -> F64 { between(edit rng, -220.0, 220.0) }

// It's the odd frame that goes wrong, so each draw is of several.
fn several(seed: u64) -> List<u64> { List.filled_by(8, i => seed *% 8 +% u64(i)) }

fn error_in_crowded(seed: u64, tissue: Tissue) -> F64? {
  var rng = random.new(seed)
  delay = draw_delay(edit rng)
  scene = draw_tissue(edit rng, tissue, if tissue is :rings { 16 } else { 8 })
  light = grainy(edit rng, scene, delay, 3.0 + 40.0 * rng.float().powi(6))
  error_in([light], delay, seed)
}

test "cells and fibres are measured closely, grainy or not" (seed: u64, tissue: Tissue) {
  set_time_limit(120s)
  for frame in several(seed) {
    expect (error_in_crowded(frame, tissue) else panic("not measured")) < 4.0
  }
}

test "cells don't borrow because their grain lines up beyond the search" {
  expect (error_in_crowded(each(446, 1829), :discs) else panic("not measured")) < 4.0
}

fn error_in_sparse(seed: u64, tissue: Tissue) -> F64? {
  var rng = random.new(seed)
  delay = draw_delay(edit rng)
  scene = draw_tissue(edit rng, tissue, rng.between(1, 3))
  error_in([grainy(edit rng, scene, delay, between(edit rng, 1.0, 5.0))], delay, seed)
}

test "a dim cell that the slopes can't measure doesn't get its delay from its grain" {
  expect (error_in_sparse(each(30, 160, 2071), :discs) else 0.0) < 6.0
}

test "however sparse and dim the specimen, a measured delay meshes" (seed: u64, tissue: Tissue) {
  set_time_limit(120s)
  for frame in several(seed) {
    if error_in_sparse(frame, tissue) is some(error) { expect error < 6.0 }
  }
}

// Things that are darker than their background, as a detector with a falling output shows any.
fn error_in_dark(seed: u64) -> F64? {
  var rng = random.new(seed)
  delay = draw_delay(edit rng)
  count = rng.between(2, 6)
  scene = match rng.below(3) {
    0 => spots(seed, count, slide_rows, between(edit rng, 0.005, 0.03))
    1 => draw_tissue(edit rng, :discs, count)
    else => draw_tissue(edit rng, :fibres, count)
  }

  error_in([scan(scene, grainy_size, slide_rows, delay).map(level => -level)], delay, seed)
}

test "the gaps between dark things aren't taken for beads" {
  expect (error_in_dark(each(174, 206, 690)) else panic("not measured")) < 1.0
}

test "a measured delay meshes things that are darker than their background" (seed: u64) {
  set_time_limit(120s)
  for frame in several(seed) {
    if error_in_dark(frame) is some(error) { expect error < 1.0 }
  }
}
