// Simulated recordings of bead slides, for tests. Each line of one is a row, a time, and the
// heights of the samples from there on, in steps of 256. The rest is background.
import random

// 16 lines of 1,024 samples.
pub const meshes_at_13 = """
  4 337  1 2 4 5 3 1
  5 693  1 7 20 32 27 12 3
  6 336  1 5 19 41 48 30 10 2
  7 693  1 4 11 18 16 7 2
  8 338  1 1 2 1
  10 497  1 2 4 3 1
  11 534  1 4 14 20 12 3
  11 617  3 6 7 4 1
  12 415  4 18 34 29 12 2
  12 497  4 16 26 18 5 1
  13 535  2 6 9 5 1
  13 616  2 13 33 39 20 5 1
  14 415  1 6 11 10 4 1
  14 499  1
  15 618  1 1
  """

// 16 lines of 2,048 samples.
pub const meshes_at_minus_29 = """
  1 1291  1 2 3 5 6 7 6 5 3 2 1
  2 716  1 4 8 15 24 32 36 34 26 17 10 4 2 1
  3 1289  1 2 6 13 23 35 44 47 42 32 20 11 5 2 1
  4 716  1 2 4 7 11 14 16 15 11 8 4 2 1
  4 852  1 2 2 2 2 2 1
  5 1157  1 2 4 9 15 20 22 20 14 9 4 2 1
  5 1293  1 1 1 1 1 1 1
  6 849  1 4 10 20 33 45 50 45 34 20 10 4 1
  7 1157  1 2 6 12 19 26 29 26 19 11 6 2 1
  8 851  1 2 3 4 4 4 3 2 1
  8 1141  1 2 4 6 7 7 6 4 2 1
  9 866  1 2 5 12 22 33 39 38 31 20 11 5 2
  10 1139  1 2 6 14 26 41 51 52 43 29 16 7 3 1
  11 867  1 2 5 10 14 17 17 13 9 5 2 1
  12 1143  1 1 1 1 1 1
  """

// 16 lines of 1,024 samples.
pub const crowded_at_13 = """
  2 314  1 4 7 6 3 1
  3 518  2 4 3 1
  3 716  1 5 16 32 35 22 8 2
  4 313  3 12 34 55 50 26 7 1
  4 514  1 7 21 25 12 3
  4 755  1 2 5 7 6 3 1
  5 274  1 5 13 24 28 20 9 3
  5 517  5 21 43 36 13 2
  5 637  1 2 1
  5 716  1 7 24 47 52 32 12 2
  6 313  2 8 24 38 34 18 5 1
  6 395  1 5 15 21 14 4 1
  6 514  1 6 16 19 9 2
  6 755  3 9 20 28 24 13 5 1
  7 275  1 3 6 7 5 2 1
  7 518  1 2 2 1
  7 635  2 12 36 54 39 13 2
  7 717  1 4 8 9 6 2
  8 316  1 1
  8 395  1 9 25 36 24 8 1
  9 636  1 4 6 4 1
  """

// 16 lines of 1,024 samples.
pub const meshes_at_20 = """
  3 387  1 1 1
  4 652  1 3 9 12 8 3
  5 385  1 8 24 37 27 10 2
  6 407  1 4 7 5 2
  6 652  1 7 21 28 18 6 1
  7 386  1 3 5 4 1
  7 631  1 8 23 30 19 6 1
  8 406  1 6 22 35 26 9 1
  8 684  1 1 1
  9 355  1 5 11 11 6 2
  9 632  3 7 10 6 2
  10 409  1 1
  10 682  1 5 19 35 33 16 4 1
  11 355  3 12 25 26 14 4 1
  12 683  1 3 5 5 2 1
  """

// Three frames of 15 lines of 1,024 samples, of which the first goes leftward.
pub const with_a_dark_frame = """
  1 372  2 3 3 1
  2 639  2 10 22 24 13 3
  3 370  1 7 26 48 44 19 4
  4 639  2 10 22 24 13 3
  5 372  2 3 3 1
  5 540  1 1
  6 473  2 7 10 6 1
  7 537  1 5 20 35 26 8 1
  8 472  1 7 22 30 17 4
  9 538  1 4 7 5 2
  9 655  1 1 1
  10 356  1 3 8 12 8 3 1
  11 653  2 12 33 47 33 12 2
  12 356  2 12 33 47 33 12 2
  13 653  1 3 8 12 8 3 1
  14 358  1 1 1
  31 373  1 2 3 2 1
  32 640  1 5 16 25 19 7 1
  33 372  3 14 38 50 32 10 1
  34 640  1 5 16 25 19 7 1
  35 373  1 2 3 2 1
  35 541  1 1
  36 474  1 5 10 8 3 1
  37 539  2 11 29 33 16 3
  38 474  3 14 29 26 10 2
  39 540  2 6 6 3 1
  39 657  1 1
  40 358  1 5 11 11 5 1
  41 654  1 5 22 43 43 22 5 1
  42 357  1 5 22 43 43 22 5 1
  43 655  1 5 11 11 5 1
  44 360  1 1
  """

// 16 lines of 1,024 samples.
pub const stray_photons = """
  1 300  45
  3 710  45
  4 322  45
  6 455  45
  9 820  45
  11 240  45
  12 600  45
  14 515  45
  """

// The beads are in the last channel. Every sample has 26 levels of noise, above 9,025.
pub fn stream(slide: Str, line_samples: Size, rows: Size, channels: Size = 1) -> List<u8> {
  var rng = random.new(1)
  var samples = List.filled_by(line_samples * rows * channels, _ => 9025 + rng.below(26))
  for line in slide.lines() {
    numbers = line.words().map(word => word.to_int() else panic("a slide has only numbers"))
    start = numbers[0] * line_samples + numbers[1]
    for i, height in numbers[2..] { samples[(start + i + 1) * channels - 1] += 256 * height }
  }

  var bytes = List<u8>()
  for sample in samples { bytes.put_le16(u16(sample)) }
  bytes
}
