// Simulated recordings from the tickets, for tests. Each file in recordings/ has a byte for every
// sample, which is its height in steps of 256.
import gzip
import random

// Grainy specimens. Each is one frame, of lines that are 4,096 samples long.
pub const cells_at_17: [u8] = embed "recordings/cells-at-17.gz"
pub const cells_at_minus_23: [u8] = embed "recordings/cells-at-minus-23.gz"
pub const cells_at_40: [u8] = embed "recordings/cells-at-40.gz"
pub const fibres_at_minus_12: [u8] = embed "recordings/fibres-at-minus-12.gz"

// These have lines of 2,048 samples. The first has two channels.
pub const bright_and_grainy_at_31: [u8] = embed "recordings/bright-and-grainy-at-31.gz"
pub const beads_at_minus_35: [u8] = embed "recordings/beads-at-minus-35.gz"

// These have several frames to pool, with lines of 256 samples.
pub const pool_dim: [u8] = embed "recordings/pool-dim.gz"
pub const pool_glitch: [u8] = embed "recordings/pool-glitch.gz"
pub const pool_drift: [u8] = embed "recordings/pool-drift.gz"
pub const pool_odd: [u8] = embed "recordings/pool-odd.gz"
pub const pool_mixed: [u8] = embed "recordings/pool-mixed.gz"
pub const pool_shut: [u8] = embed "recordings/pool-shut.gz"
pub const pool_bright: [u8] = embed "recordings/pool-bright.gz"

// These have lines of 900 samples. The first has two channels, and a glitch in the second.
pub const glitch_on_cells_at_20: [u8] = embed "recordings/glitch-on-cells-at-20.gz"
pub const weak_glitch_at_minus_14: [u8] = embed "recordings/weak-glitch-at-minus-14.gz"
pub const glitch_on_beads_at_minus_17: [u8] = embed "recordings/glitch-on-beads-at-minus-17.gz"
pub const blanked_glow: [u8] = embed "recordings/blanked-glow.gz"
pub const blanked_cells_at_60: [u8] = embed "recordings/blanked-cells-at-60.gz"

// Eight frames, with lines of 256 samples. All but the first are shuttered.
pub const shuttered_glitch: [u8] = embed "recordings/shuttered-glitch.gz"

// A calibration grid on each kind of sweep, with lines of 900 samples.
pub const straight_grid: [u8] = embed "recordings/straight-grid.gz"
pub const sine_grid_at_20: [u8] = embed "recordings/sine-grid-at-20.gz"

// Beads whose signal repeats 20 samples later, at 30% of its height. Its lines have 900 samples.
pub const echo_at_20: [u8] = embed "recordings/echo-at-20.gz"

// Line scans, in frames of 24 lines of 900 samples. The first three have cells in their first
// channel, and something near the middle of the second.
pub const walls_at_21: [u8] = embed "recordings/walls-at-21.gz"
pub const bars_at_15: [u8] = embed "recordings/bars-at-15.gz"
pub const filled_vessel_at_16: [u8] = embed "recordings/filled-vessel-at-16.gz"
pub const walls_among_cells_at_28: [u8] = embed "recordings/walls-among-cells-at-28.gz"
pub const dim_walls_at_5: [u8] = embed "recordings/dim-walls-at-5.gz"  // four frames
pub const side_vessel_at_minus_12: [u8] = embed "recordings/side-vessel-at-minus-12.gz"

// Frames of the same size, with glitches that look like a vessel's walls.
pub const two_glitches: [u8] = embed "recordings/two-glitches.gz"
pub const two_glitches_on_cells_at_18: [u8] = embed "recordings/two-glitches-on-cells-at-18.gz"

// Three frames of three channels, with lines of 400.5 samples, flyback and a late start.
pub const three_channels: [u8] = embed "recordings/three-channels.gz"

// One frame from a sweep that's slower on one side, with lines of 600 samples.
pub const lopsided_sweep_at_minus_9: [u8] = embed "recordings/lopsided-sweep-at-minus-9.gz"

// The stream that a file stands for. Every sample has 26 levels of noise, above 9,025.
pub fn unpacked(file: [u8]) -> List<u8> {
  var rng = random.new(1), bytes = List<u8>()
  for height in gzip.decompress(file) {
    bytes.put_le16(u16(9025 + rng.below(26) + 256 * Int(height)))
  }

  bytes
}
