// Specimens that several of the tests of measuring draw, and what the instrument adds to them.
import random
import ../measure { Measurement }
import ../microscope { Bead, Scene, between, count_photons, scan, scan_beads, spots, with_glitch }
import ./shots { Shot, error_of }

// The smallest tests use frames of this many samples a line, and this many lines.
pub const size = 256
pub const rows = 32

pub fn cells(seed: u64) -> Scene { spots(seed, 12, rows, 0.025) }

pub const slide_rows = 16

pub data BeadSlide { line_samples: Size, width: F64, beads: List<Bead>, delay: F64 }

// Separate bright beads, anywhere in the picture, at a delay within the search. Most are as small
// and as faint as a bright bead may be.
pub fn draw_slide(edit rng: random.Rng, count: Size) -> BeadSlide {
  line_samples = 512 << rng.below(3)
  length = F64(line_samples)
  width = 2.0 + 10.0 * rng.float().powi(3)
  var beads = List<Bead>()
  while beads.size < count {
    time = length * between(edit rng, 0.15, 0.85)
    if beads.any(other => (other.time - time).abs() < 3.0 * width) { continue }
    peak = 0.5 + 20.0 * rng.float().powi(4)
    height = if rng.chance(0.7) { 3 } else { rng.between(4, slide_rows) }
    (upper, lower) = (between(edit rng, 0.2, 1.0), between(edit rng, 0.2, 1.0))
    peaks = [upper * peak].list() + List.filled(height - 2, peak) + [lower * peak]
    beads.push(Bead { time, width, top: rng.between(0, slide_rows - height), peaks })
  }

  BeadSlide {
    line_samples,
    width,
    beads,
    delay: (length / 8.0 - 1.0) * between(edit rng, -1.0, 1.0),
  }
}

pub fn BeadSlide.light(self) -> List<F64> { scan_beads(@beads, @line_samples, slide_rows, @delay) }

pub fn BeadSlide.measured(self, light: List<F64>, seed: u64) -> Measurement? {
  Shot([light], @line_samples, seed: seed).measure()
}

pub fn BeadSlide.meshes_at(self, delay: Int) -> Bool {
  (F64(delay) - @delay).abs() <= max(@width / 4.0, 1.0)
}

pub fn BeadSlide.meshes_with_a_neighbor_at(self, delay: Int) -> Bool {
  @beads[1..].any(bead => [-1.0, 1.0].any(side => {
    BeadSlide { ..self, delay: @delay + side * (bead.time - @beads[0].time) }.meshes_at(delay)
  }))
}

pub type Arrangement = scattered | in_a_row | in_a_column

// In a row, each bead also lines up with its neighbor, at the wrong delay.
pub fn BeadSlide.arrange(edit self, arrangement: Arrangement, edit rng: random.Rng) {
  // A frame of nothing but streaks from its top can't be told from interference (see NOTES.md).
  @beads[0].peaks.truncate(12)
  first = copy @beads[0]
  spacing = between(edit rng, 3.0 * @width, 0.7 * F64(@line_samples / @beads.size))
  match arrangement {
    :scattered => {}
    :in_a_row => for i, edit bead in @beads {
      bead = Bead { ..first, time: 0.15 * F64(@line_samples) + F64(i) * spacing }
    }
    :in_a_column =>
      @beads = List.filled_by(3, i => { Bead { ..first, top: 1 + 5 * i, peaks: first.peaks[..3] } })
  }
}

pub fn three_beads(top: Size, width: F64, height: Size, delay: F64) -> List<F64> {
  beads = [300.0, 450.0, 700.0].map(time => Bead { time, width, top, peaks: [0.5, 1.0, 0.5] })
  scan_beads(beads, 1024, height, delay)
}

pub type Tissue = discs | rings | fibres

pub fn draw_tissue(edit rng: random.Rng, tissue: Tissue, count: Size) -> Scene {
  things = List.filled_by(count, _ => {
    x = between(edit rng, 0.15, 0.85)
    match tissue {
      :discs => (x, between(edit rng, 0.0, 16.0), between(edit rng, 0.03, 0.1))
      :rings => (x, between(edit rng, 0.0, 16.0), between(edit rng, 0.012, 0.024))
      :fibres => (x, between(edit rng, -0.8, 0.8), between(edit rng, 0.0015, 0.003))
    }
  })

  match tissue {
    :discs => :discs(things)
    :rings => :rings(things)
    :fibres => :fibres(things)
  }
}

// Grainy frames are as short as slides, since that leaves the least to go on.
pub const grainy_size = 2048
pub const grainy_noise = 3.0

// The scene is on a faint background.
pub fn grainy(edit rng: random.Rng, scene: Scene, delay: F64, photons: F64) -> List<F64> {
  light = scan(scene, grainy_size, slide_rows, delay).map(level => level + 0.02)
  count_photons(light, photons, edit rng)
}

// How far out a grainy frame is measured, or none if it's too blank.
pub fn error_in(channels: [List<F64>], delay: F64, seed: u64) -> F64? {
  error_of(Shot(channels, grainy_size, grainy_noise, seed).measure(), delay)
}

// The laser is meant to be on for the middle 90% of a sine's travel, and is a little early or late.
pub fn badly_blanked(edit rng: random.Rng, light: [F64], line_samples: Size) -> List<F64> {
  length = F64(line_samples)
  late = length * between(edit rng, -0.015, 0.015)
  microscope.blanked(light, length, 0.1436 * length + late, 0.8564 * length + late)
}

pub type Trouble = glitch | blanking

// Adds grain too. A glitch is near enough to the middle of the line to mesh within the search.
pub fn Trouble.spoil(self, edit rng: random.Rng, light: [F64], line_samples: Size) -> List<F64> {
  length = F64(line_samples)
  match self {
    :glitch => {
      (time, width) = (length * between(edit rng, 0.45, 0.55), between(edit rng, 0.7, 8.0))
      gain = between(edit rng, -1.0, 1.0).powi(3) * 8.0
      with_glitch(count_photons(light, 10.0, edit rng), length, time, width, gain)
    }
    :blanking => {
      glow = between(edit rng, 0.2, 3.0)
      lit = badly_blanked(edit rng, light.map(level => level + glow), line_samples)
      count_photons(lit, 20.0, edit rng)
    }
  }
}
