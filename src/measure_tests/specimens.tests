// Specimens that several of the tests of measuring draw.
import random
import ../microscope { Scene, between }

pub type Tissue = discs | rings | fibres

pub fn draw_tissue(edit rng: random.Rng, tissue: Tissue, count: Size) -> Scene {
  things = List.filled_by(count, _ => {
    x = between(edit rng, 0.15, 0.85)
    match tissue {
      :discs => (x, between(edit rng, 0.0, 16.0), between(edit rng, 0.03, 0.1))
      :rings => (x, between(edit rng, 0.0, 16.0), between(edit rng, 0.012, 0.024))
      :fibres => (x, between(edit rng, -0.8, 0.8), between(edit rng, 0.0015, 0.003))
    }
  })

  match tissue {
    :discs => :discs(things)
    :rings => :rings(things)
    :fibres => :fibres(things)
  }
}
