// The edges that run from the top of a frame to its bottom, as the instrument's do, and a vessel's.

// An edge reaches as far as its steps have this share of the one that it's found from.
const foot_share = 0.1

// It's at the same time in both directions if they match this well over all of it.
const min_same_time_match = 0.75

// Each direction's step at each time, in the order that they were recorded, or 0 if it isn't
// upright. The first and the last are 0.
pub data Edges { even: List<F64>, odd: List<F64> }

// Returns the range of the edge that a step is part of, if it's at the same time in both
// directions. Two edges that are only close to each other have one step alike too, where they
// cross.
pub fn Edges.shared_around(self, at: Size) -> (Size, Size)? {
  var from = at, to = at + 1
  while @continues(at, from - 1) { from -= 1 }
  while @continues(at, to) { to += 1 }

  var both = 0.0, energy = 0.0
  for i in from..to {
    both += @even[i] * @odd[i]
    energy += @energy(i)
  }

  if 2.0 * both >= min_same_time_match * energy { (from, to) } else { none }
}

fn Edges.continues(self, at: Size, other: Size) -> Bool {
  max(@even[other] / @even[at], @odd[other] / @even[at]) > foot_share
}

fn Edges.energy(self, at: Size) -> F64 { @even[at].powi(2) + @odd[at].powi(2) }
