// The edges that run from the top of a frame to its bottom, as the instrument's do, and a vessel's.

// An edge reaches as far as its steps have this share of the one that it's found from.
const foot_share = 0.1

// It's at the same time in both directions if they match this well over all of it.
const min_same_time_match = 0.75

// A delay can't be ruled out if it puts this share of the edges that are kept opposite hidden ones,
// and if those and the ones that it meshes come to this share.
const min_hidden_share = 0.25
const min_explained_share = 0.8

// Each direction's step at each time, in the order that they were recorded, or 0 if it isn't
// upright. The first and the last are 0.
pub data Edges { even: List<F64>, odd: List<F64> }

// Whether each step is part of an edge that's at the same time in both directions. Only the edges
// around the steps that are `alike` in both can be.
pub fn Edges.shared(self, alike: [Size]) -> List<Bool> {
  var is_shared = List.filled(@even.size, false)
  for at in alike {
    if @shared_around(at) is some((from, to)) { is_shared[from..to].fill(true) }
  }

  is_shared
}

// Returns the range of the edge that a step is part of, if it's at the same time in both
// directions. Two edges that are only close to each other have one step alike too, where they
// cross.
fn Edges.shared_around(self, at: Size) -> (Size, Size)? {
  var from = at, to = at + 1
  while @continues(at, from - 1) { from -= 1 }
  while @continues(at, to) { to += 1 }

  var both = 0.0, energy = 0.0
  for i in from..to {
    both += @even[i] * @odd[i]
    energy += @energy(i)
  }

  if 2.0 * both >= min_same_time_match * energy { (from, to) } else { none }
}

// The steps that are kept, but may be the mirror image of hidden ones, at a delay of up to `reach`
// steps. If one wall of a centered vessel is hidden in each direction, its true delay has nothing
// left to compare. The two walls that are left would then be lined up with each other.
pub fn Edges.mirror_images(self, is_hidden: [Bool], reach: Size) -> List<Size> {
  var kept = List<Size>(), found = List<Size>()
  for at in 0..is_hidden.size {
    if @energy(at) > 0.0 and not is_hidden[at] { kept.push(at) }
  }

  total = kept.sum(at => @energy(at))
  for delay in -reach..=reach {
    var images = List<Size>(), meshed = 0.0
    for at in kept {
      opposite = is_hidden.size - 1 + delay - at
      if opposite < 0 or opposite >= is_hidden.size { continue }
      if is_hidden[opposite] { images.push(at) } else { meshed -= 2.0 * @even[at] * @odd[opposite] }
    }

    // What's hidden is in both directions, so its mirror image has to be too.
    (even, odd) = (images.sum(at => @even[at].powi(2)), images.sum(at => @odd[at].powi(2)))
    if 2.0 * (even * odd).sqrt() > min_hidden_share * total
        and even + odd + meshed > min_explained_share * total {
      found.extend(images)
    }
  }

  found
}

fn Edges.continues(self, at: Size, other: Size) -> Bool {
  max(@even[other] / @even[at], @odd[other] / @even[at]) > foot_share
}

fn Edges.energy(self, at: Size) -> F64 { @even[at].powi(2) + @odd[at].powi(2) }
